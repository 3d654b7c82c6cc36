// What the cat says. During a round it's given only what the player has seen, so it can't let
// anything slip.
import ../art/cat { Mood }
import ../rules/breakfast { Breakfast }
import ../rules/confidence
import ../rules/falls { Seen }
import ../words

pub data Remark { mood: Mood, headline: Text, aside: Text }

const after_butter_down: List<Text> = [
  "Leave that. I'll see to the floor.",
  "Suspicious. Or it's just Tuesday.",
  "A tragedy. Do it again.",
  "Even an innocent slice does that sometimes.",
  "I do love a mess.",
]

const after_butter_up: List<Text> = [
  "How dull.",
  "Anyone can land on their feet. I do it daily.",
  "Innocent, or only lucky this once?",
  "Not a speck for me.",
]

pub fn while_dropping(seen: Seen) -> Remark {
  fall = seen.falls.last() else return Remark {
    mood: :watchful,
    headline: "One of these slices is unlucky.",
    aside: "Pick one to knock off the table, for a crumb. Stop and bet when you've seen enough.",
  }

  (mood, side, asides) = match fall.landing {
    :butter_down => (Mood.delighted, "down", after_butter_down)
    :butter_up => (Mood.bored, "up", after_butter_up)
  }

  aside = if seen.crumbs_left() == 0 {
    "That was your last crumb. It's time to bet."
  } else {
    asides[seen.falls.size % asides.size]
  }

  Remark { mood, headline: "{fall.slice.label} landed butter side {side}.", aside }
}

pub const while_betting = Remark {
  mood: :watchful,
  headline: "Spread your bet.",
  aside: "Drag each stick of butter to the chance that its slice is the unlucky one. Honesty pays best.",
}

pub fn after(breakfast: Breakfast) -> Remark {
  mood: Mood = match confidence.verdict(breakfast) {
    :honest => :delighted
    :overconfident => :smug
    :underconfident => :bored
    :scattered => :startled
  }

  Remark { mood, headline: "It was {breakfast.unlucky.label}.", aside: words.judgment(breakfast) }
}
