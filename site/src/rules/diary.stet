// What many breakfasts say about the player.
import ./breakfast { Breakfast }
import ./confidence { Confidence }
import ./fraction { mean_to_a_thousandth, shows_mean }
import ./toast { Luck }

// A breakfast, and its number among all of them, which starts at 1.
pub data Entry { number: Int, breakfast: Breakfast, confidence: Confidence }

// Some breakfasts, and their average confidence.
pub data Group { count: Int, average: Confidence }

// The charts can be narrowed to one level of luck. With none, they have every level.
fn is_at(breakfast: Breakfast, level: Luck?) -> Bool {
  claim result == (level is none or level == breakfast.seen.luck)

  if level is some(luck) { breakfast.seen.luck == luck } else { true }
}

// Every breakfast, under its own number and with its own figures.
pub fn entries(breakfasts: [Breakfast]) -> List<Entry> {
  claim result.size == breakfasts.size
  claim every i, entry in result {
    entry.number == i + 1
      and identical(entry.breakfast, breakfasts[i])
      and identical(entry.confidence, confidence.of(breakfasts[i]))
  }

  List.filled_by(breakfasts.size, i => Entry {
    number: i + 1,
    breakfast: breakfasts[i],
    confidence: confidence.of(breakfasts[i]),
  })
}

// The whole of the charts' screen is drawn from these, which include the practice.
pub fn at_level(all: [Entry], level: Luck?) -> List<Entry> {
  all.filter(entry => is_at(entry.breakfast, level))
}

// Practice is left out of the charts, since a bet that copies the cat says nothing about the
// player.
pub fn charted(all: [Entry]) -> List<Entry> { all.filter(entry => not entry.breakfast.is_practice) }

// The charts have every other breakfast at the level once, in order.
pub proof fn only_practice_is_left_out(breakfasts: [Breakfast], level: Luck?) {
  spec shown = charted(at_level(entries(breakfasts), level))
  claim shown.size == breakfasts.count(it => is_at(it, level) and not it.is_practice)
  claim every i in 1..shown.size { shown[i - 1].number < shown[i].number }
  claim every entry in shown {
    breakfasts.get(entry.number - 1) == entry.breakfast
      and is_at(entry.breakfast, level)
      and not entry.breakfast.is_practice
      and identical(entry.confidence, confidence.of(entry.breakfast))
  }
}

pub fn group(members: [Entry]) -> Group? {
  claim (result is none) == members.is_empty()
  claim if result is some(found) {
    found.count == members.size
      and shows_mean(found.average.claimed, members.map(entry => entry.confidence.claimed))
      and shows_mean(found.average.supported, members.map(entry => entry.confidence.supported))
      and shows_mean(found.average.came_true, members.map(entry => entry.confidence.came_true))
  }

  if members.is_empty() { return none }

  average = Confidence {
    claimed: mean_to_a_thousandth(members.map(entry => entry.confidence.claimed)),
    supported: mean_to_a_thousandth(members.map(entry => entry.confidence.supported)),
    came_true: mean_to_a_thousandth(members.map(entry => entry.confidence.came_true)),
  }

  Group { count: members.size, average }
}

// Bets are banded by their favorite's share, to show where the overconfidence sets in.
pub table Band | label: Str  | top: Int {
  hunch        | "under 40%" | 39
  leaning      | "40–59%"    | 59
  confident    | "60–79%"    | 79
  sure         | "80–100%"   | 100
}

pub fn band_of(entry: Entry) -> Band {
  claimed = entry.confidence.claimed.rounded()
  Band.all.first_where(band => claimed <= band.top) else panic("a share is over 100%")
}

pub fn in_band(all: [Entry], band: Band) -> Group? {
  group(all.filter(entry => band_of(entry) == band))
}

// How many points the player would be behind the cat, if neither had had any luck.
pub fn total_cost_of_bets(all: [Entry]) -> Int {
  all.sum(entry => if entry.breakfast.is_practice {
    0
  } else {
    confidence.cost_of_bet(entry.breakfast)
  })
}

// How many points the player is ahead of the cat, over the breakfasts that count.
pub fn lead_over_cat(all: [Entry]) -> Int {
  all.sum(entry => if entry.breakfast.is_practice {
    0
  } else {
    entry.breakfast.score() - entry.breakfast.cat_score()
  })
}

// Wherever a practice breakfast comes, it moves neither of the totals against the cat.
pub proof fn practice_counts_for_nothing(
  earlier: [Entry],
  practice: Entry,
  later: [Entry],
  all: [Entry],
  rest: [Entry],
) {
  require practice.breakfast.is_practice
    and all == earlier + [practice] + later
    and rest == earlier + later

  claim lead_over_cat(all) == lead_over_cat(rest)
  claim total_cost_of_bets(all) == total_cost_of_bets(rest)
}
