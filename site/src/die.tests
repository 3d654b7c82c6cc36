// With a loaded die, these see every throw that the page makes, and what comes of it.
import test_tabs { BrowserTab, css, open_tab }
import ./helpers {
  click_each, dealt_slice, four_breakfasts, place_bet, saved_game, store_game, store_text,
}
import ./rules/falls { Fall }
import ./rules/game { Game }
import ./rules/toast { Luck, Slice }

// `next` has the faces to come for each size of die, and after those it gives `otherwise`. `thrown`
// has the size of the die in each throw so far.
shared type LoadedDie {
  next: Map<Int, List<Int>> = Map(),
  otherwise: Int = 0,
  thrown: List<Int> = [],
}

LoadedDie is Die {
  fn throw(edit self, faces: Int) -> Int {
    @thrown.push(faces)
    edit coming = @next.get_or_insert(faces, [])
    if coming.is_empty() { @otherwise % faces } else { coming.remove(0) }
  }
}

with test_tabs, Die = LoadedDie {}

// Each move ends with this throw, which deals the spare game in case the browser's data is cleared.
const spare = 6

// The next throw gives this slice, and every later one gives another.
fn load_for(slice: Slice) {
  Die.next[6] = [Int(slice)]
  Die.otherwise = (Int(slice) + 1) % 6
}

fn throws_in(steps: fn()) -> List<Int> {
  Die.thrown = []
  steps()
  Die.thrown
}

test "rolls of 0 and 59 land butter down and then butter up, whichever slices are dropped" {
  set_time_limit(2m)
  tab = open_tab("/")
  for first in Slice.all {
    for second in Slice.all {
      store_game(tab, Game(:sneaky, :bea))
      Die.next[60] = [0, 59]
      tab.click("Drop {first.label}")
      expect tab.texts(css(".bubble strong")) == ["{first.label} landed butter side down."]
      tab.click("Drop {second.label}")
      expect tab.texts(css(".bubble strong")) == ["{second.label} landed butter side up."]
    }
  }
}

test "a drop is settled by one throw, whatever the roll, the slice and the luck" {
  set_time_limit(2m)
  luck = each(Luck.blatant, Luck.sneaky, Luck.faint)
  tab = open_tab("/")
  for roll in 0..60 {
    // Rounds are played out to the last crumb, and each slice has its turns as the unlucky one.
    unlucky = Slice.all[roll * 6 / luck.crumbs % 6]
    if roll * 6 % luck.crumbs == 0 { store_game(tab, Game(luck, unlucky)) }
    for slice in Slice.all {
      Die.next[60] = [roll]
      expect throws_in(() => tab.press("{Int(slice) + 1}")) == [60, spare]
      expect saved_game(tab).seen().falls.last()
        == Fall { slice, landing: luck.land(slice == unlucky, roll) }
    }
  }
}

type Deal = first_round | cleared_data | next_breakfast | change_of_luck(Luck) | forgetting

// Brings about a deal whose throw gives this slice, and checks that no other throw is made for it.
fn deal_by(deal: Deal, tab: BrowserTab, slice: Slice) {
  match deal {
    :first_round => {
      store_text(tab, none)
      load_for(slice)
      expect throws_in(() => tab.reload()) == [6]
    }
    :cleared_data => {
      store_game(tab, Game(:sneaky, :bea))
      load_for(slice)
      expect throws_in(() => tab.press("1")) == [60, spare]
      expect throws_in(() => store_text(tab, none)) == []
    }
    :next_breakfast => {
      store_game(tab, four_breakfasts())
      load_for(slice)
      expect throws_in(() => tab.click("Next breakfast")) == [6, spare]
    }
    :change_of_luck(luck) => {
      store_game(tab, Game(:sneaky, :bea))
      load_for(slice)
      expect throws_in(() => tab.click(luck.label)) == [6, spare]
    }
    :forgetting => {
      store_game(tab, four_breakfasts())
      load_for(slice)
      expect throws_in(
        () => click_each(tab, "Your charts, Forget every breakfast, Forget them, The table")
      ) == [6, spare]
    }
  }
}

test "every deal is settled by one throw, whatever it gives and whatever is thrown later" {
  set_time_limit(2m)
  deal = each(
    Deal.first_round,
    Deal.cleared_data,
    Deal.next_breakfast,
    Deal.change_of_luck(:blatant),
    Deal.change_of_luck(:sneaky),
    Deal.change_of_luck(:faint),
    Deal.forgetting,
  )
  tab = open_tab("/")
  for slice in Slice.all {
    // Repeating it shows a second throw that goes by a count of the deals, and not by the die.
    for _ in 0..10 { deal_by(deal, tab, slice) }

    expect throws_in(() => tab.press("1")) == [60, spare]
    expect throws_in(() => { expect place_bet(tab) == slice }) == [spare]
  }
}

test "choosing the luck after asking the cat deals afresh, by one throw" {
  tab = open_tab("/")
  expect throws_in(() => click_each(tab, "Ask the cat, Show the odds")) == [spare]

  // The second press deals the very round that's there already.
  for slice in Slice.all {
    for _ in 0..2 {
      load_for(slice)
      expect throws_in(() => tab.click("Sneaky")) == [6, spare]
      expect dealt_slice(tab) == slice and saved_game(tab).is_practice()
    }
  }
}

test "a first round that isn't saved yet keeps the slice that it was dealt" {
  is_full = each(true, false)
  load_for(:fred)
  tab = open_tab("/")
  tab.set_storage_full(is_full)

  // This changes nothing, so there may seem to be nothing to save.
  load_for(:fred)
  tab.click("Sneaky")
  click_each(tab, "Drop Bea, Stop and bet, Place bet")

  expect tab.is_visible("It was Fred.")
}
