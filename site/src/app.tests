import json
import random
import test_tabs { BrowserTab, css, open_tab, role }
import ./helpers {
  breakfast_of, click_each, down, four_breakfasts, game_after, game_of, open_with, played,
  saved_game, seven_drops, sliders, store_game, store_text, up,
}
import ./rules/falls { Fall }
import ./rules/spread { Percent }
import ./rules/toast { Luck, Slice }

with test_tabs

fn fits(tab: BrowserTab) -> Bool { not tab.overflows_horizontally(css("html")) }

test "every screen fits a phone" {
  set_time_limit(2m)
  tab = open_with(played(40, boldness: 2))
  tab.resize(360, 740)
  for address in ["/charts", "/help", "/breakfasts/9", "/"] {
    tab.visit(address)
    expect fits(tab)
  }

  for button in ["Next breakfast", "Drop Fred", "Stop and bet"] {
    tab.click(button)
    expect fits(tab)
  }
}

// Nothing needs scrolling to, and the cat's words are clear of the plates.
fn expect_all_in_view(tab: BrowserTab) {
  (page, bubble) = (tab.bounding_box(css(".page")), tab.bounding_box(css(".bubble")))
  expect page.y == 0.0 and page.height <= 750.0 and fits(tab)
  expect tab.bounding_boxes(css(".plate")).all(plate => not plate.overlaps(bubble))
  for box in tab.bounding_boxes(css("#main-button, .score, .crumbs")) {
    expect box.y + box.height <= 750.0
  }
}

test "the table fits a phone of 390 by 750, with the longest tallies and remarks" {
  set_time_limit(4m)
  tab = open_tab("/")
  tab.resize(390, 750)
  expect_all_in_view(tab)
  plates = tab.bounding_boxes(css(".plate"))
  tab.click("Faint")

  // The cat names five slices, and then quotes a range of shares and the longest of the costs.
  for drops in [0, 10, 21, 35, 36] {
    falls = List.filled_by(drops, n => if n % 3 == 1 { down(:bea) } else { up(:bea) })
    store_game(tab, game_after(falls, luck: :faint, is_asked: true))
    expect_all_in_view(tab)
    expect tab.bounding_boxes(css(".plate")) == plates
    for button in ["Stop and bet", "Place bet"] {
      tab.click(button)
      expect_all_in_view(tab)
    }
  }
}

test "a stick of butter follows the pointer" {
  set_time_limit(2m)
  tab = open_with(seven_drops())
  tab.click("Stop and bet")
  track = css(".cyril .slider")
  box = tab.bounding_box(track)
  tab.point_at(track, box.width / 2, box.height * 5 / 6)
  tab.pointer_down()
  tab.point_at(track, box.width / 2, box.height / 4)
  tab.pointer_up()

  expect sliders(tab) == [5, 5, 75, 5, 5, 5]
}

test "a saved game that can't be read gives a fresh table" {
  tab = open_tab("/")
  store_text(tab, `{"breakfasts":[{"bet":"burnt"}]}`)
  tab.reload()
  tab.click("Drop Alfie")

  expect tab.texts(css(".crumbs")) == ["23 crumbs left"]
}

test "the charts don't pass off breakfasts that can't be read as never played" {
  tab = open_tab("/charts")
  store_text(tab, json.encode(four_breakfasts()).replace("80", "81"))
  tab.reload()

  expect tab.texts(role(:alert)) == [
    "The game that was saved in this browser can't be read. If you play on, you start again without your earlier breakfasts.",
  ]
}

test "whatever is saved, every screen either has all of its breakfasts or warns that it hasn't" {
  set_time_limit(2m)
  whole = json.encode(four_breakfasts())
  var texts: List<Text> = [whole, whole.replace("edie", "gus"), whole.replace("faint", "dire")]
  for at in 1..whole.size by 37 {
    texts.append([whole.first_bytes(at), whole.first_bytes(at) + whole[at + 1..]])
  }

  tab = open_tab("/")
  for text in texts {
    store_text(tab, text)
    tab.visit("/charts")
    is_whole = tab.count(css(".row-link")) == 4
    for link in ["The table", "How it works", "Your charts"] {
      tab.click(link)
      expect tab.count(role(:alert)) == if is_whole { 0 } else { 1 }
    }
  }
}

test "an address that leads nowhere leads back to the table" {
  tab = open_tab("/pantry")
  tab.click("Back to the table")

  expect tab.is_visible("Drop Alfie")
}

test "clicking about at random breaks nothing" {
  set_time_limit(2m)
  tab = open_with(played(3, boldness: 2))
  tab.run_random_steps(120)
}

test "the unlucky slice is dealt at random, and lands butter down about as often as stated" {
  set_time_limit(2m)
  tab = open_tab("/")
  for _ in 0..30 {
    for _ in 0..4 {
      for key in 1..=6 { tab.press("{key}") }
    }

    click_each(tab, "Stop and bet, Place bet, Next breakfast")
  }

  breakfasts = saved_game(tab).breakfasts
  unlucky_downs = breakfasts.sum(it => it.seen.tally(it.unlucky).down)
  all_downs = breakfasts.sum(it => it.seen.falls.count(fall => fall.landing == :butter_down))

  // Of 120 and 600 drops, 90 and 150 are expected. The margins are three standard deviations.
  expect (unlucky_downs - 90).abs() <= 14 and (all_downs - unlucky_downs - 150).abs() <= 32
  expect Set.of(breakfasts.map(it => it.unlucky)).size == 6
}

// What follows is a plain model of the game, which shares no formula with the rules.
data Model {
  luck: Luck = :sneaky,
  falls: List<Fall> = [],
  is_practice: Bool = false,
  bets: Int = 0,
}

table stated(luck: Luck) -> (F64, Int) {
  :blatant => (4.0 / 5.0, 18)
  :sneaky  => (3.0 / 4.0, 24)
  :faint   => (2.0 / 3.0, 36)
}

fn Model.crumbs(self) -> Int { stated(@luck).1 - @falls.size }

fn Model.landed(self, slice: Slice, is_down: Bool) -> Int {
  @falls.count(fall => fall.slice == slice and (fall.landing == :butter_down) == is_down)
}

fn Model.likelihood(self, suspect: Slice) -> F64 {
  var product = 1.0
  for fall in @falls {
    down = if fall.slice == suspect { stated(@luck).0 } else { 1.0 - stated(@luck).0 }
    product *= if fall.landing == :butter_down { down } else { 1.0 - down }
  }

  product
}

fn Model.chance(self, slice: Slice) -> Text {
  // The nudge rounds an exact half up, whichever side of it the floats have landed.
  percent = 100.0 * @likelihood(slice) / Slice.all.sum(it => @likelihood(it)) + 1e-12
  if percent < 0.5 {
    "<1%"
  } else if percent >= 99.5 {
    ">99%"
  } else {
    "{percent.round().to_fixed(0)}%"
  }
}

// Brier's rule takes off half of the squared distance from the truth.
fn brier(shares: [Int], unlucky: Slice) -> Int {
  10_000 - Slice.all.sum(it => (shares[Int(it)] - (if it == unlucky { 100 } else { 0 })).pow(2)) / 2
}

fn expect_table(tab: BrowserTab, model: Model, shows_odds: Bool) {
  expect tab.texts(css(".counts"))
    == Slice.all.map(slice => "{model.landed(slice, true)} down {model.landed(slice, false)} up")
  expect tab.texts(css(".stick.evidence"))
    == if shows_odds { Slice.all.map(slice => model.chance(slice)) } else { [] }
  expect tab.texts(css(".segmented [aria-pressed=true]")) == [model.luck.label]
}

fn drop_on(tab: BrowserTab, edit model: Model, slice: Slice) {
  tab.press("{Int(slice) + 1}")
  if model.crumbs() == 0 { return }

  // The die isn't loaded here, so the model takes the cat's word for the landing.
  is_down = tab.is_visible("{slice.label} landed butter side down.")
  model.falls.push(Fall { slice, landing: if is_down { :butter_down } else { :butter_up } })
}

// Places the bet in one tab, reads the result in both, and goes on to the next breakfast.
fn bet_on(tab: BrowserTab, other: BrowserTab, edit model: Model, slice: Slice, percent: Percent) {
  tab.click("Stop and bet")
  tab.type("Bet on {slice.label}", "{percent}")
  shares = sliders(tab)
  expect shares[Int(slice)] == percent and shares.sum() == 100
  expect tab.texts(css(".payout b")) == Slice.all.map(it => brier(shares, it).with_commas())
  expect_table(tab, model, model.is_practice)

  tab.click("Place bet")
  breakfast = saved_game(tab).breakfasts[model.bets]
  expect breakfast.seen.falls == model.falls and breakfast.is_practice == model.is_practice
  score = brier(shares, breakfast.unlucky) + 50 * model.crumbs()
  for it in [tab, other] {
    expect_table(it, model, true)
    expect it.is_visible("It was {breakfast.unlucky.label}.")
    expect it.texts(css(".stick.butter")) == shares.map(share => "{share}%")
    expect it.texts(css(".score strong"))[0] == "{score.with_commas()} points"
  }

  tab.click("Next breakfast")
  model = Model { luck: model.luck, bets: model.bets + 1 }
}

type Move =
  | drop(Slice)
  | drop_a_dozen(Slice)
  | choose(Luck)
  | ask_the_cat
  | bet(Slice, Percent)
  | reload
  | change_tabs

fn play_beside_the_model(moves: [Move]) {
  var tab = open_tab("/"), other = open_tab("/"), model = Model {}
  for move in moves {
    match move {
      :drop(slice) => drop_on(tab, edit model, slice)
      :drop_a_dozen(slice) => for _ in 0..12 { drop_on(tab, edit model, slice) }
      :choose(luck) => if model.falls.is_empty() {
        tab.click(luck.label)
        model.luck = luck
      }
      :ask_the_cat => if not model.is_practice {
        click_each(tab, "Ask the cat, Show the odds")
        model.is_practice = true
      }
      :bet(slice, percent) => bet_on(tab, other, edit model, slice, percent)
      :reload => tab.reload()
      :change_tabs => (tab, other) = (other, tab)
    }

    for it in [tab, other] {
      expect_table(it, model, model.is_practice)
      expect it.texts(css(".crumbs")) == ["{model.crumbs().with_noun("crumb", "crumbs")} left"]
      expect it.is_disabled("Faint") == not model.falls.is_empty()
      expect it.is_disabled("Ask the cat") == model.is_practice
      expect it.screen().contains("Best move") == model.is_practice
    }
  }
}

test "two tabs agree with a plain model of the game" {
  set_time_limit(8m)
  var rng = random.new(each(1, 2, 3)), moves = List<Move>()
  for _ in 0..60 {
    moves.push(match rng.below(9) {
      0..=2 => :drop(Slice.all[rng.below(6)])
      3 => :drop_a_dozen(Slice.all[rng.below(6)])
      4 => :choose(Luck.all[rng.below(3)])
      5 => :ask_the_cat
      6 => :bet(Slice.all[rng.below(6)], rng.below(101))
      7 => :reload
      else => :change_tabs
    })
  }

  play_beside_the_model(moves)
}

test "they agree through every slider and level of luck, down to the last crumb" {
  set_time_limit(8m)
  play_beside_the_model(Slice.all.flat_map(slice => [
    Move.ask_the_cat,
    :choose(Luck.all[Int(slice) % 3]),
    :drop_a_dozen(slice),
    :change_tabs,
    :drop_a_dozen(Slice.all[5 - Int(slice)]),
    :reload,
    :drop_a_dozen(slice),
    :bet(slice, 20 * Int(slice)),
  ]))
}

fn count_flat(text: Str) -> Int {
  text.words().list().count(word => ["0", "100"].has(word.replace("%", "").replace(".", "")))
}

// How many figures on each screen are a flat 0 or 100, after Alfie has always landed the same way.
// Costs and luck are in points, and may well be 0.
fn flat_figures(fall: Fall, drops: Int) -> List<Int> {
  breakfasts = [Slice.alfie, :bea].map(
    it => breakfast_of(:faint, List.filled(drops, fall), [75, 5, 5, 5, 5, 5], unlucky: it)
  )
  tab = open_with(game_of(breakfasts))
  ["/", "/breakfasts/1", "/charts"].map(address => {
    tab.visit(address)
    in_points = tab.texts(css(".account dd, .moves .cost, .judged, .shortfall b"))
    count_flat(tab.screen()) - in_points.sum(text => count_flat(text))
  })
}

test "however one-sided the falls, no screen rules a slice in or out" {
  set_time_limit(2m)
  fall = each(down(:alfie), up(:alfie))

  expect flat_figures(fall, drops: 12) == flat_figures(fall, drops: 2)
}
