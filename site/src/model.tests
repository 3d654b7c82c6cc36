// Whole games, played beside a plain model that shares no formula with the rules.
import random
import test_tabs { BrowserTab, css, open_tab }
import ./helpers { click_each, saved_game, scores, sliders }
import ./rules/falls { Fall }
import ./rules/spread { Percent }
import ./rules/toast { Luck, Slice }

with test_tabs

data Model {
  luck: Luck = :sneaky,
  falls: List<Fall> = [],
  is_practice: Bool = false,
  bets: Int = 0,
}

table stated(luck: Luck) -> (F64, Int) {
  :blatant => (4.0 / 5.0, 18)
  :sneaky  => (3.0 / 4.0, 24)
  :faint   => (2.0 / 3.0, 36)
}

fn Model.crumbs(self) -> Int { stated(@luck).1 - @falls.size }

fn Model.landed(self, slice: Slice, is_down: Bool) -> Int {
  @falls.count(fall => fall.slice == slice and (fall.landing == :butter_down) == is_down)
}

fn Model.likelihood(self, suspect: Slice) -> F64 {
  var product = 1.0
  for fall in @falls {
    down = if fall.slice == suspect { stated(@luck).0 } else { 1.0 - stated(@luck).0 }
    product *= if fall.landing == :butter_down { down } else { 1.0 - down }
  }

  product
}

fn Model.chance(self, slice: Slice) -> Text {
  // The nudge rounds an exact half up, whichever side of it the floats have landed.
  percent = 100.0 * @likelihood(slice) / Slice.all.sum(it => @likelihood(it)) + 1e-12
  if percent < 0.5 {
    "<1%"
  } else if percent >= 99.5 {
    ">99%"
  } else {
    "{percent.round().to_fixed(0)}%"
  }
}

// Brier's rule takes off half of the squared distance from the truth.
fn brier(shares: [Int], unlucky: Slice) -> Int {
  10_000 - Slice.all.sum(it => (shares[Int(it)] - (if it == unlucky { 100 } else { 0 })).pow(2)) / 2
}

fn expect_table(tab: BrowserTab, model: Model, shows_odds: Bool) {
  expect tab.texts(css(".counts"))
    == Slice.all.map(slice => "{model.landed(slice, true)} down {model.landed(slice, false)} up")
  expect tab.texts(css(".stick.evidence"))
    == if shows_odds { Slice.all.map(slice => model.chance(slice)) } else { [] }
  expect tab.texts(css(".segmented [aria-pressed=true]")) == [model.luck.label]
}

fn drop_on(tab: BrowserTab, edit model: Model, slice: Slice) {
  tab.press("{Int(slice) + 1}")
  if model.crumbs() == 0 { return }

  // The die isn't loaded here, so the model takes the cat's word for the landing.
  is_down = tab.is_visible("{slice.label} landed butter side down.")
  model.falls.push(Fall { slice, landing: if is_down { :butter_down } else { :butter_up } })
}

// Places the bet in one tab, reads the result in both, and goes on to the next breakfast.
fn bet_on(tab: BrowserTab, other: BrowserTab, edit model: Model, slice: Slice, percent: Percent) {
  tab.click("Stop and bet")
  tab.type("Bet on {slice.label}", "{percent}")
  shares = sliders(tab)
  expect shares[Int(slice)] == percent and shares.sum() == 100
  expect tab.texts(css(".payout b")) == Slice.all.map(it => brier(shares, it).with_commas())
  expect_table(tab, model, model.is_practice)

  tab.click("Place bet")
  breakfast = saved_game(tab).breakfasts[model.bets]
  expect breakfast.seen.falls == model.falls and breakfast.is_practice == model.is_practice
  score = brier(shares, breakfast.unlucky) + 50 * model.crumbs()
  for it in [tab, other] {
    expect_table(it, model, true)
    expect it.is_visible("It was {breakfast.unlucky.label}.")
    expect it.texts(css(".stick.butter")) == shares.map(share => "{share}%")
    expect scores(it)[0] == "{score.with_commas()} points"
  }

  tab.click("Next breakfast")
  model = Model { luck: model.luck, bets: model.bets + 1 }
}

type Move =
  | drop(Slice)
  | drop_a_dozen(Slice)
  | choose(Luck)
  | ask_the_cat
  | bet(Slice, Percent)
  | reload
  | change_tabs

fn play_beside_the_model(moves: [Move]) {
  var tab = open_tab("/"), other = open_tab("/"), model = Model {}
  for move in moves {
    match move {
      :drop(slice) => drop_on(tab, edit model, slice)
      :drop_a_dozen(slice) => for _ in 0..12 { drop_on(tab, edit model, slice) }
      :choose(luck) => if model.falls.is_empty() {
        tab.click(luck.label)
        model.luck = luck
      }
      :ask_the_cat => if not model.is_practice {
        click_each(tab, "Ask the cat, Show the odds")
        model.is_practice = true
      }
      :bet(slice, percent) => bet_on(tab, other, edit model, slice, percent)
      :reload => tab.reload()
      :change_tabs => (tab, other) = (other, tab)
    }

    for it in [tab, other] {
      expect_table(it, model, model.is_practice)
      expect it.texts(css(".crumbs")) == ["{model.crumbs().with_noun("crumb", "crumbs")} left"]
      expect it.is_disabled("Faint") == not model.falls.is_empty()
      expect it.is_disabled("Ask the cat") == model.is_practice
      expect it.screen().contains("Best move") == model.is_practice
    }
  }
}

test "two tabs agree with a plain model of the game" {
  set_time_limit(8m)
  var rng = random.new(each(1, 2, 3)), moves = List<Move>()
  for _ in 0..60 {
    moves.push(match rng.below(9) {
      0..=2 => :drop(Slice.all[rng.below(6)])
      3 => :drop_a_dozen(Slice.all[rng.below(6)])
      4 => :choose(Luck.all[rng.below(3)])
      5 => :ask_the_cat
      6 => :bet(Slice.all[rng.below(6)], rng.below(101))
      7 => :reload
      else => :change_tabs
    })
  }

  play_beside_the_model(moves)
}

test "the page and the model agree through every slider and level of luck, down to the last crumb" {
  set_time_limit(8m)
  play_beside_the_model(Slice.all.flat_map(slice => [
    Move.ask_the_cat,
    :choose(Luck.all[Int(slice) % 3]),
    :drop_a_dozen(slice),
    :change_tabs,
    :drop_a_dozen(Slice.all[5 - Int(slice)]),
    :reload,
    :drop_a_dozen(slice),
    :bet(slice, 20 * Int(slice)),
  ]))
}
