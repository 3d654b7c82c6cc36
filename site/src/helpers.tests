// What the page tests share.
import json
import random
import test_tabs { BrowserTab, css, open_tab, wait }
import ./die { Die }
import ./rules/bet { Bet }
import ./rules/breakfast { Breakfast }
import ./rules/evidence { Odds }
import ./rules/falls { Fall, Seen }
import ./rules/game { Game }
import ./rules/honesty { honest_bet }
import ./rules/toast { Luck, Slice }

// Presses these buttons or links in turn, as in "Stop and bet, Place bet".
pub fn click_each(tab: BrowserTab, labels: Str, pause: Duration? = none) {
  for label in labels.split_text(", ") {
    tab.click(label)
    if pause is some(time) { wait(time) }
  }
}

// Saves this game as another tab would. A tab that's asleep doesn't hear of that.
pub fn store_game(tab: BrowserTab, game: Game, is_heard: Bool = true) {
  store_text(tab, json.encode(game), is_heard: is_heard)
}

// This is for a save that's damaged, or with none, cleared.
pub fn store_text(tab: BrowserTab, text: Str?, is_heard: Bool = true) {
  tab.store(:local, "game", text, is_heard: is_heard)
}

pub fn saved_text(tab: BrowserTab) -> Text? { tab.stored(:local, "game") }

// Opens the page in a browser that has this game saved.
pub fn open_with(game: Game, address: Str = "/") -> BrowserTab {
  tab = open_tab(address)
  store_game(tab, game)
  tab.reload()
  tab
}

pub fn saved_game(tab: BrowserTab) -> Game {
  json.decode<Game>(saved_text(tab) else panic("nothing has been saved"))
}

// Ends the round on the table, and returns its unlucky slice.
pub fn place_bet(tab: BrowserTab) -> Slice {
  click_each(tab, "Stop and bet, Place bet")

  (saved_game(tab).breakfasts.last() else panic("the bet wasn't saved")).unlucky
}

pub fn dealt_slice(tab: BrowserTab) -> Slice {
  dealt = saved_game(tab).round else panic("no round has been dealt")
  dealt.settle(Bet { shares: [100, 0, 0, 0, 0, 0] }).unlucky
}

pub fn charts_of(breakfasts: [Breakfast]) -> BrowserTab {
  open_with(game_of(breakfasts), "/charts")
}

// Opens the table with this game saved, and brings up the sliders.
pub fn open_bet(game: Game) -> BrowserTab {
  tab = open_with(game)
  tab.click("Stop and bet")
  tab
}

pub fn spread_80_and_12(tab: BrowserTab) {
  tab.click("Stop and bet")
  tab.type("Bet on Cyril", "80")
  tab.type("Bet on Edie", "12")
}

// The shares on the sliders, which their sticks of butter have to show too.
pub fn sliders(tab: BrowserTab) -> [Int; 6] {
  var shares = [0; 6]
  for i, slice in Slice.all {
    shares[i] = tab.value("Bet on {slice.label}").to_int() else panic("not a share")
  }

  expect tab.texts(css(".stick.butter")) == shares.map(share => "{share}%")
  shares
}

// The player's, and then the cat's.
pub fn scores(tab: BrowserTab) -> List<Text> { tab.texts(css(".score strong")) }

// The charts' list of replays, as in "Replay 2 practice".
pub fn listed(tab: BrowserTab) -> List<Text> { tab.texts(css("tbody td:first-child")) }

pub fn down(slice: Slice) -> Fall { Fall { slice, landing: :butter_down } }

pub fn up(slice: Slice) -> Fall { Fall { slice, landing: :butter_up } }

pub fn bea_down(times: Int) -> List<Fall> { List.filled(times, down(:bea)) }

// At every level of luck, these rolls land any slice the same way.
const roll_for_down = 0
const roll_for_up = 59

// With this die, a slice that's dropped on the page lands butter down.
pub data ButteredDie {}

pub ButteredDie is Die {
  fn throw(self, _faces: Int) -> Int { roll_for_down }
}

// Drops the slices so that they land as given. Every game with chosen falls is built by this.
pub fn add_falls(edit game: Game, falls: [Fall]) {
  for fall in falls {
    game.drop(fall.slice, if fall.landing == :butter_down { roll_for_down } else { roll_for_up })
  }
}

// A game in the middle of its first round.
pub fn game_after(
  falls: [Fall],
  luck: Luck = :sneaky,
  unlucky: Slice = :bea,
  is_asked: Bool = false,
) -> Game {
  var game = Game(luck, unlucky)
  if is_asked { game.ask_the_cat() }
  add_falls(edit game, falls)
  game
}

// A game whose bet has just been placed on the last of these.
pub fn game_of(breakfasts: [Breakfast]) -> Game {
  var game = Game(:sneaky, :alfie)
  for it in breakfasts {
    game.deal(it.seen.luck, it.unlucky)
    if it.is_practice { game.ask_the_cat() }
    add_falls(edit game, it.seen.falls)
    game.settle(it.bet)
  }

  game
}

// With sneaky luck, these falls leave weights of 1, 9, 81, 9, 27 and 9, out of 136. `unlucky` is
// the secret, which they don't fix.
pub fn seven_drops(unlucky: Slice = :cyril) -> Game {
  falls = [
    down(:cyril), down(:cyril), up(:alfie), up(:cyril), up(:alfie), down(:edie), down(:cyril),
  ]
  game_after(falls, unlucky: unlucky)
}

// | Breakfast   | Favorite | Bet | Evidence | It was | Score  | The cat's |
// | 1           | Cyril    | 80  | 81/136   | Edie   | 3,770  | 5,842     |
// | 2, practice | Bea      | 100 | 1/6      | Bea    | 11,800 | 7,666     |
// | 3           | Dot      | 50  | 16/21    | Dot    | 9,300  | 10,454    |
// | 4           | Fred     | 100 | 1/6      | Fred   | 11,200 | 6,966     |
pub fn four_breakfasts() -> Game {
  var game = seven_drops(unlucky: :edie)
  game.settle(Bet { shares: [2, 2, 80, 2, 12, 2] })
  game.deal(:faint, :bea)
  game.ask_the_cat()
  game.settle(Bet { shares: [0, 100, 0, 0, 0, 0] })
  game.deal(:blatant, :dot)
  add_falls(edit game, [down(:dot), down(:dot)])
  game.settle(Bet { shares: [10, 10, 10, 50, 10, 10] })
  game.deal(:sneaky, :fred)
  game.settle(Bet { shares: [0, 0, 0, 0, 0, 100] })
  game
}

// Plays breakfasts with a real die. The player always drops the likeliest slice, and bets each
// slice's percent raised to `boldness`, so 1 is honest and 2 is overconfident.
pub fn played(count: Int, boldness: Int) -> Game {
  var rng = random.new(11), game = Game(:sneaky, :alfie)
  for number in 0..count {
    luck = Luck.all[number % 3]
    game.deal(luck, Slice.all[rng.below(6)])
    for _ in 0..rng.between(2, luck.crumbs * 2 / 3) {
      odds = evidence.odds(game.seen())
      game.drop(Slice.all.max_by(slice => odds.weight(slice)) else break, rng.below(60))
    }

    var weights = honest_bet(evidence.odds(game.seen())).shares
    for edit weight in weights { weight = weight.pow(boldness) }
    game.settle(honest_bet(Odds { weights }))
  }

  game
}

pub const even_bet = [17, 17, 17, 17, 16, 16]
const all_on_bea = [0, 100, 0, 0, 0, 0]

pub fn breakfast_of(
  luck: Luck,
  falls: [Fall],
  shares: [Int; 6],
  unlucky: Slice = :bea,
) -> Breakfast {
  Breakfast { seen: Seen { luck, falls }, unlucky, bet: Bet { shares }, is_practice: false }
}

// rules/costs.tests has the costs of these five breakfasts, which were worked out independently.
pub fn no_drops(luck: Luck = :sneaky) -> Breakfast { breakfast_of(luck, [], even_bet) }

pub fn one_drop_each(unlucky: Slice = :alfie) -> Breakfast {
  falls = Slice.all.map(slice => if slice == :alfie { down(slice) } else { up(slice) })
  breakfast_of(:sneaky, falls, [80, 4, 4, 4, 4, 4], unlucky: unlucky)
}

// Bea is dropped seven times, and lands down on all but the last `ups` of them.
pub fn bea_seven_times(ups: Int = 0) -> Breakfast {
  breakfast_of(:sneaky, bea_down(7 - ups) + List.filled(ups, up(:bea)), all_on_bea)
}

pub fn nearly_best() -> Breakfast {
  breakfast_of(:blatant, List.filled(2, up(:alfie)) + bea_down(4), all_on_bea)
}

pub fn all_butter_up() -> Breakfast {
  breakfast_of(:faint, List.filled_by(36, n => up(Slice.all[n % 6])), even_bet)
}

// Three sneaky breakfasts and a blatant one, and then a faint one for practice.
pub fn five_breakfasts() -> Game {
  practice = Breakfast { ..all_butter_up(), is_practice: true }
  game_of([no_drops(), one_drop_each(), bea_seven_times(), nearly_best(), practice])
}
