// A move is for the round that its tab was shown, whatever another tab has done since.
import test_tabs { css, open_tab }
import ./die { Die }
import ./helpers {
  ButteredDie, add_falls, bea_down, click_each, down, even_bet, four_breakfasts, game_after,
  open_bet, open_with, saved_game, saved_text, seven_drops, sliders, spread_80_and_12, store_game,
  store_text,
}
import ./rules/bet { Bet }
import ./rules/game { Game }
import ./rules/toast { Luck }

with test_tabs

test "two tabs spend the same crumbs" {
  (first, second) = (open_tab("/"), open_tab("/"))
  for _ in 0..3 {
    first.click("Drop Alfie")
    second.click("Drop Fred")
  }

  for tab in [first, second] {
    expect tab.texts(css(".crumbs")) == ["18 crumbs left"]
    expect tab.count(css(".alfie .mark")) == 3 and tab.count(css(".fred .mark")) == 3
  }
}

test "a tab that has missed some moves takes back no fall, and can't deal the round again" {
  for (button, crumbs) in [("Faint", 17), ("Drop Fred", 16)] {
    tab = open_with(Game(:sneaky, :cyril))
    store_game(tab, seven_drops(), is_heard: false)
    tab.click(button)

    expect tab.texts(css(".crumbs")) == ["{crumbs} crumbs left"]
    expect saved_game(tab).seen().after(7) == seven_drops().seen()
  }
}

// What another tab may have saved, once it has left behind the round or the result in `start`.
fn later_games(start: Game) -> List<Game> {
  var game = copy start, later = List<Game>()
  if game.can_deal() {
    for luck in [Luck.sneaky, :faint] {
      game.deal(luck, :cyril)
      later.push(game)
    }
  }

  game.settle(Bet { shares: [100, 0, 0, 0, 0, 0] })
  later.push(game)
  game.deal(:sneaky, :bea)
  later.push(game)
  add_falls(edit game, [down(:fred)])
  later.push(game)

  // Forgetting starts the numbers again, so this round may look just like the first.
  game.forget_breakfasts(:dot)
  later.push(game)

  later
}

test "no move reaches a round that the tab hasn't shown, and the tab then catches up" {
  set_time_limit(4m)
  (start, presses) = each(
    (Game(:sneaky, :cyril), "Drop Fred"),
    (Game(:sneaky, :cyril), "Blatant"),
    (Game(:sneaky, :cyril), "Ask the cat, Show the odds"),
    (Game(:sneaky, :cyril), "Stop and bet, Place bet"),
    (seven_drops(), "Drop Fred"),
    (seven_drops(), "Ask the cat, Show the odds"),
    (seven_drops(), "Stop and bet, Place bet"),
    (four_breakfasts(), "Next breakfast"),
  )
  tab = open_tab("/")
  for game in later_games(start) {
    store_game(tab, start)
    store_game(tab, game, is_heard: false)
    click_each(tab, presses)

    expect saved_game(tab) == game and tab.count(css("[data-landing]")) == 0
    caught_up = tab.screen()
    tab.reload()
    expect tab.screen() == caught_up
  }
}

test "a tab that hasn't heard that the cat was asked can't un-ask it by choosing the luck" {
  var game = Game(:sneaky, :cyril)
  tab = open_with(game)
  game.ask_the_cat()
  store_game(tab, game, is_heard: false)
  tab.click("Faint")

  expect tab.texts(css("h1, .crumbs")) == ["Breakfast 1, for practice", "36 crumbs left"]
}

test "a yes to the cat still counts if another tab has only dropped a slice meanwhile" {
  first = open_with(seven_drops())
  second = open_tab("/")
  first.click("Ask the cat")
  second.click("Drop Bea")
  first.click("Show the odds")

  expect second.texts(css("h1")) == ["Breakfast 1, for practice"]
}

test "a yes to the cat counts after another tab's drop, but not after its change of luck" {
  (presses, title, odds) = each(
    ("Faint, Sneaky, Drop Dot", "Breakfast 1", 0),
    ("Sneaky, Drop Dot", "Breakfast 1", 0),
    ("Drop Dot", "Breakfast 1, for practice", 6),
  )
  (first, second) = (open_tab("/"), open_tab("/"))
  first.click("Ask the cat")
  click_each(second, presses)
  first.click("Show the odds")

  expect first.texts(css("h1, .crumbs")) == [title, "23 crumbs left"]
  expect first.count(css(".stick.evidence")) == odds
}

test "a yes to the cat does nothing if the tab slept while another bet and forgot every breakfast" {
  (first, second) = (open_tab("/"), open_tab("/", browser: "unheard"))
  first.click("Ask the cat")
  click_each(second, "Stop and bet, Place bet, Your charts, Forget every breakfast, Forget them")
  click_each(second, "The table, Drop Bea, Drop Dot")
  store_text(first, saved_text(second), is_heard: false)
  first.click("Show the odds")

  expect first.texts(css("h1, .crumbs")) == ["Breakfast 1", "22 crumbs left"]
  expect first.count(css(".stick.evidence")) == 0
}

test "a yes to the cat doesn't make practice of a round that was dealt after the question" {
  first = open_with(seven_drops())
  second = open_tab("/")
  first.click("Ask the cat")
  click_each(second, "Stop and bet, Place bet, Next breakfast, Drop Bea")
  first.click("Show the odds")

  expect second.texts(css("h1")) == ["Breakfast 2"] and second.count(css(".stick.evidence")) == 0
}

test "a bet that's begun in one tab isn't carried into a round that another tab dealt" {
  first = open_with(seven_drops())
  second = open_tab("/")
  spread_80_and_12(first)
  click_each(second, "Stop and bet, Place bet")
  expect first.is_visible("It was Cyril.")
  second.click("Next breakfast")
  first.click("Stop and bet")

  expect sliders(first) == even_bet
  expect saved_game(first).breakfasts.size == 1
}

test "a tab that catches up keeps no bet from the round that it had" {
  for game in later_games(seven_drops())[1..] {
    tab = open_with(seven_drops())
    tab.click("Stop and bet")
    tab.type("Bet on Cyril", "80")
    tab.click("Keep dropping")
    store_game(tab, game, is_heard: false)
    click_each(tab, "Drop Bea, Stop and bet")

    expect tab.value("Bet on Cyril") == "17"
  }
}

test "a tab that has missed a bet can't place a second one on that round" {
  var game = seven_drops(unlucky: :edie)
  tab = open_with(game)
  spread_80_and_12(tab)
  game.settle(Bet { shares: [100, 0, 0, 0, 0, 0] })
  store_game(tab, game, is_heard: false)
  tab.click("Place bet")

  expect saved_game(tab) == game and tab.texts(css(".stick.butter"))[0] == "100%"
}

test "a tab that has missed a deal doesn't place its old bet on the new round" {
  var game = seven_drops()
  tab = open_with(game)
  spread_80_and_12(tab)
  game.settle(Bet { shares: [100, 0, 0, 0, 0, 0] })
  game.deal(:sneaky, :bea)
  store_game(tab, game, is_heard: false)
  tab.click("Place bet")

  expect saved_game(tab) == game
  expect tab.texts(css("h1")) == ["Breakfast 2"] and tab.is_visible("Stop and bet")
}

test "a yes copies nothing into a round that another tab dealt after the question" {
  set_time_limit(2m)
  (is_heard, is_asked) = (each(true, false), each(true, false))
  var game = game_after(bea_down(2))
  tab = open_bet(game)
  tab.click("Copy the cat")
  game.settle(Bet { shares: [100, 0, 0, 0, 0, 0] })
  game.deal(:sneaky, :dot)
  add_falls(edit game, [down(:dot)])
  if is_asked { game.ask_the_cat() }
  store_game(tab, game, is_heard: is_heard)
  click_each(tab, "Ask and copy, Stop and bet")

  expect saved_game(tab) == game and sliders(tab) == even_bet
}

test "a drop in another tab clears a copy, even one that's still being asked for"
    with Die = ButteredDie {} {
  first = open_bet(game_after(bea_down(1)))
  second = open_tab("/")
  first.click("Copy the cat")
  second.click("Drop Bea")
  click_each(first, "Ask and copy, Stop and bet")
  expect sliders(first) == even_bet

  first.click("Copy the cat")
  expect sliders(first) == [7, 65, 7, 7, 7, 7]
  second.click("Drop Bea")
  first.click("Stop and bet")
  expect sliders(first) == even_bet
}

test "a copy that missed a fall isn't placed" {
  tab = open_bet(game_after(bea_down(2), is_asked: true))
  store_game(tab, game_after(bea_down(3), is_asked: true), is_heard: false)
  click_each(tab, "Copy the cat, Place bet")

  expect saved_game(tab) == game_after(bea_down(3), is_asked: true)
}
