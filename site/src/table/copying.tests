// "Copy the cat", which sets the sliders to the cat's bet.
import test_tabs { BrowserTab, css, role }
import ../die { Die }
import ../helpers {
  ButteredDie, bea_down, click_each, down, even_bet, game_after, open_bet, saved_game, scores,
  sliders, up,
}
import ../rules/toast { Luck, Slice }

with test_tabs, Die = ButteredDie {}

fn odds(tab: BrowserTab) -> Text { tab.texts(css(".stick.evidence")).join(" ") }

test "a copy spends and places nothing, and once placed it scores what the cat scores" {
  game = game_after(bea_down(2), is_asked: true)
  tab = open_bet(game)
  tab.click("Copy the cat")

  expect odds(tab) == "7% 64% 7% 7% 7% 7%" and sliders(tab) == [7, 65, 7, 7, 7, 7]
  expect tab.texts(css(".payout b")) == ["3,465", "9,265", "3,465", "3,465", "3,465", "3,465"]
  expect tab.texts(css(".crumbs")) == ["22 crumbs left"] and saved_game(tab) == game

  tab.click("Place bet")
  expect scores(tab) == ["10,365 points", "10,365 points"]
  expect tab.is_visible("Well judged. You put 65% on Bea, and the evidence supported 64%.")
  tab.click("See the replay")
  expect tab.texts(css(".account .cost dt"))[3] == "Your bet"
  expect tab.texts(css(".account .cost dd"))[3] == "0"
}

test "a copy replaces what was set, and its biggest share is the first to give way" {
  tab = open_bet(game_after(bea_down(2) + [down(:dot), up(:alfie)], is_asked: true))
  tab.type("Bet on Fred", "90")
  tab.click("Copy the cat")
  expect odds(tab) == "2% 59% 7% 20% 7% 7%" and sliders(tab) == [2, 59, 7, 20, 6, 6]

  tab.type("Bet on Dot", "30")
  expect sliders(tab) == [2, 49, 7, 30, 6, 6]
  tab.click("Copy the cat")
  tab.type("Bet on Bea", "70")
  expect sliders(tab) == [2, 70, 7, 9, 6, 6]

  tab.click("Place bet")
  expect saved_game(tab).breakfasts[0].bet.shares == [2, 70, 7, 9, 6, 6]
}

test "a second press leaves a copy as it is" {
  tab = open_bet(game_after(bea_down(5), is_asked: true))
  for _ in 0..2 {
    tab.click("Copy the cat")
    expect sliders(tab) == [1, 98, 1, 0, 0, 0]
  }

  tab.click("Place bet")
  expect scores(tab) == ["10,947 points", "10,947 points"]
  expect tab.texts(css(".lesson")) == ["That was close to best play."]
}

test "a copy doesn't follow later falls, and can be evened out" {
  tab = open_bet(game_after(bea_down(2), is_asked: true))
  click_each(tab, "Copy the cat, Keep dropping, Drop Bea, Stop and bet")
  expect odds(tab) == "3% 84% 3% 3% 3% 3%" and sliders(tab) == [7, 65, 7, 7, 7, 7]

  tab.click("Copy the cat")
  expect sliders(tab) == [3, 85, 3, 3, 3, 3]
  tab.click("Even it out")
  expect sliders(tab) == even_bet
}

test "with nothing to tell the slices apart, the copy is even" {
  all_up = List.filled_by(36, n => up(Slice.all[n % 6]))
  for (game, crumbs) in [
    (game_after([], is_asked: true), 24),
    (game_after(all_up, luck: :faint, is_asked: true), 0),
  ] {
    tab = open_bet(game)
    tab.type("Bet on Cyril", "100")
    tab.click("Copy the cat")

    expect sliders(tab) == even_bet and tab.texts(css(".crumbs")) == ["{crumbs} crumbs left"]
  }
}

test "a copy isn't carried into the next breakfast" {
  tab = open_bet(game_after([up(:alfie), up(:alfie)] + bea_down(4), luck: :blatant, is_asked: true))
  tab.click("Copy the cat")
  expect sliders(tab) == [0, 99, 1, 0, 0, 0]
  tab.click("Place bet")
  expect scores(tab) == ["10,599 points", "10,599 points"]

  click_each(tab, "Next breakfast, Stop and bet")
  expect sliders(tab) == even_bet
}

test "of two equal shares in a copy, the one nearer to Alfie gives way first" {
  tab = open_bet(game_after([down(:edie), down(:bea)], is_asked: true))
  tab.click("Copy the cat")
  expect sliders(tab) == [10, 30, 10, 10, 30, 10]
  tab.type("Bet on Fred", "50")

  expect sliders(tab) == [10, 0, 10, 10, 20, 50]
}

test "an unasked cat gives nothing away unless the player says yes" {
  game = game_after(bea_down(2))
  tab = open_bet(game)
  tab.type("Bet on Fred", "90")
  before = tab.screen()
  tab.click("Copy the cat")
  expect tab.has_text(role(:dialog), "This breakfast then counts as practice")
  expect tab.texts(css(".stick")) == ["2%", "2%", "2%", "2%", "2%", "90%"]
  tab.click("Cancel")

  expect tab.screen() == before and saved_game(tab) == game
}

test "a yes copies the bet, and keeps that breakfast off the charts" {
  tab = open_bet(game_after(bea_down(2)))
  click_each(tab, "Copy the cat, Ask and copy")
  expect odds(tab) == "7% 64% 7% 7% 7% 7%" and sliders(tab) == [7, 65, 7, 7, 7, 7]
  expect saved_game(tab) == game_after(bea_down(2), is_asked: true)

  click_each(tab, "Place bet, Your charts")
  expect tab.texts(css("tbody td"))[0] == "Replay 1 practice"
  expect tab.count(css(".gap, .figures, .value")) == 0
}

test "with no crumbs left and no way back to the drops, the cat can still be asked and copied" {
  luck = each(Luck.blatant, Luck.sneaky, Luck.faint)
  tab = open_bet(game_after(bea_down(luck.crumbs), luck: luck))
  expect tab.is_disabled("Keep dropping")
  click_each(tab, "Copy the cat, Ask and copy")
  expect sliders(tab) == [0, 100, 0, 0, 0, 0]

  tab.click("Place bet")
  expect scores(tab) == ["10,000 points", "10,000 points"]
}
