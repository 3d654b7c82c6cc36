// Saving: a reload, storage that's full, and a save that's damaged.
import json
import test_tabs { css, open_tab, role }
import ./helpers {
  bea_down, click_each, four_breakfasts, game_after, listed, open_bet, open_with, saved_game,
  saved_text, scores, seven_drops, spread_80_and_12, store_text,
}

with test_tabs

test "a reload takes back no fall, and keeps the same unlucky slice" {
  tab = open_tab("/")
  tab.click("Drop Dot")
  (game, counts) = (saved_game(tab), tab.texts(css(".counts")))
  tab.reload()

  expect saved_game(tab) == game and tab.texts(css(".counts")) == counts
}

test "the game goes on, with a warning, when the browser can't save it" {
  tab = open_with(seven_drops())
  tab.set_storage_full(true)
  for _ in 0..2 { tab.click("Drop Bea") }

  expect tab.count(css(".bea .mark")) == 2
  expect tab.is_visible("Your changes couldn't be saved on this device.")
}

test "a first round that can't be saved isn't dealt again at each move" {
  tab = open_tab("/")
  tab.set_storage_full(true)
  for key in ["1", "2", "3"] { tab.press(key) }
  tab.set_storage_full(false)
  tab.press("4")

  expect saved_game(tab).seen().falls.map(fall => fall.slice) == [:alfie, :bea, :cyril, :dot]
}

test "a bet is still scored when the browser can't save it" {
  tab = open_with(seven_drops())
  tab.set_storage_full(true)
  tab.click("Drop Bea")
  spread_80_and_12(tab)
  tab.click("Place bet")

  expect tab.texts(css(".sum"))[0] == "9,720 + 800 for crumbs"
}

test "the cat can be asked and copied when the browser can't save" {
  tab = open_bet(game_after(bea_down(2)))
  tab.set_storage_full(true)
  click_each(tab, "Copy the cat, Ask and copy, Place bet")

  expect scores(tab) == ["10,365 points", "10,365 points"]
  expect tab.texts(css("h1")) == ["Breakfast 1, for practice"]
}

test "a saved game that can't be read gives a fresh table" {
  tab = open_tab("/")
  store_text(tab, `{"breakfasts":[{"bet":"burnt"}]}`)
  tab.reload()
  tab.click("Drop Alfie")

  expect tab.texts(css(".crumbs")) == ["23 crumbs left"]
}

test "the charts don't pass off breakfasts that can't be read as never played" {
  tab = open_tab("/charts")
  store_text(tab, json.encode(four_breakfasts()).replace("80", "81"))
  tab.reload()

  expect tab.texts(role(:alert)) == [
    "The game that was saved in this browser can't be read. If you play on, you start again without your earlier breakfasts.",
  ]
}

test "whatever is saved, every screen either has all of its breakfasts or warns that it hasn't" {
  set_time_limit(2m)
  whole = json.encode(four_breakfasts())
  var texts: List<Text> = [whole, whole.replace("edie", "gus"), whole.replace("faint", "dire")]
  for at in 1..whole.size by 37 {
    texts.append([whole.first_bytes(at), whole.first_bytes(at) + whole[at + 1..]])
  }

  tab = open_tab("/")
  for text in texts {
    store_text(tab, text)
    tab.visit("/charts")
    is_whole = tab.count(css(".row-link")) == 4
    for link in ["The table", "How it works", "Your charts"] {
      tab.click(link)
      expect tab.count(role(:alert)) == if is_whole { 0 } else { 1 }
    }
  }
}

test "a save with fields from a later version opens, and is set aside by the next move" {
  text = json.encode(seven_drops()).replace(`"seen":`, `"jam":true,"seen":`)
  tab = open_tab("/")
  store_text(tab, text)
  tab.reload()
  expect tab.count(role(:alert)) == 0 and tab.stored_keys(:local) == ["game"]
  tab.click("Drop Bea")

  expect tab.texts(css(".crumbs")) == ["16 crumbs left"]
  expect tab.stored(:local, "game.replaced") == text
    and not (saved_text(tab) else text).contains("jam")
}

// Players' browsers hold text like this, so it's written out, and not encoded afresh.
const earlier_save = `{"round":{"unlucky":"dot","seen":{"luck":"faint","falls":[2,7]},"is_practice":false},"breakfasts":[{"seen":{"luck":"sneaky","falls":[2,2]},"unlucky":"bea","bet":{"shares":[7,65,7,7,7,7]},"is_practice":true}],"deals":5}`

test "a game that was saved earlier opens and plays on, with or without its count of deals" {
  tab = open_tab("/")
  store_text(tab, earlier_save.replace(`,"deals":5`, each(`,"deals":5`, "")))
  tab.reload()
  expect tab.count(role(:alert)) == 0
  expect tab.texts(css("h1, .crumbs")) == ["Breakfast 2", "34 crumbs left"]
  expect tab.texts(css(".counts"))
    == ["0 down 0 up", "1 down 0 up", "0 down 0 up", "0 down 1 up", "0 down 0 up", "0 down 0 up"]

  click_each(tab, "Stop and bet, Place bet")
  expect tab.is_visible("It was Dot.")
  tab.click("Your charts")
  expect listed(tab) == ["Replay 2", "Replay 1 practice"]
  expect tab.texts(css("tbody td:nth-child(8)")) == ["7,566", "10,365"]
  expect tab.stored_keys(:local) == ["game"]
}
