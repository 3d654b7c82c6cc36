// "Forget every breakfast", and what it leaves in the browser's storage.
import json
import test_tabs { BrowserTab, css, open_tab }
import ./helpers {
  add_falls, click_each, down, four_breakfasts, open_with, saved_game, saved_text, store_game,
  store_text,
}

with test_tabs

test "forgetting asks first, and then starts again from breakfast 1" {
  tab = open_with(four_breakfasts(), "/charts")
  click_each(tab, "Forget every breakfast, Cancel")
  expect tab.count(css(".gap")) == 3

  click_each(tab, "Forget every breakfast, Forget them")
  tab.reload()
  expect tab.count(css(".gap, .ledger")) == 0
  tab.click("Back to the table")
  expect tab.texts(css("h1")) == ["Breakfast 1"] and not tab.is_disabled("Drop Bea")
}

test "forgetting leaves a round that's under way as it is" {
  var game = four_breakfasts()
  game.deal(:faint, :bea)
  add_falls(edit game, [down(:edie)])
  tab = open_with(game, "/charts")
  click_each(tab, "Forget every breakfast, Forget them")

  expect saved_game(tab).round == game.round
  expect saved_game(tab).breakfasts.is_empty()
}

test "forgetting erases the copy that was kept of a damaged game" {
  tab = open_tab("/")
  store_text(tab, json.encode(four_breakfasts()).replace("80", "81"))
  click_each(tab, "Stop and bet, Place bet, Your charts")
  expect tab.stored_keys(:local) == ["game", "game.unread"]
  click_each(tab, "Forget every breakfast, Forget them")

  expect tab.stored_keys(:local) == ["game"]
}

fn stores_a_bet(tab: BrowserTab) -> Bool {
  tab.stored_keys(:local).any(key => (tab.stored(:local, key) else "").contains("shares"))
}

test "after forgetting, no bet is stored under any key, whatever was saved before" {
  whole = json.encode(four_breakfasts())
  from_a_later_version = whole.replace(`"bet":`, `"jam":true,"bet":`)
  tab = open_tab("/")
  store_text(tab, each(whole, whole.first_bytes(200), from_a_later_version))
  if not tab.is_visible("Next breakfast") { click_each(tab, "Stop and bet, Place bet") }

  tab.click("Your charts")
  expect stores_a_bet(tab)
  click_each(tab, "Forget every breakfast, Forget them")
  expect not stores_a_bet(tab)
}

fn damage_the_save(tab: BrowserTab) {
  text = saved_text(tab) else panic("nothing has been saved")
  store_text(tab, text.first_bytes(text.size - 2), is_heard: false)
}

test "forgetting erases the copies of three damaged saves, and leaves a stranger's entry" {
  set_time_limit(2m)
  tab = open_tab("/")
  tab.store(:local, "gamer", "Ada")
  for slice in ["Bea", "Dot", "Edie"] {
    click_each(tab, "Drop {slice}, Stop and bet, Place bet")
    damage_the_save(tab)
    tab.reload()
  }

  click_each(tab, "Stop and bet, Place bet, Your charts")
  expect tab.stored_keys(:local).has("game.unread.3")
  click_each(tab, "Forget every breakfast, Forget them")

  expect tab.stored_keys(:local) == ["game", "gamer"] and not stores_a_bet(tab)
  expect tab.stored(:local, "gamer") == "Ada"
}

const strangers: List<Text> = [
  "game.notes", "game.unread.notes", "game.unreadable", "games.unread.2",
]

type Mishap = nothing | damaged_while_open | saved_by_a_later_version

test "whatever befell the save, forgetting leaves no bet anywhere, and touches nothing else" {
  set_time_limit(5m)
  (copies, mishap) = each(
    (0, Mishap.nothing),
    (12, Mishap.nothing),
    (0, Mishap.damaged_while_open),
    (2, Mishap.damaged_while_open),
    (2, Mishap.saved_by_a_later_version),
  )
  is_full = each(false, true)
  tab = open_tab("/")
  for key in strangers { tab.store(:local, key, "Ada") }
  for n in 0..copies {
    store_text(tab, json.encode(four_breakfasts()).first_bytes(200 + n))
    tab.press("1")
  }

  expect tab.stored_keys(:local).size == strangers.size + copies + min(copies, 1)
  var game = four_breakfasts()
  game.deal(:sneaky, :bea)
  add_falls(edit game, [down(:edie)])
  store_game(tab, game)
  tab.click("Your charts")
  match mishap {
    :nothing => {}
    :damaged_while_open => damage_the_save(tab)
    :saved_by_a_later_version =>
      store_text(tab, json.encode(game).replace(`"bet":`, `"jam":true,"bet":`))
  }

  tab.set_storage_full(is_full)
  click_each(tab, "Forget every breakfast, Forget them, The table")

  expect not stores_a_bet(tab) and strangers.all(key => tab.stored(:local, key) == "Ada")
  expect tab.texts(css("h1, .crumbs")) == ["Breakfast 1", "23 crumbs left"]
}
