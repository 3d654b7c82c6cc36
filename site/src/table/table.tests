import test_tabs { BrowserTab, css, open_tab }
import ../helpers {
  add_falls, click_each, down, four_breakfasts, game_after, open_with, saved_game, seven_drops,
  store_game, up,
}
import ../rules/falls { Fall }
import ../rules/game { Game }
import ../rules/toast { Luck }

with test_tabs

test "the tallies, the marks and the stains show each slice's own falls" {
  tab = open_with(seven_drops())

  expect tab.texts(css(".counts"))
    == ["0 down 2 up", "0 down 0 up", "3 down 1 up", "0 down 0 up", "1 down 0 up", "0 down 0 up"]
  expect tab.count(css(".cyril .mark")) == 4
  expect tab.count(css(".cyril .mark.butter_up:nth-child(3)")) == 1
  expect tab.count(css(".cyril .stains path")) == 3 and tab.count(css(".stains path")) == 4
  expect tab.texts(css(".crumbs")) == ["17 crumbs left"] and tab.count(css(".saucer path")) == 17
}

test "each drop costs a crumb, and the slice tumbles the way that it's tallied" {
  tab = open_tab("/")
  var downs = 0
  for drops in 1..=24 {
    tab.click("Drop Bea")
    if tab.attribute(css(".bea .toast-slice"), "data-landing") == "butter_down" { downs += 1 }
    expect tab.texts(css(".bea .counts")) == ["{downs} down {drops - downs} up"]
  }

  expect 0 < downs < 24
  expect tab.texts(css(".crumbs")) == ["0 crumbs left"]
  expect tab.is_disabled("Drop Bea") and tab.is_disabled("Drop Fred")
  expect tab.is_visible("That was your last crumb. It's time to bet.")
}

test "the notice states the odds, which can be chosen until the first drop" {
  tab = open_tab("/")
  expect tab.texts(css(".rate b")) == ["3 in 4", "1 in 4"]
  tab.click("Blatant")
  expect tab.texts(css(".rate b")) == ["4 in 5", "1 in 5"]
  expect tab.count(css(".rate:first-of-type .butter_down")) == 4
    and tab.count(css(".rate .butter_up")) == 5
  expect tab.texts(css(".crumbs")) == ["18 crumbs left"]
  tab.click("Faint")
  expect tab.texts(css(".rate b")) == ["2 in 3", "1 in 3"]
  expect tab.texts(css(".crumbs")) == ["36 crumbs left"]

  tab.click("Drop Edie")
  expect tab.is_disabled("Blatant") and tab.is_disabled("Faint")
}

test "the cat reports the last fall" {
  var game = seven_drops()
  expect open_with(game).is_visible("Cyril landed butter side down.")
  add_falls(edit game, [up(:fred)])
  expect open_with(game).is_visible("Fred landed butter side up.")
}

test "the keys 1 to 6 drop the slices, but not once the betting has begun" {
  tab = open_tab("/")
  for key in ["1", "6", "6", "7"] { tab.press(key) }
  tab.click("Stop and bet")
  tab.press("2")

  expect saved_game(tab).seen().falls.map(fall => fall.slice) == [:alfie, :fred, :fred]
}

test "the odds show only once the cat has been asked, and then follow each drop" {
  tab = open_with(seven_drops())
  click_each(tab, "Ask the cat, Cancel")
  expect tab.count(css(".stick.evidence")) == 0
  click_each(tab, "Ask the cat, Show the odds")
  tab.reload()
  expect tab.texts(css("h1")) == ["Breakfast 1, for practice"]
  expect tab.texts(css(".stick.evidence")) == ["1%", "7%", "60%", "7%", "20%", "7%"]

  // Cyril's weight of 81 becomes 243 or 27, against 55 for the rest.
  tab.click("Drop Cyril")
  expected = if tab.is_visible("Cyril landed butter side down.") { "82%" } else { "33%" }
  expect tab.texts(css(".cyril .stick.evidence")) == [expected]

  click_each(tab, "Stop and bet, Place bet")
  expect tab.texts(css("h1")) == ["Breakfast 1, for practice"]
}

test "until the bet is placed, nothing on the page depends on which slice is unlucky" {
  set_time_limit(2m)
  var screens = Set<Text>()
  for unlucky in Slice.all {
    var game = seven_drops(unlucky)
    game.ask_the_cat()
    tab = open_with(game)
    dropping = tab.screen()
    tab.click("Stop and bet")
    screens.add(dropping + tab.screen())
    expect tab.count(css(".rain-cloud")) == 0
  }

  expect screens.size == 1
}

// These can change how an element looks or sounds without changing any text.
const telltales: List<Text> = ["class", "d", "aria-label"]

// A selector for each element under `parent`, which matches only its place and its telltales.
fn selectors_under(tab: BrowserTab, parent: Str) -> List<Text> {
  var selectors = List<Text>()
  for n in 1..=tab.count(css("{parent} > *")) {
    path = "{parent} > :nth-child({n})"
    tests = telltales.map(name => match tab.attribute(css(path), name) {
      some(value) => "[{name}=\"{value}\"]"
      none => ":not([{name}])"
    })

    selectors.push(path + tests.join(""))
    selectors.append(selectors_under(tab, path))
  }

  selectors
}

fn read_alike(tabs: [BrowserTab]) -> Bool {
  Set.of(tabs.map(tab => (tab.title(), tab.screen(), tab.count(css("body *"))))).size == 1
}

fn are_drawn_alike(tabs: [BrowserTab]) -> Bool {
  selectors = selectors_under(tabs[0], "body")
  read_alike(tabs) and tabs.all(tab => tab.count(css(selectors.join(","))) == selectors.size)
}

fn falls_in_turn(drops: Int) -> List<Fall> {
  List.filled_by(drops, n => if n % 5 < 2 { down(Slice.all[n % 6]) } else { up(Slice.all[n % 6]) })
}

// Six browsers see the same falls, though each has a different unlucky slice.
test "from the deal to the last crumb, nothing that's drawn gives the unlucky slice away" {
  set_time_limit(5m)
  (luck, is_first, is_practice) =
    each((Luck.blatant, true, false), (Luck.sneaky, false, true), (Luck.faint, false, false))
  tabs = Slice.all.map(slice => open_tab("/", browser: slice.name))
  for drops in 0..=luck.crumbs {
    for i, tab in tabs {
      var game = if is_first { Game(luck, :alfie) } else { four_breakfasts() }
      game.deal(luck, Slice.all[i])
      if is_practice { game.ask_the_cat() }
      add_falls(edit game, falls_in_turn(drops))

      // The key makes the slice tumble, and then its landing is replaced by the chosen one.
      if drops > 0 { tab.press("{(drops - 1) % 6 + 1}") }
      store_game(tab, game)
    }

    expect tabs[0].count(css(".tally .mark")) == drops and read_alike(tabs)
    if not [0, 7, luck.crumbs].has(drops) { continue }
    expect are_drawn_alike(tabs)
    for tab in tabs { tab.click("Stop and bet") }
    expect are_drawn_alike(tabs)
    expect tabs[0].count(css(".stick.evidence")) == if is_practice { 6 } else { 0 }
    if drops < luck.crumbs {
      for tab in tabs { tab.click("Keep dropping") }
    }
  }

  for address in ["/charts", "/help", "/breakfasts/{if is_first { 1 } else { 5 }}", "/"] {
    for tab in tabs { tab.visit(address) }
    expect read_alike(tabs)
  }

  // Once the bet is placed, the same comparison does tell them apart.
  for tab in tabs { click_each(tab, "Stop and bet, Place bet") }

  expect not read_alike(tabs)
}

fn styles_under(tab: BrowserTab, parent: Str) -> List<(Text, Text)> {
  var styles = List<(Text, Text)>()
  if tab.count(css("{parent} [style]")) == 0 { return styles }
  for n in 1..=tab.count(css("{parent} > *")) {
    path = "{parent} > :nth-child({n})"
    if tab.attribute(css(path), "style") is some(style) { styles.push((path, style)) }
    styles.append(styles_under(tab, path))
  }

  styles
}

// Reading these styles takes Chromium, which is too slow for the test above.
test "no style gives the unlucky slice away, not even the cat's gaze" {
  set_time_limit(2m)
  tab = open_tab("/")
  for drops in [0, 7, 18] {
    var looks = Set<List<(Text, Text)>>()
    for unlucky in Slice.all {
      store_game(tab, game_after(falls_in_turn(drops), luck: :blatant, unlucky: unlucky))
      tab.reload()
      dropping = styles_under(tab, "body")
      expect dropping.any(((_, style)) => style.starts_with("rotate"))
      tab.click("Stop and bet")
      looks.add(dropping + styles_under(tab, "body"))
    }

    expect looks.size == 1
  }
}

test "a key that's held down drops its slice once" {
  tab = open_tab("/")
  tab.key_down("3")
  for _ in 0..5 { tab.key_repeat("3") }
  tab.key_up("3")

  expect tab.texts(css(".crumbs")) == ["23 crumbs left"]
}

test "the keys work after coming back by the link at the top" {
  tab = open_tab("/help")
  for _ in 0..2 {
    tab.click("The table")
    tab.press("4")
  }

  expect tab.count(css(".dot .mark")) == 2
}

test "no slice falls while another screen is showing, or on the way back from it" {
  tab = open_tab("/")
  tab.press("4")
  expect tab.count(css("[data-landing]")) == 1
  tab.click("How it works")
  tab.press("4")
  tab.click("The table")

  expect tab.count(css(".dot .mark")) == 1 and tab.count(css("[data-landing]")) == 0
}

test "no slice falls behind the cat's question" {
  tab = open_tab("/")
  tab.click("Ask the cat")
  tab.press("1")
  tab.click("Cancel")

  expect tab.texts(css(".crumbs")) == ["24 crumbs left"]
}

fn expect_even_odds_for_practice(tab: BrowserTab) {
  expect tab.texts(css("h1")) == ["Breakfast 1, for practice"]
  expect tab.texts(css(".stick.evidence")) == List.filled(6, "17%")
}

test "the cat stays asked when the luck is chosen, and until the bet" {
  tab = open_tab("/")
  tab.click("Ask the cat")
  for button in ["Show the odds", "Sneaky", "Faint"] {
    tab.click(button)
    expect_even_odds_for_practice(tab)
  }

  tab.reload()
  expect_even_odds_for_practice(tab)
  expect tab.texts(css(".crumbs")) == ["36 crumbs left"]

  click_each(tab, "Drop Dot, Stop and bet, Place bet, Your charts")
  expect tab.texts(css("tbody td"))[0] == "Replay 1 practice"
  expect tab.count(css(".gap, .figures, .value")) == 0

  tab.click("The table")
  for button in ["Next breakfast", "Blatant"] {
    tab.click(button)
    expect tab.texts(css("h1")) == ["Breakfast 2"] and tab.count(css(".stick.evidence")) == 0
  }
}
