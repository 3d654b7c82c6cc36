// Nothing gives the unlucky slice away before the bet.
import test_tabs { BrowserTab, css, open_tab }
import ../helpers {
  add_falls, click_each, down, four_breakfasts, game_after, open_with, seven_drops, store_game, up,
}
import ../rules/falls { Fall }
import ../rules/game { Game }
import ../rules/toast { Luck, Slice }

with test_tabs

test "until the bet is placed, nothing on the page depends on which slice is unlucky" {
  set_time_limit(2m)
  var screens = Set<Text>()
  for unlucky in Slice.all {
    var game = seven_drops(unlucky)
    game.ask_the_cat()
    tab = open_with(game)
    dropping = tab.screen()
    tab.click("Stop and bet")
    screens.add(dropping + tab.screen())
    expect tab.count(css(".rain-cloud")) == 0
  }

  expect screens.size == 1
}

// These can change how an element looks or sounds without changing any text.
const telltales: List<Text> = ["class", "d", "aria-label"]

// A selector for each element under `parent`, which matches only its place and its telltales.
fn selectors_under(tab: BrowserTab, parent: Str) -> List<Text> {
  var selectors = List<Text>()
  for n in 1..=tab.count(css("{parent} > *")) {
    path = "{parent} > :nth-child({n})"
    tests = telltales.map(name => match tab.attribute(css(path), name) {
      some(value) => "[{name}=\"{value}\"]"
      none => ":not([{name}])"
    })

    selectors.push(path + tests.join(""))
    selectors.append(selectors_under(tab, path))
  }

  selectors
}

fn read_alike(tabs: [BrowserTab]) -> Bool {
  Set.of(tabs.map(tab => (tab.title(), tab.screen(), tab.count(css("body *"))))).size == 1
}

fn are_drawn_alike(tabs: [BrowserTab]) -> Bool {
  selectors = selectors_under(tabs[0], "body")
  read_alike(tabs) and tabs.all(tab => tab.count(css(selectors.join(","))) == selectors.size)
}

fn falls_in_turn(drops: Int) -> List<Fall> {
  List.filled_by(drops, n => if n % 5 < 2 { down(Slice.all[n % 6]) } else { up(Slice.all[n % 6]) })
}

// Six browsers see the same falls, though each has a different unlucky slice.
test "from the deal to the last crumb, nothing that's drawn gives the unlucky slice away" {
  set_time_limit(5m)
  (luck, is_first, is_practice) =
    each((Luck.blatant, true, false), (Luck.sneaky, false, true), (Luck.faint, false, false))
  tabs = Slice.all.map(slice => open_tab("/", browser: slice.name))
  for drops in 0..=luck.crumbs {
    for i, tab in tabs {
      var game = if is_first { Game(luck, :alfie) } else { four_breakfasts() }
      game.deal(luck, Slice.all[i])
      if is_practice { game.ask_the_cat() }
      add_falls(edit game, falls_in_turn(drops))

      // The key makes the slice tumble, and then its landing is replaced by the chosen one.
      if drops > 0 { tab.press("{(drops - 1) % 6 + 1}") }
      store_game(tab, game)
    }

    expect tabs[0].count(css(".tally .mark")) == drops and read_alike(tabs)
    if not [0, 7, luck.crumbs].has(drops) { continue }
    expect are_drawn_alike(tabs)
    for tab in tabs { tab.click("Stop and bet") }
    expect are_drawn_alike(tabs)
    expect tabs[0].count(css(".stick.evidence")) == if is_practice { 6 } else { 0 }
    if drops < luck.crumbs {
      for tab in tabs { tab.click("Keep dropping") }
    }
  }

  for address in ["/charts", "/help", "/breakfasts/{if is_first { 1 } else { 5 }}", "/"] {
    for tab in tabs { tab.visit(address) }
    expect read_alike(tabs)
  }

  // Once the bet is placed, the same comparison does tell them apart.
  for tab in tabs { click_each(tab, "Stop and bet, Place bet") }

  expect not read_alike(tabs)
}

fn styles_under(tab: BrowserTab, parent: Str) -> List<(Text, Text)> {
  var styles = List<(Text, Text)>()
  if tab.count(css("{parent} [style]")) == 0 { return styles }
  for n in 1..=tab.count(css("{parent} > *")) {
    path = "{parent} > :nth-child({n})"
    if tab.attribute(css(path), "style") is some(style) { styles.push((path, style)) }
    styles.append(styles_under(tab, path))
  }

  styles
}

// Reading these styles takes Chromium, which is too slow for the test above.
test "no style gives the unlucky slice away, not even the cat's gaze" {
  set_time_limit(2m)
  tab = open_tab("/")
  for drops in [0, 7, 18] {
    var looks = Set<List<(Text, Text)>>()
    for unlucky in Slice.all {
      store_game(tab, game_after(falls_in_turn(drops), luck: :blatant, unlucky: unlucky))
      tab.reload()
      dropping = styles_under(tab, "body")
      expect dropping.any(((_, style)) => style.starts_with("rotate"))
      tab.click("Stop and bet")
      looks.add(dropping + styles_under(tab, "body"))
    }

    expect looks.size == 1
  }
}
