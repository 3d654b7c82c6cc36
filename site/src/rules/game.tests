import ../helpers { down, game_after, up }

const mostly_dot = Bet { shares: [10, 0, 0, 90, 0, 0] }

fn after_two_drops() -> Game {
  var game = Game(:sneaky, :dot)
  game.drop(:dot, 0)
  game.drop(:dot, 1)
  game
}

test "a breakfast scores its bet and its spare crumbs, for the player and for the cat" {
  var game = after_two_drops()
  game.settle(mostly_dot)
  breakfast = game.breakfasts[0]

  // Dot has a chance of 9 in 14, or 64.3%, and 22 crumbs are left.
  expect breakfast.score() == 9_900 + 1_100
  expect breakfast.cat_bet().shares == [7, 7, 7, 65, 7, 7]
  expect breakfast.cat_score() == 9_265 + 1_100
}

test "a second bet, or a drop after the bet, changes nothing" {
  var game = after_two_drops()
  game.settle(mostly_dot)
  settled = game
  game.settle(Bet { shares: [0, 0, 0, 100, 0, 0] })
  game.drop(:bea, 0)

  expect game == settled
}

test "the luck can be changed only before the first drop" {
  var game = Game(:sneaky, :dot)
  game.deal(:faint, :bea)
  game.drop(:bea, 0)
  game.deal(:blatant, :fred)
  game.settle(mostly_dot)

  expect game.breakfasts[0].seen.luck == :faint and game.breakfasts[0].unlucky == :bea
}

test "asking the cat marks that breakfast as practice, and not the next" {
  var game = after_two_drops()
  game.ask_the_cat()
  game.settle(mostly_dot)
  game.deal(:sneaky, :bea)
  game.settle(mostly_dot)

  expect game.breakfasts.map(breakfast => breakfast.is_practice) == [true, false]
}

test "the cat's bet can be copied from when it's asked until the bet is placed" {
  var game = after_two_drops()
  expect game.bet_to_copy() is none
  game.ask_the_cat()
  expect game.bet_to_copy() == Bet { shares: [7, 7, 7, 65, 7, 7] }
  game.settle(mostly_dot)
  expect game.bet_to_copy() is none
}

test "forgetting keeps the cat asked before the bet, and starts unasked after it" {
  var game = Game(:sneaky, :dot)
  game.ask_the_cat()
  game.forget_breakfasts(:bea)
  expect game.is_practice()

  game.settle(mostly_dot)
  game.forget_breakfasts(:bea)
  expect not game.is_practice()
}

test "a saved game reads back, unless it has been edited to break a rule" {
  var game = after_two_drops()
  game.settle(mostly_dot)
  game.deal(:faint, :edie)
  game.drop(:fred, 2)
  saved = json.encode(game)

  expect json.try_decode<Game>(saved) == game
  expect json.try_decode<Game>(saved.replace("90", "91")) is none
  expect json.try_decode<Game>(saved.replace("[6,6]", "[6,12]")) is none
  expect json.try_decode<Game>(`{"breakfasts":[]}`) is none
}

// There are few choices, so that rounds often look alike.
type Step = deal(is_faint: Bool) | drop | ask | bet | forget

// Returns whether the step dealt a round.
fn take_step(edit game: Game, step: Step) -> Bool {
  (was_playing, had_falls) = (game.is_playing(), not game.seen().falls.is_empty())
  match step {
    :deal(is_faint) => game.deal(if is_faint { :faint } else { :sneaky }, :dot)
    :drop => game.drop(:dot, 0)
    :ask => game.ask_the_cat()
    :bet => game.settle(mostly_dot)
    :forget => game.forget_breakfasts(:dot)
  }

  if was_playing { step is :deal(_) and not had_falls } else { step is :deal(_) | :forget }
}

test "a move is turned away after any deal, and never after mere drops or a yes" (
  before: List<Step>,
  since: List<Step>,
) {
  var game = Game(:sneaky, :dot)
  for step in before { _ = take_step(edit game, step) }

  shown = game.progress()
  var has_dealt = false
  for count, step in since {
    if take_step(edit game, step) { has_dealt = true }
    if has_dealt { expect not game.is_still_at(shown) }
    if since[..=count].all(it => it is :drop | :ask) { expect game.is_still_at(shown) }
  }
}

test "a game that was saved with no count of its deals still opens, and counts from there" {
  var game = json.decode<Game>(
    `{"round":{"unlucky":"dot","seen":{"luck":"sneaky","falls":[]},"is_practice":false},"breakfasts":[]}`
  )
  expect game == Game(:sneaky, :dot)

  shown = game.progress()
  game.deal(:sneaky, :dot)
  expect not json.decode<Game>(json.encode(game)).is_still_at(shown)
}

test "a move is turned away after a bet, or after forgetting in mid-round, though neither deals" {
  var game = after_two_drops()
  shown = game.progress()
  game.settle(mostly_dot)
  expect game.deals == shown.deals and not game.is_still_at(shown)

  game.deal(:sneaky, :dot)
  shown_later = game.progress()
  game.forget_breakfasts(:bea)
  expect game.deals == shown_later.deals and not game.is_still_at(shown_later)
}

test "a game that has started again with the same count is told apart by its luck and its falls" {
  shown = game_after([down(:bea)]).progress()

  expect not game_after([down(:bea)], luck: :faint).is_still_at(shown)
  expect not game_after([up(:bea)]).is_still_at(shown) and not game_after([]).is_still_at(shown)
  expect game_after([down(:bea), up(:dot)]).is_still_at(shown)
}
