// Wording that several screens share.
import ./rules/best_play { Move }
import ./rules/breakfast { Breakfast }
import ./rules/confidence
import ./rules/costs { Costs }
import ./rules/toast { Slice }

// The evidence never rules a slice in or out, so a chance is never shown as 0% or 100%.
pub table chance_figure(percent: Int) -> Text {
  0    => "<1"
  100  => ">99"
  else => "{percent}"
}

pub fn chance(percent: Int) -> Text { "{chance_figure(percent)}%" }

pub fn signed(number: Int) -> Text {
  sign = if number > 0 { "+" } else if number < 0 { "−" } else { "" }
  "{sign}{number.abs().with_commas()}"
}

pub fn points(count: Int) -> Text {
  "{count.with_commas()} {if count == 1 { "point" } else { "points" }}"
}

pub fn biggest_cost(found: Costs) -> Text {
  cause = found.biggest() else return "That was close to best play."
  "{cause.label} cost you {points(found.of(cause))}."
}

// Names every one of these moves, as in "drop Bea or Dot, or stop".
pub fn choice_of(moves: [Move]) -> Text {
  names = Slice.all.filter(slice => moves.has(:drop(slice))).map(slice => slice.label)
  last = names.last() else return "stop"
  slices = match names.size {
    1 => "{last}"
    6 => "any slice"
    else => "{names[..names.size - 1].join(", ")} or {last}"
  }

  if moves.has(:stop) { "drop {slices}, or stop" } else { "drop {slices}" }
}

pub fn judgment(breakfast: Breakfast) -> Text {
  match confidence.verdict(breakfast) {
    :honest => "Well judged. {about_favorite(breakfast)}"
    :overconfident => "Overconfident. {about_favorite(breakfast)}"
    :underconfident => "Too cautious. {about_favorite(breakfast)}"
    :scattered => "Wide of the mark. {about_worst_share(breakfast)}"
  }
}

fn about_favorite(breakfast: Breakfast) -> Text {
  picks = confidence.favorites(breakfast.bet, breakfast.odds())
  if picks is [only] { return comparison(breakfast, only) }

  // Favorites may be a percent apart, and none of them need have the biggest share.
  shares = picks.map(slice => breakfast.bet.on(slice)).sorted()
  (low, high) = (shares[0], shares[shares.size - 1])
  quoted = if low == high { "{low}" } else { "{low}–{high}" }
  supported = chance(confidence.of(breakfast).supported.rounded())
  "You put {quoted}% on each of {picks.size} slices, and on average the evidence supported {supported}."
}

fn about_worst_share(breakfast: Breakfast) -> Text {
  odds = breakfast.odds()
  worst = Slice.all.max_by(slice => (breakfast.bet.on(slice) - odds.percent(slice)).abs())
  comparison(breakfast, worst else panic("there are always six slices"))
}

fn comparison(breakfast: Breakfast, slice: Slice) -> Text {
  supported = chance(breakfast.odds().percent(slice))
  "You put {breakfast.bet.on(slice)}% on {slice.label}, and the evidence supported {supported}."
}

expect [0, 1, 99, 100].map(chance) == ["<1%", "1%", "99%", ">99%"]
expect [0, 1, 2_656].map(points) == ["0 points", "1 point", "2,656 points"]
expect [-1_200, 0, 5].map(signed) == ["−1,200", "0", "+5"]
expect choice_of([:drop(:bea), :drop(:dot), :stop]) == "drop Bea or Dot, or stop"
