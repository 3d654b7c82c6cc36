// What the charts that give each breakfast a column have in common.
import ../art/plot { across }

pub const most_shown = 30

// A few breakfasts keep to the left, which leaves room for the next ones.
const fewest_columns = 10

// The breakfasts that get a column.
pub fn latest<T>(all: [T]) -> [T] { all[max(0, all.size - most_shown)..] }

// The length of so many columns, in a chart of `count` breakfasts. It also serves as a position.
pub fn span(columns: F64, count: Int) -> Text {
  across(columns * (100.0 / F64(max(count, fewest_columns))))
}

// The number that goes under a column.
pub view Number(number: Int, x: Str? = none) {
  <text class="tick" x={x} y="100%" dy="20" text-anchor="middle">"{number}"</text>
}

pub view AxisTitle() {
  <text class="tick" x="50%" y="100%" dy="40" text-anchor="middle">"Breakfast"</text>
}
