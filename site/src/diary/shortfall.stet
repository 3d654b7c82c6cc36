// What the breakfasts cost beside best play: on average, lately, and one by one.
import ../art/plot { Plot, across, up }
import ../rules/costs { Cause, Costs }
import ../words

const most_shown = 30

// A few breakfasts keep to the left, which leaves room for the next ones.
const fewest_columns = 10

// Each breakfast that counts has its number and its costs.
pub view Shortfall(numbers: List<Int>, spent: List<Costs>) {
  average = costs.average(spent) else return

  <section class="panel shortfall">
    <div>
      <h2>"The average breakfast, beside best play"</h2>
      <p class="lesson">{words.biggest_cost(average)}</p>
      <ul>
        for cause in Cause.all {
          <li class={cause.name}>
            <span><i class="swatch"></i>{cause.label}</span>
            <b>{average.of(cause).with_commas()}</b>
          </li>
        }
      </ul>
      if costs.trend(spent) is some(trend) {
        <p class="trend">
          "Your last ten breakfasts cost {words.points(trend.last_ten)} each on average, against {trend.ten_before.with_commas()} for the ten before."
        </p>
      }
    </div>
    <Chart
      numbers={numbers[max(0, numbers.size - most_shown)..]}
      spent={spent[max(0, spent.size - most_shown)..]}
      title={
        if spent.size > most_shown {
          "What your last {most_shown} cost"
        } else {
          "What each one cost"
        }
      }
    />
  </section>
}

view Chart(numbers: List<Int>, spent: List<Costs>, title: Str) {
  live column = 100.0 / F64(max(spent.size, fewest_columns))
  live top = axis_for(spent.map(it => it.total()).max() else 0)

  <div>
    <h2>{title}</h2>
    <Plot label="The four costs of each breakfast, in points" top={@top} unit="">
      for i, number in numbers key number {
        <svg class="stack" x={across((F64(i) + 0.15) * @column)} width={across(0.7 * @column)}>
          <Stack number={number} spent={spent[i]} top={@top}/>
          if numbers.size <= fewest_columns or i % 5 == 0 {
            <text class="tick" x="50%" y="100%" dy="20" text-anchor="middle">"{number}"</text>
          }
        </svg>
      }
      <text class="tick" x="50%" y="100%" dy="40" text-anchor="middle">"Breakfast"</text>
    </Plot>
  </div>
}

view Stack(number: Int, spent: Costs, top: Int) {
  live parts = Cause.all.map(cause => "{cause.label}: {spent.of(cause).with_commas()}")

  <title>"Breakfast {number}. {@parts.join(". ")}."</title>
  for cause in Cause.all {
    <rect
      class={cause.name}
      width="100%"
      y={up(100.0 * F64(spent.points[..=Int(cause)].sum()) / F64(top))}
      height={across(100.0 * F64(spent.of(cause)) / F64(top))}
    />
  }
}

// The top of an axis that fits this many points, and whose quarters are round numbers.
fn axis_for(points: Int) -> Int {
  unit = if points <= 1_000 { 200 } else { 2_000 }
  unit * max(1, points.ceil_div(unit))
}

expect [0, 200, 201, 1_000, 1_001, 6_001].map(axis_for) == [200, 200, 400, 1_000, 2_000, 8_000]
