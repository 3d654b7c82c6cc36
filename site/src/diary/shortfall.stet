// What the breakfasts cost beside best play: on average, lately, and one by one.
import ../art/plot { Plot, across, up }
import ../judge
import ../rules/costs { Cause, Costs }
import ../rules/diary { Entry }
import ../words
import ./columns { most_shown }

data Priced { key number: Int, spent: Costs }

pub view Shortfall(entries: List<Entry>) {
  live priced =
    entries.map(entry => Priced { number: entry.number, spent: judge.costs_of(entry.breakfast) })
  live spent = @priced.map(it => it.spent)

  average = costs.average(@spent) else return

  <section class="panel shortfall">
    <div>
      <h2>"The average breakfast, beside best play"</h2>
      <p class="lesson">{words.biggest_cost(average)}</p>
      <ul>
        for cause in Cause.all {
          <li class={cause.name}>
            <span><i class="swatch"></i>{cause.label}</span>
            <b>{average.of(cause).with_commas()}</b>
          </li>
        }
      </ul>
      if costs.trend(@spent) is some(trend) {
        <p class="trend">
          "Your last ten breakfasts cost {words.points(trend.last_ten)} each on average, against {trend.ten_before.with_commas()} for the ten before."
        </p>
      }
    </div>
    <Chart priced={@priced}/>
  </section>
}

view Chart(priced: List<Priced>) {
  live shown = columns.latest(priced)
  live top = axis_for(@shown.map(it => it.spent.total()).max() else 0)

  <div>
    <h2>
      if priced.size > most_shown {
        "What your last {most_shown} cost"
      } else {
        "What each one cost"
      }
    </h2>
    <Plot label="The four costs of each breakfast, in points" top={@top} unit="">
      for i, column in @shown {
        <svg
          class="stack"
          x={columns.span(F64(i) + 0.15, @shown.size)}
          width={columns.span(0.7, @shown.size)}
        >
          <Stack number={column.number} spent={column.spent} top={@top}/>
          if @shown.size <= 10 or i % 5 == 0 { <columns.Number number={column.number} x="50%"/> }
        </svg>
      }
      <columns.AxisTitle/>
    </Plot>
  </div>
}

view Stack(number: Int, spent: Costs, top: Int) {
  live parts = Cause.all.map(cause => "{cause.label}: {spent.of(cause).with_commas()}")

  <title>"Breakfast {number}. {@parts.join(". ")}."</title>
  for cause in Cause.all {
    <rect
      class={cause.name}
      width="100%"
      y={up(100.0 * F64(spent.points[..=Int(cause)].sum()) / F64(top))}
      height={across(100.0 * F64(spent.of(cause)) / F64(top))}
    />
  }
}

// The top of an axis that fits this many points, and whose quarters are round numbers.
fn axis_for(points: Int) -> Int {
  unit = if points <= 1_000 { 200 } else { 2_000 }
  unit * max(1, points.ceil_div(unit))
}

expect [0, 200, 201, 1_000, 1_001, 6_001].map(axis_for) == [200, 200, 400, 1_000, 2_000, 8_000]
