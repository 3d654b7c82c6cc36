// Each slice's chance of being the unlucky one, drop by drop.
import ../art/plot { Plot, across, up }
import ../rules/breakfast { Breakfast }
import ../rules/costs { Turn }
import ../rules/evidence { Odds }
import ../rules/falls { Fall }
import ../rules/toast { Slice }
import ./names { Names }

pub view Chart(breakfast: Breakfast, turns: List<Turn>, history: List<Odds>, step: Int) {
  live width = 100.0 / F64(max(breakfast.seen.falls.size, 1))
  live claimed = breakfast.bet.biggest_share()

  // With no drops, the lines run flat across the chart, so that they still end at their names.
  live lines = if history.size == 1 { history + history } else { history }
  live drawn = if history.size == 1 { @lines[..] } else { history[..=step] }

  // Lines often lie on top of each other, so the unlucky slice's is drawn last.
  live order = Slice.all.sorted_by(slice => slice == breakfast.unlucky)

  <Plot label="Each slice's chance of being the unlucky one, after each drop">
    <line
      class="cursor"
      x1={across(F64(step) * @width)}
      x2={across(F64(step) * @width)}
      y1="0"
      y2="100%"
    />
    <svg class="lines" viewBox="0 0 100 100" preserveAspectRatio="none">
      for slice in @order {
        <g class={slice.name} class.unlucky={slice == breakfast.unlucky}>
          <polyline class="to-come" points={points(@lines, slice, @width)}/>
          <polyline class="so-far" points={points(@drawn, slice, @width)}/>
        </g>
      }
    </svg>
    <line class="claimed" x1="0" x2="100%" y1={up(F64(@claimed))} y2={up(F64(@claimed))}/>
    <text class="claimed-label" x="6" y={up(F64(@claimed))} dy="-6">
      "Your biggest share: {@claimed}%"
    </text>
    <Names odds={history[history.size - 1]}/>
    for slice in @order {
      <circle
        class="now {slice.name}"
        cx={across(F64(step) * @width)}
        cy={up(100.0 * history[step].chance(slice))}
        r="5"
      />
    }
    <g class="drops">
      for i, fall in breakfast.seen.falls key i {
        <Drop
          fall={fall}
          is_costly={turns[i].cost() > 0}
          x={across(F64(i + 1) * @width)}
          is_to_come={i >= step}
        />
      }
    </g>
  </Plot>
}

// Under the chart, each drop has its mark and its slice's initial, and an arrowhead if it cost
// points.
view Drop(fall: Fall, is_costly: Bool, x: Str, is_to_come: Bool) {
  <svg class="drop {fall.slice.name}" class.to-come={is_to_come} x={x} y="100%">
    if is_costly { <path class="costly" d="M-5.5 3h11L0 12z"/> }
    <rect
      class={fall.landing.name}
      x="-5.5"
      y="15"
      width="11"
      height="11"
      rx={if fall.landing == :butter_down { 2.5 } else { 5.5 }}
    />
    <text y="40" text-anchor="middle">{fall.slice.label.first_bytes(1)}</text>
  </svg>
}

fn points(history: [Odds], slice: Slice, width: F64) -> Text {
  var pairs = List<Text>()
  for step, odds in history {
    pairs.push(
      "{(F64(step) * width).to_fixed(1)},{(100.0 - 100.0 * odds.chance(slice)).to_fixed(1)}"
    )
  }

  pairs.join(" ")
}
