// Each line's name, at its right end. Names that would overlap are moved apart, and a thin line
// leads from each back to its own.
import ../art/plot { up }
import ../rules/evidence { Odds }
import ../rules/toast { Slice }

// The height of a name, in percent of the chart's.
const spacing = 7

pub view Names(odds: Odds) {
  live lowest_first = Slice.all.reversed().sorted_by(slice => odds.weight(slice))
  live heights = moved_apart(@lowest_first.map(slice => odds.percent(slice)))

  <svg class="names" x="100%">
    for i, slice in @lowest_first key slice {
      height = up(F64(@heights[i]))
      <g class={slice.name}>
        <line x1="0" y1={up(100.0 * odds.chance(slice))} x2="18" y2={height}/>
        <text x="20" y={height} dy="4">{slice.label}</text>
      </g>
    }
  </svg>
}

// Each is put midway between where those below would push it and where those above would, and is
// then kept far enough from the edges to leave room for the rest.
fn moved_apart(heights: [Int]) -> List<Int> {
  require heights.size == 6 and heights.all(height => 0 <= height <= 100)
  claim result.size == 6 and result.all(height => 0 <= height <= 100)
  claim every i in 1..6 { result[i] - result[i - 1] >= spacing }

  var raised = [heights[0]; 6], lowered = [heights[5]; 6]
  for i in 1..6 {
    raised[i] = max(heights[i], raised[i - 1] + spacing)
    lowered[5 - i] = min(heights[5 - i], lowered[6 - i] - spacing)
  }

  List.filled_by(
    6,
    i => (raised[i] + lowered[i]).floor_div(2).clamp(i * spacing, 100 - (5 - i) * spacing),
  )
}
