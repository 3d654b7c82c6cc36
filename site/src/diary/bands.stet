// The calibration chart. It groups bets by how sure they were, and shows how each group fared.
import ../art/plot { Plot, across, up }
import ../rules/diary { Band, Entry }
import ../rules/fraction { Fraction }
import ../words

// These are percents of the chart's width.
const band_width = 25.0
const bar_width = 6.8

pub view Bands(entries: List<Entry>) {
  <section class="panel bands">
    <h2>"When you felt this sure"</h2>
    <p class="legend">
      <span><i class="swatch butter"></i>"You said"</span>
      <span><i class="swatch evidence"></i>"Evidence"</span>
      <span><i class="swatch came-true"></i>"Came true"</span>
    </p>
    <Plot label="For each level of confidence: what you said, what the evidence supported, and how often it came true">
      for band in Band.all {
        middle = (F64(Int(band)) + 0.5) * band_width
        group = diary.in_band(entries, band)
        <g class={band.name}>
          if group?.average is some(average) {
            <Bar kind="claimed" middle={middle - bar_width} percent={average.claimed}/>
            <Bar kind="supported" middle={middle} percent={average.supported} is_chance={true}/>
            <Bar kind="came-true" middle={middle + bar_width} percent={average.came_true}/>
          }
          <text class="tick name" x={across(middle)} y="100%" dy="20">{band.label}</text>
          <text class="tick count" x={across(middle)} y="100%" dy="38">
            {(group?.count else 0).with_noun("bet", "bets")}
          </text>
        </g>
      }
    </Plot>
  </section>
}

view Bar(kind: Literal, middle: F64, percent: Fraction, is_chance: Bool = false) {
  live whole = percent.rounded()
  live height = percent.to_float()

  <rect
    class={kind}
    x={across(middle - bar_width / 2.0)}
    y={up(@height)}
    width={across(bar_width - 0.4)}
    height={across(@height)}
    rx="2"
  />
  <text class="value" x={across(middle)} y={up(@height)} dy="-5">
    {if is_chance { words.chance_figure(@whole) } else { "{@whole}" }}
  </text>
}
