// The overconfidence chart. For each breakfast, a line runs from what the evidence supported to
// what was bet.
import ../art/plot { Plot, up }
import ../rules/diary { Entry }
import ../words
import ./columns { most_shown }

pub view Timeline(entries: List<Entry>) {
  live shown = columns.latest(entries)

  <section class="panel timeline">
    <h2>
      if entries.size > most_shown { "Your last {most_shown} bets" } else { "Bet by bet" }
    </h2>
    <p class="legend">
      <span><i class="swatch butter"></i>"You said"</span>
      <span><i class="swatch evidence"></i>"Evidence"</span>
      <span><i class="swatch over"></i>"Over"</span>
      <span><i class="swatch under"></i>"Under"</span>
    </p>
    <Plot label="The share on your favorite in each breakfast, and what the evidence supported">
      for i, entry in @shown key entry.number {
        <Gap
          entry={entry}
          x={columns.span(F64(i) + 0.5, @shown.size)}
          is_numbered={@shown.size <= 12 or i % 3 == 0}
        />
      }
      <columns.AxisTitle/>
    </Plot>
  </section>
}

view Gap(entry: Entry, x: Str, is_numbered: Bool) {
  (claimed, supported) = (entry.confidence.claimed, entry.confidence.supported)
  (bet_height, evidence_height) = (claimed.to_float(), supported.to_float())

  <svg class="gap" x={x}>
    <title>
      "Breakfast {entry.number}: you bet {claimed.rounded()}%, and the evidence supported {words.chance(supported.rounded())}."
    </title>
    <line
      class={if bet_height > evidence_height { "over" } else { "under" }}
      y1={up(evidence_height)}
      y2={up(bet_height)}
    />
    <circle class="claimed" cy={up(bet_height)} r="6.5"/>
    <circle class="supported" cy={up(evidence_height)} r="4"/>
    if is_numbered { <columns.Number number={entry.number}/> }
  </svg>
}
