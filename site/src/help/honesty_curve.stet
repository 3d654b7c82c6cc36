// A toy with two suspects, which shows that the best bet is the one that matches your belief. It
// uses the game's own scoring.
import ../art/plot { Plot, across, up }
import ../rules/bet { Bet, best_payout }
import ../rules/evidence { Odds }
import ../rules/honesty { expected_payout }
import ../rules/spread { Percent }

fn average_payout(share: Percent, belief: Percent) -> Int {
  expected_payout(
    Bet { shares: [share, 100 - share, 0, 0, 0, 0] },
    Odds { weights: [belief, 100 - belief, 0, 0, 0, 0] },
  )
}

fn height(payout: Int) -> F64 { 100.0 * F64(payout) / F64(best_payout) }

pub view HonestyCurve() {
  var belief: Percent = 60
  var share: Percent = 90

  live yours = average_payout(@share, @belief)
  live honest = average_payout(@belief, @belief)
  live curve =
    List.filled_by(101, x => "{x},{100.0 - height(average_payout(x, @belief))}").join(" ")

  <section class="panel toy">
    <div>
      <h2>"Why honesty pays"</h2>
      <p>"Say that it's down to Alfie or Bea. Try to find a bet that beats your own belief."</p>
      <label>
        "You believe it's Alfie: {@belief}%"
        <input type="range" aria-label="Your belief" min="0" max="100" value={edit @belief}/>
      </label>
      <label>
        "You bet on Alfie: {@share}%"
        <input type="range" aria-label="Your bet" min="0" max="100" value={edit @share}/>
      </label>
      <p role="status">
        "That pays {@yours.with_commas()} on average. "
        if @share == @belief {
          "No bet does better."
        } else {
          "Betting {@belief}% would pay {@honest.with_commas()}."
        }
      </p>
    </div>
    <Plot
      label="The average payout of each bet, which peaks at your belief"
      top={best_payout}
      unit=""
    >
      <svg viewBox="0 0 100 100" preserveAspectRatio="none"><polyline points={@curve}/></svg>
      <line x1={across(F64(@belief))} x2={across(F64(@belief))} y1={up(height(@honest))} y2="100%"/>
      <circle class="yours" cx={across(F64(@share))} cy={up(height(@yours))} r="8"/>
      <circle class="honest" cx={across(F64(@belief))} cy={up(height(@honest))} r="4.5"/>
      for x in 0..=100 by 25 { <text class="tick" x="{x}%" y="100%" dy="20">"{x}%"</text> }
      <text class="tick" x="50%" y="100%" dy="40">"Your bet on Alfie"</text>
    </Plot>
  </section>
}
