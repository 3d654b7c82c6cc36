// What stands under the table: a stick of butter for a share of the bet, and a bar for the
// evidence.
import ../rules/bet { Bet }
import ../rules/spread { Percent }
import ../rules/toast { Slice }
import ../words

pub view Sticks(children: view()) { <div class="sticks">children()</div> }

// The browser's own slider lies unseen over the stick, and brings the keys and the dragging.
pub view BetSlider(bet: Bet, slice: Slice, on.set: Percent) {
  live share: Percent = bet.on(slice)
  live payout = bet.payout(slice).with_commas()

  <div class="track slider" class.full={@share == 100}>
    <div class="stick butter" style.height="{@share}%"><b>"{@share}%"</b></div>
    <input
      type="range"
      id="share-{slice.name}"
      min="0"
      max="100"
      aria-label="Bet on {slice.label}"
      aria-valuetext="{@share}%, which pays {@payout} if it's {slice.label}"
      value={@share}
      on.input={on.set(value)}
    />
  </div>
  <p class="payout"><span>"would pay "</span><b>{@payout}</b></p>
}

pub view BetBar(percent: Int) {
  <div class="track">
    <span class="sr-only">"You bet"</span>
    <div class="stick butter" style.height="{percent}%"><b>"{percent}%"</b></div>
  </div>
}

pub view EvidenceBar(percent: Int) {
  <div class="track">
    <span class="sr-only">"The evidence says"</span>
    <div class="stick evidence" style.height="{percent}%"><b>{words.chance(percent)}</b></div>
  </div>
}
