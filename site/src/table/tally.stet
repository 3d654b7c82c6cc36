import ../rules/falls { Seen }
import ../rules/toast { Slice }

// A slice's counts, and a mark for each of its drops in order.
pub view Tally(seen: Seen, slice: Slice) {
  live tally = seen.tally(slice)

  <div class="tally">
    <p class="counts">
      <span class.none={@tally.down == 0}><b>"{@tally.down}"</b> " down"</span>
      <span class.none={@tally.up == 0}><b>"{@tally.up}"</b> " up"</span>
    </p>
    <p class="marks" aria-hidden="true">
      for i, landing in seen.landings(slice) key i { <i class="mark {landing.name}"></i> }
    </p>
  </div>
}
