// Where each slice stood at one step of a replay, with a notch for what the player went on to bet.
import ../rules/breakfast { Breakfast }
import ../rules/evidence { Odds }
import ../rules/toast { Slice }
import ../words

pub view Standings(breakfast: Breakfast, odds: Odds, step: Int) {
  live seen = breakfast.seen.after(step)

  <ul class="standings">
    for slice in Slice.all {
      tally = @seen.tally(slice)
      <li class={slice.name}>
        <span class="who">
          <b>{slice.label}</b>
          <small class="counts">"{tally.down} down, {tally.up} up"</small>
          if slice == breakfast.unlucky { <span class="badge danger">"unlucky"</span> }
        </span>
        <b class="chance">{words.chance(odds.percent(slice))}</b>
        <span class="meter" aria-hidden="true">
          <i class="fill" style.width="{odds.percent(slice)}%"></i>
          <i class="notch" style.left="{breakfast.bet.on(slice)}%"></i>
        </span>
        <small class="share">"you bet {breakfast.bet.on(slice)}%"</small>
      </li>
    }
  </ul>
}
