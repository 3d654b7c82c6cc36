// One slice's place in the kitchen, from its plate down to its tally.
import ../art/slice { RainCloud, Toast }
import ../rules/falls { Seen }
import ../rules/toast { Landing, Slice }
import ./tally { Tally }

// `tumbles` goes up each time that the slice should be seen to fall, and `is_revealed` marks it as
// the unlucky one. `children` go under the table.
pub view Place(
  slice: Slice,
  seen: Seen,
  tumbles: Int,
  can_drop: Bool,
  is_revealed: Bool,
  on.drop,
  children: view(),
) {
  live landings = seen.landings(slice)

  <li class="place {slice.name}">
    <button
      class="plain plate"
      aria-label="Drop {slice.label}"
      disabled={not can_drop}
      on.click={on.drop()}
    >
      <span class="lift">
        <Toast
          key={tumbles}
          landing={if tumbles > 0 { @landings.last() } else { none }}
          is_glum={is_revealed}
        />
        if is_revealed { <RainCloud/> }
      </span>
      <span class="name">{slice.label}</span>
    </button>
    <div class="under">children()</div>
    <Stains count={@landings.count(landing => landing == Landing.butter_down)} twist={Int(slice)}/>
    <Tally seen={seen} slice={slice}/>
  </li>
}

// Each landing on the butter leaves a stain. They spiral outward, so that none hides another.
view Stains(count: Int, twist: Int) {
  <svg class="stains" viewBox="-80 -22 160 44" aria-hidden="true">
    for n in 0..count {
      angle = 2.4 * F64(n) + F64(twist)
      reach = min(F64(n).sqrt() * 24.0, 58.0)
      <g transform="translate({reach * angle.cos()} {reach * angle.sin() * 0.22}) scale(1 .42) rotate({n * 70})">
        <path d="M-17-6c-9-12 6-17 12-10 5-10 18-5 15 3 13-1 14 12 4 14 7 11-5 18-11 11-5 10-19 6-16-4-11 1-13-11-4-14z"/>
      </g>
    }
  </svg>
}
