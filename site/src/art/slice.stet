// A slice of toast. Every slice is drawn by this one view, so they all look alike.
import ../rules/toast { Landing }

const outline = "M17 44C2 38 2 8 32 8c8-3 28-3 36 0 30 0 30 30 15 36l2 42q0 8-8 8H23q-8 0-8-8z"

// Given a `landing`, it tumbles to the floor when it appears, and then hops back to its plate.
pub view Toast(landing: Landing? = none, is_glum: Bool = false) {
  <span class="toast-slice" data-landing={landing?.name} aria-hidden="true">
    <svg viewBox="0 0 100 100">
      <Bread/>
      <path
        class="melted"
        d="M27 33c0-13 17-13 25-12s22 1 22 13-6 12-8 18-9 2-16 2-12 3-17-3-6-8-6-18z"
      />
      <rect class="pat" x="38" y="25" width="25" height="20" rx="4" transform="rotate(-9 50 35)"/>
      <path class="face" d="M37 66v2M63 66v2" stroke-width="6"/>
      <path
        class="face"
        d={if is_glum { "M43 79q7-7 14 0" } else { "M45 75q5 4 10 0" }}
        stroke-width="2.5"
      />
    </svg>
    <svg class="back" viewBox="0 0 100 100">
      <path
        class="puddle"
        d="M-6 30C-30 14-6-6 14 4 30-12 70-12 86 2c26-10 46 14 22 28 24 10 22 34 0 38 14 22-6 38-24 30-18 14-52 14-68 0C-6 108-24 88-8 70-32 64-30 38-6 30z"
      />
      <Bread/>
      <path class="scorch" d="M28 46l22-22M29 66l42-42M37 79l34-34M58 79l13-13"/>
    </svg>
  </span>
}

view Bread() {
  <path class="crust" d={outline}/>
  <path class="crumb" d={outline} transform="translate(7 7.5) scale(.86)"/>
}

pub view RainCloud() {
  <svg class="rain-cloud" viewBox="0 0 100 60" aria-hidden="true">
    <path class="rain" d="M30 36l-5 24M47 36l-5 24M64 36l-5 24M79 36l-5 24"/>
    <path
      class="cloud"
      d="M23 38a12 12 0 0 1 0-24 16 16 0 0 1 28-6 14 14 0 0 1 24 7 11.5 11.5 0 0 1 3 23z"
    />
  </svg>
}
