// The cat, who sits behind the table with its paws on the cloth.

pub type Mood = watchful | delighted | bored | smug | startled

// `gaze` runs from -1, for the far left of the table, to 1 for the far right.
pub view Cat(mood: Mood, gaze: F64 = 0.0) {
  <svg
    class="cat {mood.name}"
    viewBox="0 0 220 190"
    role="img"
    aria-label="The cat looks {mood.name}"
  >
    <path class="tail" d="M150 180c44 2 54-26 44-52s0-40 12-44"/>
    <path class="fur" d="M46 178c-2-42 12-70 54-70s56 28 54 70z"/>
    <path class="white" d="M76 178c-6-26-2-48 24-56 26 8 30 30 24 56z"/>
    <g class="head" style.rotate="{gaze * 7.0}deg">
      <path
        class="fur"
        d="M42 66c-6-20-6-40 0-56 16 3 29 12 38 23q20-5 40 0c9-11 22-20 38-23 6 16 6 36 0 56 16 38-10 64-58 64S26 104 42 66z"
      />
      <path
        class="pink"
        d="M50 23c-3 10-3 20 0 30l19-14q-8-11-19-16zM150 23c3 10 3 20 0 30l-19-14q8-11 19-16z"
      />
      <path
        class="white"
        d="M100 72c4 16 26 22 26 38 0 13-12 20-26 20s-26-7-26-20c0-16 22-22 26-38z"
      />
      <Eye x={72} gaze={gaze}/>
      <Eye x={128} gaze={gaze}/>
      <path class="tongue pink" d="M93 111q7-5 14 0v6a7 7 0 0 1-14 0z"/>
      <path class="pink" d="M93 96q7-3 14 0-2 7-7 8-5-1-7-8z"/>
      <path class="mouth" d="M87 109q8 7 13-5 5 12 13 5"/>
      <path class="whiskers" d="M68 102l-44-6M68 108l-42 7M132 102l44-6M132 108l42 7"/>
    </g>
    <path class="paw" d="M56 180c0-19 34-19 34 0 0 10-34 10-34 0zM68 179v7M78 179v7"/>
    <path class="paw" d="M110 180c0-19 34-19 34 0 0 10-34 10-34 0zM122 179v7M132 179v7"/>
  </svg>
}

view Eye(x: Int, gaze: F64) {
  <g transform="translate({x} 78)">
    <ellipse class="iris" rx="14" ry="13"/>
    <g class="look" style.translate="{gaze * 6.0}px 2px">
      <ellipse class="pupil" rx="8" ry="9.5"/>
      <circle class="white" cx="-3" cy="-4" r="2.4"/>
    </g>
    <rect class="lid fur" x="-16" y="-15" width="32" height="30"/>
    <path class="shut" d="M-12 3q12-13 24 0"/>
  </g>
}
