// A saucer that holds just as many crumbs as are left, in a sunflower's spiral.
pub view Saucer(crumbs: Int) {
  <svg class="saucer" viewBox="-32 -32 64 64" width="52" height="52" aria-hidden="true">
    <circle r="30" fill="#fff" stroke="#d8c9a8" stroke-width="2"/>
    for n in 0..crumbs {
      <path
        d="M-2.6-1.6l3-1.6 2.6 2.4-1.2 3.4-3.6.2z"
        fill="#b06a2b"
        transform="rotate({F64(n) * 137.5}) translate({(F64(n) + 0.4).sqrt() * 4.1})"
      />
    }
  </svg>
}
