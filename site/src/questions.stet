// The page's yes-or-no questions. An answer closes its question at once, which would leave the rest
// of a double tap to whatever was behind. So that spot is shielded for a moment.
import widgets/dialog

pub view Questions() {
  var shielded: (F64, F64)? = none

  action shield(x: F64, y: F64) {
    restart if running

    @shielded = (x, y)

    // That's 400 ms. It's in steps so that it isn't used up while a yes keeps the page busy.
    for _ in 0..8 { await sleep(50ms) }
    @shielded = none
  }

  <div on.pointerup={shield(event.client_x, event.client_y)}><dialog.ConfirmDialog/></div>
  if @shielded is some((x, y)) {
    // A press here mustn't move the focus, or become a click if it outlasts the shield.
    <div
      class="shield"
      style.left="{x}px"
      style.top="{y}px"
      on.touchstart.prevent={}
      on.mousedown.prevent={}
    ></div>
  }
}
