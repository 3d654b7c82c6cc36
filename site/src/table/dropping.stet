// Dropping a slice, by pointer or by key.
import widgets/shortcuts
import ../rules/toast { Slice }
import ../saved
import ./draft

const keys: List<shortcuts.Command<Slice>> = Slice.all.map(slice => shortcuts.Command {
  id: slice,
  label: "Drop {slice.label}",
  keys: "{Int(slice) + 1}",
})

var listener = shortcuts.Listener()

// How many times each slice has been dropped since the table was last set still.
pub var tumbles = [0; 6]

pub live is_allowed = saved.is_playing and not draft.is_open and saved.seen.crumbs_left() > 0

pub fn drop(slice: Slice) {
  if saved.drop(slice) { @tumbles[Int(slice)] += 1 }
}

// A key that's held down would otherwise spend every crumb in a second.
pub fn press(key: KeyEvent) {
  if key.repeat or not @is_allowed { return }
  if @listener.press(key, keys) is some(slice) { drop(slice) }
}

pub fn set_still() { @tumbles = [0; 6] }
