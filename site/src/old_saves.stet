// What the browser may hold of earlier saves, which has to go when the breakfasts are forgotten.
part of saved

fn erase_old_saves() {
  for key in Storage.keys(:local) {
    if is_set_aside(key) { _ = Storage.set(:local, key, none) }
  }

  // If the save failed, the old one is still there. Removing it may also make room for the new one.
  if @slot.has_failed {
    forgotten = @slot.value
    _ = Storage.set(:local, save_key, none)
    @slot.set(forgotten)
  }
}

// The slot keeps a copy of a save that it can't read, or that has fields it doesn't know. Copies
// after the first are numbered.
fn is_set_aside(key: Str) -> Bool {
  match key.split('.').list() {
    [name, "unread" | "replaced"] => name == save_key
    [name, "unread" | "replaced", number] =>
      name == save_key and number.parse_digits(10) is not none
    else => false
  }
}
