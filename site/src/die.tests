// With a loaded die, these see every throw that the page makes, and what comes of it.
import json
import test_tabs { css, open_tab }
import ./rules/game { Game }
import ./rules/toast { Slice }

// `rolls` are the sixty-sided die's next faces. With none left, and for any other die, it gives 0.
type LoadedDie { rolls: List<Int> = [] }

LoadedDie is Die {
  fn throw(edit self, faces: Int) -> Int {
    if faces == 60 and not @rolls.is_empty() { @rolls.remove(0) } else { 0 }
  }
}

with test_tabs, Die = LoadedDie {}

test "rolls of 0 and 59 land butter down and then butter up, whichever slices are dropped" {
  set_time_limit(2m)
  tab = open_tab("/")
  for first in Slice.all {
    for second in Slice.all {
      tab.store(:local, "game", json.encode(Game(:sneaky, :bea)))
      Die.rolls = [0, 59]
      tab.click("Drop {first.label}")
      expect tab.texts(css(".bubble strong")) == ["{first.label} landed butter side down."]
      tab.click("Drop {second.label}")
      expect tab.texts(css(".bubble strong")) == ["{second.label} landed butter side up."]
    }
  }
}
