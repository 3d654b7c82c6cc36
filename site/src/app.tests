import test_tabs { open_tab }
import ./helpers { open_with, played }

with test_tabs

test "an address that leads nowhere leads back to the table" {
  tab = open_tab("/pantry")
  tab.click("Back to the table")

  expect tab.is_visible("Drop Alfie")
}

test "clicking about at random breaks nothing" {
  set_time_limit(2m)
  tab = open_with(played(3, boldness: 2))
  tab.run_random_steps(120)
}
