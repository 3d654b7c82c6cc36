import test_tabs { css }
import ../helpers { game_of, no_drops, one_drop_each, open_with }

test "names that have room stay at their lines, and tied ones spread about theirs" {
  expect moved_apart([0, 7, 14, 21, 28, 40]) == [0, 7, 14, 21, 28, 40]
  expect moved_apart([0, 0, 20, 20, 20, 100]) == [0, 7, 14, 21, 28, 100]
  expect moved_apart([0, 0, 0, 0, 50, 50]) == [0, 7, 14, 21, 46, 53]
}

test "each name leads back to the end of its own line, at any step" with test_tabs {
  tab = open_with(game_of([one_drop_each()]), "/breakfasts/1")
  tab.type("Drop", "2")

  expect tab.texts(css(".names text")) == ["Fred", "Edie", "Dot", "Cyril", "Bea", "Alfie"]
  for slice in Slice.all {
    // Alfie ends on 9 in 14, and the rest on 1 in 14.
    end = if slice == :alfie { "35.7%" } else { "92.9%" }
    expect tab.texts(css(".names .{slice.name}")) == [slice.label]
    expect tab.attribute(css(".names .{slice.name} line"), "y1") == end
  }
}

test "with no drops, the flat lines still reach their names" with test_tabs {
  tab = open_with(game_of([no_drops()]), "/breakfasts/1")

  expect tab.attribute(css(".bea .so-far"), "points") == "0.0,83.3 100.0,83.3"
}
