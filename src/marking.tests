expect mark_after("a_X") == :exposure and mark_after("a/Light_") == :exposure
expect mark_after("_take-") == :shot_or_take and mark_after("sh") == :shot_or_take
expect mark_after(each("", "_", "box", "x__", "fish", "Noël", "forêt_")) == :unmarked

// Returns the marks of a family that has just this name.
fn marked(stem: Str, frame: Size? = none) -> Text {
  digits = names.parts_of(stem).numbers.map(number => Width(number.size))
  marks_of(stem, frame, () => digits).map(mark => mark.name).join(" ")
}

test "e marks an episode if it has two digits, and comes before a shot that isn't the frame" {
  expect marked("E01/sh010_X1_0001") == "episode shot_or_take exposure unmarked"
  expect marked("e1_e01shot7_e01") == "exposure episode shot_or_take exposure"
  expect marked("e01_sc010") == "exposure shot_or_take"
  expect marked("e01_shot_0001", frame: 1) == "exposure shot_or_take"
}
