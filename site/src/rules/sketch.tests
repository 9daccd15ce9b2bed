import ./helpers { Doodle, at, drawn }

test "a sketch is read with x to the right and y down" {
  panel = drawn(".#.. ..o. x...")
  expect (panel.width, panel.height) == (4, 3)
  expect panel.ink() == [at(1, 0), at(0, 2)]
  expect panel.spots().filter(spot => panel.at(spot).is_protected) == [at(1, 0), at(2, 1)]
}

test "ink that only meets at a corner is read as two strokes" {
  expect strokes.all(drawn("xx. ..x ..x")) == [[at(0, 0), at(1, 0)], [at(2, 1), at(2, 2)]]
}

test "a ragged, tiny or misspelled sketch is refused" {
  expect read([]) is none
  expect read(["...", "..", "..."]) is none
  expect read(["...", "..."]) is none
  expect read(["...", ".?.", "..."]) is none
}

test "what's written reads back" (doodle: Doodle) {
  expect read(write(doodle.panel())) == doodle.panel()
}
