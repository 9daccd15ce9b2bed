import ./helpers { at, drawn, shown }

fn go_right(rows: Str, x: Int = 0, y: Int = 1) -> Text? {
  extended(drawn(rows), [Advance { from: at(x, y), direction: :right }]).map(panel => shown(panel))
}

test "a stroke grows into open space, and turns" {
  advances = [
    Advance { from: at(0, 0), direction: :right },
    Advance { from: at(1, 0), direction: :right },
    Advance { from: at(2, 0), direction: :down },
  ]

  expect extended(drawn("+.. ... ..."), advances) == drawn("+++ ..+ ...")
}

test "a stroke can branch from its side" { expect go_right("#.. +.. #..") == "#.. ++. #.." }

test "a fixed stroke, a protected part and a gap don't grow" {
  expect go_right("... x.. ...") is none
  expect go_right("... #.. ...") is none
  expect go_right("... ... ...") is none
}

test "a stroke doesn't enter a protected gap or leave the panel" {
  expect go_right("... +o. ...") is none
  expect go_right("... ..+ ...", x: 2) is none
}

test "a stroke stops short of other ink, even at a corner" {
  rows = each("... +.x ...", "..x +.. ...", "... +.. ..x", ".x. +.. ...", "... +.. .x.")
  expect go_right(rows) is none
}

test "a stroke doesn't close on itself" {
  expect go_right("+++ +.+ +++") is none
  expect go_right("+++ +.+ +.+", y: 2) is none
}

test "advances that are each allowed are refused if they'd meet" {
  from_left = Advance { from: at(0, 0), direction: :right }
  from_right = Advance { from: at(3, 0), direction: :left }
  panel = drawn("+..+ .... ....")
  expect extended(panel, [from_left]) is not none and extended(panel, [from_right]) is not none
  expect extended(panel, [from_left, from_right]) is none
}
