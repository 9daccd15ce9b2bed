import ./helpers { at, drawn }

fn places(rows: Str) -> List<Spot> { bare(drawn(rows)).map(found => found.place) }

test "a loop is placed at the leftmost gap of its top row" {
  expect places("xxxxxx xxx..x x...xx xxxxxx") == [at(3, 1)]
}

test "gaps that meet at a corner are one loop, or one way out" {
  expect places("xxxx xx.x x.xx xxxx") == [at(2, 1)]
  expect places(each(".xx x.x xxx", "xx. x.x xxx", "xxx x.x .xx", "xxx x.x xx.")).is_empty()
}

test "a gap on any edge is a way out" {
  expect places("xxx x.x xxx") == [at(1, 1)]
  expect places(each("x.x x.x xxx", "xxx ..x xxx", "xxx x.. xxx", "xxx x.x x.x")).is_empty()
}

test "a protected gap clears its own loop, and protected ink clears none" {
  expect places("xxxxx x.x.x xox.x xxxxx") == [at(3, 1)]
  expect places("XXX X.X XXX") == [at(1, 1)]
}

test "a loop is found around an eye that's protected" {
  expect places("xxxxxxx x.....x x.xxx.x x.xox.x x.xxx.x x.....x xxxxxxx") == [at(1, 1)]
}
