import ./helpers { Doodle, drawn }

fn glazed(length: Size) -> Run { Run { is_glazed: true, length } }

fn plain(length: Size) -> Run { Run { is_glazed: false, length } }

test "rows go from the bottom up, and a protected gap is a plain brick" {
  expect rows(drawn("x+#X ..o. xx.x")) == [
    Row { number: 1, glazed: 3, plain: 1, runs: [glazed(2), plain(1), glazed(1)] },
    Row { number: 2, glazed: 0, plain: 4, runs: [plain(4)] },
    Row { number: 3, glazed: 4, plain: 0, runs: [glazed(4)] },
  ]
}

test "runs alternate" (doodle: Doodle) {
  for row in rows(doodle.panel()) {
    for i in 1..row.runs.size { expect row.runs[i].is_glazed != row.runs[i - 1].is_glazed }
  }
}
