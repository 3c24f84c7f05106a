fn hit(start: Int, end: Int, total: i128, threshold: Int) -> Hit {
  Hit { start, end, total, threshold }
}

fn expect_ranked(better: Hit, worse: Hit) {
  expect outranks(better, worse) and not outranks(worse, better)
}

expect hit(3, 7, 15, 10).length() == 4
expect hit(3, 7, 15, 10).ratio() == 1.5

test "the greater ratio wins, and not the greater total or excess" {
  expect_ranked(hit(5, 6, 20, 10), hit(0, 60, 1900, 1000))
}

test "of equal ratios the earlier start wins, and then the shorter window" {
  expect_ranked(hit(0, 9, 30, 20), hit(1, 2, 3, 2))
  expect_ranked(hit(0, 1, 3, 2), hit(0, 9, 30, 20))
}

test "ratios that are the same as floats are still told apart" {
  huge = Int.max_value()
  expect_ranked(hit(5, 6, huge - 1, huge - 2), hit(0, 1, huge, huge - 1))
}

test "totals beyond an Int are ranked exactly" {
  huge = Int.max_value()
  total = i128(huge) * 1000
  expect_ranked(hit(5, 1005, total, 1), hit(0, 2000, total, huge))
  expect_ranked(hit(5, 2005, total + 2, huge), hit(0, 2000, total + 1, huge))
  expect_ranked(hit(0, 2000, total, huge), hit(5, 6, 1000, 1))
}
