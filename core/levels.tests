test "the nodes double in size" {
  levels = levels_of(List.filled_by(97, at => Threshold { length: at + 1, count: 1 }))
  expect levels.map(level => level.longest + level.shift - 1) == [1, 2, 4, 8, 16, 32, 64, 128]
}
