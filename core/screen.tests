test "a hit of any length that only just qualifies gets past the screen" {
  length = each(1..=longest_medium)
  screen = Screen([Threshold { length, count: 2 }])
  for end in longest_medium..longest_medium + lanes {
    // One event is in the window's first tick, and one in its last.
    totals = List.filled_by(
      longest_medium + lanes,
      at => rows.to_total(Int(at > end - length) + Int(at >= end)),
    )
    expect screen.has_short_hit(totals[end - longest_short..=end]) == (length <= longest_short)
    expect screen.may_have_medium_hit(totals) == (length > longest_short)
  }
}
