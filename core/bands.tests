test "each band has its longest length and lowest count, and loses no threshold" (
  counts: List<u8>,
) {
  thresholds = List.filled_by(counts.size, at => Threshold {
    length: at + 1,
    count: Int(counts[at]) + 1,
  }) + [Threshold { length: 1 << 47, count: Int.max_value() }]

  all = of(thresholds)
  expect all[0].extent == all.size and singles_in(all) == thresholds
  for at, band in all {
    inside = singles_in(all[at..at + band.extent])
    expect inside.map(threshold => threshold.length).max() == band.longest
    expect inside.map(threshold => threshold.count).min() == band.lowest_count
  }
}

fn singles_in(bands: [Band]) -> List<Threshold> {
  var singles = List<Threshold>()
  sift(bands, _ => true, band => singles.push(band.threshold()))
  singles
}
