// The thresholds of a band's single lengths, after checking that the band sums them up.
fn Band.checked_thresholds(self, bands: [Band]) -> List<Threshold> {
  if @is_single() {
    return [Threshold { length: @longest, count: @lowest_count }]
  }

  inside = bands[@parts_start..@parts_end].flat_map(part => part.checked_thresholds(bands))
  expect inside.map(threshold => threshold.length).max() == @longest
  expect inside.map(threshold => threshold.count).min() == @lowest_count
  inside
}

test "each band has its longest length and lowest count, and loses no threshold" (
  counts: List<u8>,
) {
  thresholds = List.filled_by(counts.size, at => Threshold {
    length: at + 1,
    count: Int(counts[at]) + 1,
  }) + [Threshold { length: 1 << 47, count: Int.max_value() }]

  var bands = List<Band>()
  whole = band_of(thresholds, edit bands)
  expect whole.checked_thresholds(bands) == thresholds
}
