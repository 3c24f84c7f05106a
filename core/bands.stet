// Groups of neighboring window lengths, which can be ruled out together.
//
// A window lies inside the longer one that has the same end. So if a band's longest window is below
// the band's lowest threshold, none of its lengths has a hit that ends there. A band that can't be
// ruled out is split into narrower ones, down to single lengths.

import ./hit { Threshold }
import ./rows { Total }

const parts_of_a_band = 3

// Rounding a window out to whole steps of the history loses little if it's this long, or if its
// band is this wide.
const coarse_length = 150
const coarse_width = 10

type Extent = Size where it >= 1

// In a list of bands, each is followed by its parts.
pub data Band {
  longest: Size,
  lowest_count: Int,
  // The same count, for comparing with 32-bit totals.
  limit: Total,
  is_coarse: Bool,
  // How many of the list's items are this band or lie inside it.
  extent: Extent,
}

// Returns the band of some thresholds, which are in order of length, and then all its parts.
pub fn of(thresholds: [Threshold]) -> List<Band> {
  var bands = List<Band>()
  add_band(thresholds, edit bands)
  bands
}

fn add_band(thresholds: [Threshold], edit bands: List<Band>) {
  require thresholds.size > 0
  decreases thresholds.size

  var lowest_count = thresholds[0].count
  for threshold in thresholds { lowest_count = min(lowest_count, threshold.count) }
  limit = rows.to_total(lowest_count)
  longest = thresholds[thresholds.size - 1].length
  is_coarse = longest >= coarse_length or longest - thresholds[0].length >= coarse_width

  at = bands.size
  bands.push(Band { longest, lowest_count, limit, is_coarse, extent: 1 })
  if thresholds.size == 1 { return }
  for part in thresholds.chunks(thresholds.size.ceil_div(parts_of_a_band)) {
    add_band(part, edit bands)
  }

  bands[at].extent = bands.size - at
}

// Calls `look_closely` with each single length that can't be ruled out, alone or in a wider band.
pub inline fn sift(bands: [Band], may_hit: fn(Band) -> Bool, look_closely: fn(Band)) {
  var at: Size = 0
  while at < bands.size {
    band = bands[at]
    if not may_hit(band) {
      at += band.extent
      continue
    }

    if band.extent == 1 { look_closely(band) }
    at += 1
  }
}

pub fn Band.threshold(self) -> Threshold { Threshold { length: @longest, count: @lowest_count } }
