// Groups of neighboring window lengths, which can be ruled out together.
//
// A window lies inside the longer one that has the same end. So if a band's longest window is below
// the band's lowest threshold, none of its lengths has a hit that ends there. A band that can't be
// ruled out is split into narrower ones, down to single lengths.

import ./hit { Threshold }
import ./rows { Total }

const parts_of_a_band = 3

// Rounding a window out to whole grains of the history loses little if it's this long, or if its
// band is this wide.
const coarse_length = 150
const coarse_width = 10

type Extent = Size where it >= 1

// In a list of bands, each is followed by its parts.
pub data Band {
  longest: Size,
  lowest_count: Int,
  // The same count, for comparing with 32-bit totals.
  limit: Total,
  is_coarse: Bool,
  // How many of the list's items are this band or lie inside it.
  extent: Extent,
}

// Returns the band of some thresholds, which are in order of length, and then all its parts.
pub fn of(thresholds: [Threshold]) -> List<Band> {
  proved require are_in_order(thresholds)
  claim are_bands_of(result, thresholds)

  var bands = List<Band>()
  add_band(thresholds, edit bands)
  bands
}

fn add_band(thresholds: [Threshold], edit bands: List<Band>) {
  require thresholds.size > 0
  proved require are_in_order(thresholds)
  decreases thresholds.size
  claim bands.size > old bands.size and bands[..old bands.size] == old bands
  claim are_bands_of(bands[old bands.size..], thresholds)

  var lowest_count = thresholds[0].count
  for done, threshold in thresholds {
    invariant any other in thresholds { other.count == lowest_count }
    invariant every at in 0..done { lowest_count <= thresholds[at].count }

    lowest_count = min(lowest_count, threshold.count)
  }

  limit = rows.to_total(lowest_count)
  longest = thresholds[thresholds.size - 1].length
  is_coarse = longest >= coarse_length or longest - thresholds[0].length >= coarse_width

  at = bands.size
  bands.push(Band { longest, lowest_count, limit, is_coarse, extent: 1 })
  if thresholds.size == 1 { return }
  var placed: Size = 0
  while placed < thresholds.size {
    invariant placed <= thresholds.size and bands.size >= at + 1 + Int(placed > 0)
    invariant list_exactly(bands[at + 1..], thresholds[..placed])

    part = thresholds[placed..].first_items(thresholds.size.ceil_div(parts_of_a_band))
    spec before = bands
    add_band(part, edit bands)
    spec added = bands[before.size..]
    prove bands[at + 1..] == before[at + 1..] + added
    placed += part.size
  }

  spec parts = bands[at + 1..]
  bands[at].extent = bands.size - at
  proof wrapping_keeps_nesting(bands[at], parts)
}

// Calls `look_closely` with each single length that can't be ruled out, alone or in a wider band.
// `may_hit` is given a band's index, so that its invariant can say how far the walk has got.
pub inline fn sift(bands: [Band], may_hit: fn(Int) -> Bool, look_closely: fn(Band)) {
  var at: Size = 0
  while at < bands.size {
    band = bands[at]
    if not may_hit(at) {
      at += band.extent
      continue
    }

    if band.extent == 1 { look_closely(band) }
    at += 1
  }
}

pub fn Band.threshold(self) -> Threshold { Threshold { length: @longest, count: @lowest_count } }

// The claims above are written in these terms.

pub spec fn are_in_order(thresholds: [Threshold]) -> Bool {
  every at, threshold in thresholds {
    threshold.length >= 1
      and threshold.count >= 1
      and every earlier in 0..at { thresholds[earlier].length <= threshold.length }
  }
}

pub spec fn are_bands_of(bands: [Band], thresholds: [Threshold]) -> Bool {
  bands.size > 0
    and thresholds.size > 0
    and are_nested(bands)
    and list_exactly(bands, thresholds)
    and are_within(bands, bands[0].longest, bands[0].lowest_count)
    and bands[0].longest == thresholds[thresholds.size - 1].length
    and any threshold in thresholds { threshold.count == bands[0].lowest_count }
}

// Whether ruling out any band rules out all that its extent skips.
pub spec fn are_nested(bands: [Band]) -> Bool {
  opaque

  every at, band in bands {
    band.is_valid() and at + band.extent <= bands.size and every inner in at..at + band.extent {
      inner + bands[inner].extent <= at + band.extent
        and bands[inner].is_within(band.longest, band.lowest_count)
    }
  }
}

pub spec fn Band.is_valid(self) -> Bool {
  @longest >= 1 and @lowest_count >= 1 and rows.stands_for(@limit, @lowest_count)
}

pub spec fn Band.is_within(self, longest: Int, lowest_count: Int) -> Bool {
  @longest <= longest and @lowest_count >= lowest_count
}

pub spec fn are_within(bands: [Band], longest: Int, lowest_count: Int) -> Bool {
  every band in bands { band.is_within(longest, lowest_count) }
}

// How many of the bands are this single threshold.
pub spec fn times_listed(bands: [Band], threshold: Threshold) -> Int {
  bands.count(
    band => band.extent == 1
      and band.longest == threshold.length
      and band.lowest_count == threshold.count
  )
}

pub spec fn list_exactly(bands: [Band], thresholds: [Threshold]) -> Bool {
  every threshold: Threshold {
    times_listed(bands, threshold) == thresholds.count_of(threshold)
  }
}

// Whether each single threshold among the bands is one of these.
pub spec fn are_from(bands: [Band], thresholds: [Threshold]) -> Bool {
  every band in bands { band.extent > 1 or thresholds.has(band.threshold()) }
}

pub proof fn listed_bands_are_from(bands: [Band], thresholds: [Threshold]) {
  require every threshold: Threshold {
    times_listed(bands, threshold) <= thresholds.count_of(threshold)
  }

  claim are_from(bands, thresholds)
}

proof fn wrapping_keeps_nesting(band: Band, parts: [Band]) {
  require are_nested(parts), are_within(parts, band.longest, band.lowest_count)
  require band.is_valid(), band.extent == parts.size + 1
  claim are_nested([band] + parts)
}

// All that a walk through the bands needs to know about the one at `at`.
pub proof fn band_holds_its_parts(bands: [Band], at: Int) {
  require are_nested(bands), 0 <= at < bands.size

  band = bands[at]
  claim band.is_valid() and at + band.extent <= bands.size
  parts = bands[at + 1..min(at + band.extent, bands.size)]
  claim are_nested(parts) and are_within(parts, band.longest, band.lowest_count)
  claim every threshold: Threshold {
    times_listed(bands[..at + 1], threshold)
      == times_listed(bands[..at], threshold)
        + Int(band.extent == 1 and threshold == band.threshold())
  }

  claim every threshold: Threshold {
    times_listed(bands[..at + 1 + parts.size], threshold)
      == times_listed(bands[..at + 1], threshold) + times_listed(parts, threshold)
  }

  claim every threshold: Threshold {
    times_listed(parts, threshold) == 0
      or (threshold.length <= band.longest and threshold.count >= band.lowest_count)
  }
}
