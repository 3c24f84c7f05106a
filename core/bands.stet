// Groups of neighboring window lengths, which can be ruled out together.
//
// A window lies inside the longer one that has the same end. So if a band's longest window is below
// the band's lowest threshold, none of its lengths has a hit that ends there. A band that can't be
// ruled out is split into narrower ones, down to single lengths.

import ./hit { Threshold }

const parts_of_a_band = 2

pub data Band {
  longest: Size,
  lowest_count: Int,
  // Where its parts are in the list of bands. A band of one length has none.
  parts_start: Size = 0,
  parts_end: Size = 0,
}

pub fn Band.is_single(self) -> Bool { @parts_start == @parts_end }

// Returns the band of some thresholds, which are in order of length, and adds its parts to `bands`.
pub fn band_of(thresholds: [Threshold], edit bands: List<Band>) -> Band {
  require thresholds.size > 0

  longest = thresholds[thresholds.size - 1]
  if thresholds.size == 1 {
    return Band { longest: longest.length, lowest_count: longest.count }
  }

  var parts = List<Band>(), lowest_count = longest.count
  for group in thresholds.chunks(thresholds.size.ceil_div(parts_of_a_band)) {
    part = band_of(group, edit bands)
    lowest_count = min(lowest_count, part.lowest_count)
    parts.push(part)
  }

  parts_start = bands.size
  bands += parts
  Band { longest: longest.length, lowest_count, parts_start, parts_end: bands.size }
}
