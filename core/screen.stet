// A quick first look at the windows of the lower levels, for a stream that comes a tick at a time.
// Those levels' nodes end so often that searching each would take most of the time. So their
// lengths are also cut into fixed bands, whose totals are quick to test. A node is only searched if
// one of those totals reaches its band's lowest threshold.

import ./hit { Threshold }
import ./rows { Total, lanes }

// Short windows are screened at every tick, and medium ones a row of ticks at a time. These are the
// longest windows of the levels whose shifts are less than a row, and less than the greatest shift.
pub const longest_short = 25
pub const longest_medium = 385

// The longest window of each band. Noise grows as the square root of a window's length, and so does
// the room that a threshold usually leaves above it, so the bands widen at that rate.
const short_sizes = [1, 3, 5, 8, 11, 15, 20, longest_short]

// Each group of four is first tried as one wide band.
const medium_sizes = [
  [31, 37, 44, 51],
  [59, 67, 76, 85],
  [95, 105, 116, 127],
  [139, 151, 164, 177],
  [191, 205, 220, 236],
  [252, 269, 287, 305],
  [324, 344, 364, longest_medium],
]

const unwatched = rows.max_total + 1

// The lowest threshold of each length, band or group.
pub type Screen {
  length_limits: [Total; longest_short] = [unwatched; longest_short],
  short_limits: [Total; 8] = [unwatched; 8],
  medium_limits: [[Total; 4]; 7] = [[unwatched; 4]; 7],
  group_limits: [Total; 7] = [unwatched; 7],
}

pub fn Screen.new(thresholds: [Threshold]) -> Screen {
  var screen = Screen {}
  for threshold in thresholds {
    screen.watch(threshold.length, rows.to_total(threshold.count))
  }

  screen
}

fn Screen.watch(edit self, length: Int, limit: Total) {
  if short_sizes.find_where(size => length <= size) is some(band) {
    @length_limits[length - 1] = min(@length_limits[length - 1], limit)
    @short_limits[band] = min(@short_limits[band], limit)
    return
  }

  for group, sizes in medium_sizes {
    band = sizes.find_where(size => length <= size) else continue
    @medium_limits[group][band] = min(@medium_limits[group][band], limit)
    @group_limits[group] = min(@group_limits[group], limit)
    return
  }
}

// Whether a short hit could end with a tick of `count` events, whose running total comes after
// those in `earlier`.
pub inline fn Screen.may_have_short_hit(self, earlier: [Total], count: Int, total: u32) -> Bool {
  require earlier.size == longest_short

  if count >= @short_limits[0] { return true }
  for band in 1..short_sizes.size {
    at_start = earlier[longest_short - short_sizes[band]]
    if total >= u32(at_start) + u32(@short_limits[band]) { return true }
  }

  false
}

// Whether a short hit ends at the last of these running totals.
pub inline fn Screen.has_short_hit(self, totals: [Total]) -> Bool {
  require totals.size == longest_short + 1

  total = totals[longest_short]
  if not @may_have_short_hit(
    totals[..longest_short],
    total - totals[longest_short - 1],
    u32(total),
  ) {
    return false
  }

  for length in 1..=longest_short {
    if total - totals[longest_short - length] >= @length_limits[length - 1] { return true }
  }

  false
}

// Whether a medium hit could end in the last row of these running totals.
pub simd fn Screen.may_have_medium_hit(self, totals: [Total]) -> Bool {
  require totals.size == longest_medium + lanes

  for group in 0..medium_sizes.size {
    if not last_row_reaches(totals, medium_sizes[group][3], @group_limits[group]) { continue }
    for band in 0..4 {
      size = medium_sizes[group][band]
      if last_row_reaches(totals, size, @medium_limits[group][band]) { return true }
    }
  }

  false
}

inline fn last_row_reaches(totals: [Total], size: Int, limit: Total) -> Bool {
  rows.any_reach<1>(totals, longest_medium - size, longest_medium, limit)
}
