// A quick first look at the windows of the lower levels, for a stream that comes a tick at a time.
// Those levels' nodes end so often that searching each would take most of the time. So their
// lengths are also cut into fixed bands, whose totals are quick to test. A node is only searched if
// one of those totals reaches its band's lowest threshold.

import ./hit { Threshold }
import ./rows { Total, item, lanes, never_fall, window_total }

// Short windows are screened at every tick, and medium ones a row of ticks at a time. These are the
// longest windows of the levels whose shifts are less than a row, and less than the greatest shift.
pub const longest_short = 25
pub const longest_medium = 385

// The longest window of each band. Noise grows as the square root of a window's length, and so does
// the room that a threshold usually leaves above it, so the bands widen at that rate.
const short_sizes = [1, 3, 5, 8, 11, 15, 20, longest_short]

// Each group of four is first tried as one wide band.
const medium_sizes = [
  [31, 37, 44, 51],
  [59, 67, 76, 85],
  [95, 105, 116, 127],
  [139, 151, 164, 177],
  [191, 205, 220, 236],
  [252, 269, 287, 305],
  [324, 344, 364, longest_medium],
]

const unwatched = rows.max_total + 1

// The lowest threshold of each length, band or group.
pub type Screen {
  length_limits: [Total; longest_short] = [unwatched; longest_short],
  short_limits: [Total; 8] = [unwatched; 8],
  medium_limits: [[Total; 4]; 7] = [[unwatched; 4]; 7],
  group_limits: [Total; 7] = [unwatched; 7],
}

pub fn Screen.new(thresholds: [Threshold]) -> Screen {
  claim every threshold in thresholds { result.watches(threshold.length, threshold.count) }

  var screen = Screen {}
  for threshold in thresholds {
    screen.watch(threshold.length, rows.to_total(threshold.count))
  }

  screen
}

fn Screen.watch(edit self, length: Int, limit: Total) {
  claim every count: Int {
    if count >= limit { @watches(length, count) }
  }

  claim @is_as_wary_as(old self)

  if short_sizes.find_where(size => length <= size) is some(band) {
    @length_limits[length - 1] = min(@length_limits[length - 1], limit)
    @short_limits[band] = min(@short_limits[band], limit)
    return
  }

  for group, sizes in medium_sizes {
    band = sizes.find_where(size => length <= size) else continue
    @medium_limits[group][band] = min(@medium_limits[group][band], limit)
    @group_limits[group] = min(@group_limits[group], limit)
    return
  }
}

// Whether a short hit could end with a tick of `count` events, whose running total comes after
// those in `earlier`.
pub inline fn Screen.may_have_short_hit(self, earlier: [Total], count: Int, total: u32) -> Bool {
  require earlier.size == longest_short
  claim if never_fall(earlier) and total == item(earlier, longest_short - 1) + count {
    result or @rules_out_short(earlier, total)
  }

  if count >= @short_limits[0] { return true }
  for band in 1..short_sizes.size {
    at_start = earlier[longest_short - short_sizes[band]]
    if total >= u32(at_start) + u32(@short_limits[band]) { return true }
  }

  false
}

// Whether a short hit ends at the last of these running totals.
pub inline fn Screen.has_short_hit(self, totals: [Total]) -> Bool {
  require totals.size == longest_short + 1
  proved require never_fall(totals)
  claim result or @rules_out_short(totals, totals[longest_short])

  total = totals[longest_short]
  if not @may_have_short_hit(
    totals[..longest_short],
    total - totals[longest_short - 1],
    u32(total),
  ) {
    return false
  }

  for length in 1..=longest_short {
    if total - totals[longest_short - length] >= @length_limits[length - 1] { return true }
  }

  false
}

// Whether a medium hit could end in the last row of these running totals.
pub simd fn Screen.may_have_medium_hit(self, totals: [Total]) -> Bool {
  require totals.size == longest_medium + lanes
  proved require never_fall(totals)
  claim result or every threshold: Threshold {
    if @watches_medium(threshold.length, threshold.count) {
      last_row_is_below(totals, threshold.length, threshold.count)
    }
  }

  for group in 0..medium_sizes.size {
    if not last_row_reaches(totals, medium_sizes[group][3], @group_limits[group]) { continue }
    for band in 0..4 {
      size = medium_sizes[group][band]
      if last_row_reaches(totals, size, @medium_limits[group][band]) { return true }
    }
  }

  // Each length was ruled out with its group or its band, whose windows are no shorter.
  prove every threshold: Threshold {
    if @watches_medium(threshold.length, threshold.count) {
      last_row_is_below(totals, threshold.length, threshold.count)
    }
  } by {
    // Without this step, each importer would have to search for it.
    @groups_rule_out_their_lengths(totals, threshold.length, threshold.count)
  }

  false
}

inline fn last_row_reaches(totals: [Total], size: Int, limit: Total) -> Bool {
  claim result or last_row_is_below(totals, size, limit)

  rows.any_reach<1>(totals, longest_medium - size, longest_medium, limit)
}

// The claims above are written in these terms.

// Whether a threshold is too long for the screen, or is in a band whose limit is no higher.
pub spec fn Screen.watches(self, length: Int, count: Int) -> Bool {
  if length <= longest_short { return @watches_short(length, count) }
  length > longest_medium or @watches_medium(length, count)
}

pub spec fn Screen.watches_short(self, length: Int, count: Int) -> Bool {
  opaque

  1 <= length <= longest_short
    and @length_limits[length - 1] <= count
    and any band in 0..short_sizes.size {
      length <= short_sizes[band] and @short_limits[band] <= count
    }
}

pub spec fn Screen.watches_medium(self, length: Int, count: Int) -> Bool {
  opaque

  length >= 1 and any group in 0..medium_sizes.size {
    @group_limits[group] <= count and any band in 0..4 {
      length <= medium_sizes[group][band] and @medium_limits[group][band] <= count
    }
  }
}

// Whether no short hit ends with a running total that comes after `earlier[..longest_short]`.
pub spec fn Screen.rules_out_short(self, earlier: [Total], total: Int) -> Bool {
  every threshold: Threshold {
    if @watches_short(threshold.length, threshold.count) {
      total - item(earlier, longest_short - threshold.length) < threshold.count
    }
  }
}

spec fn Screen.is_as_wary_as(self, other: Screen) -> Bool {
  (every at in 0..longest_short { @length_limits[at] <= other.length_limits[at] })
    and (every band in 0..short_sizes.size { @short_limits[band] <= other.short_limits[band] })
    and every group in 0..medium_sizes.size {
      @group_limits[group] <= other.group_limits[group] and every band in 0..4 {
        @medium_limits[group][band] <= other.medium_limits[group][band]
      }
    }
}

spec fn Screen.rules_out_group(self, totals: [Total], group: Int) -> Bool {
  require 0 <= group < medium_sizes.size

  last_row_is_below(totals, medium_sizes[group][3], @group_limits[group]) or every band in 0..4 {
    last_row_is_below(totals, medium_sizes[group][band], @medium_limits[group][band])
  }
}

spec fn last_row_is_below(totals: [Total], length: Int, count: Int) -> Bool {
  rows.are_below(totals, length, count, longest_medium, longest_medium + lanes - 1)
}

proof fn Screen.groups_rule_out_their_lengths(self, totals: [Total], length: Int, count: Int) {
  require totals.size == longest_medium + lanes, never_fall(totals), @watches_medium(length, count)
  require every group in 0..medium_sizes.size { @rules_out_group(totals, group) }
  claim last_row_is_below(totals, length, count)

  unfold @watches_medium(length, count)
  prove every group in 0..medium_sizes.size {
    every band in 0..4 {
      medium_sizes[group][band] <= medium_sizes[group][3] <= longest_medium
    }
  }

  prove every size in length..=longest_medium {
    if last_row_is_below(totals, size, count) { last_row_is_below(totals, length, count) }
  }
}
