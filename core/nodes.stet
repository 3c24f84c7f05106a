// The top layer of the search, which sifts the windows inside a level's new nodes a band of lengths
// at a time, and passes the lengths that are left to held.stet. Each way of doing it skips a region
// only if the region's total is below the band's lowest threshold in force. No window is held to
// less than that, since its last tick had it.

import ./bands { Band, are_from, are_nested, band_holds_its_parts, sift, times_listed }
import ./episodes { OpenEpisodes }
import ./held
import ./history { Ends, History, grain, margin }
import ./hit { Hit }
import ./rows { Span, Windows, lanes }
import ./schedule { Schedule }
import ./stream

// Reports a level's hits among the windows with these ends.
pub inline fn find_band_hits(
  history: History,
  schedule: Schedule,
  bands: [Band],
  ends: Ends,
  edit open: OpenEpisodes,
  on_hit: fn(Hit),
) {
  proved require can_find_band_hits(history, schedule, open, bands, ends)
  proved require every band in bands { band.longest <= bands[0].longest }
  claim has_found_band_hits(open, old open, history, schedule, bands, ends)

  size = ends.last + 1 - ends.first
  if history.position_of(ends.first) < margin + bands[0].longest or history.is_wide() {
    check_plainly(history, schedule, bands, ends, edit open, on_hit)
  } else if size == 16 {
    check_block<1>(history, schedule, bands, ends, edit open, on_hit)
  } else if size == 32 {
    check_block<2>(history, schedule, bands, ends, edit open, on_hit)
  } else if size == 64 {
    check_block<4>(history, schedule, bands, ends, edit open, on_hit)
  } else if size == 128 {
    check_block<8>(history, schedule, bands, ends, edit open, on_hit)
  } else if size == 256 {
    check_block<16>(history, schedule, bands, ends, edit open, on_hit)
  } else {
    check_any_ends(history, schedule, bands, ends, edit open, on_hit)
  }
}

// Without vectors. It works on totals of any size, and when some windows would start before the
// history does, as they may at first and after a longer length is added.
fn check_plainly(
  history: History,
  schedule: Schedule,
  bands: [Band],
  ends: Ends,
  edit open: OpenEpisodes,
  on_hit: fn(Hit),
) {
  proved require can_find_band_hits(history, schedule, open, bands, ends)
  claim has_found_band_hits(open, old open, history, schedule, bands, ends)

  sift(
    bands,
    at => {
      // The hits of the bands before this one have been reported.
      invariant 0 <= at <= bands.size
        and has_found_band_hits(open, old open, history, schedule, bands[..at], ends)

      band = bands[at]
      proof band_holds_its_parts(bands, at)

      // If this finds nothing, none of the band's parts has a hit.
      proof if is_ruled_out(history, band, ends.first, ends.last) {
        stream.low_regions_hide_no_hits(
          history.counts, band.longest, band.lowest_count, ends.first, ends.last,
        )
      }

      max(0, ends.first - band.longest) < history.oldest
        or history.find(band.longest, band.lowest_count, ends.first, ends.last) is not none
    },
    band => held.find_held_hits(history, schedule, band.threshold(), ends, edit open, on_hit),
  )
}

// For any number of ends. A band's parts only look at those that the band itself can't rule out.
simd fn check_any_ends(
  history: History,
  schedule: Schedule,
  bands: [Band],
  ends: Ends,
  edit open: OpenEpisodes,
  on_hit: fn(Hit),
) {
  decreases bands.size
  proved require can_use_vectors(history, bands, ends)
  proved require can_find_band_hits(history, schedule, open, bands, ends)
  claim has_found_band_hits(open, old open, history, schedule, bands, ends)

  var at: Size = 0
  while at < bands.size {
    invariant at <= bands.size
      and has_found_band_hits(open, old open, history, schedule, bands[..at], ends)

    band = bands[at]
    proof band_holds_its_parts(bands, at)
    if suspects(history, band, ends) is some(left) {
      if band.extent == 1 {
        held.find_held_hits(history, schedule, band.threshold(), left, edit open, on_hit)
      } else {
        // allow(deep-input): each part has about a third of its band's lengths.
        check_any_ends(history, schedule, bands[at + 1..at + band.extent], left, edit open, on_hit)
      }
    }

    at += band.extent
  }
}

// Narrows some ends to those at which a band can't be ruled out.
inline fn suspects(history: History, band: Band, ends: Ends) -> Ends? {
  proved require not history.is_wide() and history.has_fresh_grains()
  proved require history.keeps(band.longest, ends) and band.is_valid()
  claim if result is some(left) {
    ends.first <= left.first
      and left.last <= ends.last
      and is_ruled_out(history, band, ends.first, left.first - 1)
      and is_ruled_out(history, band, left.last + 1, ends.last)
  } else {
    is_ruled_out(history, band, ends.first, ends.last)
  }

  span = history.span_of(ends)
  if not band.is_coarse {
    windows = Windows { totals: history.narrow, length: band.longest }
    return history.ends_of(try windows.trim(band.limit, span))
  }

  // Each region holds all the windows that end in its last grain.
  regions = Windows { totals: history.coarse, length: (band.longest - 1).ceil_div(grain) + 1 }
  prove every end in ends.first..=ends.last {
    stream.window(history.counts, band.longest, end)
      <= regions.total((end - history.oldest).ceil_div(grain))
  } by {
    // The region starts no later than the window, and ends no sooner.
    history.grains_hold_window(
      band.longest,
      end,
      regions.length,
      (end - history.oldest).ceil_div(grain),
    )
  }

  grains = try regions.trim(band.limit, Span {
    first: span.first.ceil_div(grain),
    last: span.last.ceil_div(grain),
  })

  history.ends_of(Span {
    first: max(span.first, (grains.first - 1) * grain + 1),
    last: min(span.last, grains.last * grain),
  })
}

// For `n` rows of ends, as one node has. They're too few to be worth narrowing.
inline fn check_block<n>(
  history: History,
  schedule: Schedule,
  bands: [Band],
  ends: Ends,
  edit open: OpenEpisodes,
  on_hit: fn(Hit),
) {
  proved require can_use_vectors(history, bands, ends) and ends.last + 1 - ends.first == n * lanes
  proved require can_find_band_hits(history, schedule, open, bands, ends)
  claim has_found_band_hits(open, old open, history, schedule, bands, ends)

  position = history.position_of(ends.first)
  sift(
    bands,
    at => {
      invariant 0 <= at <= bands.size
        and has_found_band_hits(open, old open, history, schedule, bands[..at], ends)

      proof band_holds_its_parts(bands, at)
      block_may_hit<n>(history, bands[at], position)
    },
    band => held.find_held_hits(history, schedule, band.threshold(), ends, edit open, on_hit),
  )
}

// Whether a band may have a hit in the `n` rows of ends from this position on.
inline fn block_may_hit<n>(history: History, band: Band, position: Size) -> Bool {
  spec first_end = history.oldest + position
  spec last_end = first_end + n * lanes - 1
  proved require not history.is_wide() and history.has_fresh_grains()
  proved require band.longest <= position and last_end <= history.counts.size and band.is_valid()
  claim result or is_ruled_out(history, band, first_end, last_end)

  if n < grain or not band.is_coarse {
    return rows.any_reach<n>(history.narrow, position - band.longest, position, band.limit)
  }

  (from, to) = ((position - band.longest).floor_div(grain), (position + grain - 1).ceil_div(grain))
  prove every end in first_end..=last_end {
    stream.window(history.counts, band.longest, end)
      <= rows.window_total(history.coarse, to - from, to + (end - first_end) / grain)
  }

  rows.any_reach<n / grain>(history.coarse, from, to, band.limit)
}

// The claims above are written in these terms.

pub spec fn can_find_band_hits(
  history: History,
  schedule: Schedule,
  open: OpenEpisodes,
  bands: [Band],
  ends: Ends,
) -> Bool {
  history.has_fresh_grains()
    and held.can_find_held_hits(history, schedule, open, ends)
    and are_nested(bands)
    and are_from(bands, schedule.thresholds)
}

spec fn can_use_vectors(history: History, bands: [Band], ends: Ends) -> Bool {
  not history.is_wide() and every band in bands { history.keeps(band.longest, ends) }
}

// Like `held.has_found_held_hits`, for each threshold that the bands list.
pub spec fn has_found_band_hits(
  open: OpenEpisodes,
  earlier: OpenEpisodes,
  history: History,
  schedule: Schedule,
  bands: [Band],
  ends: Ends,
) -> Bool {
  open.closed == earlier.closed and open.waiting.size == 0 and every hit: Hit {
    is_due = stream.is_due(hit, history.counts, ends.first, ends.last)
    open.hits.count_of(hit)
      == earlier.hits.count_of(hit)
        + if is_due { times_listed(bands, schedule.rule_for(hit)) } else { 0 }
  }
}

// Whether the band's longest window is below its lowest threshold, at each of these ends.
spec fn is_ruled_out(history: History, band: Band, first_end: Int, last_end: Int) -> Bool {
  stream.stays_below(history.counts, band.longest, band.lowest_count, first_end, last_end)
}
