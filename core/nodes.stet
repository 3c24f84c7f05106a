// Sifts the windows inside a level's new nodes, a band of lengths at a time. Each way of doing it
// skips a region only if the region's total is below the band's lowest threshold.

import ./bands { Band, sift }
import ./episodes { OpenEpisodes }
import ./history { History, step }
import ./hit { Hit }
import ./rows { Span, Windows, lanes }
import ./search

// Reports a level's hits among the windows that end at these positions of the history.
pub inline fn check(
  history: History,
  bands: [Band],
  ends: Span,
  edit open: OpenEpisodes,
  on_hit: fn(Hit),
) {
  size = ends.last + 1 - ends.first
  if history.oldest + ends.first < bands[0].longest or history.is_wide() {
    check_plainly(history, bands, ends, edit open, on_hit)
  } else if size == 16 {
    check_block<1>(history, bands, ends, edit open, on_hit)
  } else if size == 32 {
    check_block<2>(history, bands, ends, edit open, on_hit)
  } else if size == 64 {
    check_block<4>(history, bands, ends, edit open, on_hit)
  } else if size == 128 {
    check_block<8>(history, bands, ends, edit open, on_hit)
  } else if size == 256 {
    check_block<16>(history, bands, ends, edit open, on_hit)
  } else {
    check_span(history, bands, ends, edit open, on_hit)
  }
}

// Without vectors. It works when some windows would start before tick 0, and on totals of any size.
fn check_plainly(
  history: History,
  bands: [Band],
  ends: Span,
  edit open: OpenEpisodes,
  on_hit: fn(Hit),
) {
  (first_end, last_end) = (history.oldest + ends.first, history.oldest + ends.last)
  sift(
    bands,
    band => history.find(band.longest, band.lowest_count, first_end, last_end) is not none,
    band => search.find_hits(history, band.threshold(), ends, edit open, on_hit),
  )
}

// For any number of ends. A band's parts only look at those that the band itself can't rule out.
simd fn check_span(
  history: History,
  bands: [Band],
  ends: Span,
  edit open: OpenEpisodes,
  on_hit: fn(Hit),
) {
  decreases bands.size
  claim open.closed == old open.closed

  var at: Size = 0
  while at < bands.size {
    band = bands[at]
    if suspects(history, band, ends) is some(left) {
      if band.extent == 1 {
        search.find_hits(history, band.threshold(), left, edit open, on_hit)
      } else {
        // allow(deep-input): each part has about a third of its band's lengths.
        check_span(history, bands[at + 1..at + band.extent], left, edit open, on_hit)
      }
    }

    at += band.extent
  }
}

// Narrows some ends to the stretch in which a band can't be ruled out.
inline fn suspects(history: History, band: Band, ends: Span) -> Span? {
  if not band.is_coarse {
    return Windows { totals: history.narrow, length: band.longest }.trim(band.limit, ends)
  }

  // Each region holds all the windows that end in its last step.
  regions = Windows { totals: history.coarse, length: (band.longest - 1).ceil_div(step) + 1 }
  steps = try regions.trim(band.limit, Span {
    first: ends.first.ceil_div(step),
    last: ends.last.ceil_div(step),
  })

  Span {
    first: max(ends.first, (steps.first - 1) * step + 1),
    last: min(ends.last, steps.last * step),
  }
}

// For `n` rows of ends, as one node has. They're too few to be worth narrowing.
inline fn check_block<n>(
  history: History,
  bands: [Band],
  ends: Span,
  edit open: OpenEpisodes,
  on_hit: fn(Hit),
) {
  narrow = history.narrow[..]
  coarse = history.coarse[..]
  first = ends.first
  sift(
    bands,
    band => if n >= step and band.is_coarse {
      rows.any_reach<n / step>(
        coarse,
        (first - band.longest).floor_div(step),
        (first + step - 1).ceil_div(step),
        band.limit,
      )
    } else {
      rows.any_reach<n>(narrow, first - band.longest, first, band.limit)
    },
    band => search.find_hits(history, band.threshold(), ends, edit open, on_hit),
  )
}
