// When each window length is checked. The code works this out from its nodes' sizes, with masks.
// This says it plainly, for proofs.

// How many ticks go by between the checks of a length.
pub spec fn shift_for(length: Int) -> Int {
  claim is_shift(result) and result <= max(1, min(length, 256))

  if length <= 4 { return 1 }
  if length <= 7 { return 2 }
  if length <= 13 { return 4 }
  if length <= 25 { return 8 }
  if length <= 49 { return 16 }
  if length <= 97 { return 32 }
  if length <= 193 { return 64 }
  if length <= 385 { 128 } else { 256 }
}

pub spec fn is_shift(shift: Int) -> Bool { shift is 1 | 2 | 4 | 8 | 16 | 32 | 64 | 128 | 256 }

// The end of the latest node at the tick `now`, if one ends every `shift` ticks after a flush.
pub spec fn node_end(shift: Int, flushed: Int, now: Int) -> Int {
  opaque

  claim if shift >= 1 { now - shift < result <= now }
  claim if flushed <= now { flushed <= result }

  now - (now - flushed).floor_mod(max(shift, 1))
}

pub proof fn masking_finds_node_end(shift: Int, flushed: Int, now: Int) {
  require is_shift(shift), flushed <= now
  claim now - ((now - flushed) & (shift - 1)) == node_end(shift, flushed, now)
}

// Each shift divides the greater ones, so a small node ends wherever a large one does.
pub proof fn nodes_end_together(small: Int, large: Int, flushed: Int, now: Int) {
  about node_end(small, flushed, now), node_end(large, flushed, now)
  claim if is_shift(small) and is_shift(large) and small <= large {
    node_end(large, flushed, now) <= node_end(small, flushed, now)
      and node_end(small, flushed, now) + small <= node_end(large, flushed, now) + large
  } by {
    cases small, large
  }
}

pub proof fn nodes_end_a_shift_apart(shift: Int, flushed: Int, now: Int, later: Int) {
  about node_end(shift, flushed, now), node_end(shift, flushed, later)
  claim if is_shift(shift) and now <= later {
    node_end(shift, flushed, later) == node_end(shift, flushed, now)
      or node_end(shift, flushed, later) >= node_end(shift, flushed, now) + shift
  }
}
