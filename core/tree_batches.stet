// Takes many ticks at once: a batch of counts, or a quiet stretch.

part of tree

// A smaller batch than this is quicker to take a tick at a time.
const min_batch = 32

// A large batch is taken in pieces of this size, so that history doesn't pile up.
const max_piece = 4096

// Appends some ticks, and reports the hits from each node that they complete.
pub fn Tree.extend(edit self, counts: [Int], edit open: OpenEpisodes, on_hit: fn(Hit)) {
  proved require @is_ready(open) and stream.are_valid(counts)
  claim @carries_on(old self, open, old open) and @counts() == old @counts() + counts

  if counts.size < min_batch {
    for at, count in counts {
      // The claims hold of the counts that have been taken so far.
      invariant @carries_on(old self, open, old open) and @counts() == old @counts() + counts[..at]

      if not @push_routine(count, open) { _ = @push(count, edit open, on_hit) }
    }

    return
  }

  var done: Size = 0
  while done < counts.size {
    decreases counts.size - done

    // The prover can find this, but only by a long search, which each importer would repeat.
    invariant done <= counts.size
      and @counts() == old @counts() + counts[..done]
      and @carries_on(old self, open, old open)

    piece = counts[done..].first_items(if @is_crowded { max_shift } else { max_piece })
    done += piece.size
    (before, episodes_before) = (@now(), open.size())
    spec earlier = self
    @history.extend(piece, @horizon())
    proof @appending_changes_no_hits(earlier, piece, open)
    (@short_suspect, @medium_suspect) = (@now(), @now())
    @check_levels(before, :complete_nodes, edit open, on_hit)
    @is_crowded = open.size() - episodes_before > piece.size / max_shift
  }
}

// Appends some zeros, and flushes. Only the first of them can share a window with an event, so the
// rest are skipped.
pub fn Tree.extend_quiet(edit self, ticks: Size, edit open: OpenEpisodes, on_hit: fn(Hit)) {
  proved require @is_ready(open)
  claim @carries_on(old self, open, old open)
  claim @counts() == old @counts() + stream.zeros(ticks) and @flushed == @counts().size

  longest = @top().longest
  fed = min(ticks, longest + margin)
  zeros = List.filled(min(fed, max_piece), 0)
  var done: Size = 0
  while done < fed {
    decreases fed - done
    invariant done <= fed and @counts() == old @counts() + stream.zeros(done)
    invariant @carries_on(old self, open, old open)
    invariant @longest() == longest

    piece = zeros.first_items(fed - done)
    prove piece == stream.zeros(piece.size)
    proof stream.zeros_add_up(done, piece.size)
    @extend(piece, edit open, on_hit)
    done += piece.size
  }

  @flush(edit open, on_hit)
  if fed == ticks { return }
  proof stream.zeros_add_no_events(old @counts(), fed)
  proof stream.zeros_add_up(fed, ticks - fed)
  @skip_zeros(ticks - fed, open)
}

// Appends some zeros without looking at them. The tree has to have just been flushed, and to have
// no event in its longest window or the margin before it. `_open` is only for the claims.
fn Tree.skip_zeros(edit self, ticks: Size, _open: OpenEpisodes) {
  proved require @is_ready(_open) and @flushed == @counts().size and ticks > 0
  proved require stream.window(@counts(), @longest() + margin, @counts().size) == 0
  claim @carries_on(old self, _open, _open)
  claim @counts() == old @counts() + stream.zeros(ticks) and @flushed == @counts().size

  proof @skipped_zeros_have_no_hits(ticks, _open)
  @history.skip_zeros(ticks, @top().longest)
  proof @schedule.open_windows_have_a_length_in_force(@counts().size)
  @restart_checks()
}
