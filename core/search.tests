import ../tests/model

type Length = Int where 1 <= it <= 6
type Count = Int where 0 <= it <= 9
type Limit = Int where 1 <= it <= 30

fn search_all(threshold: Threshold, counts: [Int]) -> List<Hit> {
  var history = History(), open = OpenEpisodes(), hits = List<Hit>()
  history.extend(counts, 0)
  ends = Ends { first: 1, last: counts.size }
  find_fixed_hits(history, threshold, ends, edit open, hit => hits.push(hit))
  expect open.list() == model.gather(hits)
  hits
}

test "it finds what checking every window finds" (length: Length, limit: Limit, more: List<Count>) {
  threshold = Threshold { length, count: limit }
  counts = more.map(Int) + List.filled(length, 1)
  expect search_all(threshold, counts) == model.hits([threshold], counts)
}

// Totals that fit in 32 bits are searched a row at a time, and larger ones by halving.
test "a lone spike is found wherever it is, by rows or by halving" {
  (at, spike) = (each(0..70), each(5, 1 << 40))
  counts = List.filled_by(70, tick => if tick == at { spike } else { 0 })
  expect search_all(Threshold { length: 1, count: spike }, counts)
    == [Hit { start: at, end: at + 1, total: spike, threshold: spike }]
  expect search_all(Threshold { length: 1, count: spike + 1 }, counts).is_empty()
}
