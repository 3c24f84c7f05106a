import ../tests/model

type Length = Int where 1 <= it <= 6
type Count = Int where 0 <= it <= 9
type Limit = Int where 1 <= it <= 30

fn search_all(threshold: Threshold, counts: [Int]) -> List<Hit> {
  var history = History(), open = OpenEpisodes(), hits = List<Hit>()
  history.extend(counts, 0)
  ends = Span { first: 1 - history.oldest, last: history.newest }
  find_hits(history, threshold, ends, edit open, hit => hits.push(hit))
  expect open.list() == model.gather(hits)
  hits
}

test "it finds what checking every window finds" (length: Length, limit: Limit, more: List<Count>) {
  threshold = Threshold { length, count: limit }
  counts = more.map(Int) + List.filled(length, 1)
  expect search_all(threshold, counts) == model.hits([threshold], counts)
}

test "halving doesn't lose a lone spike, wherever it is" {
  at = each(0..70)
  counts = List.filled_by(70, tick => if tick == at { 5 } else { 0 })
  expect search_all(Threshold { length: 1, count: 5 }, counts)
    == [Hit { start: at, end: at + 1, total: 5, threshold: 5 }]
  expect search_all(Threshold { length: 1, count: 6 }, counts).is_empty()
}
