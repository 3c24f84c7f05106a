import sim
import ../tests/model

fn window(start: Int, end: Int, total: i128 = 10) -> Hit {
  Hit { start, end, total, threshold: 10 }
}

fn gather(hits: [Hit]) -> OpenEpisodes {
  var open = OpenEpisodes()
  for hit in hits {
    open.add(Episode { start: hit.start, end: hit.end, hit_count: 1, peak: hit })
  }

  open
}

test "hits that only touch are separate episodes" {
  open = gather([window(2, 4), window(0, 2), window(4, 6)])
  expect open.list().map(episode => episode.start) == [0, 2, 4]
}

test "a long hit joins the episodes that it bridges, and the best peak survives" {
  open = gather([window(0, 2), window(4, 5, 30), window(7, 9), window(9, 10), window(1, 8, 20)])
  expect open.list() == [
    Episode { start: 0, end: 9, hit_count: 4, peak: window(4, 5, 30) },
    Episode { start: 9, end: 10, hit_count: 1, peak: window(9, 10) },
  ]
}

test "an episode is closed only if it ends by the given tick" {
  var open = gather([window(0, 2), window(3, 6)])
  expect open.close_before(5).map(episode => episode.end) == [2]
  expect open.close_before(6).map(episode => episode.end) == [6]
  expect open.list().is_empty()
}

test "giving room back costs little for each episode, as they dwindle" {
  most = 5000
  var open = gather(List.filled_by(most, at => window(at, at + 1)))
  bytes = sim.bytes_allocated(() => {
    for at in 0..most {
      peak = window(most + at, most + at + 1)
      open.add(Episode { start: peak.start, end: peak.end, hit_count: 1, peak })
      expect open.close_before(2 * at + 2).map(episode => episode.start) == [2 * at, 2 * at + 1]
    }
  })

  expect bytes <= 500 * most
}

type Start = Int where 0 <= it <= 40
type Small = Int where 1 <= it <= 5

test "hits in any order are gathered as the model does" (
  drawn: List<(Start, Small, Small, Small)>,
) {
  hits = drawn.map(((start, length, threshold, excess)) => Hit {
    start,
    end: start + length,
    total: threshold + excess - 1,
    threshold,
  })

  // A stream has at most one hit for each window.
  distinct = Map.of(hits, hit => ((hit.start, hit.end), hit)).values()
  expect gather(distinct).list() == model.gather(distinct)
}

test "the quick way to add a run either declines it, or does what `add` does" (
  drawn: List<(Start, Small, Small)>,
) {
  var quick = OpenEpisodes(), plain = OpenEpisodes()
  for (place, length, excess) in drawn {
    start = place % 12
    run = Episode {
      start,
      end: start + length,
      hit_count: 2,
      peak: window(start, start + length, 10 + excess),
    }

    plain.add(run)
    if not quick.add_lesser(run.start, run.end, 2, i32(10 + excess), 10) { quick.add(run) }
    expect quick.list() == plain.list()
  }
}
