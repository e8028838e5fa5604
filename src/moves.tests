import random
import ./samples { Noise }

fn series(rounds: Size, count_at: fn(Int) -> Int) -> List<Size> {
  List.filled_by(rounds, round => Size(count_at(round)))
}

// Whether a server's one other place may feed a group. Both have a count for each judged round.
fn may_feed(other: [Size], counts: [Size]) -> Bool {
  with_baseline = List.filled(1, Size(0)) + other
  [falling, shrinking] = [has_a_fall(other), is_shrinking(other)].map(is_source => {
    Places { members: Set(), totals: with_baseline.map(count => if is_source { count } else { 0 }) }
  }) else panic("there are two")

  Sources { warmup: 0, falling, shrinking }.may_feed(
    Place { group: Group { kind: :file } },
    List.filled(1, Size(0)) + counts,
  )
}

test "a place may feed a group if it loses more than half of what that gains" {
  lost = each(0..=20)
  expect may_feed(series(80, round => 2000 - lost * round), series(80, round => 10 * round))
    == (lost > 5)
}

test "but not once it has run out" {
  empty_at = each(10, 40, 60, 70, 79)
  expect may_feed(series(80, round => max(empty_at - round, 0)), series(80, round => round))
    == (empty_at > 60)
}

test "noise in another place seldom puts off a leak of one in ten rounds, and never for good" {
  set_time_limit(120s)
  (noise, most_put_off) =
    each((Noise.jitter, 0), (Noise.bursts, 0), (Noise.wide_jitter, 0), (Noise.elastic_pool, 150))
  var rng = random.new(1), put_off = 0
  for _ in 0..1000 {
    extra = noise.draw(801, edit rng)
    doubts = [(20, 100), (40, 200), (80, 400), (160, 800)].map(((warmup, rounds)) => {
      other = series(rounds - warmup, round => extra[warmup + 1 + round])
      may_feed(other, series(rounds - warmup, round => (warmup + 1 + round) / 10))
    })

    expect doubts.has(false)
    if doubts[0] { put_off += 1 }
  }

  expect put_off <= most_put_off
}
