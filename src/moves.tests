import random
import ./courses { counts_in_longest_run, course_by, judgments, noisy_counts }
import ./findings
import ./samples { Noise, files, history_of, process, series }

// The trend of a row beside these others. Each has counts from the baseline on. This stands in for
// a history, which would be too slow for thousands of runs.
fn trend_beside(others: [List<Size>], counts: [Size], warmup: Size = 0) -> Trend {
  falling = others.filter(other => has_a_fall(other[warmup + 1..]))
  shrinking = falling.filter(other => is_shrinking(other[warmup + 1..]))
  around = Surroundings {
    warmup,
    table: series(counts.size, round => counts[round] + others.sum(other => other[round])),
    falling: together(falling, counts.size),
    shrinking: together(shrinking, counts.size),
  }

  around.judge(Row { kind: :file }, counts)
}

fn together(others: [List<Size>], rounds: Size) -> Places {
  Places { members: Set(), totals: series(rounds, round => others.sum(other => other[round])) }
}

// The trend in one judgment of a longer run.
fn trend_at(others: [List<Size>], counts: [Size], warmup: Size, rounds: Size) -> Trend {
  trend_beside(others.map(other => copy other[..rounds + 1]), counts[..rounds + 1], warmup)
}

test "a row has the same trend beside other counts as it has in a history" {
  var rng = random.new(u64(each(1..=3)))
  (noise, closed, opened) = (each(Noise.all), each(0, 1), each(0, 1))
  extra = noise.draw(101, edit rng)
  counts = series(101, round => round)
  others = [
    series(101, round => 100 - closed * round + extra[round]),
    series(101, round => opened * round),
  ]
  history = history_of(100, round => {
    [
      process(
        1,
        files("/row", counts[round])
          + files("/a", others[0][round])
          + files("/b", others[1][round]),
      ),
    ]
  })

  expect findings.find(history, 20).first_where(finding => finding.row.folder == "/row")?.trend
    == trend_beside(others, counts, 20)
}

// Counts for 80 judged rounds, which begin at 0, after a baseline.
fn judged(count_at: fn(Int) -> Int) -> List<Size> {
  series(81, round => count_at(max(round - 1, 0)))
}

// A leak that's fast enough to keep the table's total growing, whatever a pool loses.
fn fast_leak() -> List<Size> { judged(round => 30 * round) }

test "a place may feed a row if it loses more than half of what that gains" {
  (lost, beside_leak) = (each(0..=20), each(false, true))
  var others: List<List<Size>> = [judged(round => 2000 - lost * round)]
  if beside_leak { others.push(fast_leak()) }
  expect trend_beside(others, judged(round => 10 * round))
    == if lost > 5 { :unclear } else { :leaking }
}

test "but not once it has run out" {
  empty_at = each(10, 40, 60, 70, 79)
  others = [judged(round => max(empty_at - round, 0)), fast_leak()]
  expect trend_beside(others, judged(round => round))
    == if empty_at > 60 { :unclear } else { :leaking }
}

test "only the table's total shows a move out of folders that are too noisy to be seen shrinking" {
  // Each of four folders loses a quarter of the pool, and has 40 more open in three rounds of four.
  sources = List.filled_by(4, at => judged(round => {
    20 - (round + at) / 4 + if round % 4 == 0 { 0 } else { 40 }
  }))

  expect trend_beside(sources, judged(round => round)) == :unclear
  expect trend_beside(sources + [fast_leak()], judged(round => round)) == :leaking
}

test "only the total with all that falls shows a move out of a pool that's stirred, beside a leak" {
  // In every other round, the rest of the pool is in another folder.
  sources = List.filled_by(2, at => judged(round => if round % 2 == at { 100 - round } else { 0 }))
  expect trend_beside(sources + [fast_leak()], judged(round => round)) == :unclear

  noise = judged(round => 2 * (round % 2))
  expect trend_beside(sources + [fast_leak(), noise], judged(round => round)) == :leaking
}

test "only the total with what's shrinking shows a move beside both noise and a leak" {
  others = [judged(round => 100 - round), judged(round => 2 * (round % 2)), fast_leak()]
  expect trend_beside(others, judged(round => round)) == :unclear
}

test "noise in another place seldom puts off a leak of one in ten rounds, and never for good" {
  set_time_limit(120s)
  (noise, most_put_off) =
    each((Noise.jitter, 0), (Noise.bursts, 0), (Noise.wide_jitter, 0), (Noise.elastic_pool, 150))
  var rng = random.new(1), put_off = 0
  counts = series(counts_in_longest_run, round => round / 10)

  // This keeps the table's total growing, so that just the other two signs are tried.
  leak = series(counts_in_longest_run, round => 30 * round)
  for _ in 0..1000 {
    others = [noisy_counts(noise, edit rng, _ => 0), leak]
    trends = judgments.map(((warmup, rounds)) => trend_at(others, counts, warmup, rounds))
    expect trends.has(:leaking)
    if trends[0] is not :leaking { put_off += 1 }
  }

  expect put_off <= most_put_off
}

test "through a whole run, noise in other rows doesn't hide a leak of one in ten rounds" {
  set_time_limit(120s)
  noise = each(Noise.all)
  var rng = random.new(1)
  counts = series(counts_in_longest_run, round => round / 10)
  for _ in 0..1000 {
    others = [noisy_counts(noise, edit rng, _ => 0)]
    expect course_by((warmup, rounds) => trend_at(others, counts, warmup, rounds)).0 == :leak
  }
}

test "through a whole run, a pool that moves to another folder passes, under noise in other rows" {
  set_time_limit(120s)
  noise = each(Noise.jitter, Noise.bursts, Noise.elastic_pool)
  var rng = random.new(1)
  moved = series(counts_in_longest_run, round => (round - 20).clamp(0, 100))
  left = series(counts_in_longest_run, round => 100 - moved[round])
  for _ in 0..1000 {
    table = noisy_counts(noise, edit rng, _ => 100)
    others = [left, series(table.size, round => table[round] - 100)]
    expect course_by((warmup, rounds) => trend_at(others, moved, warmup, rounds)).0 == :pass

    // The first sign is enough for that.
    expect gains_under_half(table[21..=100], of: moved[21..=100])
  }
}
