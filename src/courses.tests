// A run with the default options is judged up to four times, and noise gets a new chance each time.
// These tests follow that course on counts alone, so that they can try thousands of runs.
import random
import ./samples { Noise, series }
import ./trend { Trend }
import ./verdict { Verdict }

// The warm-up and the rounds of each judgment.
pub const judgments: List<(Size, Size)> = [(20, 100), (40, 200), (80, 400), (160, 800)]

// There's one for the baseline, and one for each round.
pub const counts_in_longest_run = 801

// A plain model of the course for one row, whose trend `judge` gives for a warm-up and a number of
// rounds. It returns the verdict and the rounds.
pub fn course_by(judge: fn(Size, Size) -> Trend) -> (Verdict, Int) {
  for (warmup, rounds) in judgments {
    match judge(warmup, rounds) {
      :steady => return (:pass, rounds)
      :leaking => return (:leak, rounds)
      :unclear => {}
    }
  }

  (:no_verdict, 800)
}

// The course for a server that has just one row. moves.tests has those with several.
pub fn course_of(counts: [Size]) -> (Verdict, Int) {
  course_by((warmup, rounds) => trend.judge(counts[warmup + 1..rounds + 1]))
}

pub fn noisy_counts(noise: Noise, edit rng: random.Rng, count_at: fn(Int) -> Int) -> List<Size> {
  extra = noise.draw(counts_in_longest_run, edit rng)
  series(counts_in_longest_run, round => count_at(round) + extra[round])
}

// Returns the verdicts of 1,000 runs, each with different noise on top of the same true counts.
fn noisy_courses(noise: Noise, count_at: fn(Int) -> Int) -> List<Verdict> {
  var rng = random.new(1)
  List.filled_by(1000, _ => course_of(noisy_counts(noise, edit rng, round => count_at(round))).0)
}

test "through a whole run, a noisy pool that filled in warm-up is never a leak, and mostly passes" {
  (noise, passes) = each(
    (Noise.jitter, 1000),
    (Noise.bursts, 1000),
    (Noise.elastic_pool, 980),
    (Noise.wide_jitter, 880),
  )
  verdicts = noisy_courses(noise, round => 3 * min(round, 20))
  expect not verdicts.has(:leak)
  expect verdicts.count(found => found is :pass) >= passes
}

test "through a whole run, a pool that outlasts warm-up is no leak under jitter or bursts" {
  full_at = each(30, 50, 80)
  expect not noisy_courses(each(Noise.jitter, Noise.bursts), round => min(round, full_at))
    .has(:leak)
}

test "through a whole run, a noisy leak of one in ten rounds never passes, and shows if it can" {
  // Wide jitter adds more than twice what leaks in all the rounds.
  (noise, leaks) = each(
    (Noise.jitter, 1000),
    (Noise.bursts, 1000),
    (Noise.elastic_pool, 970),
    (Noise.wide_jitter, 280),
  )
  verdicts = noisy_courses(noise, round => round / 10)
  expect not verdicts.has(:pass)
  expect verdicts.count(found => found is :leak) >= leaks
}

test "through a whole run, a noisy leak that begins in round 70 shows" {
  verdicts = noisy_courses(each(Noise.all), round => max(round - 70, 0))
  expect not verdicts.has(:pass)
  expect verdicts.count(found => found is :leak) >= 995
}

test "through a whole run, a leak shows once a pool in its folder has shrunk, at any other pace" {
  pool = each(0, 5, 30, 100, 200)
  (leaked, closed) = (each(1..=10), each(0..=40))  // These are per ten rounds.
  counts =
    series(counts_in_longest_run, round => max(pool - closed * round / 10, 0) + leaked * round / 10)

  // At the same pace, the count is that of a pool that holds steady.
  if closed == leaked { return }
  expect course_of(counts).0 != :pass

  // It shows if the pool is empty by round 160, where the last warm-up ends.
  if 16 * closed >= pool { expect course_of(counts).0 == :leak }
}

test "through a whole run, a pool that shrinks and then holds steady passes" {
  pool = each(5, 30, 100, 200)
  closed = each(5..=40)
  expect course_of(series(counts_in_longest_run, round => max(pool - closed * round / 10, 0))).0
    == :pass
}
