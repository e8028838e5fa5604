import random
import ./samples { Noise, series }

// Returns the trends of 200 runs, each with different noise on top of the same true counts.
fn noisy_runs(rounds: Size, noise: Noise, count_at: fn(Int) -> Int) -> List<Trend> {
  var rng = random.new(1)
  List.filled_by(200, _ => {
    extra = noise.draw(rounds, edit rng)
    judge(series(rounds, round => count_at(round) + extra[round]))
  })
}

expect judge(series(24, _ => 0)) == :steady
expect judge(series(24, round => 2 * round)) == :leaking
expect judge(series(80, round => 100 - round)) == :unclear
expect judge(series(80, round => max(40 - round, 0))) == :steady

test "a pool is never a leak, if it's full before the last quarter" {
  full_at = each(0..=60)
  per_round = each(1, 7)
  trend = judge(series(80, round => per_round * min(round, full_at)))
  expect trend == if full_at <= 40 { :steady } else { :unclear }
}

test "a pool that holds steady under noise is never a leak" {
  expect not noisy_runs(each(24, 80, 320), each(Noise.all), _ => 16).has(:leaking)
}

test "it nearly always passes, given enough rounds for its noise" {
  (noise, rounds) = each(
    (Noise.bursts, 160),
    (Noise.jitter, 160),
    (Noise.elastic_pool, 640),
    (Noise.wide_jitter, 640),
  )
  expect noisy_runs(Size(rounds), noise, _ => 16).count(trend => trend is :steady) >= 170
}

test "noise that could hide a slow leak doesn't pass" {
  expect not noisy_runs(80, :wide_jitter, round => round / 10).has(:steady)
}

test "a noisy pool that fills late is never a leak" {
  full_at = each(10, 30, 50)
  expect not noisy_runs(80, each(Noise.jitter, Noise.bursts), round => min(round, full_at))
    .has(:leaking)
}

test "descriptors that pile up until a collector closes them are never a leak" {
  period = each(2..=40)
  phase = each(0, 7, 19)
  expect judge(series(80, round => (round + phase) % period)) != :leaking
}

test "a clean leak of one in ten rounds shows, whenever it began" {
  phase = each(0..10)
  expect judge(series(80, round => (round + phase) / 10)) == :leaking
}

test "a leak of one in ten rounds doesn't pass under noise, and shows with more rounds" {
  noise = each(Noise.jitter, Noise.bursts)
  expect not noisy_runs(80, noise, round => round / 10).has(:steady)
  expect noisy_runs(320, noise, round => round / 10).all(trend => trend is :leaking)
}

test "a leak of one in twenty rounds doesn't pass, though it adds less than the noise does" {
  expect not noisy_runs(80, each(Noise.jitter, Noise.bursts), round => round / 20).has(:steady)
}

test "a leak that begins in the last few rounds doesn't pass" {
  expect judge(series(80, round => max(round - 78, 0))) == :unclear
  expect not noisy_runs(80, :jitter, round => 6 * max(round - 76, 0)).has(:steady)
}

test "a level added to every count changes nothing" (counts: [u8; 24], level: u16) {
  expect judge(series(24, i => Int(counts[i]) + level)) == judge(series(24, i => counts[i]))
}

test "an even leak is called a leak, at exactly its rate" (start: u16, step: u8, extra: u8) {
  per_round = Int(step) + 1
  counts = series(min_rounds + extra, round => start + per_round * round)
  expect judge(counts) == :leaking
  expect rate(counts).gain == per_round * rate(counts).rounds
}

fn as_float(measured: Rate) -> F64 { F64(measured.gain) / F64(measured.rounds) }

test "a leak is measured from where it began, or last sped up" {
  began = each(0..60)
  before = each(0, 1)
  counts = series(80, round => before * (round / 5) + 5 * max(round - began, 0))
  expect 5.0 <= as_float(rate(counts)) <= 5.0 + F64(before) / 4.0
}

test "a pool that filled in the first half isn't counted as part of a leak" {
  full_at = each(0..=40)
  expect as_float(rate(series(80, round => round + 3 * min(round, full_at)))) == 1.0
}

test "a leak that comes in steps is measured exactly, wherever they fall" {
  period = each(2..=13)
  phase = each(0..13)
  measured = rate(series(80, round => (round + phase) / period * 3))
  expect measured.gain * period == 3 * measured.rounds
}

test "a leak that began partway is measured to within a tenth, under noise" {
  noise = each(Noise.jitter, Noise.bursts)
  began = each(0, 30, 70, 100)
  var rng = random.new(1)
  for _ in 0..200 {
    extra = noise.draw(160, edit rng)
    expect 0.9 <= as_float(rate(series(160, round => max(round - began, 0) + extra[round]))) <= 1.1
  }
}

test "the rate is the one that trying every pair of rounds finds" (drawn: [u8; 24]) {
  counts = series(24, round => drawn[round])
  first = if setbacks(counts) == 0 { 12 } else { 0 }
  var flattest = F64.infinity()
  for to in 18..24 {
    var steepest = -F64.infinity()
    for from in first..18 {
      steepest = max(steepest, F64(counts[to] - counts[from]) / F64(to - from))
    }

    flattest = min(flattest, steepest)
  }

  expect as_float(rate(counts)) == flattest
}
