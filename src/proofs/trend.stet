// The steps that prove the claims in trend.stet.
part of trend

// Whether the count rises to round `to` no faster from round `from` than from round `other`.
spec fn is_no_steeper(counts: [Size], from: Int, other: Int, to: Int) -> Bool {
  0 <= from < to < counts.size
    and 0 <= other < to
    and (counts[to] - counts[from]) * (to - other) <= (counts[to] - counts[other]) * (to - from)
}

// Whether each sixteenth of the rounds has a count that's no higher than any in the next.
spec fn floor_never_falls(counts: [Size]) -> Bool {
  every next in 1..16 { holds_up(counts, next) }
}

spec fn holds_up(counts: [Size], next: Int) -> Bool {
  (from, middle, to) =
    ((next - 1) * counts.size / 16, next * counts.size / 16, (next + 1) * counts.size / 16)
  0 <= from <= middle <= to <= counts.size and any early in from..middle {
    every late in middle..to { counts[early] <= counts[late] }
  }
}

// What `rate` claims, of the steepest line to any round in the last quarter.
proof fn steepest_line(counts: [Size], first: Int, from: Int, to: Int) {
  spec size = counts.size
  spec gain = counts[to] - counts[from]

  require size >= min_rounds, 0 <= first <= size / 2, first <= from < size * 3 / 4 <= to < size
  require every other in first..size * 3 / 4 { is_no_steeper(counts, other, from, to) }

  claim every least: Int {
    if every i in size * 3 / 4..size { counts[i] - counts[i - 1] >= least } {
      gain >= least * (to - from)
    }
  } by {
    adds_at_least(counts, size * 3 / 4 - 1, to, least)
    spec last = size * 3 / 4 - 1
    slopes_in_order(least, counts[to] - counts[last], to - last, gain, to - from)
  }

  claim if first == size / 2 and grows_evenly(counts[size / 2..]) {
    gain == (counts[size - 1] - counts[size - 2]) * (to - from)
  } by {
    adds_evenly(counts[size / 2..], from - size / 2, to - size / 2)
  }

  claim if dips_below(counts, size / 2, size * 3 / 4, size) { gain > 0 }

  claim if counts.is_sorted() { floor_never_falls(counts) } by { sorted_never_falls(counts) }
}

proof fn slopes_in_order(
  least: Int,
  gain: Int,
  rounds: Int,
  steeper_gain: Int,
  steeper_rounds: Int,
) {
  require rounds > 0, steeper_rounds > 0
  require least * rounds <= gain, gain * steeper_rounds <= steeper_gain * rounds
  claim least * steeper_rounds <= steeper_gain
}

proof fn sorted_never_falls(counts: [Size]) {
  require counts.size >= min_rounds, counts.is_sorted()
  claim floor_never_falls(counts)

  prove every next in 1..16 { holds_up(counts, next) } by {
    spec middle = next * counts.size / 16
    prove every late in middle..(next + 1) * counts.size / 16 { counts[middle - 1] <= counts[late] }
  }
}

proof fn adds_at_least(counts: [Size], from: Int, to: Int, least: Int) {
  require 0 <= from <= to < counts.size
  require every i in from + 1..to + 1 { counts[i] - counts[i - 1] >= least }
  claim counts[to] - counts[from] >= least * (to - from)
  decreases to - from

  if from < to { adds_at_least(counts, from, to - 1, least) }
}

proof fn adds_evenly(counts: [Size], from: Int, to: Int) {
  require 0 <= from <= to < counts.size, counts.size >= 2, grows_evenly(counts)
  claim counts[to] - counts[from] == (counts[1] - counts[0]) * (to - from)
  claim counts[counts.size - 1] - counts[counts.size - 2] == counts[1] - counts[0]
  decreases to - from

  if from < to { adds_evenly(counts, from, to - 1) }
}

// All that `judge` asks of a leak.
spec fn has_signs_of_leak(counts: [Size]) -> Bool {
  size = counts.size
  size >= min_rounds
    and dips_below(counts, 0, size / 4, size / 2)
    and dips_below(counts, size / 4, size / 2, size * 3 / 4)
    and dips_below(counts, size / 2, size * 3 / 4, size)
    and floor_never_falls(counts)
    and counts[..size / 2].count(count => count < floor(counts[size / 2..])) >= 12
    and 12 * (floor(counts[size * 7 / 8..]) - floor(counts[size * 3 / 4..]))
      >= floor(counts[size * 3 / 4..]) - floor(counts[..size / 4])
}

proof fn even_leak_has_signs(counts: [Size]) {
  require counts.size >= min_rounds, grows_evenly(counts), counts[0] < counts[1]
  claim has_signs_of_leak(counts)

  size = counts.size
  step = counts[1] - counts[0]
  prove every i in 0..size {
    every j in i + 1..size { counts[i] < counts[j] }
  }

  sorted_never_falls(counts)
  prove counts[0] < counts[size / 4] < counts[size / 2] < counts[size * 3 / 4]
  adds_evenly(counts, 0, size * 3 / 4)
  adds_evenly(counts, size * 3 / 4, size * 7 / 8)
  scaling_keeps_order(size * 3 / 4, 12 * (size * 7 / 8 - size * 3 / 4), step)
}

proof fn noisy_leak_has_signs(counts: [Size], leak: Leak) {
  require is_noisy_leak(counts, leak)
  claim has_signs_of_leak(counts)

  size = counts.size

  // A quiet round early in each quarter is lower than all of the next, and so for each sixteenth.
  noisy_leak_dips(counts, leak, 0, size / 4, size / 2)
  noisy_leak_dips(counts, leak, size / 4, size / 2, size * 3 / 4)
  noisy_leak_dips(counts, leak, size / 2, size * 3 / 4, size)
  prove every next in 1..16 { holds_up(counts, next) } by {
    noisy_leak_dips(counts, leak, (next - 1) * size / 16, next * size / 16, (next + 1) * size / 16)
  }

  noisy_leak_has_low_counts(counts, leak, 12, 12 * (size / 32))
  noisy_leak_keeps_pace(counts, leak)
}

// The first quiet round from `from` on.
spec fn quiet_round(counts: [Size], from: Int, leak: Leak) -> Int {
  claim if has_quiet_round(counts, from, leak) {
    from <= result < from + counts.size / 32
      and 40 * noise_in(counts[result], result, leak) <= counts.size * leak.gain
  }

  decreases counts.size - from

  if not (0 <= from < counts.size) { return from }
  if 40 * noise_in(counts[from], from, leak) <= counts.size * leak.gain { return from }
  quiet_round(counts, from + 1, leak)
}

// A quiet round is lower than any that's more than a 40th of the rounds later.
proof fn quiet_round_is_lower(
  early_count: Size,
  early: Int,
  late_count: Size,
  late: Int,
  size: Int,
  leak: Leak,
) {
  require leak.gain > 0, leak.rounds > 0, 40 * (late - early) > size
  require 40 * noise_in(early_count, early, leak) <= size * leak.gain,
    noise_in(late_count, late, leak) >= 0
  claim early_count < late_count
}

proof fn noisy_leak_dips(counts: [Size], leak: Leak, from: Int, middle: Int, to: Int) {
  require is_noisy_leak(counts, leak),
    0 <= from,
    from + counts.size / 16 <= middle <= to <= counts.size
  claim dips_below(counts, from, middle, to)

  prove has_quiet_round(counts, from, leak)

  early = quiet_round(counts, from, leak)
  prove every late in middle..to { counts[early] < counts[late] } by {
    quiet_round_is_lower(counts[early], early, counts[late], late, counts.size, leak)
  }
}

// Each of the first few stretches has a count that's below the floor of the second half.
proof fn noisy_leak_has_low_counts(counts: [Size], leak: Leak, stretches: Int, end: Int) {
  require is_noisy_leak(counts, leak), 0 <= stretches <= 12, end == stretches * (counts.size / 32)
  claim 0 <= end <= counts.size * 3 / 8
  claim counts[..end].count(count => count < floor(counts[counts.size / 2..])) >= stretches
  decreases stretches

  if stretches > 0 {
    from = end - counts.size / 32
    noisy_leak_has_low_counts(counts, leak, stretches - 1, from)
    early = quiet_round(counts, from, leak)
    prove every late in counts.size / 2..counts.size { counts[early] < counts[late] } by {
      quiet_round_is_lower(counts[early], early, counts[late], late, counts.size, leak)
    }
  }
}

proof fn floor_is_above_leak(counts: [Size], leak: Leak, from: Int, to: Int) {
  require is_noisy_leak(counts, leak), 0 <= from < to <= counts.size
  claim noise_in(floor(counts[from..to]), from, leak) >= 0
}

proof fn noisy_leak_keeps_pace(counts: [Size], leak: Leak) {
  spec size = counts.size

  require is_noisy_leak(counts, leak)

  claim 12 * (floor(counts[size * 7 / 8..]) - floor(counts[size * 3 / 4..]))
    >= floor(counts[size * 3 / 4..]) - floor(counts[..size / 4])

  prove has_quiet_round(counts, size * 3 / 4, leak)
  quiet = quiet_round(counts, size * 3 / 4, leak)
  prove floor(counts[size * 3 / 4..]) <= counts[quiet]
  floor_is_above_leak(counts, leak, 0, size / 4)
  floor_is_above_leak(counts, leak, size * 7 / 8, size)
  pace_of_line(
    floor(counts[..size / 4]),
    counts[quiet],
    quiet,
    floor(counts[size * 7 / 8..]),
    size * 7 / 8,
    size,
    leak,
  )
}

proof fn pace_of_line(
  first_count: Size,
  quiet_count: Size,
  quiet: Int,
  last_count: Size,
  last: Int,
  size: Int,
  leak: Leak,
) {
  require leak.gain > 0, leak.rounds > 0, 13 * (40 * quiet + size) <= 12 * 40 * last
  require noise_in(first_count, 0, leak) >= 0, noise_in(last_count, last, leak) >= 0
  require 40 * noise_in(quiet_count, quiet, leak) <= size * leak.gain
  claim 13 * quiet_count <= 12 * last_count + first_count
}
