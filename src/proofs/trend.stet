// The steps that prove the claims in trend.stet.
part of trend

// Whether the count rises to round `to` no faster from round `from` than from round `other`.
spec fn is_no_steeper(counts: [Size], from: Int, other: Int, to: Int) -> Bool {
  0 <= from < to < counts.size
    and 0 <= other < to
    and (counts[to] - counts[from]) * (to - other) <= (counts[to] - counts[other]) * (to - from)
}

// Whether each sixteenth of the rounds has a count that's no higher than any in the next.
spec fn floor_never_falls(counts: [Size]) -> Bool {
  every next in 1..16 { holds_up(counts, next) }
}

spec fn holds_up(counts: [Size], next: Int) -> Bool {
  (from, middle, to) =
    ((next - 1) * counts.size / 16, next * counts.size / 16, (next + 1) * counts.size / 16)
  0 <= from <= middle <= to <= counts.size and any early in from..middle {
    every late in middle..to { counts[early] <= counts[late] }
  }
}

// What `rate` claims, of the steepest line to any round in the last quarter.
proof fn steepest_line(counts: [Size], first: Int, from: Int, to: Int) {
  spec size = counts.size
  spec gain = counts[to] - counts[from]

  require size >= min_rounds, 0 <= first <= size / 2, first <= from < size * 3 / 4 <= to < size
  require every other in first..size * 3 / 4 { is_no_steeper(counts, other, from, to) }

  claim every least: Int {
    if every i in size * 3 / 4..size { counts[i] - counts[i - 1] >= least } {
      gain >= least * (to - from)
    }
  } by {
    adds_at_least(counts, size * 3 / 4 - 1, to, least)
    prove is_no_steeper(counts, size * 3 / 4 - 1, from, to)
    spec last = size * 3 / 4 - 1
    slopes_in_order(least, counts[to] - counts[last], to - last, gain, to - from)
  }

  claim if first == size / 2 and grows_evenly(counts[size / 2..]) {
    gain == (counts[size - 1] - counts[size - 2]) * (to - from)
  } by {
    adds_evenly(counts[size / 2..], from - size / 2, to - size / 2)
  }

  claim if dips_below(counts, size / 2, size * 3 / 4, size) { gain > 0 } by {
    prove every early in size / 2..size * 3 / 4 {
      if counts[early] < counts[to] { gain > 0 }
    } by {
      prove is_no_steeper(counts, early, from, to)
    }
  }

  claim if counts.is_sorted() { floor_never_falls(counts) } by { sorted_never_falls(counts) }
}

proof fn slopes_in_order(
  least: Int,
  gain: Int,
  rounds: Int,
  steeper_gain: Int,
  steeper_rounds: Int,
) {
  require rounds > 0, steeper_rounds > 0
  require least * rounds <= gain, gain * steeper_rounds <= steeper_gain * rounds
  claim least * steeper_rounds <= steeper_gain

  prove least * rounds * steeper_rounds <= gain * steeper_rounds
}

proof fn sorted_never_falls(counts: [Size]) {
  require counts.size >= min_rounds, counts.is_sorted()
  claim floor_never_falls(counts)

  prove every next in 1..16 { holds_up(counts, next) } by {
    spec middle = next * counts.size / 16
    prove (next - 1) * counts.size / 16 < middle <= (next + 1) * counts.size / 16 <= counts.size
    prove every late in middle..(next + 1) * counts.size / 16 { counts[middle - 1] <= counts[late] }
  }
}

proof fn adds_at_least(counts: [Size], from: Int, to: Int, least: Int) {
  require 0 <= from <= to < counts.size
  require every i in from + 1..to + 1 { counts[i] - counts[i - 1] >= least }
  claim counts[to] - counts[from] >= least * (to - from)
  decreases to - from

  if from < to { adds_at_least(counts, from, to - 1, least) }
}

proof fn adds_evenly(counts: [Size], from: Int, to: Int) {
  require 0 <= from <= to < counts.size, counts.size >= 2, grows_evenly(counts)
  claim counts[to] - counts[from] == (counts[1] - counts[0]) * (to - from)
  claim counts[counts.size - 1] - counts[counts.size - 2] == counts[1] - counts[0]
  decreases to - from

  if from < to { adds_evenly(counts, from, to - 1) }
}
