// Decides whether a series of descriptor counts, one for each round after warm-up, shows a leak.
//
// Noise in such counts is one-sided: work in flight adds descriptors for a moment, while leaked
// ones never go away. So the test follows the floor, which is the lowest count in a stretch of
// rounds.
part proofs/trend

// `:unclear` is neither a leak nor a pass. More rounds usually settle it.
pub type Trend = steady | leaking | unclear

// How many counts in the first half have to lie below the floor of the second. If the counts are
// independent draws from any one distribution, k of them do so with a chance of about 1 in 2^k.
const low_counts_for_leak = 12
const low_counts_for_doubt = 6

// The fewest rounds whose first half can hold that much evidence.
pub const min_rounds = 2 * low_counts_for_leak

// How many standard errors the mean has to rise by to be in doubt.
const standard_errors_for_doubt = 2.5
const stretches_for_mean = 8

// A leak has to gain this many times what its floor loses along the way.
const gain_per_setback = 4
const stretches_for_setbacks = 16

// There's no pass while the floor loses more than a leak of one in this many rounds would gain.
const rounds_per_slow_leak = 10

// Nor while it wanders or sinks by more than one level for every this many rounds. A pool that
// shrinks by that much would hide most of such a leak.
const rounds_per_level_wandered = 25

// How many rounds in a row have to set a record at the very end to be in doubt.
const final_rounds_for_doubt = 3

pub fn judge(counts: [Size]) -> Trend {
  require counts.size >= min_rounds
  spec size = counts.size

  // A pool that holds steady passes, even if it took half of these rounds to fill.
  claim if every i in size / 2..size { counts[i] == counts[size - 1] } { result is :steady }

  // One that took three quarters of them still isn't called a leak.
  claim if every i in size * 3 / 4..size { counts[i] == counts[size - 1] } {
    result is not :leaking
  }

  // However noisy it is, a count that comes back down in the second half isn't called a leak.
  claim every late in size / 2..size {
    if every early in 0..size / 2 { counts[late] <= counts[early] } { result is not :leaking }
  }

  // A count that never falls, and that grew in the second half, doesn't pass.
  claim if counts.is_sorted() and counts[size / 2] < counts[size - 1] { result is not :steady }

  // However high the noise goes, a count doesn't pass if each quarter has a round that's lower than
  // all of the next quarter.
  claim if dips_below(counts, 0, size / 4, size / 2)
      and dips_below(counts, size / 4, size / 2, size * 3 / 4)
      and dips_below(counts, size / 2, size * 3 / 4, size) {
    result is not :steady
  }

  // A count that's still changing doesn't pass if it has come down by more than one for every 25
  // rounds, since a leak may be growing behind what's being closed.
  claim every late in size * 3 / 4..size {
    if counts[size / 2] != counts[size - 1]
        and every early in 0..size / 4 { counts[late] + size / 25 < counts[early] } {
      result is not :steady
    }
  }

  if is_level(counts[counts.size / 2..]) { return :steady }
  if is_leaking(counts) { return :leaking }
  if may_be_growing(counts) { :unclear } else { :steady }
}

// A count that grows by the same amount in every round is called a leak, in the fewest rounds.
pub proof fn even_leak_shows(counts: [Size]) {
  require counts.size >= 24, grows_evenly(counts), counts[0] < counts[1]
  claim judge(counts) is :leaking

  even_leak_has_signs(counts)
}

// What a server has really leaked by round `i` is `(start + i * gain) / rounds`, with no rounding.
pub spec data Leak { start: Int, gain: Int, rounds: Int }

// How far a count is above what has been leaked, in units of `1 / leak.rounds`.
pub spec fn noise_in(count: Size, round: Int, leak: Leak) -> Int {
  count * leak.rounds - (leak.start + round * leak.gain)
}

// Whether noise only ever adds to the leak, and each stretch of a 32nd of the rounds has a quiet
// one, where it adds at most a 40th of what leaks in all of them. The others may have any amount.
pub spec fn is_noisy_leak(counts: [Size], leak: Leak) -> Bool {
  counts.size >= 32
    and leak.gain > 0
    and leak.rounds > 0
    and (every i in 0..counts.size { noise_in(counts[i], i, leak) >= 0 })
    and every from in 0..=counts.size - counts.size / 32 { has_quiet_round(counts, from, leak) }
}

pub spec fn has_quiet_round(counts: [Size], from: Int, leak: Leak) -> Bool {
  0 <= from <= counts.size - counts.size / 32 and any i in from..from + counts.size / 32 {
    40 * noise_in(counts[i], i, leak) <= counts.size * leak.gain
  }
}

// However slow a leak is, and however high the noise goes, enough rounds show it.
pub proof fn noisy_leak_shows(counts: [Size], leak: Leak) {
  require is_noisy_leak(counts, leak)
  claim judge(counts) is :leaking

  noisy_leak_has_signs(counts, leak)
}

// For example, a leak of one in ten rounds shows in the 640 that a default run judges last, if
// nothing else in its group is open in one round out of every 20.
pub proof fn one_in_ten_shows(counts: [Size], start: Size) {
  require counts.size == 640
  require every i in 0..640 { counts[i] >= (start + i) / 10 }
  require every from in 0..=620 {
    any i in from..from + 20 { counts[i] == (start + i) / 10 }
  }

  claim judge(counts) is :leaking

  leak = Leak { start: start - 9, gain: 1, rounds: 10 }
  noisy_leak_shows(counts, leak)
}

// Whether some count in `from..middle` is lower than every count in `middle..to`.
spec fn dips_below(counts: [Size], from: Int, middle: Int, to: Int) -> Bool {
  0 <= from <= middle <= to <= counts.size and any early in from..middle {
    every late in middle..to { counts[early] < counts[late] }
  }
}

// Whether every round adds as much as the one before it.
spec fn grows_evenly(counts: [Size]) -> Bool {
  every i in 2..counts.size { counts[i] - counts[i - 1] == counts[1] - counts[0] }
}

// A gain of so many descriptors in so many rounds.
pub data Rate { gain: Int, rounds: Size } where rounds > 0

// How fast the count is growing by now, whenever it began to. That's the slope of the straight line
// that no count is below, and that's as high as it can be where the last quarter begins.
pub fn rate(counts: [Size]) -> Rate {
  require counts.size >= min_rounds
  spec size = counts.size

  // Whatever came before, it's no less than what each round of the last quarter added.
  claim every least: Int {
    if every i in size * 3 / 4..size { counts[i] - counts[i - 1] >= least } {
      result.gain >= least * result.rounds
    }
  }

  // A count that never falls, and grows evenly in the second half, is measured exactly.
  claim if counts.is_sorted() and grows_evenly(counts[size / 2..]) {
    result.gain == (counts[size - 1] - counts[size - 2]) * result.rounds
  }

  // Whatever is called a leak is growing.
  claim if judge(counts) is :leaking { result.gain > 0 }

  // The first half may have had a pool filling too, but a floor that wanders takes all the rounds
  // to even out.
  first = if setbacks(counts) == 0 { counts.size / 2 } else { 0 }
  fourth = counts.size * 3 / 4

  // The line rests on a count on each side of `fourth`. Each pass lowers it there, until it can't.
  var from = fourth - 1
  loop {
    to = flattest_end(counts, from, fourth)
    earlier = steepest_start(counts, first, fourth, to)
    steepest = slope(counts, earlier, to)
    proof steepest_line(counts, first, earlier, to)
    if not steepest.is_above(slope(counts, from, to)) { return steepest }
    from = earlier
  }
}

// Of the rounds from `fourth` on, the one that the count rises to most slowly.
fn flattest_end(counts: [Size], from: Int, fourth: Int) -> Int {
  require 0 <= from < fourth < counts.size
  claim fourth <= result < counts.size

  var best = fourth
  for to in fourth..counts.size {
    if slope(counts, from, best).is_above(slope(counts, from, to)) { best = to }
  }

  best
}

// Of the rounds in `first..fourth`, the one that the count rises from most quickly.
fn steepest_start(counts: [Size], first: Int, fourth: Int, to: Int) -> Int {
  require 0 <= first < fourth <= to < counts.size
  claim first <= result < fourth
  claim every from in first..fourth { is_no_steeper(counts, from, result, to) }

  var best = first
  for from in first..fourth {
    if slope(counts, from, to).is_above(slope(counts, best, to)) { best = from }
  }

  best
}

fn slope(counts: [Size], from: Int, to: Int) -> Rate {
  require 0 <= from < to < counts.size

  Rate { gain: counts[to] - counts[from], rounds: to - from }
}

fn Rate.is_above(self, other: Rate) -> Bool { @gain * other.rounds > other.gain * @rounds }

// How far the floor rises, from the first quarter to the last.
pub fn overall_gain(counts: [Size]) -> Int {
  require counts.size >= min_rounds

  floor(counts[counts.size * 3 / 4..]) - floor(counts[..counts.size / 4])
}

fn is_leaking(counts: [Size]) -> Bool {
  require counts.size >= min_rounds

  half = counts.size / 2
  floor_rises_each_quarter(counts)
    and count_below(counts[..half], floor(counts[half..])) >= low_counts_for_leak
    and keeps_its_pace(counts)
    and overall_gain(counts) >= gain_per_setback * setbacks(counts)
}

fn floor_rises_each_quarter(counts: [Size]) -> Bool {
  require counts.size >= min_rounds

  (second, third, fourth) = (counts.size / 4, counts.size / 2, counts.size * 3 / 4)
  floor(counts[..second])
    < floor(counts[second..third])
    < floor(counts[third..fourth])
    < floor(counts[fourth..])
}

// Whether the floor is still rising in the last quarter, at half its earlier pace or more. This is
// what tells a leak from a pool that filled late.
fn keeps_its_pace(counts: [Size]) -> Bool {
  require counts.size >= min_rounds

  over_six_eighths = overall_gain(counts)
  over_one_eighth = floor(counts[counts.size * 7 / 8..]) - floor(counts[counts.size * 3 / 4..])
  2 * 6 * over_one_eighth >= over_six_eighths
}

// Signs of growth that are too weak to call a leak but too strong to pass, or noise or shrinking
// that could hide it.
fn may_be_growing(counts: [Size]) -> Bool {
  require counts.size >= min_rounds

  (third, fourth) = (counts.size / 2, counts.size * 3 / 4)
  final_floor = floor(counts[counts.size - final_rounds_for_doubt..])
  counts.is_sorted()
    or setbacks(counts) > counts.size / rounds_per_slow_leak
    or wandering(counts) > counts.size / rounds_per_level_wandered
    or -overall_gain(counts) > counts.size / rounds_per_level_wandered
    or floor_rises_each_quarter(counts)
    or seems_higher(counts[third..], than: counts[..third])
    or seems_higher(counts[fourth..], than: counts[third..fourth])
    or counts[..fourth].all(count => count < final_floor)
}

// The floor sees through rare large bursts, and the mean through constant jitter. Neighboring
// rounds may be alike, so both signs ask for more than independent counts would need.
fn seems_higher(late: [Size], than: [Size]) -> Bool {
  require late.size > 0 and than.size > 0

  late_means = by_stretch(late, stretches_for_mean, stretch => mean_count(stretch))
  early_means = by_stretch(than, stretches_for_mean, stretch => mean_count(stretch))
  standard_error = (variance_of_mean(late_means) + variance_of_mean(early_means)).sqrt()
  count_below(than, floor(late)) >= max(low_counts_for_doubt, than.size / 7)
    or mean(late_means) - mean(early_means) > standard_errors_for_doubt * standard_error
}

// How far the floor falls and rises again, in all, from one stretch of rounds to the next. A leak
// never lowers it, so this measures the noise that the floor doesn't see through, such as a pool
// that grows and shrinks.
fn setbacks(counts: [Size]) -> Int {
  require counts.size >= min_rounds
  claim if floor_never_falls(counts) { result == 0 }

  floors = by_stretch(counts, stretches_for_setbacks, stretch => floor(stretch))
  var falls = 0, rises = 0
  for i in 1..floors.size {
    invariant rises >= 0 and if floor_never_falls(counts) { falls == 0 }

    step = floors[i] - floors[i - 1]
    if step < 0 { falls -= step } else { rises += step }
  }

  min(falls, rises)
}

// How far the highest floor is above the lowest, if the floor both falls and rises.
fn wandering(counts: [Size]) -> Int {
  require counts.size >= min_rounds

  if setbacks(counts) == 0 { return 0 }
  floors = by_stretch(counts, stretches_for_setbacks, stretch => floor(stretch))
  (floors.max() else panic("there are 16 stretches")) - floor(floors)
}

// Measures each of up to `most` stretches of rounds, which are as even as can be, and never empty.
pub fn by_stretch<T>(counts: [Size], most: Size, measure: fn([Size]) -> T) -> List<T> {
  stretches = min(counts.size, most)
  List.filled_by(
    stretches,
    i => measure(counts[i * counts.size / stretches..(i + 1) * counts.size / stretches]),
  )
}

pub fn floor(counts: [Size]) -> Size {
  require counts.size > 0
  claim every i in 0..counts.size { result <= counts[i] }
  claim any i in 0..counts.size { result == counts[i] }

  counts.min() else panic("there's at least one count")
}

fn is_level(counts: [Size]) -> Bool { counts.all(count => count == counts[0]) }

fn count_below(counts: [Size], level: Size) -> Size { counts.count(count => count < level) }

fn mean_count(counts: [Size]) -> F64 { mean(counts.map(count => F64(count))) }

fn mean(values: [F64]) -> F64 { values.sum() / F64(values.size) }

fn variance_of_mean(values: [F64]) -> F64 {
  center = mean(values)
  values.sum(value => (value - center).powi(2)) / F64(values.size).powi(2)
}
