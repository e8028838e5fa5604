// Tells a leak from a full pool that's moving to another folder or kind, where it grows just as a
// leak would. Whatever such a pool gains in one place it loses in others, so a growing row is
// judged together with those. More rounds tell the two apart, since a pool runs out and a leak
// doesn't.
part proofs/moves

import ./groups { Group, Row }
import ./history { History, Holding, are_counts, holdings }
import ./rows { Place }
import ./trend { Trend }

// What the whole server did, for a row to be judged against. `table` is the total of all the rows
// in each round, which leaves out ignored descriptors. `falling` are the places that ever fall
// after warm-up, and `shrinking` are those of them that are still doing so at the end.
pub type Surroundings {
  pub readonly warmup: Size,
  pub readonly table: List<Size>,
  falling: Places,
  shrinking: Places,
}

// `totals` is indexed by round.
type Places { members: Set<Place>, totals: List<Size> }

// `place_of` has the place that each group is counted in.
pub fn Surroundings.new(
  history: History,
  warmup: Size,
  place_of: Map<Group, Place>,
) -> Surroundings {
  claim result.warmup == warmup and are_surroundings(result, history, place_of)

  from = min(warmup + 1, history.rounds + 1)
  by_place = history.counts_by(holding => place_of.get(holding.group))
  falling = by_place.keys().filter(place => has_a_fall(by_place[place][from..]))
  shrinking = falling.filter(place => is_shrinking(by_place[place][from..]))
  prove every place, counts in by_place {
    has_a_fall(counts[from..]) == ever_falls(place, history, warmup, place_of)
  } by {
    fall_in_counts(history, warmup, place_of, place, counts)
  }

  prove every place: Place {
    by_place.has(place) or not ever_falls(place, history, warmup, place_of)
  }

  Surroundings {
    warmup,
    table: history.totals_where(held => {
      place_of.get(held.group) is some(place) and not place.is_ignored
    }),
    falling: Places(Set.of(falling), history, place_of),
    shrinking: Places(Set.of(shrinking), history, place_of),
  }
}

// The trend after warm-up of a row that had these counts, from the baseline on.
pub fn Surroundings.judge(self, row: Row, counts: [Size]) -> Trend {
  require counts.size > @warmup + trend.min_rounds, counts.size == @table.size
  spec alone = trend.judge(counts[@warmup + 1..])

  // The rest of the server can only cast doubt on a leak.
  claim result
    == if alone is :leaking and @may_be_a_move(row, counts) { Trend.unclear } else { alone }

  // It always does if the table's total stays level, or the row only gains what others lose.
  claim if is_level(@table, @warmup) { result is not :leaking }
  claim if @surely_feed(Place { row }, counts) { result is not :leaking }

  // It never does unless something else falls.
  claim if @add_nothing(Place { row }, counts) and others_never_fall(counts, @table, @warmup) {
    result == alone
  }

  by_itself = trend.judge(counts[@warmup + 1..])
  if by_itself is :leaking and @may_be_a_move(row, counts) { :unclear } else { by_itself }
}

// Any of three signs will do, and each sees a move that the other two miss.
fn Surroundings.may_be_a_move(self, row: Row, counts: [Size]) -> Bool {
  require counts.size > @warmup + trend.min_rounds, counts.size == @table.size
  spec is_leak = trend.judge(counts[@warmup + 1..]) is :leaking
  claim if is_leak and is_level(@table, @warmup) { result }
  claim if @surely_feed(Place { row }, counts) { result }
  claim if is_leak
      and @add_nothing(Place { row }, counts)
      and others_never_fall(counts, @table, @warmup) {
    not result
  }

  (place, from) = (Place { row }, @warmup + 1)

  // The table as a whole gains much less than the row. This needn't know where the pool comes from,
  // so it works when that's too noisy to be seen shrinking. A leak in another row defeats it.
  if gains_under_half(@table[from..], of: counts[from..]) { return true }

  // The row never gains more than is lost by all that ever falls. This is exact, however the pool
  // is stirred and whatever else grows, but any noise defeats it.
  with_falling = @falling.totals_with(place, counts)
  prove if @add_nothing(place, counts) { with_falling[from..] == counts[from..] }
  proof leak_rises(with_falling[from..])
  if never_rises(with_falling[from..]) { return true }

  // With what's plainly still shrinking, the row is no leak, or a much slower one. This works when
  // there's both noise and other growth.
  with_shrinking = @shrinking.totals_with(place, counts)
  prove if @add_nothing(place, counts) { with_shrinking[from..] == counts[from..] }
  trend.judge(with_shrinking[from..]) is not :leaking
    or gains_under_half(with_shrinking[from..], of: counts[from..])
}

fn gains_under_half(totals: [Size], of: [Size]) -> Bool {
  require totals.size >= trend.min_rounds, of.size == totals.size
  spec is_leak = trend.judge(of) is :leaking
  claim if is_leak and every i in 0..totals.size { totals[i] == totals[0] } { result }
  claim if is_leak and every late in 0..of.size {
    every early in 0..late { totals[early] - of[early] <= totals[late] - of[late] }
  } {
    not result
  }

  2 * trend.overall_gain(totals) < trend.overall_gain(of)
}

fn Places.new(take members: Set<Place>, history: History, place_of: Map<Group, Place>) -> Places {
  claim identical(result.members, old members) and are_totals(result, history, place_of)

  totals =
    history.totals_where(held => place_of.get(held.group) is some(place) and members.has(place))
  Places { members, totals }
}

// The totals with a place that had these counts, which may be a member already.
fn Places.totals_with(self, place: Place, counts: [Size]) -> List<Size> {
  require counts.size == @totals.size
  claim result.size == counts.size
  claim every round in 0..counts.size { result[round] == @total_with(place, counts, round) }

  if @members.has(place) { return @totals }
  List.filled_by(counts.size, round => Size(@totals[round] + counts[round]))
}

// One that has run out can't account for growth in the last quarter. Under noise, it takes most of
// that quarter to be below the floor of the first, which seldom happens by chance.
fn is_shrinking(counts: [Size]) -> Bool {
  if counts.size < trend.min_rounds { return false }
  last = counts[counts.size * 3 / 4..]
  first_floor = trend.floor(counts[..counts.size / 4])
  has_a_fall(last)
    and (never_rises(last) or 2 * last.count(count => count < first_floor) > last.size)
}

fn has_a_fall(counts: [Size]) -> Bool {
  any i in 1..counts.size { counts[i] < counts[i - 1] }
}

fn never_rises(counts: [Size]) -> Bool {
  every i in 1..counts.size { counts[i] <= counts[i - 1] }
}

// Whether the pool has as many descriptors in every round after warm-up, and every place outside it
// only holds steady or grows.
pub spec fn is_full_pool(
  in_pool: fn(Place) -> Bool,
  history: History,
  warmup: Size,
  place_of: Map<Group, Place>,
) -> Bool {
  (every round in warmup + 1..history.seen.size {
    count_in(holdings(history.seen[round]), place_of, in_pool)
      == count_in(holdings(history.latest), place_of, in_pool)
  })
    and every place: Place {
      in_pool(place) or not ever_falls(place, history, warmup, place_of)
    }
}

pub spec fn no_other_falls(
  place: Place,
  history: History,
  warmup: Size,
  place_of: Map<Group, Place>,
) -> Bool {
  every other: Place {
    other == place or not ever_falls(other, history, warmup, place_of)
  }
}

pub spec fn is_level(table: [Size], warmup: Size) -> Bool {
  every round in warmup + 1..table.size { table[round] == table[warmup + 1] }
}

// Whether the table's other rows, taken together, never have fewer than in an earlier judged round.
pub spec fn others_never_fall(counts: [Size], table: [Size], warmup: Size) -> Bool {
  table.size == counts.size and every late in warmup + 1..counts.size {
    every early in warmup + 1..late { table[early] - counts[early] <= table[late] - counts[late] }
  }
}

// Whether it has fewer descriptors in some round after warm-up than in the one before.
pub spec fn ever_falls(
  place: Place,
  history: History,
  warmup: Size,
  place_of: Map<Group, Place>,
) -> Bool {
  any round in warmup + 2..history.seen.size {
    count_at(holdings(history.seen[round]), place_of, place)
      < count_at(holdings(history.seen[round - 1]), place_of, place)
  }
}

pub spec fn count_at(open: [Holding], place_of: Map<Group, Place>, place: Place) -> Int {
  open.count(held => place_of.get(held.group) == place)
}

pub spec fn count_in(
  open: [Holding],
  place_of: Map<Group, Place>,
  passes: fn(Place) -> Bool,
) -> Int {
  open.count(held => place_of.get(held.group) is some(place) and passes(place))
}
