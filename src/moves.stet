// Tells whether a growing group may just be where a full pool is moving to. Whatever such a pool
// gains in one place it loses in others, so the group is judged together with those. More rounds
// tell it from a leak, since what shrinks runs out and a leak doesn't.
part proofs/moves

import ./groups { Group }
import ./history { History, Holding, are_counts, holdings }
import ./trend

// A row of the table, or ignored descriptors that would make one.
pub data Place { group: Group, is_ignored: Bool = false }

// What a pool may be moving out of after warm-up: the places that ever fall, and those of them that
// are still shrinking at the end.
pub type Sources { pub readonly warmup: Size, falling: Places, shrinking: Places }

// `totals` is indexed by round.
type Places { members: Set<Place>, totals: List<Size> }

// `place_of` has the place that each group is counted in.
pub fn Sources.new(history: History, warmup: Size, place_of: Map<Group, Place>) -> Sources {
  claim result.warmup == warmup and are_sources(result, history, place_of)

  from = min(warmup + 1, history.rounds + 1)
  by_place = history.counts_by(holding => place_of.get(holding.group))
  falling = by_place.keys().filter(place => has_a_fall(by_place[place][from..]))
  shrinking = falling.filter(place => is_shrinking(by_place[place][from..]))
  prove every place, counts in by_place {
    has_a_fall(counts[from..]) == ever_falls(place, history, warmup, place_of)
  } by {
    fall_in_counts(history, warmup, place_of, place, counts)
  }

  prove every place: Place {
    by_place.has(place) or not ever_falls(place, history, warmup, place_of)
  }

  Sources {
    warmup,
    falling: Places(Set.of(falling), history, place_of),
    shrinking: Places(Set.of(shrinking), history, place_of),
  }
}

// Whether they may account for the growth of a place that had these counts, from the baseline on.
pub fn Sources.may_feed(self, place: Place, counts: [Size]) -> Bool {
  require counts.size > @warmup + trend.min_rounds
  claim if @surely_feeds(place, counts) { result }
  claim if @add_nothing(place, counts) and trend.judge(counts[@warmup + 1..]) is :leaking {
    not result
  }

  // This is exact, however a pool is stirred, but any noise defeats it.
  from = @warmup + 1
  with_falling = @falling.totals_with(place, counts)
  prove if @add_nothing(place, counts) { with_falling[from..] == counts[from..] }
  proof leak_rises(with_falling[from..])
  if never_rises(with_falling[from..]) { return true }

  // This sees through noise.
  together = @shrinking.totals_with(place, counts)
  prove if @add_nothing(place, counts) { together[from..] == counts[from..] }
  trend.judge(together[from..]) is not :leaking
    or trend.judge_among(counts[from..], together[from..]) is not :leaking
}

fn Places.new(take members: Set<Place>, history: History, place_of: Map<Group, Place>) -> Places {
  claim identical(result.members, old members) and are_totals(result, history, place_of)

  totals =
    history.totals_where(held => place_of.get(held.group) is some(place) and members.has(place))
  Places { members, totals }
}

// The totals with a place that had these counts, which may be a member already.
fn Places.totals_with(self, place: Place, counts: [Size]) -> List<Size> {
  require counts.size == @totals.size
  claim result.size == counts.size
  claim every round in 0..counts.size { result[round] == @total_with(place, counts, round) }

  if @members.has(place) { return @totals }
  List.filled_by(counts.size, round => Size(@totals[round] + counts[round]))
}

// One that has run out can't account for growth in the last quarter. Under noise, it takes most of
// that quarter to be below the floor of the first, which seldom happens by chance.
fn is_shrinking(counts: [Size]) -> Bool {
  if counts.size < trend.min_rounds { return false }
  last = counts[counts.size * 3 / 4..]
  first_floor = trend.floor(counts[..counts.size / 4])
  has_a_fall(last)
    and (never_rises(last) or 2 * last.count(count => count < first_floor) > last.size)
}

fn has_a_fall(counts: [Size]) -> Bool {
  any i in 1..counts.size { counts[i] < counts[i - 1] }
}

fn never_rises(counts: [Size]) -> Bool {
  every i in 1..counts.size { counts[i] <= counts[i - 1] }
}

// Whether the pool has as many descriptors in every round after warm-up, and every place outside it
// only holds steady or grows.
pub spec fn is_full_pool(
  in_pool: fn(Place) -> Bool,
  history: History,
  warmup: Size,
  place_of: Map<Group, Place>,
) -> Bool {
  (every round in warmup + 1..history.seen.size {
    count_in(holdings(history.seen[round]), place_of, in_pool)
      == count_in(holdings(history.latest), place_of, in_pool)
  })
    and every place: Place {
      in_pool(place) or not ever_falls(place, history, warmup, place_of)
    }
}

pub spec fn no_other_falls(
  place: Place,
  history: History,
  warmup: Size,
  place_of: Map<Group, Place>,
) -> Bool {
  every other: Place {
    other == place or not ever_falls(other, history, warmup, place_of)
  }
}

// Whether it has fewer descriptors in some round after warm-up than in the one before.
pub spec fn ever_falls(
  place: Place,
  history: History,
  warmup: Size,
  place_of: Map<Group, Place>,
) -> Bool {
  any round in warmup + 2..history.seen.size {
    count_at(holdings(history.seen[round]), place_of, place)
      < count_at(holdings(history.seen[round - 1]), place_of, place)
  }
}

pub spec fn count_at(open: [Holding], place_of: Map<Group, Place>, place: Place) -> Int {
  open.count(held => place_of.get(held.group) == place)
}

pub spec fn count_in(
  open: [Holding],
  place_of: Map<Group, Place>,
  passes: fn(Place) -> Bool,
) -> Int {
  open.count(held => place_of.get(held.group) is some(place) and passes(place))
}
