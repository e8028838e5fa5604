// The steps that prove the claims in moves.stet.
part of moves

// Whether the place never gains, when it's taken together with all those that fall.
pub spec fn Surroundings.surely_feed(self, place: Place, counts: [Size]) -> Bool {
  every round in @warmup + 2..counts.size {
    @falling.total_with(place, counts, round) <= @falling.total_with(place, counts, round - 1)
  }
}

// Whether taking the place together with those that fall, or those that shrink, leaves its counts
// as they are.
pub spec fn Surroundings.add_nothing(self, place: Place, counts: [Size]) -> Bool {
  every round in 0..counts.size {
    @falling.total_with(place, counts, round) == counts[round]
      and @shrinking.total_with(place, counts, round) == counts[round]
  }
}

// A place that's part of a full pool is always taken to be fed.
pub proof fn full_pool_is_fed(
  around: Surroundings,
  history: History,
  place_of: Map<Group, Place>,
  in_pool: fn(Place) -> Bool,
  place: Place,
  counts: [Size],
) {
  require are_surroundings(around, history, place_of), in_pool(place)
  require are_counts(counts, history.seen, held => place_of.get(held.group) == place)
  require is_full_pool(in_pool, history, around.warmup, place_of)
  claim around.surely_feed(place, counts)

  totals_with_one_more(around.falling, history, place_of, place, counts)
  prove every round in around.warmup + 2..counts.size {
    around.falling.total_with(place, counts, round)
      <= around.falling.total_with(place, counts, round - 1)
  } by {
    pool_never_gains(
      history, around.warmup, place_of, in_pool, place, around.falling.members, round,
    )
  }
}

// A leak is never taken to be fed unless another place falls.
pub proof fn only_a_fall_feeds(
  around: Surroundings,
  history: History,
  place_of: Map<Group, Place>,
  place: Place,
  counts: [Size],
) {
  require are_surroundings(around, history, place_of)
  require are_counts(counts, history.seen, held => place_of.get(held.group) == place)
  require no_other_falls(place, history, around.warmup, place_of), not place.is_ignored
  claim around.add_nothing(place, counts)
  claim others_never_fall(counts, around.table, around.warmup)

  totals_with_one_more(around.falling, history, place_of, place, counts)
  totals_with_one_more(around.shrinking, history, place_of, place, counts)

  // The table is this row and the others.
  prove every round in 0..counts.size {
    around.table[round] - counts[round] == count_in(
      holdings(history.seen[round]),
      place_of,
      one => not one.is_ignored and one != place,
    )
  }

  prove every late in around.warmup + 1..counts.size {
    every early in around.warmup + 1..late {
      around.table[early] - counts[early] <= around.table[late] - counts[late]
    }
  } by {
    other_rows_never_fall(history, around.warmup, place_of, place, early, late)
  }
}

// Takes in one round at a time.
proof fn other_rows_never_fall(
  history: History,
  warmup: Size,
  place_of: Map<Group, Place>,
  place: Place,
  early: Int,
  late: Int,
) {
  require warmup + 1 <= early <= late < history.seen.size
  require no_other_falls(place, history, warmup, place_of)
  claim count_in(
    holdings(history.seen[early]),
    place_of,
    one => not one.is_ignored and one != place,
  ) <= count_in(holdings(history.seen[late]), place_of, one => not one.is_ignored and one != place)
  decreases late - early

  if early < late {
    other_rows_never_fall(history, warmup, place_of, place, early, late - 1)
    sum_never_falls(
      holdings(history.seen[late - 1]),
      holdings(history.seen[late]),
      place_of,
      one => not one.is_ignored and one != place,
    )
  }
}

// Whether they're the ones of this history.
pub spec fn are_surroundings(
  around: Surroundings,
  history: History,
  place_of: Map<Group, Place>,
) -> Bool {
  are_counts(
    around.table,
    history.seen,
    held => place_of.get(held.group) is some(place) and not place.is_ignored,
  )
    and are_totals(around.falling, history, place_of)
    and are_totals(around.shrinking, history, place_of)
    and (every place: Place {
      around.falling.members.has(place) == ever_falls(place, history, around.warmup, place_of)
    })
    and every place in around.shrinking.members { around.falling.members.has(place) }
}

spec fn are_totals(places: Places, history: History, place_of: Map<Group, Place>) -> Bool {
  places.totals.size == history.seen.size and every round in 0..history.seen.size {
    places.totals[round]
      == count_in(holdings(history.seen[round]), place_of, place => places.members.has(place))
  }
}

spec fn Places.total_with(self, place: Place, counts: [Size], round: Int) -> Int {
  total: Int = @totals.get(round) else 0
  if @members.has(place) { total } else { total + (counts.get(round) else 0) }
}

proof fn totals_with_one_more(
  places: Places,
  history: History,
  place_of: Map<Group, Place>,
  place: Place,
  counts: [Size],
) {
  require are_totals(places, history, place_of)
  require are_counts(counts, history.seen, held => place_of.get(held.group) == place)
  claim every round in 0..counts.size {
    places.total_with(place, counts, round) == count_in(
      holdings(history.seen[round]),
      place_of,
      one => places.members.has(one) or one == place,
    )
  }
}

// The rest of the pool never falls, so this place and those that do can't gain.
proof fn pool_never_gains(
  history: History,
  warmup: Size,
  place_of: Map<Group, Place>,
  in_pool: fn(Place) -> Bool,
  place: Place,
  falling: Set<Place>,
  round: Int,
) {
  require warmup + 2 <= round < history.seen.size, in_pool(place)
  require is_full_pool(in_pool, history, warmup, place_of)
  require every one: Place {
    falling.has(one) == ever_falls(one, history, warmup, place_of)
  }

  claim count_in(holdings(history.seen[round]), place_of, one => falling.has(one) or one == place)
    <= count_in(
      holdings(history.seen[round - 1]),
      place_of,
      one => falling.has(one) or one == place,
    )

  (earlier, later) = (holdings(history.seen[round - 1]), holdings(history.seen[round]))
  sum_never_falls(
    earlier,
    later,
    place_of,
    one => in_pool(one) and not falling.has(one) and one != place,
  )

  // The pool is those two parts. That holds for the later round in the same way.
  prove count_in(earlier, place_of, in_pool)
    == count_in(earlier, place_of, one => falling.has(one) or one == place)
      + count_in(earlier, place_of, one => in_pool(one) and not falling.has(one) and one != place)
}

proof fn sum_never_falls(
  earlier: [Holding],
  later: [Holding],
  place_of: Map<Group, Place>,
  passes: fn(Place) -> Bool,
) {
  require every place: Place {
    if passes(place) {
      count_at(earlier, place_of, place) <= count_at(later, place_of, place)
    }
  }

  claim count_in(earlier, place_of, passes) <= count_in(later, place_of, passes)

  among = place_of.values()
  never_falls_among(earlier, later, place_of, passes, among)
}

// Takes in one place at a time.
proof fn never_falls_among(
  earlier: [Holding],
  later: [Holding],
  place_of: Map<Group, Place>,
  passes: fn(Place) -> Bool,
  among: [Place],
) {
  require every place: Place {
    if passes(place) {
      count_at(earlier, place_of, place) <= count_at(later, place_of, place)
    }
  }

  claim count_in(earlier, place_of, one => passes(one) and among.has(one))
    <= count_in(later, place_of, one => passes(one) and among.has(one))
  decreases among.size

  if among.last() is some(last) {
    rest = among[..among.size - 1]
    never_falls_among(earlier, later, place_of, passes, rest)
    if passes(last) and not rest.has(last) {
      // It adds its own count, here and likewise in the later round.
      prove count_in(earlier, place_of, one => passes(one) and among.has(one))
        == count_in(earlier, place_of, one => passes(one) and rest.has(one))
          + count_at(earlier, place_of, last)
    }
  }
}

proof fn fall_in_counts(
  history: History,
  warmup: Size,
  place_of: Map<Group, Place>,
  place: Place,
  counts: [Size],
) {
  require are_counts(counts, history.seen, held => place_of.get(held.group) == place)

  spec judged = counts[min(warmup + 1, history.rounds + 1)..]
  claim (any i in 1..judged.size { judged[i] < judged[i - 1] })
    == ever_falls(place, history, warmup, place_of)
}

proof fn leak_rises(counts: [Size]) {
  require counts.size >= 24
  claim if every i in 1..counts.size { counts[i] <= counts[i - 1] } {
    trend.judge(counts) is not :leaking
  }
}
