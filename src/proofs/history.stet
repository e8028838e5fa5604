// The steps that prove the claims in history.stet.
part of history

// What the changes up to and including this round add up to, for one holding.
spec fn total(changes: [Change], round: Int, holding: Holding) -> Int {
  changes.sum(change => if change.round <= round and change.holding == holding {
    change.amount
  } else {
    0
  })
}

spec fn adds_up(changes: [Change], round: Int, held: [Holding]) -> Bool {
  every holding: Holding { total(changes, round, holding) == held.count_of(holding) }
}

proof fn one_more_round(
  changes: [Change],
  added: [Change],
  seen: [List<Holder>],
  holders: [Holder],
) {
  require seen.size > 0
  require every change in changes { change.round < seen.size }
  require every change in added { change.round == seen.size }
  require every round in 0..seen.size { adds_up(changes, round, holdings(seen[round])) }
  require every holding: Holding {
    total(added, seen.size, holding)
      == holdings(holders).count_of(holding) - holdings(seen[seen.size - 1]).count_of(holding)
  }

  claim every round in 0..seen.size { adds_up(changes + added, round, holdings(seen[round])) }
  claim adds_up(changes + added, seen.size, holdings(holders))

  prove every round in 0..seen.size {
    every holding: Holding {
      total(changes + added, round, holding) == total(changes, round, holding)
    }
  }
}

// The same total, for all the holdings that pass a test.
spec fn total_where(changes: [Change], round: Int, passes: fn(Holding) -> Bool) -> Int {
  changes.sum(change => if change.round <= round and passes(change.holding) {
    change.amount
  } else {
    0
  })
}

proof fn held_has_a_change(changes: [Change], round: Int, held: [Holding], holding: Holding) {
  require adds_up(changes, round, held), held.has(holding)
  claim any change in changes { change.holding == holding }
}

proof fn adds_up_by_test(
  changes: [Change],
  round: Int,
  held: [Holding],
  passes: fn(Holding) -> Bool,
) {
  require adds_up(changes, round, held)
  claim total_where(changes, round, passes) == held.count(passes)

  among = changes.map(change => change.holding) + held
  adds_up_among(changes, round, held, passes, among)
}

// Takes in one holding at a time.
proof fn adds_up_among(
  changes: [Change],
  round: Int,
  held: [Holding],
  passes: fn(Holding) -> Bool,
  among: [Holding],
) {
  require adds_up(changes, round, held)
  claim total_where(changes, round, one => passes(one) and among.has(one))
    == held.count(one => passes(one) and among.has(one))
  decreases among.size

  if among.last() is some(last) {
    rest = among[..among.size - 1]
    adds_up_among(changes, round, held, passes, rest)
    prove every one: Holding { among.has(one) == (rest.has(one) or one == last) }
    if passes(last) and not rest.has(last) {
      prove total_where(changes, round, one => passes(one) and among.has(one))
        == total_where(changes, round, one => passes(one) and rest.has(one))
          + total(changes, round, last)
    }
  }
}

// What one round's changes add up to, for the holdings that pass a test.
spec fn amount_in(changes: [Change], round: Int, passes: fn(Holding) -> Bool) -> Int {
  changes.sum(change => if change.round == round and passes(change.holding) {
    change.amount
  } else {
    0
  })
}

spec fn are_amounts(amounts: [Int], changes: [Change], passes: fn(Holding) -> Bool) -> Bool {
  every round in 0..amounts.size { amounts[round] == amount_in(changes, round, passes) }
}

proof fn amounts_add_up(
  changes: [Change],
  amounts: [Int],
  round: Int,
  passes: fn(Holding) -> Bool,
) {
  require are_amounts(amounts, changes, passes), -1 <= round < amounts.size
  claim amounts[..round + 1].sum() == total_where(changes, round, passes)
  decreases round + 1

  if round >= 0 { amounts_add_up(changes, amounts, round - 1, passes) }
}

proof fn totals_are_counts(
  changes: [Change],
  seen: [List<Holder>],
  amounts: [Int],
  totals: [Size],
  passes: fn(Holding) -> Bool,
) {
  require totals.size == amounts.size == seen.size, are_amounts(amounts, changes, passes)
  require every round in 0..seen.size { adds_up(changes, round, holdings(seen[round])) }
  require every round in 0..seen.size { totals[round] == amounts[..round + 1].sum() }
  claim are_counts(totals, seen, passes)

  prove every round in 0..seen.size { totals[round] == holdings(seen[round]).count(passes) } by {
    amounts_add_up(changes, amounts, round, passes)
    adds_up_by_test(changes, round, holdings(seen[round]), passes)
  }
}
