// The steps that prove the claims in history.stet.
part of history

// What the changes up to and including this round add up to, for one holding.
spec fn total(changes: [Change], round: Int, holding: Holding) -> Int {
  changes.sum(change => if change.round <= round and change.holding == holding {
    change.amount
  } else {
    0
  })
}

spec fn adds_up(changes: [Change], round: Int, held: [Holding]) -> Bool {
  every holding: Holding { total(changes, round, holding) == held.count_of(holding) }
}

proof fn one_more_round(
  changes: [Change],
  added: [Change],
  seen: [List<Holder>],
  holders: [Holder],
) {
  require seen.size > 0
  require every change in changes { change.round < seen.size }
  require every change in added { change.round == seen.size }
  require every round in 0..seen.size { adds_up(changes, round, holdings(seen[round])) }
  require every holding: Holding {
    total(added, seen.size, holding)
      == holdings(holders).count_of(holding) - holdings(seen[seen.size - 1]).count_of(holding)
  }

  claim every round in 0..seen.size { adds_up(changes + added, round, holdings(seen[round])) }
  claim adds_up(changes + added, seen.size, holdings(holders))

  prove every round in 0..seen.size {
    every holding: Holding {
      total(changes + added, round, holding) == total(changes, round, holding)
    }
  } by {
    prove total(added, round, holding) == 0
  }

  prove adds_up(changes, seen.size - 1, holdings(seen[seen.size - 1]))
  prove every holding: Holding {
    total(changes + added, seen.size, holding) == holdings(holders).count_of(holding)
  } by {
    prove total(changes, seen.size, holding) == total(changes, seen.size - 1, holding)
  }
}
