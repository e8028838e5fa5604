// What the server's processes had open after each round. Round 0 is the baseline, before any work.
part proofs/history

import ./groups { Group }
import ./holders { Holder, ProcessId }
import ./ledger { Ledger }

pub data Holding { process: ProcessId, group: Group }

type Change { round: Size, holding: Holding, amount: Int }

// One holding for each descriptor that these processes have open.
pub spec fn holdings(holders: [Holder]) -> [Holding] {
  holders.flat_map(holder => holdings_of(holder))
}

pub spec fn holdings_of(holder: Holder) -> [Holding] {
  holder.descriptors.map(open => Holding { process: holder.id, group: open.group })
}

// Whether `counts` has, for each round, the number of descriptors that pass the test.
pub spec fn are_counts(counts: [Size], seen: [List<Holder>], passes: fn(Holding) -> Bool) -> Bool {
  counts.size == seen.size
    and every round in 0..seen.size { counts[round] == holdings(seen[round]).count(passes) }
}

// Only changes are kept. A server that leaks into a new folder each round would otherwise take
// memory by the square of the rounds.
pub type History {
  pub readonly rounds: Size = 0,
  pub readonly baseline: List<Holder>,
  pub readonly latest: List<Holder>,
  // What the steps had shown by the end of the latest round.
  pub readonly ledger: Ledger,
  // The first round in which each process was seen.
  pub readonly first_rounds: Map<ProcessId, Size>,
  changes: List<Change>,
  // Every round in full, for the claims.
  pub readonly seen: ProofOnly<List<List<Holder>>>,
}
  claim @seen.size == @rounds + 1 and @seen[@rounds] == @latest
  claim every holder in @latest { @first_rounds.has(holder.id) }
  claim every change in @changes { change.round <= @rounds }

  // The changes add up to what each round had.
  claim every round in 0..@seen.size { adds_up(@changes, round, holdings(@seen[round])) }

pub fn History.new(baseline: [Holder], take ledger: Ledger = Ledger.new([])) -> History {
  claim result.seen == [baseline]

  History {
    baseline,
    latest: baseline,
    ledger,
    first_rounds: Map.of(baseline, holder => (holder.id, Size(0))),
    changes: changes_between([], baseline, round: 0),
    seen: proof_only([baseline]),
  }
}

pub fn History.add_round(edit self, holders: [Holder], take ledger: Ledger = Ledger.new([])) {
  claim @rounds == old @rounds + 1 and @seen == old @seen + [holders]

  @rounds += 1
  added = changes_between(@latest, holders, @rounds)
  proof one_more_round(@changes, added, @seen, holders)
  @changes.append(added)
  for holder in holders {
    if not @first_rounds.has(holder.id) { @first_rounds[holder.id] = @rounds }
  }

  @latest = holders
  @ledger = ledger
  @seen = proof_only(@seen + [holders])
}

fn changes_between(earlier: [Holder], later: [Holder], round: Size) -> List<Change> {
  claim every change in result { change.round == round }
  claim every holding: Holding {
    total(result, round, holding)
      == holdings(later).count_of(holding) - holdings(earlier).count_of(holding)
  }

  var amounts = Map<Holding, Int>()
  add_descriptors(edit amounts, later, 1)
  add_descriptors(edit amounts, earlier, -1)
  var changes = List<Change>()
  for holding, amount in amounts {
    invariant every other: Holding {
      total(changes, round, other) == if _rest.has(other) { 0 } else { amounts.get(other) else 0 }
    }

    if amount != 0 { changes.push(Change { round, holding, amount }) }
  }

  changes
}

fn add_descriptors(edit amounts: Map<Holding, Int>, holders: [Holder], each_counts: Int) {
  claim every holding: Holding {
    (amounts.get(holding) else 0)
      == ((old amounts).get(holding) else 0) + each_counts * holdings(holders).count_of(holding)
  }

  for at, holder in holders {
    invariant every holding: Holding {
      (amounts.get(holding) else 0)
        == ((old amounts).get(holding) else 0)
          + each_counts * holdings(holders[..at]).count_of(holding)
    }

    spec so_far = amounts
    for index, descriptor in holder.descriptors {
      invariant every holding: Holding {
        (amounts.get(holding) else 0)
          == (so_far.get(holding) else 0)
            + each_counts * holdings_of(holder)[..index].count_of(holding)
      }

      amounts.get_or_insert(
        Holding { process: holder.id, group: descriptor.group },
        0,
      ) += each_counts
    }

    prove holdings(holders[..at + 1]) == holdings(holders[..at]) + holdings_of(holder)
  }
}

// Every group that was open in some round.
pub fn History.groups(self) -> Set<Group> {
  claim every round in 0..@seen.size {
    every held in holdings(@seen[round]) { result.has(held.group) }
  } by {
    held_has_a_change(@changes, round, holdings(@seen[round]), held)
  }

  Set.of(@changes.map(change => change.holding.group))
}

// Adds up the holdings that have the same key, and leaves out those that have none. Each list is
// indexed by round.
pub fn History.counts_by<K: Key + Copy>(self, key_of: fn(Holding) -> K?) -> Map<K, List<Size>> {
  // Each count is the number of descriptors that had that key in that round.
  claim every key, counts in result { are_counts(counts, @seen, held => key_of(held) == key) }

  // No key is left out.
  claim every round in 0..@seen.size {
    every held in holdings(@seen[round]) {
      if key_of(held) is some(key) { result.has(key) }
    }
  }

  amounts = amounts_by(@changes, @rounds, key_of)
  var counts = Map<K, List<Size>>()
  for key, by_round in amounts {
    invariant every other, _ in amounts { _rest.has(other) or counts.has(other) }

    // The running totals of a key's changes are its counts.
    invariant every other, series in counts {
      are_counts(series, @seen, held => key_of(held) == other)
    }

    totals = running_totals(by_round)
    proof totals_are_counts(@changes, @seen, by_round, totals, held => key_of(held) == key)
    counts[key] = totals
  }

  prove every round in 0..@seen.size {
    every held in holdings(@seen[round]) {
      if key_of(held) is some(key) { amounts.has(key) }
    }
  } by {
    held_has_a_change(@changes, round, holdings(@seen[round]), held)
  }

  counts
}

// How many descriptors passed the test, in each round.
pub fn History.totals_where(self, passes: fn(Holding) -> Bool) -> List<Size> {
  claim are_counts(result, @seen, passes)

  @counts_by(holding => some(passes(holding))).get(true) else List.filled(@rounds + 1, Size(0))
}

// How much each key's count changed in each round.
fn amounts_by<K: Key + Copy>(
  changes: [Change],
  rounds: Size,
  key_of: fn(Holding) -> K?,
) -> Map<K, List<Int>> {
  claim every change in changes {
    if key_of(change.holding) is some(key) { result.has(key) }
  }

  claim every key, by_round in result {
    by_round.size == rounds + 1 and are_amounts(by_round, changes, held => key_of(held) == key)
  }

  var amounts = Map<K, List<Int>>()
  for at, change in changes {
    invariant every done in changes[..at] {
      if key_of(done.holding) is some(key) { amounts.has(key) }
    }

    invariant every key, by_round in amounts {
      by_round.size == rounds + 1
        and are_amounts(by_round, changes[..at], held => key_of(held) == key)
    }

    key = key_of(change.holding) else continue
    prove if not amounts.has(key) {
      every round in 0..=rounds {
        amount_in(changes[..at], round, held => key_of(held) == key) == 0
      }
    }

    amounts.get_or_insert_by(key, () => List.filled(rounds + 1, 0))[change.round] += change.amount
  }

  amounts
}

fn running_totals(amounts: [Int]) -> List<Size> {
  claim result.size == amounts.size
  claim every i in 0..amounts.size { result[i] == amounts[..i + 1].sum() }

  var totals = List<Size>(), sum = 0
  for amount in amounts {
    sum += amount
    totals.push(Size.of(sum) else panic("no more is closed than was opened"))
  }

  totals
}
