// What the server's processes had open after each round. Round 0 is the baseline, before any work.
import ./groups { Group }

// A pid can be reused, but not with the same start time.
pub data ProcessId { pid: Int, start_time: Int }

// `is_endpoint` says whether a client could reach the server through it.
pub data Descriptor { group: Group, target: Text, is_endpoint: Bool = false }

// `limit` is the soft limit on open files. The descriptors are in order of their numbers.
pub data Holder { id: ProcessId, name: Text, limit: Size, descriptors: List<Descriptor> }

// A leak stalls a little short of the limit, since work needs a few descriptors of its own.
pub fn Holder.is_nearly_full(self) -> Bool { @limit - @descriptors.size < max(8, @limit / 20) }

pub data Holding { process: ProcessId, group: Group }

type Change { round: Size, holding: Holding, amount: Int }

// Only changes are kept. A server that leaks into a new folder each round would otherwise take
// memory by the square of the rounds.
pub type History {
  pub readonly rounds: Size = 0,
  pub readonly baseline: List<Holder>,
  pub readonly latest: List<Holder> = [],
  // The first round in which each process was seen.
  pub readonly first_rounds: Map<ProcessId, Size> = Map(),
  changes: List<Change> = [],
}

pub fn History.new(baseline: [Holder]) -> History {
  var history = History { baseline }
  history.move_to(baseline)
  history
}

pub fn History.add_round(edit self, holders: [Holder]) {
  @rounds += 1
  @move_to(holders)
}

fn History.move_to(edit self, holders: [Holder]) {
  var amounts = Map<Holding, Int>()
  add_descriptors(edit amounts, holders, 1)
  add_descriptors(edit amounts, @latest, -1)
  for holding, amount in amounts {
    if amount != 0 { @changes.push(Change { round: @rounds, holding, amount }) }
  }

  for holder in holders {
    if not @first_rounds.has(holder.id) { @first_rounds[holder.id] = @rounds }
  }

  @latest = holders
}

fn add_descriptors(edit amounts: Map<Holding, Int>, holders: [Holder], each_counts: Int) {
  for holder in holders {
    for descriptor in holder.descriptors {
      amounts.get_or_insert(
        Holding { process: holder.id, group: descriptor.group },
        0,
      ) += each_counts
    }
  }
}

// Every group that was open in some round.
pub fn History.groups(self) -> Set<Group> { Set.of(@changes.map(change => change.holding.group)) }

// Adds up the holdings that have the same key, and leaves out those that have none. Each list is
// indexed by round.
pub fn History.counts_by<K: Key + Copy>(self, key_of: fn(Holding) -> K?) -> Map<K, List<Size>> {
  var amounts = Map<K, List<Int>>()
  for change in @changes {
    key = key_of(change.holding) else continue
    amounts.get_or_insert_by(key, () => List.filled(@rounds + 1, 0))[change.round] += change.amount
  }

  var counts = Map<K, List<Size>>()
  for key, by_round in amounts { counts[key] = running_totals(by_round) }
  counts
}

fn running_totals(amounts: [Int]) -> List<Size> {
  var total = 0
  amounts.map(amount => {
    total += amount
    Size.of(total) else panic("no more is closed than was opened")
  })
}
