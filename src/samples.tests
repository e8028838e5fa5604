// Made-up servers, for the tests of several modules.
import random
import ./groups { Group }
import ./history { History }
import ./holders { Descriptor, Holder, IoCounts, PipeWrite, ProcessId }
import ./ignore { Ignored }
import ./ledger { Ledger }

pub fn open_in(group: Group, count: Int) -> List<Descriptor> {
  List.filled_by(count, i => Descriptor { number: i, group, target: "{group.folder}/{i}" })
}

pub fn files(folder: Str, count: Int) -> List<Descriptor> {
  open_in(Group { kind: :file, folder }, count)
}

pub fn ignoring(paths: [Text]) -> Ignored { Ignored(paths, "/") }

// Numbers the descriptors in order.
pub fn process(pid: Int, open: [Descriptor], limit: Size = 1024) -> Holder {
  descriptors = List.filled_by(open.size, number => Descriptor { ..open[number], number })
  Holder { id: ProcessId { pid, start_time: 1 }, name: "server", parent: 0, limit, descriptors }
}

pub fn pipe_reader(pid: Int, written_at: Int, bytes_read: Int, pipe: Str = "/run/in") -> Holder {
  group = Group { kind: :named_pipe, folder: "/run" }
  Holder {
    ..process(pid, [Descriptor { number: 0, group, target: pipe, role: :endpoint }]),
    io_counts: IoCounts { bytes_read, bytes_written: 0 },
    pipe_writes: [PipeWrite { pipe, time: (written_at, 0) }],
  }
}

pub fn history_of(rounds: Size, holders_at: fn(Int) -> List<Holder>) -> History {
  var history = History.new(holders_at(0))
  for round in 1..=rounds { history.add_round(holders_at(round)) }
  history
}

// `holders_at` takes a round and a step's position. The baseline is the last step of round 0.
pub fn history_of_steps(
  rounds: Size,
  names: [Str],
  holders_at: fn(Int, Int) -> List<Holder>,
) -> History {
  baseline = holders_at(0, names.size - 1)
  var history = History.new(baseline, Ledger.new(baseline))
  for round in 1..=rounds {
    var ledger = history.ledger.for_next_round()
    for at, name in names { ledger.add_step(name, holders_at(round, at)) }
    history.add_round(holders_at(round, names.size - 1), ledger)
  }

  history
}

pub fn series(rounds: Size, count_at: fn(Int) -> Int) -> List<Size> {
  List.filled_by(rounds, round => Size(count_at(round)))
}

// Descriptors that happen to be open when a round is counted. An elastic pool has 20 slots, each of
// which stays as it is for ten rounds or so.
pub type Noise = jitter | wide_jitter | bursts | elastic_pool

pub fn Noise.draw(self, rounds: Size, edit rng: random.Rng) -> List<Int> {
  var slots = List.filled_by(20, _ => rng.below(2))
  List.filled_by(rounds, _ => match self {
    :jitter => rng.below(6)
    :wide_jitter => rng.below(200)
    :bursts => if rng.below(3) == 0 { rng.below(100) } else { 0 }
    :elastic_pool => {
      for _ in 0..2 { slots[rng.below(20)] = rng.below(2) }
      slots.sum()
    }
  })
}
