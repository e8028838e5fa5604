// Made-up servers, for the tests of several modules.
import ./groups { Group }
import ./history { Descriptor, History, Holder, ProcessId }

pub fn open_in(group: Group, count: Int) -> List<Descriptor> {
  List.filled_by(count, i => Descriptor { group, target: "{group.folder}/{i}" })
}

pub fn files(folder: Str, count: Int) -> List<Descriptor> {
  open_in(Group { kind: :file, folder }, count)
}

pub fn process(pid: Int, descriptors: [Descriptor], limit: Size = 1024) -> Holder {
  Holder { id: ProcessId { pid, start_time: 1 }, name: "server", limit, descriptors }
}

pub fn history_of(rounds: Size, holders_at: fn(Int) -> List<Holder>) -> History {
  var history = History.new(holders_at(0))
  for round in 1..=rounds { history.add_round(holders_at(round)) }
  history
}
