import ./groups { Group }
import ./holders { Descriptor }
import ./samples { process }

fn holding(target: Str, number: Size = 5, pid: Int = 1, start_time: Int = 1) -> List<Holder> {
  open = Descriptor { number, group: Group { kind: :file }, target }
  [Holder { ..process(pid, []), id: ProcessId { pid, start_time }, descriptors: [open] }]
}

// Takes a round's counts, and returns the step that each descriptor of the last one belongs to.
fn owners(counts: [List<Holder>]) -> List<Size> {
  var ledger = Ledger.new([]).for_next_round()
  for at, holders in counts { ledger.add_step("{at}", holders) }
  ledger.entries.map((_, entry) => entry.origin.step)
}

test "a descriptor belongs to the step since which it has been in every count" {
  expect owners([[], holding("/d/a"), holding("/d/a")]) == [1]
  expect owners([holding("/d/a"), [], holding("/d/a")]) == [2]
  expect owners([holding("/d/a"), []]) == []
}

test "another target, number or process makes it a new one" {
  other = each(
    holding("/d/b"),
    holding("/d/ab"),
    holding("/d/b (deleted)"),
    holding("/d/a", number: 6),
    holding("/d/a", pid: 2),
    holding("/d/a", start_time: 2),
  )
  expect owners([holding("/d/a"), other]) == [1]
}

test "a new worker's inherited descriptor is new, and its parent's isn't" {
  expect owners([holding("/d/a"), holding("/d/a") + holding("/d/a", pid: 2)]) == [0, 1]
}

test "deleting its file doesn't make it another, but a live file in its place is one" {
  name = each("/d/a", "/d/a (deleted)")
  (live, deleted) = (holding(name), holding("{name} (deleted)"))
  expect owners([live, deleted, deleted]) == [0]
  expect owners([live, deleted, live]) == [2]
}
