import exec { FakeExec, FakeStreams, Script, Scripts }
import ./fake_server {
  FakeProc, listener, looks_in_start_timeout, plan, see, see_count, see_start, see_unreadable_count,
  set_commands, supervised,
}
import ./groups { Role }
import ./holders { Holder }
import ./plans { Plan }
import ./samples { ignoring, pipe_reader, process }
import ./watch

with Exec, Scripts = FakeExec.new(), Net = FakeStreams.new(), Observer = FakeProc {}

test "the server's death is reported whenever it comes" {
  set_commands(server_life: 50ms + 137ms * each(0..30))
  expect watch.watch(plan).stop == Stop.server_died(:code(9))
}

test "the server has died in the round when one of its first listeners is replaced" {
  set_commands()
  (first_ends, second_ends) = (each(1..=4), each(1..=4))
  see(supervised([listener(2), listener(3)]))
  for round in 0..=min(min(first_ends, second_ends), 3) {
    first = if round < first_ends { 2 } else { 4 }
    second = if round < second_ends { 3 } else { 5 }
    see_count(supervised([listener(first), listener(second)]))
  }

  run = watch.watch(Plan { ..plan, rounds: 3 })
  expect run.history.rounds == min(first_ends, second_ends) - 1
  expect run.stop == if run.history.rounds < 3 { some(Stop.server_died(none)) } else { none }
}

type Position = Int where 0 <= it <= 5

// A process whose `parent` isn't before it has been detached.
data Member { parent: Position, is_shell: Bool, listens: Bool }

test "a process's end is the server's death just if it listened, and nothing above it did" (
  tree: [Member; 6],
  ended: Position,
) {
  set_commands()
  holders = List.filled_by(6, at => {
    Member { parent, is_shell, listens } = tree[at]
    role: Role = if listens { :endpoint } else { :other }
    Holder {
      ..listener(at + 1, kind: :unix_socket, role: role),
      parent: if parent < at { parent + 1 } else { 0 },
      is_shell,
    }
  })

  var is_server = tree[ended].listens, above = ended
  while tree[above].parent < above {
    above = tree[above].parent
    if tree[above].listens { is_server = false }
  }

  see(holders, looks: if tree.any(member => member.listens) { 1 } else { looks_in_start_timeout })
  see_count(holders)
  see_count(holders.filter(holder => holder.id.pid != ended + 1))
  expect watch.watch(Plan { ..plan, rounds: 1 }).stop
    == if is_server { some(Stop.server_died(none)) } else { none }
}

// A shell holds the pipe, and so does a chain of `depth` processes below it, of which the last has
// read so much.
fn below_shell(depth: Int, are_shells: Bool, bytes_read: Int) -> List<Holder> {
  List.filled_by(1 + depth, at => {
    reader = pipe_reader(at + 1, 0, if at > 0 and at == depth { bytes_read } else { 0 })
    Holder { ..reader, parent: at, is_shell: at == 0 or are_shells }
  })
}

test "below a shell that holds the pipe, a program's end is a death just if it took the requests" {
  set_commands()
  (depth, are_shells, takes_requests) = (each(1..=3), each(false, true), each(false, true))
  (begins, lasts) = (each(0..=2), each(3..=5))
  see(below_shell(0, are_shells, 0))
  for round in 0..=begins + lasts {
    // A helper reads too, as it starts.
    age = round - begins
    bytes_read = if takes_requests { 3 * age } else { 100 * min(age, 1) }
    see_count(below_shell(if 0 <= age < lasts { depth } else { 0 }, are_shells, bytes_read))
  }

  expect watch.watch(Plan { ..plan, rounds: Size(begins + lasts) }).stop
    == if takes_requests { some(Stop.server_died(none)) } else { none }
}

test "a server that was ready, and is being restarted at the baseline, has died" {
  set_commands()
  see(supervised([listener(2)]))
  see_count(supervised([]))
  expect watch.watch(plan).stop == Stop.server_died(none)
}

test "a server that was ready, and is replaced while the baseline can't be read, has died" {
  set_commands()
  see(supervised([listener(2)]))
  see_unreadable_count("denied")
  see(supervised([listener(3)]))
  expect watch.watch(plan).stop == Stop.server_died(none)
}

test "a listener that's replaced before the baseline hasn't died" {
  set_commands()
  see(supervised([listener(2)]))
  see_count(supervised([listener(3)]))
  see_count(supervised([listener(3)]))
  expect watch.watch(Plan { ..plan, rounds: 1 }).stop is none
}

test "a workload that fails while the server is being restarted isn't blamed" {
  set_commands(Script { code: 1 })
  see_start(supervised([listener(2)]))
  see(supervised([listener(3)]))
  expect watch.watch(plan).stop == Stop.server_died(none)
}

test "a server that wasn't seen listening hasn't died for that" {
  set_commands()
  see(supervised([]), looks_in_start_timeout)
  see_count(supervised([]))
  expect watch.watch(plan).stop is none
}

test "a workload that's waiting for a dead server is stopped at once" {
  set_commands(Script { steps: [:sleep(24h)] }, server_life: 1s)
  started = Clock.monotonic()
  expect watch.watch(plan).stop == Stop.server_died(:code(9))
  expect Clock.monotonic() - started < 2s
}

test "a server whose socket is ignored can still die" {
  set_commands()
  see_start(supervised([listener(2)]))
  see_count(supervised([listener(3)]))
  expect watch.watch(Plan { ..plan, ignored: ignoring(["/a"]) }).stop == Stop.server_died(none)
}
