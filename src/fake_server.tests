// For tests of whole runs, with fake commands, a fake /proc and simulated time. test/ has real
// ones.
//
// A test lines up what the next looks will see. A run takes one look to find a server ready, and
// then two that agree for the baseline, and for each round or step.
import exec { FakeExec, FakeStreams, Script, Scripts }
import ./groups { Group, Kind, Role }
import ./holders { Descriptor, Holder }
import ./observer { Observer }
import ./plans { Plan, Step }
import ./readiness
import ./samples { files, open_in, pipe_reader, process }
import ./verdict { Run }

pub const plan = Plan {
  server_command: "serve",
  steps: [Step { name: none, command: "work" }],
  start_timeout: 10s,
  rounds: 30,
  max_rounds: 120,
  warmup: 6,
  settle: 100ms,
  settle_timeout: 2s,
  workload_timeout: 1m,
}

pub const looks_per_count = 2

// A count looks at once, and again after each pause, until its time is up.
pub const looks_in_settle_timeout = 1 + plan.settle_timeout.ms() / plan.settle.ms()

pub const looks_in_start_timeout = plan.start_timeout.ms() / readiness.poll_interval.ms()

// Once the looks that were lined up have run out, it holds the same three descriptors until it
// dies.
pub shared type FakeProc { pub dies_at: MonotonicTime? = none }

pub FakeProc is Observer {
  fn look(self, _server_pid: Int) -> Observer.look {
    if @dies_at is some(time) and Clock.monotonic() >= time {
      :gone
    } else {
      :seen([listener(open: 3)])
    }
  }
}

with Exec, Scripts = FakeExec.new(), Net = FakeStreams.new(), Observer = FakeProc {}

pub fn set_commands(
  workload: Script = Script { steps: [:sleep(1s)] },
  server_life: Duration = 24h,
) {
  Exec.register("/bin/sh", Script { steps: [:sleep(server_life)], code: 9 }, ["serve"])
  Exec.register("/bin/sh", workload, ["work"])
  Observer.dies_at = Clock.monotonic() + server_life
}

// A process with so many descriptors in /a. They're endpoints, unless `role` says otherwise.
pub fn listener(pid: Int = 1, open: Int = 1, kind: Kind = :file, role: Role = :endpoint) -> Holder {
  process(pid, open_in(Group { kind, folder: "/a" }, open).map(one => Descriptor { ..one, role }))
}

// These processes below process 1, which doesn't listen.
pub fn supervised(children: [Holder]) -> List<Holder> {
  [process(1, [])] + children.map(child => Holder { ..child, parent: 1 })
}

// A server that was sent so many requests through its named pipe, has read so many, and holds a
// file for so many.
pub fn pipe_server(sent: Int, taken: Int, held: Int = 0) -> Holder {
  var reader = pipe_reader(1, written_at: sent, bytes_read: 3 * taken)
  reader.descriptors += files("/a", held)
  reader
}

pub fn see(holders: [Holder], looks: Int = 1) {
  for _ in 0..looks { Observer.look.answer_next(:seen(holders)) }
}

pub fn see_count(holders: [Holder]) { see(holders, looks_per_count) }

// The server is ready at the first look, and the same at the baseline.
pub fn see_start(holders: [Holder]) {
  see(holders)
  see_count(holders)
}

// The server is ready at once. From the baseline on, it has so many descriptors beside its first.
pub fn see_counts(rounds: Size, count_at: fn(Int) -> Int) {
  see([listener()])
  for round in 0..=rounds { see_count([listener(open: 1 + count_at(round))]) }
}

// No two looks agree, until the count's time is up.
pub fn see_restless_count() {
  for look in 0..looks_in_settle_timeout { see([listener(open: 10 + look)]) }
}

pub fn see_unreadable_count(reason: Str) {
  for _ in 0..looks_in_settle_timeout { Observer.look.answer_next(:unreadable(reason)) }
}

pub fn totals_in(run: Run) -> List<Size> { run.history.totals_where(_ => true) }
