// These tests use fake commands, a fake /proc and simulated time. test/ has real ones.
import exec { FakeExec, FakeStreams, Script, Scripts }
import file_details
import random
import system { FakeDisk }
import unix
import ./courses { course_of, noisy_counts }
import ./groups { Group, Kind, Role }
import ./holders { Descriptor }
import ./samples { Noise, files, ignoring, open_in, pipe_reader, process }
import ./verdict { Verdict }

const plan = Plan {
  server_command: "serve",
  steps: [Step { name: none, command: "work" }],
  start_timeout: 10s,
  rounds: 30,
  max_rounds: 120,
  warmup: 6,
  settle: 100ms,
  settle_timeout: 2s,
  workload_timeout: 1m,
}

// A server that holds the same three descriptors until it dies.
shared type FakeProc { dies_at: MonotonicTime? = none }

FakeProc is Observer {
  fn look(self, _server_pid: Int) -> Observer.look {
    if @dies_at is some(time) and Clock.monotonic() >= time { :gone } else { holding(3) }
  }
}

fn holding(count: Int) -> Observer.look {
  :seen([process(1, files("/a", count).map(open => Descriptor { ..open, role: :endpoint }))])
}

with Exec, Scripts = FakeExec.new(),
  Net = FakeStreams.new(),
  Observer = FakeProc {},
  Fs, Disk, FileInfo, FileControl = FakeDisk.new()

fn set_commands(workload: Script = Script { steps: [:sleep(1s)] }, server_life: Duration = 24h) {
  Exec.register("/bin/sh", Script { steps: [:sleep(server_life)], code: 9 }, ["serve"])
  Exec.register("/bin/sh", workload, ["work"])
  Observer.dies_at = Clock.monotonic() + server_life
}

fn totals_in(run: Run) -> List<Size> { run.history.totals_where(_ => true) }

test "the workload is run once for each round, and then the server is stopped" {
  set_commands()
  run = watch(plan)
  expect run.stop is none and run.history.rounds == 30 and run.unsettled_rounds == 0
  expect Exec.calls.map(words => copy words[2]) == ["serve"] + List<Text>.filled(30, "work")
  expect Exec.signals.has(:term)
}

test "a count waits until two looks agree, and gets past a failed look" {
  set_commands()
  for answer in [holding(9), holding(9), :unreadable("busy"), holding(7), holding(5), holding(5)] {
    Observer.look.answer_next(answer)
  }

  expect watch(plan).history.baseline[0].descriptors.size == 5
}

test "a round that never settles is counted anyway, and noted" {
  set_commands()
  for count in [3, 3, 3] + List.filled_by(21, i => 10 + i) {
    Observer.look.answer_next(holding(count))
  }

  run = watch(plan)
  expect run.stop is none and run.unsettled_rounds == 1
}

test "descriptors that only change their numbers have settled, unlike ones that change targets" {
  set_commands()
  is_renamed = each(false, true)
  set_counts(0, _ => 0)
  for number in 0..21 {
    open = Descriptor { ..files("/a", 21)[if is_renamed { number } else { 0 }], number }
    Observer.look.answer_next(:seen([Holder { ..process(1, []), descriptors: [open] }]))
  }

  expect watch(Plan { ..plan, rounds: 1 }).unsettled_rounds == if is_renamed { 1 } else { 0 }
}

// Has the next looks see a server that was sent so many requests, has read so many, and holds a
// file for so many.
fn set_pipe_looks(looks: Size, sent: Int, taken: Int, held: Int) {
  var reader = pipe_reader(1, written_at: sent, bytes_read: 3 * taken)
  reader.descriptors += files("/a", held)
  for _ in 0..looks { Observer.look.answer_next(:seen([reader])) }
}

test "a round is counted once its request has been read and handled, however late" {
  set_commands()
  set_pipe_looks(3, sent: 0, taken: 0, held: 0)
  set_pipe_looks(Size(each(0..=18)), sent: 1, taken: 0, held: 0)
  set_pipe_looks(1, sent: 1, taken: 1, held: 0)
  set_pipe_looks(2, sent: 1, taken: 1, held: 1)
  run = watch(Plan { ..plan, rounds: 1 })
  expect run.stop is none and run.unsettled_rounds == 0 and totals_in(run) == [1, 2]
}

test "a request that's still unread when time is up ends the run" {
  set_commands()
  set_pipe_looks(3, sent: 0, taken: 0, held: 0)
  set_pipe_looks(21, sent: 1, taken: 0, held: 0)
  run = watch(plan)
  expect run.stop == Stop.not_reading and run.history.rounds == 0
}

test "a server that's always reading still settles" {
  set_commands()
  for count in 0..5 { set_pipe_looks(1, sent: count, taken: count, held: 0) }
  run = watch(Plan { ..plan, rounds: 1 })
  expect run.stop is none and run.unsettled_rounds == 0 and totals_in(run) == [1, 1]
}

test "descriptors that stay unreadable end the run" {
  set_commands()
  for _ in 0..21 { Observer.look.answer_next(:unreadable("denied")) }
  expect watch(plan).stop == Stop.unreadable("denied")
}

test "the server's death is reported whenever it comes" {
  set_commands(server_life: 50ms + 137ms * each(0..30))
  expect watch(plan).stop == Stop.server_died(:code(9))
}

// A supervisor, which doesn't listen, and its children, which do.
fn supervising(children: [Int]) -> Observer.look {
  socket = files("/a", 1).map(open => Descriptor { ..open, role: :endpoint })
  :seen([process(1, [])] + children.map(pid => Holder { ..process(pid, socket), parent: 1 }))
}

test "the server has died in the round when one of its first listeners is replaced" {
  set_commands()
  (first_ends, second_ends) = (each(1..=4), each(1..=4))
  Observer.look.answer_next(supervising([2, 3]))
  for look in 0..2 * min(min(first_ends, second_ends) + 1, 4) {
    first = if look / 2 < first_ends { 2 } else { 4 }
    second = if look / 2 < second_ends { 3 } else { 5 }
    Observer.look.answer_next(supervising([first, second]))
  }

  run = watch(Plan { ..plan, rounds: 3 })
  expect run.history.rounds == min(first_ends, second_ends) - 1
  expect run.stop == if run.history.rounds < 3 { some(Stop.server_died(none)) } else { none }
}

type Position = Int where 0 <= it <= 5

// A process whose `parent` isn't before it has been detached.
data Member { parent: Position, is_shell: Bool, listens: Bool }

test "a process's end is the server's death just if it listened, and nothing above it did" (
  tree: [Member; 6],
  ended: Position,
) {
  set_commands()
  holders = List.filled_by(6, at => {
    Member { parent, is_shell, listens } = tree[at]
    role: Role = if listens { :endpoint } else { :other }
    open = open_in(Group { kind: :unix_socket }, 1).map(one => Descriptor { ..one, role })
    Holder { ..process(at + 1, open), parent: if parent < at { parent + 1 } else { 0 }, is_shell }
  })

  var is_server = tree[ended].listens, above = ended
  while tree[above].parent < above {
    above = tree[above].parent
    if tree[above].listens { is_server = false }
  }

  looks_until_ready = if tree.any(member => member.listens) { 1 } else { 200 }
  for _ in 0..looks_until_ready + 2 { Observer.look.answer_next(:seen(holders)) }
  left = holders.filter(holder => holder.id.pid != ended + 1)
  for _ in 0..2 { Observer.look.answer_next(:seen(left)) }
  expect watch(Plan { ..plan, rounds: 1 }).stop
    == if is_server { some(Stop.server_died(none)) } else { none }
}

// A shell holds the pipe, and so does a chain of `depth` processes below it, of which the last has
// read so much.
fn below_shell(depth: Int, are_shells: Bool, bytes_read: Int) -> Observer.look {
  :seen(List.filled_by(1 + depth, at => {
    reader = pipe_reader(at + 1, 0, if at > 0 and at == depth { bytes_read } else { 0 })
    Holder { ..reader, parent: at, is_shell: at == 0 or are_shells }
  }))
}

test "below a shell that holds the pipe, a program's end is a death just if it took the requests" {
  set_commands()
  (depth, are_shells, takes_requests) = (each(1..=3), each(false, true), each(false, true))
  (begins, lasts) = (each(0..=2), each(3..=5))
  Observer.look.answer_next(below_shell(0, are_shells, 0))
  for round in 0..=begins + lasts {
    // A helper reads too, as it starts.
    age = round - begins
    bytes_read = if takes_requests { 3 * age } else { 100 * min(age, 1) }
    seen = below_shell(if 0 <= age < lasts { depth } else { 0 }, are_shells, bytes_read)
    for _ in 0..2 { Observer.look.answer_next(seen) }
  }

  expect watch(Plan { ..plan, rounds: Size(begins + lasts) }).stop
    == if takes_requests { some(Stop.server_died(none)) } else { none }
}

test "a server that was ready, and is being restarted at the baseline, has died" {
  set_commands()
  for answer in [supervising([2]), supervising([]), supervising([])] {
    Observer.look.answer_next(answer)
  }

  expect watch(plan).stop == Stop.server_died(none)
}

test "a server that was ready, and is replaced while the baseline can't be read, has died" {
  set_commands()
  Observer.look.answer_next(supervising([2]))
  for _ in 0..21 { Observer.look.answer_next(:unreadable("denied")) }
  Observer.look.answer_next(supervising([3]))
  expect watch(plan).stop == Stop.server_died(none)
}

test "a listener that's replaced before the baseline hasn't died" {
  set_commands()
  Observer.look.answer_next(supervising([2]))
  for _ in 0..4 { Observer.look.answer_next(supervising([3])) }
  expect watch(Plan { ..plan, rounds: 1 }).stop is none
}

test "a workload that fails while the server is being restarted isn't blamed" {
  set_commands(Script { code: 1 })
  for _ in 0..3 { Observer.look.answer_next(supervising([2])) }
  Observer.look.answer_next(supervising([3]))
  expect watch(plan).stop == Stop.server_died(none)
}

test "a server that wasn't seen listening hasn't died for that" {
  set_commands()
  for _ in 0..202 { Observer.look.answer_next(supervising([])) }
  expect watch(plan).stop is none
}

test "a workload that's waiting for a dead server is stopped at once" {
  set_commands(Script { steps: [:sleep(24h)] }, server_life: 1s)
  started = Clock.monotonic()
  expect watch(plan).stop == Stop.server_died(:code(9))
  expect Clock.monotonic() - started < 2s
}

test "a workload that fails ends the run" {
  set_commands(Script { code: 4 })
  run = watch(plan)
  expect run.stop == Stop.workload_failed(:code(4)) and run.history.rounds == 0
}

test "a command that can't be started ends the run, and a server that did start is stopped" {
  set_commands()
  line = each("serve", "work")
  Exec.register("/bin/sh", Script { runnable: false }, [line])
  expect watch(plan).stop is some(:cannot_start(_))
  expect Exec.signals.has(:term) == (line == "work")
}

test "a workload that hangs is killed" {
  set_commands(Script { steps: [:sleep(24h)], ignores_signals: true })
  expect watch(plan).stop == Stop.workload_hung(1m)
  expect Exec.signals.has(:kill)
}

test "an interruption is reported whenever it comes, and stops the server" {
  set_commands()
  delay = 50ms + 137ms * each(0..30)
  run = tasks.cancel_when(() => watch(plan), () => { _ = tasks.sleep(delay) })
  expect run.stop == Stop.interrupted and Exec.signals.has(:term)
}

test "the first round waits for the server to open an endpoint" {
  set_commands(Script {})
  for _ in 0..100 { Observer.look.answer_next(holding(0)) }
  expect watch(plan).history.baseline[0].descriptors.size == 3
}

test "a socket that never listens only delays the first round" {
  set_commands()
  bound = files("/a", 2).map(open => Descriptor { ..open, role: :future_endpoint })
  for _ in 0..200 { Observer.look.answer_next(:seen([process(1, bound)])) }
  ready = each(none, some(Endpoint.before_start("requests")))
  file_details.make_pipe("requests", 0o600)
  run = watch(plan, ready)
  expect run.stop is none and run.history.baseline[0].descriptors.size == 3
}

test "the first round waits for the named pipe that the user gave" {
  set_commands()
  ready = Endpoint.before_start("requests")
  (run, _) = tasks.all(
    () => watch(plan, ready),
    () => {
      _ = tasks.sleep(9s)
      expect Exec.calls.size == 1
      file_details.make_pipe("requests", 0o600)
    },
  )
  expect run.stop is none
}

test "a plain file isn't an endpoint, and no round is run without one" {
  set_commands()
  Fs.files["requests"] = []
  expect watch(plan, Endpoint.before_start("requests")).stop is some(:never_ready(_))
  expect Exec.calls.size == 1
}

// The fake disk can't hold a socket, so every later look at the disk is answered with one.
fn socket_that_appears() -> Endpoint {
  ready = Endpoint.before_start("app.sock")
  Fs.files["app.sock"] = []
  file = file_details.metadata("app.sock", follow: true) else panic("it was just made")
  socket = unix.Metadata { ..file, kind: :socket }
  for _ in 0..500 { FileInfo.stat.answer_next(:ok(socket)) }
  ready
}

fn holding_one(kind: Kind, role: Role) -> Observer.look {
  open = open_in(Group { kind }, 1).map(one => Descriptor { ..one, role })
  :seen([process(1, []), Holder { ..process(2, open), parent: 1 }])
}

test "a socket's rounds only begin once a watched process listens on a socket" {
  set_commands()
  (kind, role) = (each(Kind.unix_socket, Kind.named_pipe, Kind.tcp_socket), each(Role.all))
  for _ in 0..each(0, 150) { Observer.look.answer_next(holding_one(:file, :other)) }
  for _ in 0..300 { Observer.look.answer_next(holding_one(kind, role)) }
  run = watch(plan, socket_that_appears())
  if kind is :unix_socket and role is :endpoint {
    expect run.stop is none
  } else {
    expect run.stop == Stop.never_ready("nothing that the server command started is listening")
    expect Exec.calls.size == 1
  }
}

test "a socket's run doesn't pass if the watched process stops listening for good" {
  set_commands()
  (listening, idle) = (each(1, 3, 40), each(70, 340))
  for _ in 0..listening {
    Observer.look.answer_next(holding_one(:unix_socket, :endpoint))
  }

  for _ in 0..idle { Observer.look.answer_next(holding_one(:unix_socket, :other)) }
  for _ in 0..10 {
    Observer.look.answer_next(holding_one(:unix_socket, :endpoint))
  }

  outcome = verdict.conclude(watch(plan, socket_that_appears()))
  expect outcome.verdict == if idle == 70 { Verdict.pass } else { Verdict.no_verdict }
}

test "a run ends when a process has fewer than a twentieth of its descriptors left" {
  set_commands()
  for count in [3, 3, 3, 973, 973, 974, 974] { Observer.look.answer_next(holding(count)) }
  run = watch(plan)
  expect run.stop == Stop.out_of_descriptors(1, 974, 1024) and run.history.rounds == 2
}

test "under a small limit, a run ends when a process has fewer than 8 descriptors left" {
  set_commands()
  open = each(56, 57, 64, 70)
  Observer.look.answer_next(holding(1))
  for _ in 0..4 {
    Observer.look.answer_next(:seen([process(1, files("/a", open), limit: 64)]))
  }

  expected = if open == 56 { none } else { some(Stop.out_of_descriptors(1, Size(open), 64)) }
  expect watch(Plan { ..plan, rounds: 1 }).stop == expected
}

// Has the next run see these counts: two looks for each round, after one that finds it ready.
fn set_counts(rounds: Size, count_at: fn(Int) -> Int) {
  Observer.look.answer_next(holding(1))
  for look in 0..2 * (rounds + 1) { Observer.look.answer_next(holding(1 + count_at(look / 2))) }
}

test "a pool that outlasts warm-up gets more rounds, and passes" {
  set_commands()
  set_counts(60, round => min(round, 22))
  run = watch(plan)
  expect (run.history.rounds, run.warmup) == (60, 12)
  expect verdict.conclude(run).verdict == :pass
}

test "an ignored pool that outlasts warm-up gets no more rounds, and passes" {
  set_commands()
  full_at = each(22, 30)
  set_counts(30, round => min(round, full_at))
  run = watch(Plan { ..plan, ignored: ignoring(["/a"]) })
  expect run.history.rounds == 30 and verdict.conclude(run).verdict == :pass
}

test "ignored descriptors can still run a process out" {
  set_commands()
  set_counts(2, round => [0, 972, 973][round])
  expect watch(Plan { ..plan, ignored: ignoring(["/a"]) }).stop
    == Stop.out_of_descriptors(1, 974, 1024)
}

test "a server whose socket is ignored can still die" {
  set_commands()
  for listener in [2, 2, 2, 3, 3] { Observer.look.answer_next(supervising([listener])) }
  expect watch(Plan { ..plan, ignored: ignoring(["/a"]) }).stop == Stop.server_died(none)
}

test "more rounds tell a pool that left an ignored folder from a leak that matches its pace" {
  set_commands()
  (most, expected) = each((30, Verdict.pass), (60, Verdict.leak))
  Observer.look.answer_next(holding(1))
  for round in 0..=60 {
    open = files("/cache", max(30 - round, 0)) + files("/new", min(round, most))
    for _ in 0..2 { Observer.look.answer_next(:seen([process(1, open)])) }
  }

  run = watch(Plan { ..plan, ignored: ignoring(["/cache"]) })
  expect run.history.rounds == 60 and verdict.conclude(run).verdict == expected
}

test "a slow leak gets more rounds until it shows, or they're used up" {
  set_commands()
  (max_rounds, rounds, expected) = each((120, 120, Verdict.leak), (119, 60, Verdict.no_verdict))
  set_counts(Size(rounds), round => round / 13)
  run = watch(Plan { ..plan, max_rounds })
  expect run.history.rounds == rounds and verdict.conclude(run).verdict == expected
}

const step_names: List<Text> = ["login", "upload", "logout"]

// Each step's command is its name, and takes a second.
fn set_steps(rounds: Size, server_life: Duration = 24h) -> Plan {
  set_commands(server_life: server_life)
  for name in step_names {
    Exec.register("/bin/sh", Script { steps: [:sleep(1s)] }, [name])
  }

  Plan { ..plan, rounds, steps: step_names.map(name => Step { name, command: name }) }
}

// Has the next run find a baseline of one descriptor, and then these counts, step by step.
fn set_step_counts(counts: [Int]) {
  set_counts(counts.size, at => if at == 0 { 0 } else { counts[at - 1] - 1 })
}

fn steps_run() -> List<Text> { Exec.calls[1..].map(words => copy words[2]) }

test "a round runs every step in order, and has the last one's count" {
  stepped = set_steps(rounds: 2)
  set_step_counts([7, 8, 2, 9, 10, 3])
  run = watch(stepped)
  expect run.stop is none and totals_in(run) == [1, 2, 3]
  expect steps_run() == step_names + step_names
}

test "each step has the whole of the time limit" {
  stepped = set_steps(rounds: 2)
  expect watch(Plan { ..stepped, workload_timeout: 1.5s }).stop is none
}

test "a step that fails or hangs ends the run there, and its round isn't counted" {
  stepped = set_steps(rounds: 2)
  at = each(0..3)
  (script, stop) = each(
    (Script { code: 4 }, Stop.workload_failed(:code(4))),
    (Script { steps: [:sleep(24h)] }, Stop.workload_hung(1m)),
  )
  Exec.register("/bin/sh", script, [step_names[at]])
  run = watch(stepped)
  expect run.stop == stop and run.step == step_names[at] and run.history.rounds == 0
  expect steps_run() == step_names[..at + 1]
}

test "the server's death and an interruption are put down to the step that they came in" {
  // The baseline takes 100ms, and each step 1.1s with its count.
  (done, is_death) = (each(0..6), each(true, false))
  delay = 100ms + 1.1s * done + each(500ms, 1050ms)
  stepped = set_steps(rounds: 2, server_life: if is_death { delay } else { 24h })
  run = tasks.cancel_when(
    () => watch(stepped),
    () => {
      _ = tasks.sleep(if is_death { 24h } else { delay })
    },
  )
  expect run.stop == if is_death { Stop.server_died(:code(9)) } else { Stop.interrupted }
  expect run.step == step_names[done % 3] and run.history.rounds == done / 3
}

test "a stop before the first round is in no step" {
  run = watch(set_steps(rounds: 2, server_life: 50ms))
  expect run.stop == Stop.server_died(:code(9)) and run.step is none
}

test "a listener that's replaced ends the run in that step" {
  stepped = set_steps(rounds: 2)
  for listener in [2, 2, 2, 2, 2, 3, 3] { Observer.look.answer_next(supervising([listener])) }
  run = watch(stepped)
  expect run.stop == Stop.server_died(none) and steps_run() == ["login", "upload"]
}

test "running out ends the run at any step, and only the last step's count makes a round" {
  stepped = set_steps(rounds: 2)
  done = each(0..6)
  set_step_counts(List.filled(done, 973) + [974])
  run = watch(stepped)
  expect run.stop == Stop.out_of_descriptors(1, 974, 1024) and run.step == step_names[done % 3]
  expect run.history.rounds == (done + 1) / 3 and steps_run().size == done + 1
  expect run.last_count()[0].descriptors.size == 974
}

test "reading one step's request doesn't stand for reading the next one's" {
  stepped = set_steps(rounds: 2)
  done = each(0..6)
  set_pipe_looks(1, sent: 0, taken: 0, held: 0)
  for count in 0..=done { set_pipe_looks(2, sent: count, taken: count, held: 0) }
  set_pipe_looks(21, sent: done + 1, taken: done, held: 0)
  run = watch(stepped)
  expect run.stop == Stop.not_reading and run.step == step_names[done % 3]
  expect run.history.rounds == done / 3
}

test "a round is unsettled once if any of its steps was" {
  stepped = set_steps(rounds: 2)
  restless = [each(false, true), each(false, true), each(false, true)]
  set_step_counts([])
  for is_restless in restless {
    counts = if is_restless { List.filled_by(21, i => 10 + i) } else { List.filled(2, 3) }
    for count in counts { Observer.look.answer_next(holding(count)) }
  }

  run = watch(stepped)
  expect run.stop is none and run.unsettled_rounds == if restless.has(true) { 1 } else { 0 }
}

test "an unfinished round isn't among the unsettled ones" {
  stepped = set_steps(rounds: 2)
  Exec.register("/bin/sh", Script { code: 1 }, ["logout"])
  set_step_counts([])
  for count in 10..31 { Observer.look.answer_next(holding(count)) }
  run = watch(stepped)
  expect run.step == "logout" and run.unsettled_rounds == 0
}

test "the ledger is that of the last whole round, whatever the next one closed or opened" {
  stepped = set_steps(rounds: 3)
  set_step_counts([2, 5, 3, 3, 4, 5, 1, 974])
  ledger = watch(stepped).history.ledger
  expect ledger.entries.map((_, entry) => "{entry.origin.round}.{entry.origin.step}")
    == ["0.0", "1.0", "1.1", "2.1", "2.2"]
  expect ledger.steps.map(step => "{step.name} {step.open.values()}")
    == ["login [3]", "upload [4]", "logout [5]"]
}

test "a plain workload keeps nothing in the ledger" {
  set_commands()
  ledger = watch(plan).history.ledger
  expect ledger.steps.is_empty() and ledger.entries.is_empty()
}

test "a worker that comes and goes within a round isn't in the history" {
  stepped = set_steps(rounds: 1)
  for look in 0..9 {
    Observer.look.answer_next(if 3 <= look < 7 { supervising([2, 3]) } else { supervising([2]) })
  }

  run = watch(stepped)
  expect run.stop is none and run.history.first_rounds.keys().map(id => id.pid) == [1, 2]
}

test "a noisy run takes the course that the model does" {
  set_time_limit(120s)
  set_commands()
  per_ten_rounds = each(0, 1)
  var rng = random.new(u64(each(1..=3)))
  counts = noisy_counts(each(Noise.all), edit rng, round => round * per_ten_rounds / 10)
  (expected, rounds) = course_of(counts)
  set_counts(Size(rounds), round => counts[round])
  run = watch(Plan { ..plan, rounds: 100, max_rounds: 800, warmup: 20 })
  expect (verdict.conclude(run).verdict, run.history.rounds) == (expected, rounds)
  expect run.warmup == rounds / 5 and run.stop is none
}

test "a leak doesn't pass while a pool in its folder is closing idle files faster" {
  set_commands()
  set_counts(120, round => max(36 - round, 0) + round / 2)
  expect verdict.conclude(watch(plan)).verdict == :leak
}
