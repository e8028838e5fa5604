// Runs the rounds: starts the server, repeats the steps, and counts after each one settles.
import exec
import tasks
import ./commands
import ./endpoint { Door, Endpoint }
import ./history { History, Holder }
import ./ignore { Ignored }
import ./ledger { Ledger }
import ./listeners
import ./observer { Observer }
import ./requests
import ./verdict { Run, Stop }

// One command of a round. A plain workload is a round's only step, and has no name.
pub data Step { name: Text?, command: Text }

pub type Steps = List<Step> where it.size > 0

// A step has settled when two looks that are `settle` apart find the same descriptors, and
// neither finds its request unread.
pub data Plan {
  server: Text,
  steps: Steps,
  ignored: Ignored = ignore.no_folders,
  start_timeout: Duration,
  rounds: Size,
  max_rounds: Int,
  warmup: Size,
  settle: Duration,
  settle_timeout: Duration,
  workload_timeout: Duration,
}

// A client can notice that the server is dying a moment before /proc shows it.
const time_to_die = 200ms

const poll_interval = 50ms

type Reading { holders: List<Holder>, is_settled: Bool }

// What the steps so far will add to the run, if their round is finished.
type Round { ledger: Ledger, is_settled: Bool = true }

// `ready` is the socket or named pipe to wait for before the first round, if the user named one.
pub fn watch(plan: Plan, ready: Endpoint? = none) -> Run {
  claim after commands.start_server(_) returned started { commands.stop(started) called }

  // A run has a record of an early stop unless it had all its rounds, and any more that doubt asks
  // for.
  claim if result.stop is none { result.history.rounds >= plan.rounds }
  claim if result.stop is none {
    2 * result.history.rounds > plan.max_rounds or not result.is_undecided()
  }

  // It also has one unless each step of each round was run, was waited for and succeeded.
  claim if result.stop is none {
    commands.start_workload.calls.size == result.history.rounds * plan.steps.size
  }

  claim if result.stop is none { every_workload_succeeded() }

  // Once the server has been seen gone, that's the reason given, unless the user interrupts.
  claim if Observer.look returned :gone { result.stop is some(:server_died(_) | :interrupted) }

  // A run doesn't reach its end once everything that listened at the baseline has ended.
  claim if result.stop is none {
    listeners.one_remains(result.history.baseline, result.history.latest)
  }

  // Nor once any one of them has that had no listener above it.
  claim if result.stop is none {
    listeners.topmost_remain(result.history.baseline, result.history.latest)
  }

  // Nor once a process is short of descriptors, in any round or at any step.
  claim if result.stop is none { always_had_room(result.history) }
  claim if result.stop is none { every_step_had_room() }

  // Once a socket is found at the `ready` path, no work is sent until a watched process has been
  // seen listening on one.
  claim before commands.start_workload(_) {
    if last Endpoint.door returned :socket { has_seen_socket() }
  }

  // No round of the warm-up that was asked for is judged.
  claim result.warmup >= plan.warmup

  // Just the folders that were asked for are ignored.
  claim result.ignored == plan.ignored

  var run = Run { history: History.new([]), warmup: plan.warmup, ignored: plan.ignored }
  server = commands.start_server(plan.server) catch stop { return Run { ..run, stop } }
  pid = Exec.pid(server)
  {
    (door, holders) = wait_until_ready(pid, plan, ready)
    run.server.add_early_look(holders)
    run_rounds(edit run, server, pid, plan)

    // What listened at first may have left the work to a server that isn't watched.
    if door is some(:socket) and not is_listening(door, run.history.latest) {
      _ = wait_until_ready(pid, plan, ready)
    }
  } catch stop {
    run.stop = root_cause(stop, server, pid, run)
  }

  commands.stop(server)
  run
}

spec fn every_workload_succeeded() -> Bool {
  commands.wait.calls.size == commands.start_workload.calls.size
    and every commands.wait(_) returned exit { exit is some(:code(0)) }
}

spec fn keeps_the_listeners(run: Run) -> Bool {
  listeners.has_the_listeners(run.server.processes, run.history.baseline)
    and listeners.one_remains(run.history.baseline, run.history.latest)
    and listeners.topmost_remain(run.history.baseline, run.history.latest)
}

spec fn has_seen_socket() -> Bool {
  any Observer.look(_) returned answer {
    answer is :seen(holders) and any holder in holders { listeners.listens_on_socket(holder) }
  }
}

spec fn always_had_room(history: History) -> Bool {
  every round in 1..history.seen.size { all_have_room(history.seen[round]) }
}

spec fn every_step_had_room() -> Bool {
  every run_step(_, _, _, _, _, _) returned holders { all_have_room(holders) }
}

spec fn all_have_room(holders: [Holder]) -> Bool {
  every holder in holders {
    holder.limit == 0 or holder.descriptors.size + max(8, holder.limit / 20) <= holder.limit
  }
}

// Returns what it last found at the `ready` path, if there is one, and its last look.
fn wait_until_ready(pid: Int, plan: Plan, ready: Endpoint?) -> (Door?, List<Holder>) {
  claim if Observer.look returned :gone { fails Stop.server_died(_) }
  claim fails or not (last Endpoint.door returned :socket) or has_seen_socket()

  deadline = Clock.monotonic() + plan.start_timeout
  var holders = List<Holder>()
  while Clock.monotonic() < deadline {
    invariant if holders.any(holder => holder.listens_on_socket()) { has_seen_socket() }

    // A socket's file appears before it listens, so the look has to come second.
    door = ready.map(named => named.door())
    holders = look(pid, plan)
    if is_listening(door, holders) and not holders.any(holder => holder.has(:future_endpoint)) {
      return (door, holders)
    }

    pause(poll_interval)
  }

  door = ready.map(named => named.door())
  if ready is some(named) and door is some(:missing) {
    fail Stop.never_ready(
      "no new socket or named pipe at {named.path.display()} after {plan.start_timeout}"
    )
  }

  if door is some(:socket) and not is_listening(door, holders) {
    fail Stop.never_ready("nothing that the server command started is listening")
  }

  // A server that's waiting to open its named pipe has no descriptor for it yet.
  Log.line("fdwatch: the server doesn't seem to be listening yet. Going on anyway (see --ready)")
  (door, holders)
}

// Any socket will do for the one that the user named, which may have been renamed or be a link.
fn is_listening(door: Door?, holders: [Holder]) -> Bool {
  match door {
    some(:socket) => holders.any(holder => holder.listens_on_socket())
    some(:pipe) => true
    some(:missing) => false
    none => holders.any(holder => holder.has(:endpoint))
  }
}

fn run_rounds(edit run: Run, server: exec.Child, pid: Int, plan: Plan) {
  proved require run.mid_round is none
  claim if Observer.look returned :gone { fails Stop.server_died(_) }
  claim run.warmup >= old run.warmup
  claim if succeeds { run.history.rounds >= plan.rounds }
  claim if succeeds {
    2 * run.history.rounds > plan.max_rounds or not run.is_undecided()
  }

  claim if succeeds {
    commands.start_workload.calls.size == run.history.rounds * plan.steps.size
  }

  claim if succeeds { every_workload_succeeded() }
  claim if succeeds { always_had_room(run.history) }
  claim if succeeds { every_step_had_room() }
  claim if succeeds { keeps_the_listeners(run) }

  baseline = read_when_settled(pid, plan, _ => false).holders
  has_named_steps = plan.steps.any(step => step.name is not none)
  run.history = History.new(baseline, Ledger.new(if has_named_steps { baseline } else { [] }))
  run.server.add_early_look(baseline)

  for _ in 0..plan.rounds {
    invariant keeps_the_listeners(run)

    run_round(edit run, server, pid, plan)
  }

  // Twice the warm-up leaves a slow pool behind, and twice the rounds bring out a slow leak.
  while run.history.rounds <= plan.max_rounds / 2 and run.is_undecided() {
    so_far = run.history.rounds
    Log.line("fdwatch: unclear after {so_far} rounds, so going on to {2 * so_far}")
    run.warmup *= 2
    for _ in 0..so_far { run_round(edit run, server, pid, plan) }
  }
}

fn run_round(edit run: Run, server: exec.Child, pid: Int, plan: Plan) {
  proved require run.mid_round is none
  claim if succeeds { run.mid_round is none }
  claim if Observer.look returned :gone { fails Stop.server_died(_) }
  claim run.warmup == old run.warmup
  claim if succeeds and keeps_the_listeners(old run) { keeps_the_listeners(run) }

  claim if succeeds { run.history.rounds == old run.history.rounds + 1 }
  claim if succeeds {
    commands.start_workload.calls.size == plan.steps.size and every_workload_succeeded()
  }

  claim if succeeds and always_had_room(old run.history) { always_had_room(run.history) }
  claim if succeeds { every_step_had_room() }

  // The steps are run in the order given, and a round is counted only once all have succeeded.
  claim before commands.start_workload(line) {
    plan.steps.get(commands.start_workload.calls.size) is some(step) and line == step.command
  }

  claim if not identical(run.history, old run.history)
      or run.unsettled_rounds != old run.unsettled_rounds {
    commands.start_workload.calls.size == plan.steps.size and every_workload_succeeded()
  }

  // What goes into the history is what was last seen, after the work.
  claim before Observer.look(_) { run_workload returned _ }
  claim before History.add_round(_, holders, _) {
    last Observer.look returned answer and answer is :seen(seen) and seen == holders
  }

  // Each step's request is judged from the count just before it.
  claim before run_step(so_far, _, _, _, _, _) {
    if run_step called {
      last run_step returned holders and so_far.last_count() == holders
    } else {
      so_far.last_count() == old run.history.latest
    }
  }

  var round = Round { ledger: run.history.ledger.for_next_round() }
  last = plan.steps.size - 1
  for step in plan.steps[..last] {
    holders = run_step(edit run, edit round, step, server, pid, plan)
    run.mid_round = holders
    check_room(holders)
  }

  holders = run_step(edit run, edit round, plan.steps[last], server, pid, plan)
  run.server.add_round(run.history.latest, holders)
  run.history.add_round(holders, round.ledger)
  run.mid_round = none
  if not round.is_settled { run.unsettled_rounds += 1 }
  check_room(holders)
}

// Returns the step's count.
fn run_step(
  edit run: Run,
  edit round: Round,
  step: Step,
  server: exec.Child,
  pid: Int,
  plan: Plan,
) -> List<Holder> {
  claim if Observer.look returned :gone { fails Stop.server_died(_) }

  // The count is what was last seen, after the work.
  claim before Observer.look(_) { run_workload returned _ }
  claim if succeeds {
    last Observer.look returned answer and answer is :seen(seen) and seen == result
  }

  // A step isn't counted while its request seems unread.
  claim if succeeds { not requests.is_one_unread((old run).last_count(), result) }

  // Nor once the server has died.
  claim if succeeds {
    every id in run.server.processes { listeners.is_in(result, id) }
  }

  run.step = step.name
  run_workload(step.command, server, plan)
  reading = read_when_settled(pid, plan, now => requests.is_one_unread(run.last_count(), now))
  if run.server.has_died(reading.holders) { fail Stop.server_died(none) }

  if not reading.is_settled { round.is_settled = false }
  if step.name is some(name) { round.ledger.add_step(name, reading.holders) }
  reading.holders
}

// Near its limit a leak would level off, and look like a pool that has filled.
fn check_room(holders: [Holder]) {
  if holders.first_where(holder => holder.is_nearly_full()) is some(full) {
    fail Stop.out_of_descriptors(full.id.pid, full.descriptors.size, full.limit)
  }
}

fn run_workload(command: Str, server: exec.Child, plan: Plan) {
  claim after commands.start_workload(_) returned started { commands.stop(started) called }

  workload = commands.start_workload(command)

  // A client of a named pipe would wait forever for a server that has died.
  exit = tasks.limit_waits(plan.workload_timeout, () => {
    tasks.cancel_when(
      () => commands.wait(workload),
      () => { _ = Exec.wait_without_reaping(server) },
    )
  })

  commands.stop(workload)
  match exit {
    some(:code(0)) => {}
    some(failure) => fail Stop.workload_failed(failure)
    none => fail Stop.workload_hung(plan.workload_timeout)
  }
}

// If the descriptors are still changing when time is up, the last look is used.
fn read_when_settled(pid: Int, plan: Plan, has_unread_request: fn([Holder]) -> Bool) -> Reading {
  claim if Observer.look returned :gone { fails Stop.server_died(_) }

  deadline = Clock.monotonic() + plan.settle_timeout
  var previous = look(pid, plan)
  loop {
    pause(plan.settle)
    holders = look(pid, plan)
    is_late = Clock.monotonic() >= deadline
    if has_unread_request(holders) {
      if is_late { fail Stop.not_reading }
    } else {
      is_settled = hold_the_same(holders, previous) and not has_unread_request(previous)
      if is_settled or is_late { return Reading { holders, is_settled } }
    }

    previous = holders
  }
}

fn hold_the_same(one: [Holder], other: [Holder]) -> Bool {
  one.size == other.size and every i in 0..one.size { one[i].holds_same_as(other[i]) }
}

// Tries again for as long as a step may take to settle, since a failure may be a passing one.
fn look(pid: Int, plan: Plan) -> List<Holder> {
  claim if Observer.look returned :gone { fails Stop.server_died(_) }

  deadline = Clock.monotonic() + plan.settle_timeout
  loop {
    reason = match Observer.look(pid) {
      :seen(holders) => return holders
      :gone => fail Stop.server_died(none)
      :unreadable(why) => why
      :timed_out | :canceled | :malformed | :cut_short(_) => "/proc didn't answer in time"
    }

    if Clock.monotonic() >= deadline { fail Stop.unreadable(reason) }
    pause(plan.settle)
  }
}

fn pause(time: Duration) {
  if tasks.sleep(time) is not :woke { fail Stop.interrupted }
}

// An interruption or the server's death makes other things fail, and is the one to report.
fn root_cause(stop: Stop, server: exec.Child, pid: Int, run: Run) -> Stop {
  if tasks.sleep(time_to_die) is not :woke { return :interrupted }
  match Observer.look(pid) {
    // Its exit status comes once its workers have been stopped.
    :gone => :server_died(tasks.limit_waits(2 * commands.grace, () => commands.wait(server)))
    :seen(holders) if run.server.has_died(holders) => :server_died(none)
    else => stop
  }
}
