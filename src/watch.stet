// Runs the rounds: starts the server, repeats the steps, and counts after each one settles.
import exec
import tasks
import ./commands { Shell }
import ./deaths
import ./endpoint { Endpoint, door_at }
import ./history { History }
import ./holders { Holder }
import ./ledger { Ledger }
import ./listeners
import ./observer { Observer }
import ./plans { Plan, Step }
import ./readiness
import ./requests
import ./settling { read_when_settled }
import ./verdict { Run, Stop }

// What the steps so far will add to the run, if their round is finished.
type Round { ledger: Ledger, is_settled: Bool = true }

// `ready` is the socket or named pipe to wait for before the first round, if the user named one.
pub fn watch(plan: Plan, ready: Endpoint? = none) -> Run {
  claim after commands.start_server(_) returned started { commands.stop(started.child) called }

  // A run has a record of an early stop unless it had all its rounds, and any more that doubt asks
  // for.
  claim if result.stop is none { result.history.rounds >= plan.rounds }
  claim if result.stop is none {
    2 * result.history.rounds > plan.max_rounds or not result.is_undecided()
  }

  // It also has one unless each step of each round was run, was waited for and succeeded.
  claim if result.stop is none {
    commands.start_workload.calls.size == result.history.rounds * plan.steps.size
  }

  claim if result.stop is none { every_workload_succeeded() }

  // Once the server has been seen gone, that's the reason given, unless the user interrupts.
  claim if Observer.look returned :gone { result.stop is some(:server_died(_) | :interrupted) }

  // A run doesn't reach its end once everything that listened at the baseline has ended.
  claim if result.stop is none {
    listeners.one_remains(result.history.baseline, result.history.latest)
  }

  // Nor once any one of them has that had no listener above it.
  claim if result.stop is none {
    listeners.topmost_remain(result.history.baseline, result.history.latest)
  }

  // Nor once a process is short of descriptors, in any round or at any step.
  claim if result.stop is none { always_had_room(result.history) }
  claim if result.stop is none { every_step_had_room() }

  // Once a socket is found at the `ready` path, no work is sent until a watched process has been
  // seen listening on one.
  claim before commands.start_workload(_) {
    if last door_at returned :socket { readiness.has_seen_socket() }
  }

  // No round of the warm-up that was asked for is judged.
  claim result.warmup >= plan.warmup

  // Just the folders that were asked for are ignored.
  claim result.ignored == plan.ignored

  var run = Run { history: History.new([]), warmup: plan.warmup, ignored: plan.ignored }
  shell = commands.start_server(plan.server_command) catch stop { return Run { ..run, stop } }
  {
    start = readiness.wait_for_start(shell, plan, ready)
    take_baseline(edit run, start.holders, shell, plan)
    run_rounds(edit run, shell, plan)
    readiness.check_at_end(start.door, run.history.latest, shell, plan, ready)
  } catch stop {
    run.stop = deaths.root_cause(stop, shell, run.server)
  }

  commands.stop(shell.child)
  run
}

spec fn every_workload_succeeded() -> Bool {
  commands.wait.calls.size == commands.start_workload.calls.size
    and every commands.wait(_) returned exit { exit is some(:code(0)) }
}

spec fn keeps_the_listeners(run: Run) -> Bool {
  listeners.has_the_listeners(run.server.processes, run.history.baseline)
    and listeners.one_remains(run.history.baseline, run.history.latest)
    and listeners.topmost_remain(run.history.baseline, run.history.latest)
}

spec fn always_had_room(history: History) -> Bool {
  every round in 1..history.seen.size { all_have_room(history.seen[round]) }
}

spec fn every_step_had_room() -> Bool {
  every run_step(_, _, _, _, _) returned holders { all_have_room(holders) }
}

spec fn all_have_room(holders: [Holder]) -> Bool {
  every holder in holders {
    holder.limit == 0 or holder.descriptors.size + max(8, holder.limit / 20) <= holder.limit
  }
}

// Counts before any work, and finds which processes are the server.
fn take_baseline(edit run: Run, when_ready: [Holder], shell: Shell, plan: Plan) {
  claim if Observer.look returned :gone { fails Stop.server_died(_) }
  claim if succeeds { run.history.rounds == 0 and keeps_the_listeners(run) }

  // The earlier look goes in first, so that a death is still noticed if the count fails.
  run.server.add_early_look(when_ready)
  baseline = read_when_settled(shell, plan, _ => false).holders
  run.server.add_early_look(baseline)

  has_named_steps = plan.steps.any(step => step.name is not none)
  run.history = History.new(baseline, Ledger.new(if has_named_steps { baseline } else { [] }))
}

fn run_rounds(edit run: Run, shell: Shell, plan: Plan) {
  proved require run.mid_round is none, run.history.rounds == 0, keeps_the_listeners(run)
  claim if Observer.look returned :gone { fails Stop.server_died(_) }
  claim run.warmup >= old run.warmup
  claim if succeeds { run.history.rounds >= plan.rounds }
  claim if succeeds {
    2 * run.history.rounds > plan.max_rounds or not run.is_undecided()
  }

  claim if succeeds {
    commands.start_workload.calls.size == run.history.rounds * plan.steps.size
  }

  claim if succeeds { every_workload_succeeded() }
  claim if succeeds { always_had_room(run.history) }
  claim if succeeds { every_step_had_room() }
  claim if succeeds { keeps_the_listeners(run) }

  for _ in 0..plan.rounds { run_round(edit run, shell, plan) }

  // Twice the warm-up leaves a slow pool behind, and twice the rounds bring out a slow leak.
  while run.history.rounds <= plan.max_rounds / 2 and run.is_undecided() {
    so_far = run.history.rounds
    Log.line("fdwatch: unclear after {so_far} rounds, so going on to {2 * so_far}")
    run.warmup *= 2
    for _ in 0..so_far { run_round(edit run, shell, plan) }
  }
}

fn run_round(edit run: Run, shell: Shell, plan: Plan) {
  proved require run.mid_round is none
  claim if succeeds { run.mid_round is none }
  claim if Observer.look returned :gone { fails Stop.server_died(_) }
  claim run.warmup == old run.warmup
  claim if succeeds and keeps_the_listeners(old run) { keeps_the_listeners(run) }

  claim if succeeds { run.history.rounds == old run.history.rounds + 1 }
  claim if succeeds {
    commands.start_workload.calls.size == plan.steps.size and every_workload_succeeded()
  }

  claim if succeeds and always_had_room(old run.history) { always_had_room(run.history) }
  claim if succeeds { every_step_had_room() }

  // The steps are run in the order given, and a round is counted only once all have succeeded.
  claim before commands.start_workload(line) {
    plan.steps.get(commands.start_workload.calls.size) is some(step) and line == step.command
  }

  claim if not identical(run.history, old run.history)
      or run.unsettled_rounds != old run.unsettled_rounds {
    commands.start_workload.calls.size == plan.steps.size and every_workload_succeeded()
  }

  // What goes into the history is what was last seen, after the work.
  claim before Observer.look(_) { run_workload returned _ }
  claim before History.add_round(_, holders, _) {
    last Observer.look returned answer and answer is :seen(seen) and seen == holders
  }

  // Each step's request is judged from the count just before it.
  claim before run_step(so_far, _, _, _, _) {
    if run_step called {
      last run_step returned holders and so_far.last_count() == holders
    } else {
      so_far.last_count() == old run.history.latest
    }
  }

  var round = Round { ledger: run.history.ledger.for_next_round() }
  last = plan.steps.size - 1
  for step in plan.steps[..last] {
    holders = run_step(edit run, edit round, step, shell, plan)
    run.mid_round = holders
    check_room(holders)
  }

  holders = run_step(edit run, edit round, plan.steps[last], shell, plan)
  run.server.add_round(run.history.latest, holders)
  run.history.add_round(holders, round.ledger)
  run.mid_round = none
  if not round.is_settled { run.unsettled_rounds += 1 }
  check_room(holders)
}

// Returns the step's count.
fn run_step(
  edit run: Run,
  edit round: Round,
  step: Step,
  shell: Shell,
  plan: Plan,
) -> List<Holder> {
  claim if Observer.look returned :gone { fails Stop.server_died(_) }

  // The count is what was last seen, after the work.
  claim before Observer.look(_) { run_workload returned _ }
  claim if succeeds {
    last Observer.look returned answer and answer is :seen(seen) and seen == result
  }

  // A step isn't counted while its request seems unread.
  claim if succeeds { not requests.is_one_unread((old run).last_count(), result) }

  // Nor once the server has died.
  claim if succeeds {
    every id in run.server.processes { listeners.is_in(result, id) }
  }

  run.step = step.name
  run_workload(step.command, shell, plan)
  reading = read_when_settled(shell, plan, now => requests.is_one_unread(run.last_count(), now))
  if run.server.has_died(reading.holders) { fail Stop.server_died(none) }

  if not reading.is_settled { round.is_settled = false }
  if step.name is some(name) { round.ledger.add_step(name, reading.holders) }
  reading.holders
}

// Near its limit a leak would level off, and look like a pool that has filled.
fn check_room(holders: [Holder]) {
  if holders.first_where(holder => holder.is_nearly_full()) is some(full) {
    fail Stop.out_of_descriptors(full.id.pid, full.descriptors.size, full.limit)
  }
}

fn run_workload(command: Str, shell: Shell, plan: Plan) {
  claim after commands.start_workload(_) returned started { commands.stop(started) called }

  workload = commands.start_workload(command)

  // A client of a named pipe would wait forever for a server that has died.
  exit = tasks.limit_waits(plan.workload_timeout, () => {
    tasks.cancel_when(
      () => commands.wait(workload),
      () => { _ = Exec.wait_without_reaping(shell.child) },
    )
  })

  commands.stop(workload)
  match exit {
    some(:code(0)) => {}
    some(failure) => fail Stop.workload_failed(failure)
    none => fail Stop.workload_hung(plan.workload_timeout)
  }
}
