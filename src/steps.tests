// Whole runs with several steps in each round.
import exec { FakeExec, FakeStreams, Script, Scripts }
import tasks
import ./fake_server {
  FakeProc, listener, looks_in_settle_timeout, pipe_server, plan, see, see_count, see_counts,
  see_restless_count, see_start, set_commands, supervised, totals_in,
}
import ./observer { Observer }
import ./plans { Plan, Step }
import ./verdict { Stop }
import ./watch

with Exec, Scripts = FakeExec.new(), Net = FakeStreams.new(), Observer = FakeProc {}

const step_names: List<Text> = ["login", "upload", "logout"]

// Each step's command is its name, and takes a second.
fn set_steps(rounds: Size, server_life: Duration = 24h) -> Plan {
  set_commands(server_life: server_life)
  for name in step_names {
    Exec.register("/bin/sh", Script { steps: [:sleep(1s)] }, [name])
  }

  Plan { ..plan, rounds, steps: step_names.map(name => Step { name, command: name }) }
}

// Has the next run find a baseline of one descriptor, and then these counts, step by step.
fn see_step_counts(counts: [Int]) {
  see_counts(counts.size, at => if at == 0 { 0 } else { counts[at - 1] - 1 })
}

fn steps_run() -> List<Text> { Exec.calls[1..].map(words => copy words[2]) }

test "a round runs every step in order, and has the last one's count" {
  stepped = set_steps(rounds: 2)
  see_step_counts([7, 8, 2, 9, 10, 3])
  run = watch.watch(stepped)
  expect run.stop is none and totals_in(run) == [1, 2, 3]
  expect steps_run() == step_names + step_names
}

test "each step has the whole of the time limit" {
  stepped = set_steps(rounds: 2)
  expect watch.watch(Plan { ..stepped, workload_timeout: 1.5s }).stop is none
}

test "a step that fails or hangs ends the run there, and its round isn't counted" {
  stepped = set_steps(rounds: 2)
  at = each(0..3)
  (script, stop) = each(
    (Script { code: 4 }, Stop.workload_failed(:code(4))),
    (Script { steps: [:sleep(24h)] }, Stop.workload_hung(1m)),
  )
  Exec.register("/bin/sh", script, [step_names[at]])
  run = watch.watch(stepped)
  expect run.stop == stop and run.step == step_names[at] and run.history.rounds == 0
  expect steps_run() == step_names[..at + 1]
}

test "the server's death and an interruption are put down to the step that they came in" {
  // The baseline takes 100ms, and each step 1.1s with its count.
  (done, is_death) = (each(0..6), each(true, false))
  delay = 100ms + 1.1s * done + each(500ms, 1050ms)
  stepped = set_steps(rounds: 2, server_life: if is_death { delay } else { 24h })
  run = tasks.cancel_when(
    () => watch.watch(stepped),
    () => {
      _ = tasks.sleep(if is_death { 24h } else { delay })
    },
  )
  expect run.stop == if is_death { Stop.server_died(:code(9)) } else { Stop.interrupted }
  expect run.step == step_names[done % 3] and run.history.rounds == done / 3
}

test "a stop before the first round is in no step" {
  run = watch.watch(set_steps(rounds: 2, server_life: 50ms))
  expect run.stop == Stop.server_died(:code(9)) and run.step is none
}

test "a listener that's replaced ends the run in that step" {
  stepped = set_steps(rounds: 2)
  see_start(supervised([listener(2)]))
  for pid in [2, 3] { see_count(supervised([listener(pid)])) }
  run = watch.watch(stepped)
  expect run.stop == Stop.server_died(none) and steps_run() == ["login", "upload"]
}

test "running out ends the run at any step, and only the last step's count makes a round" {
  stepped = set_steps(rounds: 2)
  done = each(0..6)
  see_step_counts(List.filled(done, 973) + [974])
  run = watch.watch(stepped)
  expect run.stop == Stop.out_of_descriptors(1, 974, 1024) and run.step == step_names[done % 3]
  expect run.history.rounds == (done + 1) / 3 and steps_run().size == done + 1
  expect run.last_count()[0].descriptors.size == 974
}

test "reading one step's request doesn't stand for reading the next one's" {
  stepped = set_steps(rounds: 2)
  done = each(0..6)
  see_start([pipe_server(sent: 0, taken: 0)])
  for count in 1..=done { see_count([pipe_server(sent: count, taken: count)]) }
  see([pipe_server(sent: done + 1, taken: done)], looks_in_settle_timeout)
  run = watch.watch(stepped)
  expect run.stop == Stop.not_reading and run.step == step_names[done % 3]
  expect run.history.rounds == done / 3
}

test "a round is unsettled once if any of its steps was" {
  stepped = set_steps(rounds: 2)
  restless = [each(false, true), each(false, true), each(false, true)]
  see_step_counts([])
  for is_restless in restless {
    if is_restless { see_restless_count() } else { see_count([listener(open: 3)]) }
  }

  run = watch.watch(stepped)
  expect run.stop is none and run.unsettled_rounds == if restless.has(true) { 1 } else { 0 }
}

test "an unfinished round isn't among the unsettled ones" {
  stepped = set_steps(rounds: 2)
  Exec.register("/bin/sh", Script { code: 1 }, ["logout"])
  see_step_counts([])
  see_restless_count()
  run = watch.watch(stepped)
  expect run.step == "logout" and run.unsettled_rounds == 0
}

test "the ledger is that of the last whole round, whatever the next one closed or opened" {
  stepped = set_steps(rounds: 3)
  see_step_counts([2, 5, 3, 3, 4, 5, 1, 974])
  ledger = watch.watch(stepped).history.ledger
  expect ledger.entries.map((_, entry) => "{entry.origin.round}.{entry.origin.step}")
    == ["0.0", "1.0", "1.1", "2.1", "2.2"]
  expect ledger.steps.map(step => "{step.name} {step.open.values()}")
    == ["login [3]", "upload [4]", "logout [5]"]
}

test "a plain workload keeps nothing in the ledger" {
  set_commands()
  ledger = watch.watch(plan).history.ledger
  expect ledger.steps.is_empty() and ledger.entries.is_empty()
}

test "a worker that comes and goes within a round isn't in the history" {
  stepped = set_steps(rounds: 1)
  (alone, with_worker) = (supervised([listener(2)]), supervised([listener(2), listener(3)]))
  see_start(alone)
  for holders in [with_worker, with_worker, alone] { see_count(holders) }
  run = watch.watch(stepped)
  expect run.stop is none and run.history.first_rounds.keys().map(id => id.pid) == [1, 2]
}
