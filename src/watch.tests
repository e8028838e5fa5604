// Whole runs: their rounds, their stops and their doublings.
import exec { FakeExec, FakeStreams, Script, Scripts }
import random
import ./courses { course_of, noisy_counts }
import ./fake_server {
  FakeProc, listener, plan, see, see_count, see_counts, see_start, set_commands,
}
import ./samples { Noise, files, ignoring, process }
import ./verdict { Verdict }

with Exec, Scripts = FakeExec.new(), Net = FakeStreams.new(), Observer = FakeProc {}

test "the workload is run once for each round, and then the server is stopped" {
  set_commands()
  run = watch(plan)
  expect run.stop is none and run.history.rounds == 30 and run.unsettled_rounds == 0
  expect Exec.calls.map(words => copy words[2]) == ["serve"] + List<Text>.filled(30, "work")
  expect Exec.signals.has(:term)
}

test "a workload that fails ends the run" {
  set_commands(Script { code: 4 })
  run = watch(plan)
  expect run.stop == Stop.workload_failed(:code(4)) and run.history.rounds == 0
}

test "a command that can't be started ends the run, and a server that did start is stopped" {
  set_commands()
  line = each("serve", "work")
  Exec.register("/bin/sh", Script { runnable: false }, [line])
  expect watch(plan).stop is some(:cannot_start(_))
  expect Exec.signals.has(:term) == (line == "work")
}

test "a workload that hangs is killed" {
  set_commands(Script { steps: [:sleep(24h)], ignores_signals: true })
  expect watch(plan).stop == Stop.workload_hung(1m)
  expect Exec.signals.has(:kill)
}

test "an interruption is reported whenever it comes, and stops the server" {
  set_commands()
  delay = 50ms + 137ms * each(0..30)
  run = tasks.cancel_when(() => watch(plan), () => { _ = tasks.sleep(delay) })
  expect run.stop == Stop.interrupted and Exec.signals.has(:term)
}

test "a run ends when a process has fewer than a twentieth of its descriptors left" {
  set_commands()
  see_start([listener(open: 3)])
  for open in [973, 974] { see_count([listener(open: open)]) }
  run = watch(plan)
  expect run.stop == Stop.out_of_descriptors(1, 974, 1024) and run.history.rounds == 2
}

test "under a small limit, a run ends when a process has fewer than 8 descriptors left" {
  set_commands()
  open = each(56, 57, 64, 70)
  see([listener()])
  for _ in 0..=1 { see_count([process(1, files("/a", open), limit: 64)]) }
  expected = if open == 56 { none } else { some(Stop.out_of_descriptors(1, Size(open), 64)) }
  expect watch(Plan { ..plan, rounds: 1 }).stop == expected
}

test "a pool that outlasts warm-up gets more rounds, and passes" {
  set_commands()
  see_counts(60, round => min(round, 22))
  run = watch(plan)
  expect (run.history.rounds, run.warmup) == (60, 12)
  expect verdict.conclude(run).verdict == :pass
}

test "an ignored pool that outlasts warm-up gets no more rounds, and passes" {
  set_commands()
  full_at = each(22, 30)
  see_counts(30, round => min(round, full_at))
  run = watch(Plan { ..plan, ignored: ignoring(["/a"]) })
  expect run.history.rounds == 30 and verdict.conclude(run).verdict == :pass
}

test "ignored descriptors can still run a process out" {
  set_commands()
  see_counts(2, round => [0, 972, 973][round])
  expect watch(Plan { ..plan, ignored: ignoring(["/a"]) }).stop
    == Stop.out_of_descriptors(1, 974, 1024)
}

test "more rounds tell a pool that left an ignored folder from a leak that matches its pace" {
  set_commands()
  (most, expected) = each((30, Verdict.pass), (60, Verdict.leak))
  see([listener()])
  for round in 0..=60 {
    open = files("/cache", max(30 - round, 0)) + files("/new", min(round, most))
    see_count([process(1, open)])
  }

  run = watch(Plan { ..plan, ignored: ignoring(["/cache"]) })
  expect run.history.rounds == 60 and verdict.conclude(run).verdict == expected
}

test "a slow leak gets more rounds until it shows, or they're used up" {
  set_commands()
  (max_rounds, rounds, expected) = each((120, 120, Verdict.leak), (119, 60, Verdict.no_verdict))
  see_counts(Size(rounds), round => round / 13)
  run = watch(Plan { ..plan, max_rounds })
  expect run.history.rounds == rounds and verdict.conclude(run).verdict == expected
}

test "a noisy run takes the course that the model does" {
  set_time_limit(120s)
  set_commands()
  per_ten_rounds = each(0, 1)
  var rng = random.new(u64(each(1..=3)))
  counts = noisy_counts(each(Noise.all), edit rng, round => round * per_ten_rounds / 10)
  (expected, rounds) = course_of(counts)
  see_counts(Size(rounds), round => counts[round])
  run = watch(Plan { ..plan, rounds: 100, max_rounds: 800, warmup: 20 })
  expect (verdict.conclude(run).verdict, run.history.rounds) == (expected, rounds)
  expect run.warmup == rounds / 5 and run.stop is none
}

test "a leak doesn't pass while a pool in its folder is closing idle files faster" {
  set_commands()
  see_counts(120, round => max(36 - round, 0) + round / 2)
  expect verdict.conclude(watch(plan)).verdict == :leak
}
