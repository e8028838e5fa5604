import ./groups { Group }
import ./history { History }
import ./holders { Holder }
import ./samples { files, history_of, history_of_steps, ignoring, open_in, process }

fn report_of(history: History, stop: Stop? = none) -> Text {
  render(verdict.conclude(Run { history, warmup: 20, stop }))
}

test "the spec's example" {
  cache = Group { kind: :deleted_file, folder: "/var/cache" }
  history = history_of(100, round => {
    [process(7, files("/db", min(2 * round, 24)) + open_in(cache, 2 * round))]
  })

  expect report_of(history) == """
    Trend    Start  Warm  End  Over time             Descriptors
    leaking      0    40  200  ▁▁▁▂▂▂▃▃▃▄▄▅▅▅▆▆▆▇▇█  deleted files in /var/cache
    steady       0    24   24  ▁▃▆█████████████████  files in /db

    Leak: deleted files in /var/cache grow by 2 a round.
      Process 7 (server) has 224 open, and will hit its limit of 1,024 in about 400 rounds.
      One of them is /var/cache/199

    Counted 100 rounds, with 20 of them as warm-up.
    FAIL: the server leaks descriptors.

    """
}

test "a leak that began partway through the judged rounds is reported at its own rate" {
  history =
    history_of(200, round => [process(7, files("/db", 4) + files("/a", max(round - 70, 0)))])
  report = render(verdict.conclude(Run { history, warmup: 40 }))
  expect report.contains("Leak: files in /a grow by 1 a round.")
  expect report.contains("has 134 open, and will hit its limit of 1,024 in about 890 rounds.")
}

test "a server that died early" {
  history = history_of(2, round => [process(7, files("/db", round))])
  expect report_of(history, :server_died(:signal(11))) == """
    Trend     Start  Warm  End  Over time  Descriptors
    unjudged      0     -    2  ▁▂▃        files in /db

    Counted 2 rounds, with 2 of them as warm-up.
    Stopped early: the server died (killed by SIGSEGV).
    Too few rounds to judge: it takes 24 after a warm-up of 20.
    NO VERDICT: this is not a pass.

    """
}

test "doubts, and workers that were replaced, are pointed out" {
  report = report_of(history_of(100, round => [process(round / 40, files("/db", round / 90))]))
  expect report.contains("Unclear: files in /db may still be growing,")
  expect report.contains("2 processes of the server's ended along the way")
}

test "a file's name can't add a line to the report" {
  report = report_of(history_of(50, round => [process(7, files("/a\nPASS", round))]))
  expect not report.lines().any(line => line.starts_with("PASS"))
}

test "every early stop is reported, with no pass" (stop: Stop) {
  report = report_of(history_of(44, _ => [process(7, files("/db", 1))]), stop)
  expect report.contains("\nStopped early: ")
  expect report.ends_with("\nNO VERDICT: this is not a pass.\n")
}

test "the report says which early stop it was" {
  (stop, words) = each(
    (Stop.interrupted, "the run was interrupted"),
    (Stop.cannot_start("why"), "the shell couldn't be started (why)"),
    (Stop.never_ready("why"), "the server didn't become ready (why)"),
    (Stop.server_died(none), "the server died"),
    (Stop.server_died(:code(0)), "the server died (exit code 0)"),
    (Stop.server_died(:code(3)), "the server died (exit code 3)"),
    (Stop.server_died(:signal(99)), "the server died (killed by signal 99)"),
    (Stop.not_reading, "the server isn't reading its requests"),
    (
      Stop.out_of_descriptors(7, 1000, 1024),
      "process 7 is running out of descriptors (1,000 open, of 1,024)",
    ),
    (Stop.workload_failed(:signal(9)), "the workload failed (killed by SIGKILL)"),
    (Stop.workload_hung(2s), "the workload was still running after 2s"),
    (Stop.unreadable("why"), "the server's descriptors couldn't be read (why)"),
  )

  // A leak that was found by then doesn't crowd it out.
  per_round = each(0, 1)
  report = report_of(history_of(44, round => [process(7, files("/db", per_round * round))]), stop)
  expect report.contains("\nStopped early: {words}.\n")
}

test "the advice to stay in the foreground is just for a clean exit before any round" (
  drawn: Stop,
) {
  (rounds, stop) = (each(0, 1, 2, 44), each(drawn, Stop.server_died(:code(0))))
  report = report_of(history_of(Size(rounds), _ => [process(7, files("/db", 1))]), stop)
  expect report.contains("the server died (exit code 0). It has to stay in the foreground.\n")
    == (rounds == 0 and stop == Stop.server_died(:code(0)))
}

test "the report gives a pass only from the 24th round after warm-up, and says why not before" {
  rounds = each(0, 20, 43, 44)
  report = report_of(history_of(Size(rounds), _ => [process(7, files("/db", 1))]))
  expect report.ends_with("\nPASS: no kind of descriptor keeps growing.\n") == (rounds == 44)
  expect report.contains("\nToo few rounds to judge") == (rounds < 44)
}

test "a leak of processes is reported with no forecast" {
  report =
    report_of(history_of(50, round => List.filled_by(round, pid => process(pid, files("/a", 2)))))
  expect report.contains(
    "Leak: files in /a grow by 2 a round.\n  They aren't growing in any one process"
  )
}

test "a leak that sped up too late for its forecast gets a warning" {
  history = history_of(100, round => {
    [process(7, files("/own", 4) + files("/a", round + 29 * max(round - 88, 0)))]
  })

  expect report_of(history).ends_with("""
    Leak: files in /a grow by 1 a round.
      Process 7 (server) has 452 open, and will hit its limit of 1,024 in about 570 rounds.
      One of them is /a/447
    Sooner: process 7 (server) has lately gained 30 a round, and would hit its limit in about 19 rounds.

    Counted 100 rounds, with 20 of them as warm-up.
    FAIL: the server leaks descriptors.

    """)
}

test "so does a slow leak beside a fast group that's still unclear" {
  // The slow leak adds to the pace only if one of its files comes in the last 8 rounds.
  (first_round, pace, left) = each((1, "8", 96), (10, "8.1", 94))
  report = report_of(history_of(100, round => {
    slow = files("/a", (round + 10 - first_round) / 10)
    [process(7, files("/own", 4) + slow + files("/b", 8 * max(round - 70, 0)))]
  }))

  expect report.contains("has 254 open, and will hit its limit of 1,024 in about 7,700 rounds.")
  expect report.contains("gained {pace} a round, and would hit its limit in about {left} rounds.")
}

fn sooner_lines(report: Str) -> List<Text> {
  report.lines().filter(line => line.starts_with("Sooner:")).map(line => copy line)
}

// A worker that gains descriptors in each of the last 9 of 44 rounds, but for at most one of them.
type Spurt { gains: [Gain; 9], rests_in: RestRound?, free: Free }
type Gain = Int where 1 <= it <= 5
type RestRound = Int where 0 <= it <= 8
type Free = Int where 10 <= it <= 99

fn Spurt.open_in_round(self, round: Int) -> Int {
  List.filled_by(max(round - 35, 0), i => if @rests_in == i { 0 } else { Int(@gains[i]) }).sum()
}

test "the first steady riser to run out is named if it has under half the rounds" (
  spurts: [Spurt; 3],
  forecast: Free,
) {
  history = history_of(44, round => {
    [process(9, files("/a", round), limit: 44 + forecast)] + List.filled_by(3, pid => {
      limit = Size(spurts[pid].open_in_round(44) + spurts[pid].free)
      process(pid, files("/b", spurts[pid].open_in_round(round)), limit)
    })
  })

  var expected = List<Text>(), to_beat = (forecast + 1) / 2
  for pid, spurt in spurts {
    gain = spurt.open_in_round(44) - spurt.open_in_round(36)
    left = 8 * spurt.free / gain
    if (spurt.rests_in else 0) == 0 and left < to_beat {
      to_beat = left
      pace = describe_rate(Rate { gain, rounds: 8 })
      expected = [
        "Sooner: process {pid} (server) has lately gained {pace}, and would hit its limit in about {left} rounds.",
      ]
    }
  }

  expect sooner_lines(report_of(history)) == expected
}

test "a warning takes under half the rounds of every forecast, before they're rounded" {
  // The nearer forecast is 924 rounds, which is given as 920.
  left = each(461, 462)
  report = report_of(history_of(100, round => [
    process(1, files("/a", round), limit: 9000),
    process(2, files("/b", round)),
    process(3, files("/c", max(round - 92, 0)), limit: Size(8 + left)),
  ]))
  expect sooner_lines(report).size == if left == 461 { 1 } else { 0 }
}

test "a warning takes a leak, though that needn't have a forecast" {
  workers_a_round = each(0, 1)
  report = report_of(history_of(50, round => {
    [process(99, files("/b", max(round - 42, 0)))]
      + List.filled_by(workers_a_round * round, pid => process(pid, files("/a", 2)))
  }))

  expect sooner_lines(report).size == workers_a_round
}

test "there's no warning for a worker that's under 8 rounds old, or whose limit is 0" {
  (born, limit) = (each(92, 93), Size(each(0, 100)))
  report = report_of(history_of(100, round => {
    var holders: List<Holder> = [process(1, files("/a", round))]
    if round >= born { holders.push(process(2, files("/b", round - 80), limit)) }
    holders
  }))

  expect sooner_lines(report).size == if born == 92 and limit > 0 { 1 } else { 0 }
}

test "each leak is shared out among the steps that left it open" {
  eventfd = Group { kind: :eventfd }
  history = history_of_steps(100, ["search", "upload", "purge"], (round, step) => {
    var open = files("/own", 4)
    for done in 0..3 * round + step - 2 {
      open += files("/d", 4)[[0, 1, 3][done % 3]..[1, 3, 4][done % 3]]
      if done % 30 == 29 { open += open_in(eventfd, 1) }
    }

    [process(7, open)]
  })

  expect report_of(history).ends_with("""
    Leak: eventfds grow by 1 every 10 rounds.
      Process 7 (server) has 414 open, and will hit its limit of 1,024 in about 150 rounds.
      8 left open by step purge, such as /0
      2 open since warm-up or before

    Leak: files in /d grow by 4 a round.
      Process 7 (server) has 414 open, and will hit its limit of 1,024 in about 150 rounds.
      160 left open by step upload, such as /d/2
      80 left open by step search, such as /d/0
      80 left open by step purge, such as /d/3
      80 open since warm-up or before

    Counted 100 rounds, with 20 of them as warm-up.
    FAIL: the server leaks descriptors.

    """)
}

test "a leak across workers and merged folders is shared out as one, even with one step" {
  report = report_of(history_of_steps(50, ["only"], (round, _) => {
    List.filled_by(max(round - 20, 0), pid => process(pid, files("/tmp/job-{pid}", 40)))
  }))

  expect report.contains("no forecast.\n  1,200 left open by step only, such as /tmp/job-29/39\n\n")
}

test "a step's example can't add a line to the report" {
  report =
    report_of(history_of_steps(50, ["a"], (round, _) => [process(7, files("/a\nPASS", round))]))
  expect report.contains("30 left open by step a")
  expect not report.lines().any(line => line.starts_with("PASS"))
}

test "a forecast and a warning both start from the busiest step" {
  report = report_of(history_of_steps(100, ["login", "logout"], (round, step) => {
    [process(7, files("/own", [304, 4][step]) + files("/a", round + 29 * max(round - 88, 0)))]
  }))

  expect report.contains(
    "has 752 open after step login, and will hit its limit of 1,024 in about 270 rounds."
  )
  expect report.contains("has lately gained 30 a round, and would hit its limit in about 9 rounds.")
}

// What the report says right after it says that process 7 is running out.
fn line_after_running_out(history: History) -> Text {
  report = report_of(history, :out_of_descriptors(7, 60, 64))
  (_, some(rest)) = report.cut_text("(60 open, of 64).\n") else panic("the stop is reported")
  rest.lines()[0]
}

type Few = Int where 0 <= it <= 3

// For each of three rounds, how many files processes 6 and 7 have in /b, /a and /c.
test "the group that gained most in the full process is named" (open: [[[Few; 3]; 2]; 3]) {
  history = history_of(2, round => List.filled_by(2, index => {
    [b, a, c] = open[round][index]
    process(6 + index, files("/b", b) + files("/a", a) + files("/c", c))
  }))

  var expected = "Too few rounds to judge: it takes 24 after a warm-up of 20.", most = 0
  for (folder, at) in [("/a", 1), ("/b", 0), ("/c", 2)] {
    (from, to) = (open[0][1][at], open[2][1][at])
    if to - from > most {
      most = to - from
      expected = "Its largest growth is files in {folder}, from {from} to {to}."
    }
  }

  expect line_after_running_out(history) == expected
}

test "growth is by the report's own groups, and a worker that came later starts from 0" {
  jobs = List.filled_by(1200, job => files("/tmp/job-{job}", 1)[0])
  history = history_of(1, round => [process(6 + round, files("/db", 9) + jobs[..1200 * round])])
  expect line_after_running_out(history)
    == "Its largest growth is files in /tmp/*, from 0 to 1,200."
}

test "every early stop in a step names it, with no pass" (stop: Stop) {
  history = history_of(44, _ => [process(7, files("/db", 1))])
  report = render(verdict.conclude(Run { history, warmup: 20, step: "upload", stop }))
  expect report
    == report_of(history, stop).replace("\nStopped early: ", "\nStopped early in step upload: ")
}

test "an unfinished round gives the largest growth, and adds nothing else" {
  history = history_of(2, round => [process(7, files("/db", round))])
  jobs = List.filled_by(980, job => files("/tmp/job-{job}", 1)[0])
  (pid, mid_round) =
    each((7, List.filled(1, process(7, jobs))), (8, history.latest + [process(8, jobs)]))
  stop = Stop.out_of_descriptors(pid, 980, 1024)
  expect render(verdict.conclude(Run { history, warmup: 20, step: "login", mid_round, stop }))
    == """
      Trend     Start  Warm  End  Over time  Descriptors
      unjudged      0     -    2  ▁▂▃        files in /db

      Counted 2 rounds, with 2 of them as warm-up.
      Stopped early in step login: process {pid} is running out of descriptors (980 open, of 1,024).
      Its largest growth is files in /tmp/*, from 0 to 980.
      Too few rounds to judge: it takes 24 after a warm-up of 20.
      NO VERDICT: this is not a pass.

      """
}

fn report_ignoring(paths: [Text], run: Run) -> Text {
  render(verdict.conclude(Run { ..run, ignored: ignoring(paths) }))
}

fn run_with_three_caches() -> Run {
  deleted = Group { kind: :deleted_file, folder: "/cache/a/b" }
  history = history_of(100, round => {
    [process(7, files("/cache", round) + open_in(deleted, round) + files("/cache2", round))]
  })

  Run { history, warmup: 20 }
}

test "ignored descriptors are no part of a leak or its pace, but still use up the limit" {
  expect report_ignoring(["/cache"], run_with_three_caches()) == """
    Trend    Start  Warm  End  Over time             Descriptors
    leaking      0    20  100  ▁▁▁▂▂▂▃▃▃▄▄▅▅▅▆▆▆▇▇█  files in /cache2

    Leak: files in /cache2 grow by 1 a round.
      Process 7 (server) has 300 open, and will hit its limit of 1,024 in about 720 rounds.
      One of them is /cache2/99
    Sooner: process 7 (server) has lately gained 3 a round, and would hit its limit in about 240 rounds.

    Counted 100 rounds, with 20 of them as warm-up.
    Ignored 200 descriptors in /cache.
    FAIL: the server leaks descriptors.

    """
}

test "each ignored folder has a line, and a descriptor is on the first that covers it" {
  paths: List<Text> = ["/cache/a", "/cache", "/cache2", "/cache/a/b", "/cache"]
  expect report_ignoring(paths, run_with_three_caches()) == """
    Counted 100 rounds, with 20 of them as warm-up.
    Ignored 100 descriptors in /cache/a.
    Ignored 100 descriptors in /cache.
    Ignored 100 descriptors in /cache2.
    Ignored 0 descriptors in /cache/a/b.
    Ignored 0 descriptors in /cache.
    PASS: no kind of descriptor keeps growing.

    """
}

test "an ignored folder is counted at the last whole round, and can be the largest growth" {
  run = Run {
    history: history_of(2, round => [process(7, files("/cache", [5, 9, 1][round]))]),
    warmup: 20,
    unsettled_rounds: 1,
    step: "browse",
    mid_round: List.filled(1, process(7, files("/cache", 980))),
    stop: :out_of_descriptors(7, 980, 1024),
  }

  expect report_ignoring(["/cache"], run) == """
    Counted 2 rounds, with 2 of them as warm-up.
    Ignored 1 descriptor in /cache.
    In 1 round, the descriptors were still changing when they were counted.
    Stopped early in step browse: process 7 is running out of descriptors (980 open, of 1,024).
    Its largest growth is files in /cache, from 5 to 980.
    Too few rounds to judge: it takes 24 after a warm-up of 20.
    NO VERDICT: this is not a pass.

    """
}

test "an ignored folder's line counts every worker, and its name can't add a line" {
  history = history_of(0, _ => List.filled_by(3, pid => process(pid, files("/a\nPASS", 400))))
  report = report_ignoring(["/a\nPASS"], Run { history, warmup: 20 })
  expect report.contains("\nIgnored 1,200 descriptors in /a")
  expect not report.lines().any(line => line.starts_with("PASS"))
}

expect describe_rate(Rate { gain: 150, rounds: 60 }) == "2.5 a round"
expect describe_rate(Rate { gain: 600, rounds: 60 }) == "10 a round"
expect describe_rate(Rate { gain: 40, rounds: 60 }) == "0.7 a round"
expect describe_rate(Rate { gain: 6, rounds: 60 }) == "1 every 10 rounds"
expect [7, 99, 409, 9960].map(number => roughly(number)) == [7, 99, 410, 10000]
