import ./findings
import ./samples { files, history_of, history_of_steps, process }

// Returns the pid and the rounds left for each leak, after 100 rounds.
fn forecasts(holders_at: fn(Int) -> List<Holder>) -> List<(Int, Int)?> {
  findings.find(history_of(100, holders_at), warmup: 20)
    .filter(finding => finding.trend is some(:leaking))
    .map(leak => leak.forecast.map(forecast => (forecast.pid, Int(forecast.rounds_left))))
}

test "two a round, with 800 descriptors free, last 400 rounds" {
  expect forecasts(round => [process(1, files("/pool", 24) + files("/cache", 2 * round))])
    == [some((1, 400))]
}

test "the worker that runs out first is named, by its own limit" {
  found = forecasts(round => [
    process(1, files("/cache", 90), limit: 100),
    process(2, files("/cache", 3 * round)),
    process(3, files("/cache", round), limit: 150),
  ])
  expect found == [some((3, 50))]
}

test "two leaks in one process share its limit, and one in another process doesn't" {
  found = forecasts(round => [
    process(1, files("/a", round) + files("/b", round)),
    process(2, files("/c", round)),
  ])
  expect found == [some((1, 412)), some((1, 412)), some((2, 924))]
}

test "a worker that started late is measured from its start" {
  found = forecasts(round => {
    if round < 30 { [process(1, files("/a", round))] } else { [process(2, files("/a", round))] }
  })

  expect found == [some((2, 924))]
}

test "workers that pile up, each with the same few files, reach no limit" {
  expect forecasts(round => List.filled_by(round, pid => process(pid, files("/a", 2)))) == [none]
}

test "a worker that begins to leak late, but fast, is the first to run out" {
  began = each(30, 60, 80)
  found = forecasts(round => [
    process(1, files("/a", round)),
    process(2, files("/a", 8 * max(round - began, 0))),
  ])
  expect found == [some((2, 128 - (100 - began)))]
}

test "a leak isn't blamed on a process that only opened one file in its folder" {
  found = forecasts(round => [
    process(1, files("/a", 8 * round) + files("/b", round / 70)),
    process(2, files("/b", round)),
  ])
  expect found == [some((1, 27)), some((2, 924))]
}

test "a leak that's too thinly spread to be sure of in any one worker still has a forecast" {
  found =
    forecasts(round => List.filled_by(4, pid => process(pid, files("/a", (round + 10 * pid) / 40))))
  expect found is [some((_, rounds_left))] and 20_000 <= rounds_left <= 50_000
}

test "a pool that's shrinking doesn't put off a leak's forecast" {
  found = forecasts(round => [
    process(1, files("/own", 4) + files("/a", 2 * round) + files("/b", 100 - round / 2)),
  ])
  expect found == [some((1, 385))]
}

test "a forecast goes at the leak's pace, whatever else its process opens or closes" {
  pace = each(2..=5)
  (filled_from, closed) = (each(70, 80, 100), each(0, 1))
  others = List.filled_by(101, round => {
    files("/filling", 2 * max(round - filled_from, 0)) + files("/shrinking", 100 - closed * round)
  })

  free = 1024 - 100 * pace - others[100].size
  expect forecasts(round => [process(1, files("/a", pace * round) + others[round])])
    == [some((1, free / pace))]
}

// A worker is added in each round, and keeps two files in /a.
fn workers_by(round: Int) -> List<Holder> {
  List.filled_by(round, index => process(2 + index, files("/own", 3) + files("/a", 2)))
}

test "a parent with a leak of its own isn't blamed for one that only grows as workers pile up" {
  (kept, pace) = (each(1, 50), each(2, 5))
  history = history_of(100, round => {
    [process(1, files("/own", 4) + files("/a", kept) + files("/b", pace * round))]
      + workers_by(round)
  })

  leaks = findings.find(history, warmup: 20).filter(finding => finding.trend is some(:leaking))
  by_folder = Map.of(leaks, leak => (leak.row.folder, leak.forecast))
  open = 4 + kept + 100 * pace
  expect by_folder["/a"] is none
  expect by_folder["/b"] is some(forecast)
    and forecast.pid == 1
    and forecast.open == open
    and forecast.rounds_left == (1024 - open) / pace
}

type Few = Int where 0 <= it <= 3

test "a forecast starts from the last round's highest count, at the rounds' own pace" (
  extra: [Few; 4],
) {
  names = ["d", "c", "b", "a"]
  history = history_of_steps(30, names, (round, step) => {
    busy = if (round, step) == (29, 0) { 500 } else { 10 * extra[step] }
    [process(1, files("/a", 2 * round) + files("/busy", busy))]
  })

  most = max(max(extra[0], extra[1]), max(extra[2], extra[3]))
  step: Text? = if extra[3] == most { none } else { extra.find(most).map(at => copy names[at]) }
  open = Size(60 + 10 * most)
  expect findings.find(history, warmup: 6).filter_map(finding => finding.forecast) == [
    Forecast { name: "server", pid: 1, open, step, limit: 1024, rounds_left: (1024 - open) / 2 },
  ]
}

test "the worker that runs out first is found by its own busiest step" {
  history = history_of_steps(30, ["login", "upload", "logout"], (round, step) => [
    process(1, files("/a", round) + files("/busy", [200, 100, 100][step])),
    process(2, files("/a", round) + files("/busy", [0, 300, 0][step])),
  ])
  expect findings.find(history, warmup: 6).filter_map(finding => finding.forecast) == [
    Forecast { name: "server", pid: 2, open: 330, step: "upload", limit: 1024, rounds_left: 694 },
  ]
}
