import random
import ./holders { Descriptor }
import ./samples { Noise, files, history_of, history_of_steps, ignoring, process }

fn trends(found: [Finding]) -> List<(Text, Trend?)> {
  found.map(finding => (finding.row.name(), finding.trend))
}

test "a leak in the workers is found beside a pool that filled during warm-up" {
  history = history_of(30, round => [
    process(1, files("/pool", 10 * min(round, 6))),
    process(2, files("/cache", (round + 1) / 2)),
    process(3, files("/cache", round / 2)),
  ])
  found = find(history, warmup: 6)
  expect trends(found) == [("files in /pool", some(:steady)), ("files in /cache", some(:leaking))]
  expect found[1].counts == List.filled_by(31, round => Size(round))
  expect found[1].example == "/cache/14"
}

test "a group that shrinks doesn't hide one that grows" {
  // Until /a is empty, this could be a pool that's moving to /b.
  (rounds, shrinking, growing) =
    each((Size(30), Trend.unclear, Trend.unclear), (Size(60), Trend.steady, Trend.leaking))
  history =
    history_of(rounds, round => [process(1, files("/a", max(30 - round, 0)) + files("/b", round))])
  expect trends(find(history, warmup: rounds / 5))
    == [("files in /a", some(shrinking)), ("files in /b", some(growing))]
}

test "a leak into a new folder each round is one leak" {
  history = history_of(30, round => {
    [process(1, List.filled_by(round, job => files("/tmp/job-{job}", 1)[0]))]
  })

  expect trends(find(history, warmup: 6)) == [("files in /tmp/*", some(:leaking))]
}

test "moving to a new folder each round is no leak" {
  history = history_of(30, round => [process(1, files("/tmp/job-{round}", min(round, 1)))])
  expect trends(find(history, warmup: 6)) == [("files in /tmp/*", some(:steady))]
}

test "nothing is judged with fewer than 24 rounds after warm-up" {
  history = history_of(each(0, 3, 29), round => [process(1, files("/a", 1 + round))])
  expect trends(find(history, warmup: 6)) == [("files in /a", none)]
}

type Job = Int where 0 <= it <= 9

// Bit j of `open[round]` says whether a file is open in /tmp/job-j. Two workers share the jobs.
test "a finding has the counts of the folders that it's named for" (open: [u16; 3], known: Job?) {
  jobs_in = List.filled_by(4, round => {
    if round == 0 {
      if known is some(job) { [Int(job)] } else { List<Int>() }
    } else {
      List.filled_by(10, job => job).filter(job => (open[round - 1] >> job) % 2 == 1)
    }
  })

  history = history_of(3, round => List.filled_by(2, worker => {
    mine = jobs_in[round].filter(job => job % 2 == worker)
    process(worker, files("/tmp", 1) + mine.flat_map(job => files("/tmp/job-{job}", 1)))
  }))

  new_jobs = Set.of(jobs_in.flat_map(jobs => jobs.filter(job => not jobs_in[0].has(job))))
  var expected = Map<Text, List<Size>>()
  expected["/tmp"] = [2, 2, 2, 2]
  for round, jobs in jobs_in {
    for job in jobs {
      folder: Text = if new_jobs.size >= 8 and new_jobs.has(job) {
        "/tmp/*"
      } else {
        "/tmp/job-{job}"
      }

      expected.get_or_insert(folder, [0, 0, 0, 0])[round] += 1
    }
  }

  expect Map.of(find(history, warmup: 0), finding => (finding.row.folder, finding.counts))
    == expected
}

test "a full pool isn't a leak while its files are replaced by ones in another folder" {
  history = history_of(100, round => {
    moved = max(round - 20, 0)
    [process(1, files("/old", min(5 * round, 100) - moved) + files("/new", moved))]
  })

  expect find(history, warmup: 20).all(finding => finding.trend is not some(:leaking))
}

test "16 workers with a folder each aren't a leak while they're replaced one by one" {
  history = history_of(100, round => List.filled_by(16, slot => {
    pid = round / 8 + slot
    process(pid, files("/tmp/worker-{pid}", 1))
  }))

  expect find(history, warmup: 20).all(finding => finding.trend is not some(:leaking))
}

test "a folder is ignored by its real name, and never by a merged one" {
  history = history_of(100, round => {
    [process(1, List.filled_by(round, job => files("/jobs/j{job + 1}", 1)[0]))]
  })

  (path, warm, end, newest) =
    each(("/jobs/j7", 19, 99, 100), ("/jobs/j100", 20, 99, 99), ("/jobs/*", 20, 100, 100))
  found = find(history, 20, ignoring([path]))
  expect trends(found) == [("files in /jobs/*", some(:leaking))]
  expect found[0].counts[20] == warm and found[0].counts[100] == end
  expect found[0].example == "/jobs/j{newest}/0"
  expect find(history, 20, ignoring(["/jobs"])).is_empty()
}

test "an ignored cache that's filling doesn't make a leak of a pool that's moving" {
  history = history_of(100, round => {
    [process(1, files("/old", 100 - round) + files("/new", round) + files("/cache", round))]
  })

  expect trends(find(history, 20, ignoring(["/cache"])))
    == [("files in /old", some(:unclear)), ("files in /new", some(:unclear))]
}

test "an ignored cache that's emptying puts off a leak that it may account for, until it's empty" {
  (closed, rounds) = (each(1, 2, 4, 9), Size(each(100, 400)))
  history = history_of(rounds, round => {
    [process(1, files("/cache", closed * max(100 - round, 0)) + files("/d", 3 * round))]
  })

  expected: Trend = if closed > 1 and rounds == 100 { :unclear } else { :leaking }
  expect trends(find(history, rounds / 5, ignoring(["/cache"])))
    == [("files in /d", some(expected))]
}

test "a full pool isn't a leak while it moves out of an ignored folder, beside a real leak" {
  history = history_of(100, round => {
    [process(1, files("/cache", 100 - round) + files("/new", round) + files("/d", 2 * round))]
  })

  expect trends(find(history, 20, ignoring(["/cache"])))
    == [("files in /new", some(:unclear)), ("files in /d", some(:leaking))]
}

test "nor while it moves from there to several folders" {
  history = history_of(100, round => {
    [process(1, files("/cache", 200 - 2 * round) + files("/a", round) + files("/b", round))]
  })

  expect trends(find(history, 20, ignoring(["/cache"])))
    == [("files in /a", some(:unclear)), ("files in /b", some(:unclear))]
}

// A server whose folders /0, /1 and so on hold so many files in each round.
fn history_of_counts(rounds: [List<Int>]) -> History {
  history_of(rounds.size - 1, round => {
    [
      process(
        1,
        List.filled_by(rounds[round].size, at => files("/{at}", rounds[round][at])).join([]),
      ),
    ]
  })
}

// Bit j of the mask stands for the folder /j.
fn ignoring_some(mask: u8) -> Ignored {
  ignoring(List.filled_by(8, at => at).filter(at => (mask >> at) % 2 == 1).map(at => "/{at}"))
}

fn leaking_folders(found: [Finding]) -> List<Text> {
  found.filter(finding => finding.trend is some(:leaking)).map(leak => copy leak.row.folder)
}

type Few = Int where 0 <= it <= 3

test "a full pool is no leak however it moves, whatever else grows and whatever is ignored" (
  seed: u64,
  paces: [Few; 4],
  ignored: u8,
) {
  // The pool is in /0 to /3. It flows toward /3, and may be stirred among the others.
  [first_flow, last_flow, stirring, growth] = paces
  var rng = random.new(seed), counts: List<Int> = [30, 30, 30, 0, 0, 0]
  rounds = List.filled_by(31, _ => {
    for (from, to, most) in [
      (0, 1, first_flow),
      (rng.below(3), rng.below(3), 10 * stirring),
      (rng.below(3), 3, last_flow),
    ] {
      moved = min(counts[from], most)
      counts[from] -= moved
      counts[to] += moved
    }

    counts[4] += growth
    counts[5] += rng.below(growth + 1)
    copy counts
  })

  found = find(history_of_counts(rounds), 6, ignoring_some(ignored))
  expect leaking_folders(found).all(folder => folder is "/4" | "/5")
  if growth > 0 {
    expect found.all(finding => finding.row.folder != "/4" or finding.trend is not some(:steady))
  }
}

test "nor is it beside a leak, with work in flight in its own folders or in another" {
  (noise, noisy) = each(
    (Noise.jitter, 0),
    (Noise.bursts, 0),
    (Noise.jitter, 1),
    (Noise.bursts, 1),
    (Noise.wide_jitter, 2),
  )
  ignored = ignoring_some(each(0, 1, 5))
  var rng = random.new(u64(each(1..=5)))
  extra = noise.draw(101, edit rng)
  rounds = List.filled_by(101, round => {
    var counts: List<Int> = [100 - round, round, 0, 2 * round]
    counts[noisy] += extra[round]
    counts
  })

  expect not leaking_folders(find(history_of_counts(rounds), 20, ignored)).has("/1")
}

test "nor while a cache fills in one of its own folders" {
  (filling, ignored) = (each(0, 1), ignoring_some(each(0, 1)))
  rounds = List.filled_by(101, round => {
    var counts: List<Int> = [100 - round, round]
    counts[filling] += min(round, 70)
    counts
  })

  expect leaking_folders(find(history_of_counts(rounds), 20, ignored)).is_empty()
}

test "nor while it leaves one of many folders that would be merged with the one it reaches" {
  idle = List.filled_by(each(6, 14), job => files("/jobs/{job + 10}", 1)).join([])
  history = history_of(100, round => {
    [
      process(
        1,
        files("/jobs/0", min(round, 1) * (100 - round))
          + files("/jobs/1", round)
          + idle.filter(_ => round > 0),
      ),
    ]
  })

  expect leaking_folders(find(history, 20, ignoring(["/jobs/0"]))).is_empty()
}

test "noise in ignored folders doesn't put off a slow leak" {
  var rng = random.new(u64(each(1..=10)))
  noise = each(Noise.jitter, Noise.wide_jitter)
  extra = List.filled_by(3, _ => noise.draw(101, edit rng))
  rounds = List.filled_by(101, round => extra.map(drawn => drawn[round]) + [round / 10])
  expect leaking_folders(find(history_of_counts(rounds), 20, ignoring_some(7))) == ["/3"]
}

// Bit j of a mask stands for descriptor j, which is a file in /tmp/job-j.
fn job_files(mask: u16) -> List<Descriptor> {
  List
    .filled_by(16, number => Descriptor { ..files("/tmp/job-{number}", 1)[0], number })
    .filter(open => (mask >> open.number) % 2 == 1)
}

// `open` has a mask for each step of three rounds.
fn history_of_jobs(open: [u16]) -> History {
  history_of_steps(3, ["browse", "upload"], (round, step) => {
    descriptors = job_files(if round == 0 { 0 } else { open[2 * round + step - 2] })
    [Holder { ..process(1, []), descriptors }]
  })
}

test "the findings are those of a server that never opened the ignored files" (
  open: [u16; 6],
  ignored: u16,
) {
  found =
    find(history_of_jobs(open), 1, ignoring(job_files(ignored).map(file => copy file.group.folder)))
  expect found == find(history_of_jobs(open.map(mask => mask & ~ignored)), 1)
}
