// Words an outcome for a person: a table of every row, what's wrong, and last the verdict.
import printf
import unicode
import unix
import ./findings { Finding }
import ./forecast { Forecast, Surge }
import ./shares { Share }
import ./trend { Rate, Trend }
import ./verdict { Exit, Outcome, Run, Stop, Verdict }

const chart_width = 20
const bars: List<Text> = ["▁", "▂", "▃", "▄", "▅", "▆", "▇", "█"]

pub fn render(outcome: Outcome) -> Text {
  run = outcome.run
  found = outcome.findings.sorted_by(finding => (rank(finding.trend), finding.row.name()))
  var paragraphs = List<Text>()
  if not found.is_empty() { paragraphs.push(table_of(found, run.warmup)) }
  leaks = found.filter(finding => finding.trend is some(:leaking))
  if not leaks.is_empty() { paragraphs.push(describe_leaks(leaks, run)) }
  paragraphs.push(lines(describe_run(run) + describe_doubts(found) + [last_line(outcome.verdict)]))
  paragraphs.join("\n")
}

// Names of files and processes come from the server, and may have escape codes or line breaks.
fn lines(texts: [Text]) -> Text {
  texts.map(text => printf.replace_control_chars(text) + "\n").join("")
}

table rank(trend: Trend?) -> Int {
  some(:leaking)        => 0
  some(:unclear)        => 1
  some(:steady) or none => 2
}

table last_line(verdict: Verdict) -> Str {
  :pass       => "PASS: no kind of descriptor keeps growing."
  :leak       => "FAIL: the server leaks descriptors."
  :no_verdict => "NO VERDICT: this is not a pass."
}

fn table_of(found: [Finding], warmup: Size) -> Text {
  var cells: List<List<Text>> = [["Trend", "Start", "Warm", "End", "Over time", "Descriptors"]]
  for Finding { row, counts, trend, .. } in found {
    cells.push([
      trend?.name else "unjudged",
      counts[0].with_commas(),
      counts.get(warmup).map(count => count.with_commas()) else "-",
      counts[counts.size - 1].with_commas(),
      chart(counts),
      row.name(),
    ])
  }

  unicode.format_table(cells, [:left, :right, :right, :right])
}

// Each bar is the lowest count in its share of the rounds.
fn chart(counts: [Size]) -> Text {
  floors = trend.by_stretch(counts, chart_width, stretch => trend.floor(stretch))
  low = trend.floor(floors)
  spread = (floors.max() else panic("there's always a baseline")) - low

  // A difference of one is never drawn as more than one step.
  steps = bars.size - 1
  floors.map(floor => bars[(floor - low) * steps / max(spread, steps)]).join("")
}

fn describe_leaks(leaks: [Finding], run: Run) -> Text {
  text = leaks.map(leak => lines(describe_leak(leak, run.warmup))).join("\n")
  surge =
    forecast.sooner_than(leaks.filter_map(leak => leak.forecast), run.history) else return text
  text + lines([describe_surge(surge)])
}

fn describe_leak(leak: Finding, warmup: Size) -> List<Text> {
  pace = describe_rate(trend.rate(leak.counts[warmup + 1..]))
  var texts: List<Text> = [
    "Leak: {leak.row.name()} grow by {pace}.",
    "  {describe_forecast(leak.forecast)}",
  ]
  if leak.shares.is_empty() and leak.example is some(example) {
    texts.push("  One of them is {example}")
  }

  texts + leak.shares.map(share => "  {describe_share(share)}")
}

fn describe_share(share: Share) -> Text {
  count = share.count.with_commas()
  match share.step {
    some(name) => "{count} left open by step {name}, such as {share.example}"
    none => "{count} open since warm-up or before"
  }
}

fn describe_rate(rate: Rate) -> Text {
  require rate.gain > 0

  if 2 * rate.gain <= rate.rounds {
    "1 every {(F64(rate.rounds) / F64(rate.gain)).to_fixed(0)} rounds"
  } else {
    "{(F64(rate.gain) / F64(rate.rounds)).to_fixed(1).trim_suffix(".0")} a round"
  }
}

fn describe_forecast(forecast: Forecast?) -> Text {
  some(Forecast { name, pid, open, step, limit, rounds_left }) = forecast
    else return "They aren't growing in any one process that's still running, so there's no forecast."

  when = step.map(busiest => " after step {busiest}") else ""
  "Process {pid} ({name}) has {open.with_commas()} open{when}, and will hit its limit of {limit.with_commas()} in {describe_time_left(rounds_left)}."
}

fn describe_surge(surge: Surge) -> Text {
  Forecast { name, pid, rounds_left, .. } = surge.forecast
  "Sooner: process {pid} ({name}) has lately gained {describe_rate(surge.pace)}, and would hit its limit in {describe_time_left(rounds_left)}."
}

fn describe_time_left(rounds: Size) -> Text {
  if rounds == 0 {
    "the next round"
  } else {
    "about {roughly(rounds).with_noun("round", "rounds")}"
  }
}

// Rounds to two significant digits.
fn roughly(number: Size) -> Int {
  var unit = 1
  while number / unit >= 100 { unit *= 10 }
  (number + unit / 2) / unit * unit
}

fn describe_run(run: Run) -> List<Text> {
  rounds = run.history.rounds
  var texts: List<Text> = [
    "Counted {rounds.with_noun("round", "rounds")}, with {min(run.warmup, rounds).with_commas()} of them as warm-up.",
  ]
  for at, count in run.ignored.counts_in(run.history) {
    path = run.ignored.folders[at].path()
    texts.push("Ignored {count.with_noun("descriptor", "descriptors")} in {path}.")
  }

  if run.unsettled_rounds > 0 {
    texts.push(
      "In {run.unsettled_rounds.with_noun("round", "rounds")}, the descriptors were still changing when they were counted."
    )
  }

  ended = run.history.first_rounds.size - run.history.latest.size
  if ended > 0 {
    texts.push(
      "{ended.with_noun("process", "processes")} of the server's ended along the way, which released anything leaked there."
    )
  }

  if run.stop is some(stop) {
    place = run.step.map(name => " in step {name}") else ""
    texts.push("Stopped early{place}: {describe_stop(stop, rounds)}.")
  }

  if run.stop is some(:out_of_descriptors(pid, _, _)) and run.largest_growth(pid) is some(growth) {
    texts.push(
      "Its largest growth is {growth.row.name()}, from {growth.from.with_commas()} to {growth.to.with_commas()}."
    )
  }

  if not run.can_be_judged() {
    texts.push(
      "Too few rounds to judge: it takes {trend.min_rounds} after a warm-up of {run.warmup.with_commas()}."
    )
  }

  texts
}

fn describe_doubts(found: [Finding]) -> List<Text> {
  found.filter(finding => finding.trend is some(:unclear)).map(finding => {
    "Unclear: {finding.row.name()} may still be growing, or change too much to tell. Try more rounds, or a longer warm-up."
  })
}

fn describe_stop(stop: Stop, rounds: Size) -> Text {
  match stop {
    :interrupted => "the run was interrupted"
    :cannot_start(reason) => "the shell couldn't be started ({reason})"
    :never_ready(reason) => "the server didn't become ready ({reason})"
    :server_died(none) => "the server died"
    :server_died(some(:code(0))) if rounds == 0 =>
      "the server died (exit code 0). It has to stay in the foreground"
    :server_died(some(exit)) => "the server died ({describe_exit(exit)})"
    :not_reading => "the server isn't reading its requests"
    :out_of_descriptors(pid, open, limit) => "process {pid} is running out of descriptors ({open.with_commas()} open, of {limit.with_commas()})"
    :workload_failed(exit) => "the workload failed ({describe_exit(exit)})"
    :workload_hung(time_limit) => "the workload was still running after {time_limit}"
    :unreadable(reason) => "the server's descriptors couldn't be read ({reason})"
  }
}

fn describe_exit(exit: Exit) -> Text {
  match exit {
    :code(code) => "exit code {code}"
    :signal(number) if unix.SignalKind.of_number(number) is some(kind) =>
      "killed by SIG{kind.name.upper_ascii()}"
    :signal(number) => "killed by signal {number}"
  }
}
