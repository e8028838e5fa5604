// How a run went, and whether that's a pass.
import ./findings { Finding }
import ./growth { Growth }
import ./history { History }
import ./holders { Holder }
import ./ignore { Ignored }
import ./listeners { Server }

pub type Exit = code(Int) | signal(Int)

// Why a run ended before its last round.
pub type Stop =
  | interrupted
  | cannot_start(reason: Text)
  | never_ready(reason: Text)
  | server_died(Exit?)
  | not_reading
  | out_of_descriptors(pid: Int, open: Size, limit: Size)
  | workload_failed(Exit)
  | workload_hung(time_limit: Duration)
  | unreadable(reason: Text)

// `unsettled_rounds` is how many rounds were counted while descriptors were still changing.
// `step` names the latest step that was begun. `mid_round` is the latest count in a round that
// isn't finished.
pub data Run {
  history: History,
  warmup: Size,
  ignored: Ignored = ignore.no_folders,
  server: Server = Server.new(),
  unsettled_rounds: Size = 0,
  step: Text? = none,
  mid_round: List<Holder>? = none,
  stop: Stop? = none,
}

pub fn Run.last_count(self) -> [Holder] {
  if @mid_round is some(holders) { holders } else { @history.latest }
}

// The row that had gained most in this process by the last count, even in an unfinished round.
pub fn Run.largest_growth(self, pid: Int) -> Growth? {
  var counted = copy @history
  if @mid_round is some(holders) { counted.add_round(holders) }
  growth.largest(counted, pid)
}

pub table Verdict | exit_code: u8 {
  pass            | 0
  leak            | 1
  no_verdict      | 3
}

pub data Outcome { run: Run, findings: List<Finding>, verdict: Verdict }

pub fn conclude(take run: Run) -> Outcome {
  spec passes = result.verdict.exit_code == 0

  // The findings are this run's own.
  claim result.findings == findings.find(old run.history, old run.warmup, old run.ignored)

  // A run that was cut short, or had too few rounds, never passes.
  claim if passes {
    old run.stop is none and old run.history.rounds - old run.warmup >= 24
  }

  // Nor does one with any row in doubt.
  claim if passes {
    every finding in result.findings { finding.trend is some(:steady) }
  }

  // Any other run does.
  claim if old run.stop is none
      and old run.history.rounds - old run.warmup >= 24
      and every finding in result.findings { finding.trend is some(:steady) } {
    passes
  }

  // A leak is reported even if the server went on to die of it.
  claim (result.verdict.exit_code == 1)
    == any finding in result.findings { finding.trend is some(:leaking) }

  found = findings.find(run.history, run.warmup, run.ignored)
  verdict: Verdict = if found.any(finding => finding.trend is some(:leaking)) {
    :leak
  } else if run.stop is none
      and run.can_be_judged()
      and found.all(finding => finding.trend is some(:steady)) {
    :pass
  } else {
    :no_verdict
  }

  Outcome { run, findings: found, verdict }
}

// Whether only unclear rows stand between this run and a verdict.
pub fn Run.is_undecided(self) -> Bool {
  spec found = findings.find(@history, @warmup, @ignored)
  claim result
    == ((any finding in found { finding.trend is some(:unclear) })
      and every finding in found { finding.trend is not some(:leaking) })

  trends = findings.find(@history, @warmup, @ignored).filter_map(finding => finding.trend)
  trends.has(:unclear) and not trends.has(:leaking)
}

pub fn Run.can_be_judged(self) -> Bool { findings.can_judge(@history.rounds, @warmup) }
