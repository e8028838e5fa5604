// The command line. Exits with 0 for a pass, 1 for a leak, 2 for a wrong option and 3 for no
// verdict.
import cli
import io
import sockets
import ./commands
import ./current_folder
import ./endpoint { Endpoint }
import ./ignore { Ignored }
import ./observer { Observer, ProcFolder }
import ./plans { Plan, Step }
import ./report
import ./verdict
import ./watch

// Runs a workload against a server again and again, and reports which kinds of open descriptors
// keep growing.
data Options {
  server: ShellLine,  // the shell command that runs the server, in the foreground
  workload: ShellLine?,  // the shell command for one round of work
  steps: NamedLines,  // one step of each round, in place of --workload
  ignore: List<FolderPath>,  // leave out the descriptors in this folder, and in those below it
  ready: cli.File?,  // the server's socket or named pipe, to wait for before the first round
  start_timeout: Time = 10s,  // how long to wait for the server to be ready
  rounds: Rounds = 100,  // how many times to run the workload
  max_rounds: Rounds?,  // how far to double the rounds while unclear, 8 times by default
  warmup: Size?,  // how many rounds aren't judged, a fifth by default
  settle: Time = 100ms,  // how long descriptors have to stay the same to be counted
  settle_timeout: Time = 2s,  // when to count them even if they're still changing
  workload_timeout: Time = 1m,  // how long the workload, or one step, may take
}
  where (max_rounds else rounds) >= rounds, "--max-rounds is below --rounds",
    workload is not none or steps.size > 0, "--workload or --step is needed",
    workload is none or steps.size == 0, "--workload and --step can't both be given"

Options is cli.Cli {
  server as "-s --server COMMAND"
  workload as "-w --workload COMMAND"
  steps as "--step NAME=COMMAND"
  ignore as "--ignore FOLDER"
  ready as "--ready PATH"
  rounds as "-n --rounds"
}

type ShellLine = Text where not it.is_blank(), "can't be blank"
type FolderPath = Text where not it.is_empty(), "can't be empty"
type Rounds = Int where 1 <= it <= Size.largest()
type Time = Duration where it > 0s, "has to be more than 0s"

// Each is NAME=COMMAND. A name may begin with a dash, which cli's own pairs refuse.
type NamedLines = List<cli.AnyText>
  where steps_in(it).size == it.size,
    "takes a name of ASCII letters, digits, - or _, then = and a command",
    has_distinct_names(steps_in(it)), "a name is given twice"

fn steps_in(lines: [cli.AnyText]) -> List<Step> {
  lines.filter_map(line => parse_step(line.text()))
}

fn parse_step(text: Str) -> Step? {
  (name, some(command)) = text.cut('=') else return none
  if is_step_name(name) and not command.is_blank() { Step { name, command } } else { none }
}

fn is_step_name(name: Str) -> Bool {
  name.size > 0 and name.bytes.all(c => c is 'a'..='z' | 'A'..='Z' | '0'..='9' | '-' | '_')
}

fn has_distinct_names(steps: [Step]) -> Bool {
  Set.of(steps.map(step => step.name)).size == steps.size
}

fn Options.ignored(self) -> Ignored {
  if @ignore.is_empty() { ignore.no_folders } else { Ignored(@ignore, current_folder.path()) }
}

fn Options.plan(self) -> Plan {
  steps: List<Step> = match @workload {
    some(command) => [Step { name: none, command }]
    none => steps_in(@steps)
  }

  Plan {
    server_command: @server,
    steps,
    ignored: @ignored(),
    start_timeout: @start_timeout,
    rounds: @rounds,
    max_rounds: @max_rounds else (8 * @rounds),
    warmup: @warmup else @rounds / 5,
    settle: @settle,
    settle_timeout: @settle_timeout,
    workload_timeout: @workload_timeout,
  }
}

// After a signal, this is ample time to stop the workload and then the server, and to report.
const time_to_wind_up = commands.grace * 10

fn main() -> u8 {
  options = cli.read<Options>("fdwatch") catch e { return cli.report(e) }
  ready = options.ready.map(file => Endpoint.before_start(file.path())) catch e {
    return io.report(2, "fdwatch: --ready: {e}")
  }

  plan = options.plan() catch e {
    return io.report(2, "fdwatch: --ignore: the current folder couldn't be found: {e.reason}")
  }

  (exit_code, received) = sockets.until_signal([:int, :term, :hup, :quit], time_to_wind_up, () => {
    with Observer = ProcFolder {} { watch_and_report(plan, ready) }
  })

  if received is some(signal) { Signals.exit_with_signal(signal) }
  exit_code
}

fn watch_and_report(plan: Plan, ready: Endpoint?) -> u8 {
  // Exit code 0 takes a whole run, with at least 24 rounds after the warm-up that was asked for.
  claim if result == 0 {
    any watch.watch(_, _) returned run {
      run.stop is none and run.history.rounds >= max(plan.rounds, plan.warmup + 24)
    }
  }

  outcome = verdict.conclude(watch.watch(plan, ready))
  Console.print(report.render(outcome).trim_end())
  outcome.verdict.exit_code
}
