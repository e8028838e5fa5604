import exec { FakeExec, FakeStreams, Script, Scripts }
import system { FakeEnv }

with Env = FakeEnv.new(), Exec, Scripts = FakeExec.new(), Net = FakeStreams.new()

test "by default, a fifth of 100 rounds are warm-up, and they can double to 800" {
  plan = Options {
    server: "serve",
    workload: "work",
    steps: [],
    ignore: [],
    ready: none,
    max_rounds: none,
    warmup: none,
  }.plan()

  expect (plan.rounds, plan.warmup, plan.max_rounds) == (100, 20, 800)
}

test "the rounds that were asked for reach the plan" {
  plan = Options {
    server: "serve",
    workload: "work",
    steps: [],
    ignore: [],
    ready: none,
    rounds: 50,
    max_rounds: 70,
    warmup: 3,
  }.plan()

  expect (plan.rounds, plan.warmup, plan.max_rounds) == (50, 3, 70)
}

fn steps_from(words: [Text]) -> List<Step> {
  Env.arguments = ["-s", "serve"] + words
  cli.read<Options>("fdwatch").plan().steps
}

expect steps_from(["-w", "a=1 work"]) == [Step { name: none, command: "a=1 work" }]

test "steps keep their order, and split at the first equals sign" {
  expect steps_from(["--step", "b=X=1 true", "--step", "B==", "--step=a=work"]) == [
    Step { name: "b", command: "X=1 true" },
    Step { name: "B", command: "=" },
    Step { name: "a", command: "work" },
  ]
}

test "a step's name is any letters, digits, dashes and underscores" {
  name = each("az-AZ_09", "7", "_", "-", "-a", "--a")
  expect steps_from(["--step", "{name}=true"]) == [Step { name, command: "true" }]
}

test "a bad name or a blank command is a wrong option" {
  step = each("true", "=true", "a b=true", " a=true", "a.b=true", "é=true", "a= ", "a=", "=", "")
  expect steps_from(["--step", step]) fails cli.Error { .. }
  expect steps_from(["--step", "good=true", "--step", step]) fails cli.Error { .. }
}

test "so is a repeated name, both options or neither" {
  expect steps_from(["--step", "a=true", "--step", "a=true"]) fails cli.Error { .. }
  expect steps_from(["--step", "a=x", "--step", "b=y", "--step", "a=z"]) fails cli.Error { .. }
  expect steps_from(["--step", "a=true", "-w", "true"]) fails cli.Error { .. }
  expect steps_from([]) fails cli.Error { .. }
}

fn folders_from(words: [Text]) -> List<Text> {
  Exec.register("find", Script { steps: [:stdout("/tmp/app")] })
  Env.arguments = ["-s", "serve", "-w", "work"] + words
  cli.read<Options>("fdwatch").plan().ignored.folders.map(folder => folder.path())
}

test "ignored folders keep their order and their repeats" {
  expect folders_from([
    "--ignore", "b", "--ignore", "/a", "--ignore=b/", "--ignore", " ", "--ignore=-x",
  ]) == ["/tmp/app/b", "/a", "/tmp/app/b", "/tmp/app/ ", "/tmp/app/-x"]
}

test "an empty folder is a wrong option" {
  expect folders_from(["--ignore", ""]) fails cli.Error { .. }
  expect folders_from(["--ignore", "cache", "--ignore="]) fails cli.Error { .. }
}

test "without --ignore, the current folder isn't looked up" {
  expect folders_from([]).is_empty() and Exec.calls.is_empty()
}
