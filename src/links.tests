import exec { FakeExec, FakeStreams, Script, Scripts }

with Exec, Scripts = FakeExec.new(), Net = FakeStreams.new()

// In `output`, a bar stands for a zero byte.
fn lister_prints(output: Str, errors: Str = "", code: Int = 0) {
  steps: List<exec.ScriptStep> = [:stdout(output.replace("|", "\0")), :stderr(errors)]
  Exec.register("find", Script { steps, code })
}

test "links are sorted out by process" {
  lister_prints(
    "/proc/7/fd/0|c|700|/dev/null|/proc/7/fd/4|f|700|/a\nb|/proc/8/fd/3|p|300|/run/jobs|"
  )
  links = of_processes([7, 8, 9])
  expect links.keys() == [7, 8]
  expect links[7] == [
    Link { number: 0, target: "/dev/null", file_type: :device },
    Link { number: 4, target: "/a\nb" },
  ]
  expect links[8]
    == [Link { number: 3, target: "/run/jobs", file_type: :pipe, is_write_only: true }]
}

test "what closes or exits meanwhile is left out" {
  lister_prints("/proc/7/fd/4|N|700||", "find: '/proc/8/fd': No such file or directory\n", code: 1)
  expect of_processes([7, 8]).is_empty()
}

test "a process that may not be read isn't taken to have nothing open" {
  lister_prints("", "find: '/proc/7/fd': Permission denied\n", code: 1)
  expect of_processes([7]) fails Unreadable { reason: "find: '/proc/7/fd': Permission denied" }
}

test "a listing that failed without a word is refused" {
  lister_prints("", code: each(1, 2))
  expect of_processes([7]) fails Unreadable { .. }
}

test "a garbled listing is refused" {
  lister_prints(each("/proc/7/fd/4|f|700|", "/etc|f|700|x|"))
  expect of_processes([7]) fails Unreadable { .. }
}

test "many processes are listed in several runs" {
  lister_prints("")
  _ = of_processes(List.filled_by(2500, pid => pid))
  expect Exec.calls.map(words => words.count(word => word.starts_with("/proc/")))
    == [1000, 1000, 500]
}
