import exec { FakeExec, FakeStreams, Scripts }
import ./fake_tools { find_prints }
import ./tools { Unreadable }

with Exec, Scripts = FakeExec.new(), Net = FakeStreams.new()

test "links are sorted out by process" {
  find_prints("/proc/7/fd/0|c|700|/dev/null|/proc/7/fd/4|f|700|/a\nb|/proc/8/fd/3|p|300|/run/jobs|")
  links = of_processes([7, 8, 9])
  expect links.keys() == [7, 8]
  expect links[7] == [
    Link { number: 0, target: "/dev/null", file_type: :device },
    Link { number: 4, target: "/a\nb" },
  ]
  expect links[8]
    == [Link { number: 3, target: "/run/jobs", file_type: :pipe, is_write_only: true }]
}

test "what closes or exits meanwhile is left out" {
  find_prints("/proc/7/fd/4|N|700||", "find: '/proc/8/fd': No such file or directory\n", code: 1)
  expect of_processes([7, 8]).is_empty()
}

test "a process that may not be read isn't taken to have nothing open" {
  find_prints("", "find: '/proc/7/fd': Permission denied\n", code: 1)
  expect of_processes([7]) fails Unreadable { reason: "find: '/proc/7/fd': Permission denied" }
}

test "a listing that failed without a word is refused" {
  find_prints("", code: each(1, 2))
  expect of_processes([7]) fails Unreadable { .. }
}

test "a garbled listing is refused" {
  find_prints(each("/proc/7/fd/4|f|700|", "/etc|f|700|x|"))
  expect of_processes([7]) fails Unreadable { .. }
}

test "many processes are listed in several runs" {
  find_prints("")
  _ = of_processes(List.filled_by(2500, pid => pid))
  expect Exec.calls.map(words => words.count(word => word.starts_with("/proc/")))
    == [1000, 1000, 500]
}
