import exec { FakeExec, FakeStreams, Script, Scripts }

with Exec, Scripts = FakeExec.new(), Net = FakeStreams.new()

// In `output`, a bar stands for a zero byte.
fn lister_prints(output: Str, errors: Str = "", code: Int = 0) {
  steps: List<exec.ScriptStep> = [:stdout(output.replace("|", "\0")), :stderr(errors)]
  Exec.register("find", Script { steps, code })
}

test "links are sorted out by process" {
  lister_prints(
    "/proc/7/fd/0|c|700|/dev/null|/proc/7/fd/4|f|700|/a\nb|/proc/8/fd/3|p|300|/run/jobs|"
  )
  links = of_processes([7, 8, 9])
  expect links.keys() == [7, 8]
  expect links[7] == [
    Link { number: 0, target: "/dev/null", file_type: :device },
    Link { number: 4, target: "/a\nb" },
  ]
  expect links[8]
    == [Link { number: 3, target: "/run/jobs", file_type: :pipe, is_write_only: true }]
}

test "what closes or exits meanwhile is left out" {
  lister_prints("/proc/7/fd/4|N|700||", "find: '/proc/8/fd': No such file or directory\n", code: 1)
  expect of_processes([7, 8]).is_empty()
}

test "a process that may not be read isn't taken to have nothing open" {
  lister_prints("", "find: '/proc/7/fd': Permission denied\n", code: 1)
  expect of_processes([7]) fails Unreadable { reason: "find: '/proc/7/fd': Permission denied" }
}

test "a listing that failed without a word is refused" {
  lister_prints("", code: each(1, 2))
  expect of_processes([7]) fails Unreadable { .. }
}

test "a garbled listing is refused" {
  lister_prints(each("/proc/7/fd/4|f|700|", "/etc|f|700|x|"))
  expect of_processes([7]) fails Unreadable { .. }
}

test "many processes are listed in several runs" {
  lister_prints("")
  _ = of_processes(List.filled_by(2500, pid => pid))
  expect Exec.calls.map(words => words.count(word => word.starts_with("/proc/")))
    == [1000, 1000, 500]
}

fn pipe_link(number: Size, target: Str, is_write_only: Bool = false) -> Link {
  Link { number, target, file_type: :pipe, is_write_only }
}

test "a pipe has a write time unless it's new, or has been read since" {
  lister_prints(
    "/proc/7/fd/3,10.0200,9.9000\n/proc/7/fd/4,5.1000,5.1000\n/proc/7/fd/5,5.0900,5.1000\n"
  )
  held: List<Link> = [pipe_link(3, "/written"), pipe_link(4, "/new"), pipe_link(5, "/read")]
  expect pipe_write_times(Map.of_pairs([(7, held)])) == Map.of_pairs([("/written", (10, 200))])
}

test "times are only asked for if a named pipe is open to read" {
  held: List<Link> = [pipe_link(1, "pipe:[9]"), pipe_link(2, "/log", is_write_only: true)]
  expect pipe_write_times(Map.of_pairs([(7, held)])).is_empty() and Exec.calls.is_empty()
}

test "a pipe's times are asked for once, however many have it open" {
  lister_prints("")
  held: List<Link> = [pipe_link(3, "/in"), pipe_link(4, "/in")]
  _ = pipe_write_times(Map.of_pairs([(7, held), (8, held)]))
  expect Exec.calls[0].filter(word => word.starts_with("/proc/")) == ["/proc/7/fd/3"]
}

test "garbled times are refused" {
  lister_prints(each("/proc/7/fd/3,1.0\n", "/proc/7/fd/3,1,2\n", "/etc,2.0,1.0\n"))
  held: List<Link> = [pipe_link(3, "/in")]
  expect pipe_write_times(Map.of_pairs([(7, held)])) fails Unreadable { .. }
}

test "the current folder is a full path" {
  lister_prints("/tmp/my app\n")
  expect current_folder() == "/tmp/my app\n"
  lister_prints("", "find: '/proc/self/cwd': No such file or directory\n", code: 1)
  expect current_folder() fails Unreadable { .. }
}

fn shell_prints(output: Str, code: Int = 0) {
  Exec.register("/bin/sh", Script { steps: [:stdout(output.replace("|", "\0"))], code })
}

test "each path that's followed has a destination" {
  shell_prints("y|/real\n|n||")
  expect follow(["/a/s", "/b/s"]).values() == [
    Destination { folder: "/real\n", is_socket: true },
    Destination { folder: "", is_socket: false },
  ]
}

test "a shell that fails or leaves out a path is refused" {
  (output, code) = each(("y|/a|", 0), ("y|/a|y|/b|", 2))
  shell_prints(output, code)
  expect follow(["/a/s", "/b/s"]) fails Unreadable { .. }
}

test "no shell is run for no paths" { expect follow([]).is_empty() and Exec.calls.is_empty() }
