import exec { FakeExec, FakeStreams, Scripts }
import ./fake_tools { find_prints }
import ./tools { Unreadable }

with Exec, Scripts = FakeExec.new(), Net = FakeStreams.new()

fn pipe_link(number: Size, target: Str, is_write_only: Bool = false) -> Link {
  Link { number, target, file_type: :pipe, is_write_only }
}

test "a pipe has a write time unless it's new, or has been read since" {
  find_prints(
    "/proc/7/fd/3,10.0200,9.9000\n/proc/7/fd/4,5.1000,5.1000\n/proc/7/fd/5,5.0900,5.1000\n"
  )
  held: List<Link> = [pipe_link(3, "/written"), pipe_link(4, "/new"), pipe_link(5, "/read")]
  expect unread_writes(Map.of_pairs([(7, held)])) == Map.of_pairs([("/written", (10, 200))])
}

test "times are only asked for if a named pipe is open to read" {
  held: List<Link> = [pipe_link(1, "pipe:[9]"), pipe_link(2, "/log", is_write_only: true)]
  expect unread_writes(Map.of_pairs([(7, held)])).is_empty() and Exec.calls.is_empty()
}

test "a pipe's times are asked for once, however many have it open" {
  find_prints("")
  held: List<Link> = [pipe_link(3, "/in"), pipe_link(4, "/in")]
  _ = unread_writes(Map.of_pairs([(7, held), (8, held)]))
  expect Exec.calls[0].filter(word => word.starts_with("/proc/")) == ["/proc/7/fd/3"]
}

test "garbled times are refused" {
  find_prints(each("/proc/7/fd/3,1.0\n", "/proc/7/fd/3,1,2\n", "/etc,2.0,1.0\n"))
  held: List<Link> = [pipe_link(3, "/in")]
  expect unread_writes(Map.of_pairs([(7, held)])) fails Unreadable { .. }
}
