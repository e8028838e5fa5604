import exec { FakeExec, FakeStreams, Scripts }
import ./fake_tools { shell_prints }
import ./groups { Role }
import ./tools { Unreadable }

with Exec, Scripts = FakeExec.new(), Net = FakeStreams.new()

test "a socket has a folder if it's still there, or if its path spells that out" {
  (path, folder, is_plain) = each(
    ("/run/s", "/run", true),
    ("/s", "/", true),
    ("/link/s", "/run", false),
    ("run/s", "/app/run", false),
    ("s", "/app", false),
  )
  is_socket = each(true, false)
  expect real_folder(path, Destination { folder, is_socket })
    == if is_socket or is_plain { folder } else { "" }
}

expect real_folder(each("/gone/s", "s"), Destination { folder: "", is_socket: false }) == ""

// The thread that each socket's path starts from. Threads and inodes count from 0.
fn starts(bound: [(Str, Role)], held: [List<Int>]) -> List<Int?> {
  var sockets = Map<Int, Socket>(), open = Map<Int, List<Link>>()
  for inode, (path, role) in bound { sockets[inode] = Socket { kind: :unix_socket, path, role } }
  for thread, inodes in held {
    open[thread] = inodes.map(inode => Link { number: 3, target: "socket:[{inode}]" })
  }

  found = bindings(sockets, open)
  List.filled_by(bound.size, inode => found.get(inode)?.thread)
}

test "a worker's connections go by their listener, whether or not it has that too" {
  held: List<Int> = if each(true, false) { [1, 0] } else { [1] }
  expect starts([("s", :endpoint), ("s", :other)], [[0], held]) == [some(0), some(0)]
}

test "workers that bind the same path each keep their own" {
  bound: List<(Str, Role)> = [
    ("s", :endpoint),
    ("s", :endpoint),
    ("s", :other),
    ("s", :future_endpoint),
  ]
  expect starts(bound, [[0], [2, 1], [3]]) == [some(0), some(1), some(1), some(2)]
}

test "abstract and unnamed sockets have no path to follow" {
  expect starts([("@/tmp/bus", :endpoint), ("", :other)], [[0, 1, 2]]).all(start => start is none)
}

test "each path that's followed has a destination" {
  shell_prints("y|/real\n|n||")
  expect follow(["/a/s", "/b/s"]).values() == [
    Destination { folder: "/real\n", is_socket: true },
    Destination { folder: "", is_socket: false },
  ]
}

test "a shell that fails or leaves out a path is refused" {
  (output, code) = each(("y|/a|", 0), ("y|/a|y|/b|", 2))
  shell_prints(output, code)
  expect follow(["/a/s", "/b/s"]) fails Unreadable { .. }
}

test "no shell is run for no paths" { expect follow([]).is_empty() and Exec.calls.is_empty() }
