import exec { FakeExec, FakeStreams, Script, Scripts }
import system { FakeDisk }
import tasks
import ./fake_tools { find_prints, shell_prints }
import ./groups { Group }

with Exec, Scripts = FakeExec.new(),
  Net = FakeStreams.new(),
  Fs, Disk, FileInfo, FileControl = FakeDisk.new(),
  Observer = ProcFolder {}

fn add_process(pid: Int, parent: Int, state: Str = "S", threads: Int = 1, start_time: Int = 5) {
  Fs.files["/proc/{pid}/stat"] =
    "{pid} (app) {state} {parent} 0 0 0 0 0 0 0 0 0 0 0 0 0 20 0 {threads} 0 {start_time}".bytes
  Fs.files["/proc/{pid}/limits"] = "Max open files {pid}00 9999 files".bytes
}

fn folders_listed() -> List<Text> { Exec.calls[0].filter(word => word.starts_with("/proc/")) }

test "the server, its workers and its orphans are read, and nobody else" {
  add_process(10, parent: 1)   // This program.
  add_process(11, parent: 10)  // The tracker of the server's tree.
  add_process(12, parent: 11)  // The server.
  add_process(13, parent: 12)
  add_process(14, parent: 11)
  add_process(15, parent: 12, state: "Z")
  add_process(16, parent: 10)
  Fs.files["/proc/12/net/unix"] = "0: 2 0 0 1 1 77 /run/app.sock\n".bytes
  shell_prints("y|/run|")
  find_prints(
    "/proc/12/fd/3|s|700|socket:[77]|/proc/13/fd/3|s|700|socket:[78]|/proc/14/fd/0|f|700|/a/b|"
  )

  :seen(holders) = Observer.look(12) else panic("the server is running")
  expect folders_listed() == ["/proc/12/fd", "/proc/14/fd", "/proc/13/fd"]
  expect holders.map(holder => (Int(holder.limit), holder.descriptors[0].group)) == [
    (1200, Group { kind: :unix_socket, folder: "/run" }),
    (1400, Group { kind: :file, folder: "/a" }),
    (1300, Group { kind: :other_socket }),
  ]
  expect holders.map(holder => holder.descriptors[0].number) == [3, 0, 3]
}

test "a server is gone once it has exited, even if a worker hasn't" {
  if each(true, false) { add_process(12, parent: 11, state: "Z") }
  add_process(13, parent: 11)
  expect Observer.look(12) is :gone
}

test "a server whose main thread has exited is read through another thread" {
  add_process(12, parent: 11, state: "Z", threads: 2)
  for thread in [12, 19] { Fs.files["/proc/12/task/{thread}/stat"] = [] }
  Fs.files["/proc/19/limits"] = Fs.files["/proc/12/limits"]
  find_prints("/proc/19/fd/0|f|700|/a/b|")
  expect Observer.look(12) is :seen([holder])
    and holder.id.pid == 12
    and holder.descriptors.size == 1
}

test "a server whose main thread has exited keeps its sockets" {
  add_process(12, parent: 11, state: "Z", threads: 2)
  for thread in [12, 19] { Fs.files["/proc/12/task/{thread}/stat"] = [] }
  Fs.files["/proc/19/limits"] = Fs.files["/proc/12/limits"]
  Fs.files["/proc/19/net/unix"] = "0: 2 0 00010000 0001 01 77 @app\n".bytes
  find_prints("/proc/19/fd/3|s|700|socket:[77]|")
  expect Observer.look(12) is :seen([holder]) and holder.has(:endpoint)
}

test "a socket has its kind in any process, even if only that process's own table lists it" {
  add_process(12, parent: 11)
  add_process(13, parent: 12)
  add_process(14, parent: 12, state: "Z", threads: 2)
  for thread in [14, 19] { Fs.files["/proc/14/task/{thread}/stat"] = [] }
  Fs.files["/proc/19/limits"] = Fs.files["/proc/14/limits"]

  // A process that has a network of its own has its own tables too.
  for thread in [12, 13, 19] { Fs.files["/proc/{thread}/net/unix"] = [] }
  thread = each(12, 13, 19)
  (table, line, kind) = each(
    ("unix", "0: 2 0 0 1 1 77", Kind.unix_socket),
    ("tcp6", "0: 0 0 0 0 0 0 0 0 77", Kind.tcp_socket),
    ("udp", "0: 0 0 0 0 0 0 0 0 77", Kind.udp_socket),
  )
  Fs.files["/proc/{thread}/net/{table}"] = line.bytes
  find_prints("/proc/12/fd/0|s|700|socket:[5]|/proc/{thread}/fd/3|s|700|socket:[77]|")
  expect Observer.look(12) is :seen(holders)
    and holders.flat_map(holder => holder.descriptors.map(open => open.group.kind))
      == [:other_socket, kind]
}

test "a file that can't be read isn't taken for a process that's gone" {
  add_process(12, parent: 11)
  find_prints("")
  Fs.denied = ["/proc/12/limits"]
  expect Observer.look(12) is :unreadable(_)
}

// Looks at process 12, and makes a change while its links are being read.
fn look_during(change: fn()) -> Observer.look {
  Exec.register("find", Script { steps: [:sleep(2s)] })
  (answer, _) = tasks.all(
    () => Observer.look(12),
    () => {
      _ = tasks.sleep(1s)
      change()
    },
  )
  answer
}

test "a server that dies during a look isn't taken to have closed everything" {
  add_process(12, parent: 11)
  is_pid_reused = each(false, true)
  answer = look_during(() => {
    if is_pid_reused {
      add_process(12, parent: 11, start_time: 6)
    } else {
      add_process(12, parent: 11, state: "Z")
    }
  })

  expect answer is :gone
}

test "a worker that exits during a look is left out, and isn't the server's death" {
  add_process(12, parent: 11)
  add_process(13, parent: 12)
  answer = look_during(() => { Fs.files["/proc/13/limits"] = [] })
  expect answer is :seen([holder]) and holder.id.pid == 12
}

test "links that can't be listed aren't taken for a server with nothing open" {
  add_process(12, parent: 11)
  Exec.register("find", each(Script { runnable: false }, Script { code: 1 }))
  expect Observer.look(12) is :unreadable(_)
}
