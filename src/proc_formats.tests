const after_name = "S 2432 2433 1522 0 -1 4194304 72 22 0 0 0 0 0 0 20 0 3 0 118474 2654208 401\n"

test "a status is read whatever the process calls itself" (name: Text) {
  id = ProcessId { pid: 2433, start_time: 118474 }
  for tricky in [name, "a) Z 1 (b"] {
    expect parse_status("2433 ({tricky}) {after_name}")
      == Status { id, name: tricky, parent: 2432, is_zombie: false, threads: 3 }
  }
}

expect parse_status(each("", "1 (a) S 0", "x (a) {after_name}")) is none

expect runs_shell(each("/bin/sh\0-c\0app\0", "bash\0./start\0"))
expect not runs_shell(each("", "/usr/bin/ssh\0", "app\0/bin/sh\0"))

test "the soft limit is read" {
  limits = """
    Max processes             96334                96334                processes
    Max open files            1024                 20000                files
    """
  expect parse_file_limit(limits) == 1024
  expect parse_file_limit("") is none
}

expect parse_io_counts("rchar: 6976\nwchar: 12\nsyscr: 10\n")
  == IoCounts { bytes_read: 6976, bytes_written: 12 }

expect parse_io_counts("") is none

test "sockets are read from both kinds of table" {
  unix = """
    Num       RefCount Protocol Flags    Type St Inode Path
    0000000037f7cae5: 00000003 00000000 00000000 0001 03  2230
    00000000e17bf6b9: 00000002 00000000 00010000 0001 01 13066 /run/my app/s
    """
  tcp = """
    sl  local_address rem_address   st tx_queue rx_queue tr tm->when retrnsmt   uid  timeout inode
     0: 0100007F:1F90 00000000:0000 0A 00000000:00000000 00:00000000 00000000     0        0 3124 1
    """
  var sockets = Map<Int, Socket>()
  add_sockets(edit sockets, :unix_socket, unix)
  add_sockets(edit sockets, :tcp_socket, tcp)
  expect sockets == Map.of_pairs([
    (2230, Socket { kind: :unix_socket }),
    (13066, Socket { kind: :unix_socket, path: "/run/my app/s", role: :endpoint }),
    (3124, Socket { kind: :tcp_socket }),
  ])
}

test "a socket's folder keeps both of its spaces" {
  var sockets = Map<Int, Socket>()
  add_sockets(edit sockets, :unix_socket, "0: 00000002 00000000 00010000 0001 01     7 /a  b/s\n")
  expect sockets[7].path == "/a  b/s"
}

test "a socket's path is read as it is, up to any line break" (inode: u32, name: Text) {
  path = "/{name.replace("\n", " ")}/s"
  var sockets = Map<Int, Socket>()
  line = "0: 00000002 00000000 00010000 0001 01 {"{inode}".pad_start(5)} {path}\n"
  add_sockets(edit sockets, :unix_socket, line)
  expect sockets[inode].path == path
}

test "a named socket is an endpoint once a client can reach it" {
  (columns, role) = each(
    ("00010000 0001 01 7 /run/s", Role.endpoint),
    ("00010000 0005 01 7 @name", Role.endpoint),
    ("00000000 0002 01 7 /run/s", Role.endpoint),
    ("00000000 0001 01 7 /run/s", Role.future_endpoint),
    ("00000000 0001 03 7 /run/s", Role.other),
    ("00000000 0001 01 7 @lock", Role.other),
    ("00000000 0002 01 7", Role.other),
  )
  var sockets = Map<Int, Socket>()
  add_sockets(edit sockets, :unix_socket, "0: 00000002 00000000 {columns}")
  expect sockets[7].role == role
}

type Pid = Int where 0 <= it <= 6

test "a descendant is a process whose parents lead to the ancestor" (parents: Map<Pid, Pid>) {
  processes = parents.map((pid, parent) => {
    Status { id: ProcessId { pid, start_time: 0 }, name: "", parent, is_zombie: false, threads: 1 }
  })

  expected = parents.keys().filter(pid => {
    var above = pid
    for _ in 0..7 {
      above = parents.get(above) else return false
      if above == 0 { return true }
    }

    false
  })

  expect descendants(processes, 0).map(process => process.id.pid).sorted()
    == expected.map(pid => Int(pid)).sorted()
}
