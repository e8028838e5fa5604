// Looks in /proc for the server's processes, and what they have open.
import io
import system
import unix
import ./groups { Kind, Link, Socket }
import ./holders { Descriptor, Holder, IoCounts, PipeWrite }
import ./links
import ./pipe_times
import ./proc_formats { Status }
import ./socket_folders
import ./tools

pub port Observer {
  // A process is seen after its parent. `:gone` means that `server_pid` isn't running, whatever its
  // workers do. `:unreadable` may pass, as when a worker was halfway through exiting.
  look(server_pid: Int) within 1m -> seen(List<Holder>) | gone | unreadable(Text)
}

pub data ProcFolder {}

pub ProcFolder is Observer {
  fn look(self, server_pid: Int) -> Observer.look {
    holders = read_holders(server_pid) catch e {
      return match e {
        tools.Unreadable(failure) => :unreadable(failure.reason)
        io.Error(failure) => :unreadable("{failure.unquoted()}")
      }
    }

    if holders is some(seen) { :seen(seen) } else { :gone }
  }
}

fn read_holders(server_pid: Int) -> List<Holder>? {
  server = try running_process(server_pid)

  // The server's parent is the process that tracks its tree. That adopts orphans, so a worker is
  // still below it after detaching itself.
  family =
    proc_formats.descendants(all_processes(), server.parent).filter(process => process.is_running())
  thread_ids = family.map(process => live_thread(process))
  open = links.of_processes(thread_ids)
  sockets = read_sockets(open)

  // In the other order, a look could see a read and miss its write, which would later seem unread.
  io_counts = thread_ids.map(id => io_counts_of(id))
  write_times = pipe_times.unread_writes(open)
  var holders = List<Holder>()
  for index, process in family {
    limit = file_limit(thread_ids[index]) else continue
    held = open.get(thread_ids[index]) else []
    pipe_writes = held.filter(link => link.reads_named_pipe()).filter_map(link => {
      some(PipeWrite { pipe: link.target, time: try write_times.get(link.target) })
    })

    descriptors = held.map(link => {
      Descriptor {
        number: link.number,
        group: groups.group_of(link, sockets),
        target: link.target,
        role: groups.role_of(link, sockets),
      }
    })

    holders.push(Holder {
      id: process.id,
      name: process.name,
      parent: process.parent,
      is_shell: is_shell(process.id.pid),
      limit,
      descriptors,
      io_counts: io_counts[index],
      pipe_writes,
    })
  }

  // A server that died meanwhile would seem to have given everything back.
  if running_process(server_pid)?.id == server.id { holders } else { none }
}

fn all_processes() -> List<Status> {
  io.list_names("/proc").filter_map(name => {
    // Where /proc is mounted with hidepid=1, other users' processes are listed but closed.
    status_of(try name.to_int()) catch io.Error { reason: :denied, .. } { none }
  })
}

fn running_process(pid: Int) -> Status? {
  status = try status_of(pid)
  if status.is_running() { status } else { none }
}

fn status_of(pid: Int) -> Status? {
  path: Path = "/proc/{pid}/stat"
  proc_formats.parse_status(try read_unless_gone(pid, path)) else fail io.error(path, :invalid)
}

fn file_limit(pid: Int) -> Size? {
  // The file is empty once the process has exited.
  proc_formats.parse_file_limit(try read_unless_gone(pid, "/proc/{pid}/limits"))
}

// Only root may read these once a process has begun to exit.
fn io_counts_of(pid: Int) -> IoCounts? {
  text = read_unless_gone(pid, "/proc/{pid}/io") catch io.Error { reason: :denied, .. } { none }
  proc_formats.parse_io_counts(try text)
}

fn is_shell(pid: Int) -> Bool {
  read_unless_gone(pid, "/proc/{pid}/cmdline") is some(words) and proc_formats.runs_shell(words)
}

// A process's descriptors are shown under any of its threads, except one that has exited.
fn live_thread(process: Status) -> Int {
  pid = process.id.pid
  if not process.is_zombie { return pid }
  threads = io.list_names("/proc/{pid}/task") catch io.Error { reason: :missing, .. } { return pid }
  threads.filter_map(name => name.to_int()).first_where(thread => thread != pid) else pid
}

// Each network namespace has tables of its own, which are shown under any live thread in it.
fn read_sockets(open: Map<Int, List<Link>>) -> Map<Int, Socket> {
  inodes = open.values().flat_map(held => groups.socket_inodes(held))
  var sockets = Map<Int, Socket>(), networks = Set<Int>()
  for thread, held in open {
    if groups.socket_inodes(held).all(inode => sockets.has(inode)) { continue }
    network = io.stat("/proc/{thread}/net/unix")?.inode else continue
    if not networks.has(network) { add_tables(edit sockets, thread, inodes) }
    networks.add(network)
  }

  socket_folders.fill_in(edit sockets, open)
  sockets
}

// The tables for IP are slow to read, so they're left alone once every socket is accounted for.
fn add_tables(edit sockets: Map<Int, Socket>, thread: Int, inodes: [Int]) {
  tables: List<(Text, Kind)> = [
    ("unix", :unix_socket),
    ("tcp", :tcp_socket),
    ("tcp6", :tcp_socket),
    ("udp", :udp_socket),
    ("udp6", :udp_socket),
  ]
  for (name, kind) in tables {
    if inodes.all(inode => sockets.has(inode)) { break }

    // A kernel without IPv6 has no tables for it.
    if read_unless_gone(thread, "/proc/{thread}/net/{name}") is some(table) {
      proc_formats.add_sockets(edit sockets, kind, table)
    }
  }
}

// A read fails in other ways than `:missing` if the process exits after its file was opened.
fn read_unless_gone(pid: Int, path: Path) -> Text? {
  contents = io.read(path) catch e {
    if e.reason is :missing or not io.exists("/proc/{pid}") { return none }
    fail e
  }

  system.decode_file_name(contents)
}
