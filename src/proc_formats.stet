// Parses the text files of /proc, which proc(5) describes.
import ./groups { Kind, Role, Socket }
import ./holders { IoCounts, ProcessId }

// `is_zombie` is about the main thread, which can exit while other threads carry on.
pub data Status { id: ProcessId, name: Text, parent: Int, is_zombie: Bool, threads: Int }

pub fn Status.is_running(self) -> Bool { not @is_zombie or @threads > 1 }

// Parses /proc/PID/stat. The name may have spaces and parentheses of its own.
pub fn parse_status(text: Str) -> Status? {
  (head, tail) = text.cut_last(')')
  (pid, name) = head.cut_text(" (")
  fields = (try tail).words().list()
  if fields.size < 20 { return none }
  Status {
    id: ProcessId { pid: try pid.to_int(), start_time: try fields[19].to_int() },
    name: try name,
    parent: try fields[1].to_int(),
    is_zombie: fields[0] is "Z" | "X",
    threads: try fields[17].to_int(),
  }
}

// Returns the soft limit on open files from /proc/PID/limits. Linux never lets it be unlimited.
pub fn parse_file_limit(text: Str) -> Size? {
  (_, rest) = text.cut_text("Max open files")
  Size.of(try (try (try rest).words().first()).to_int())
}

// Parses /proc/PID/io.
pub fn parse_io_counts(text: Str) -> IoCounts? {
  ["rchar:", bytes_read, "wchar:", bytes_written, ..] = text.words().list() else return none
  IoCounts { bytes_read: try bytes_read.to_int(), bytes_written: try bytes_written.to_int() }
}

// Reads /proc/PID/cmdline. A script's process has the script's name, but its shell comes first
// here.
pub fn runs_shell(command_line: Str) -> Bool {
  (program, _) = command_line.cut('\0')
  program.split('/').last() is some("sh" | "bash" | "dash")
}

// Adds the sockets in a table of /proc/net: unix, or else tcp, udp or their IPv6 forms.
pub fn add_sockets(edit sockets: Map<Int, Socket>, kind: Kind, table: Str) {
  inode_column = if kind is :unix_socket { 6 } else { 9 }
  for line in table.lines() {
    fields = line.words().list()

    // This skips the heading, and the rest of a path that has a line break in it.
    inode = fields.get(inode_column)?.to_int() else continue
    path = if kind is :unix_socket { after_columns(line, inode_column + 1) } else { "" }
    sockets[inode] = Socket {
      kind,
      path,
      role: socket_role(path, flags: fields[3], style: fields[4], state: fields[5]),
    }
  }
}

// Columns are padded on the left, and one space comes after the last.
fn after_columns(line: Str, columns: Int) -> Str {
  var rest = line
  for _ in 0..columns { rest = rest.trim_start().cut(' ').1 else "" }
  rest
}

// A socket with an abstract name, which begins with @, may be a lock that will never listen.
fn socket_role(path: Str, flags: Str, style: Str, state: Str) -> Role {
  (listening, datagrams, unconnected) = ("00010000", "0002", "01")
  if path.is_empty() { return :other }
  if flags == listening or style == datagrams { return :endpoint }
  if state == unconnected and not path.starts_with("@") { :future_endpoint } else { :other }
}

// Returns the processes below `ancestor`, at any depth.
pub fn descendants(processes: [Status], ancestor: Int) -> List<Status> {
  var children = Map<Int, List<Status>>()
  for process in processes { children.get_or_insert(process.parent, []).push(process) }

  // Each list is taken just once, so this ends even if reused pids seem to form a cycle.
  var found = children.swap_remove(ancestor) else [], next = 0
  while next < found.size {
    found.append(children.swap_remove(found[next].id.pid) else [])
    next += 1
  }

  found
}
