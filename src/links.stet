// Reads the links in /proc/PID/fd, and the one to the current folder, and follows sockets' paths.
//
// Stet's file calls can list /proc/PID/fd, but don't open it, which they'd need to read a link
// there. So GNU find reads them, for many processes in one run.
import exec
import system
import ./commands
import ./groups { FileType, Link }
import ./holders { Timestamp }

pub data Unreadable { reason: Text }

// This keeps a command line far below the system's limit.
const paths_per_run = 1000

// Returns the links of each process, in order of their numbers. One that has exited has none.
pub fn of_processes(pids: [Int]) -> Map<Int, List<Link>> {
  var links = Map<Int, List<Link>>()
  for some_pids in pids.chunks(paths_per_run) {
    folders = some_pids.map(pid => "/proc/{pid}/fd")
    command: Command =
      "find {exec.any_argument(folders)} -mindepth 1 -maxdepth 1 -printf %p\\0%Y\\0%m\\0%l\\0"
    add_listing(edit links, run_tool(command))
  }

  links
}

// The current folder, which find inherits. Like a descriptor's path, it has no symbolic link in it.
// `io.real_path` would need the right to read everything there.
pub fn current_folder() -> Text {
  path = system.decode_file_name(run_tool("find /proc/self/cwd -maxdepth 0 -printf %l"))
  if not path.starts_with("/") { fail garbled() }
  path
}

// Where a path leads now: its real folder, which is empty if there's none, and whether it's a
// socket.
pub data Destination { folder: Text, is_socket: Bool }

const following_script = """
  for path; do
    if [ -S "$path" ] && [ ! -L "$path" ]; then is_socket=y; else is_socket=n; fi
    cd -P "$\{path%/*}/" 2>/dev/null || PWD=
    printf '%s\\0%s\\0' $is_socket "$PWD"
  done
  """

// The paths are absolute. find can't print a real path, so a shell follows them, many in one run.
pub fn follow(paths: [Text]) -> Map<Text, Destination> {
  var destinations = Map<Text, Destination>()
  for some_paths in paths.chunks(paths_per_run) {
    fields = fields_in(run_tool(commands.script(following_script, some_paths)))
    if fields.size != 2 * some_paths.size { fail garbled() }
    for at, path in some_paths {
      destinations[path] = Destination {
        folder: fields[2 * at + 1],
        is_socket: fields[2 * at] == "y",
      }
    }
  }

  destinations
}

// For each named pipe that's open to read, returns when it was last written to, unless its times
// show a read since. The pipes aren't opened.
pub fn pipe_write_times(open: Map<Int, List<Link>>) -> Map<Text, Timestamp> {
  // Workers may share a pipe many times over. Its first descriptor is the likeliest to stay open.
  var pipe_at = Map<Text, Text>(), pipes = Set<Text>()
  for pid, held in open {
    for link in held {
      if not link.reads_named_pipe() or pipes.has(link.target) { continue }
      pipes.add(link.target)
      pipe_at["/proc/{pid}/fd/{link.number}"] = link.target
    }
  }

  var times = Map<Text, Timestamp>()
  for paths in pipe_at.keys().chunks(paths_per_run) {
    command: Command =
      "find -H {exec.any_argument(paths)} -maxdepth 0 -type p -printf %p,%T@,%A@\\n"
    for line in run_tool(command).utf8_lossy().lines() {
      (pipe, modified, accessed) = parse_times(line, pipe_at) else fail garbled()
      if modified > accessed { times[pipe] = modified }
    }
  }

  times
}

fn parse_times(line: Str, pipe_at: Map<Text, Text>) -> (Text, Timestamp, Timestamp)? {
  [path, modified, accessed] = line.split(',').list() else return none
  (try pipe_at.get(path), try parse_timestamp(modified), try parse_timestamp(accessed))
}

fn parse_timestamp(text: Str) -> Timestamp? {
  (seconds, fraction) = text.cut('.')
  (try seconds.to_int(), try fraction?.to_int())
}

fn garbled() -> Unreadable {
  Unreadable { reason: "find or sh printed something unexpected" }
}

fn run_tool(command: Command) -> List<u8> {
  // Its errors are told apart by their words, so they mustn't be translated.
  options = exec.Start {
    settings: [exec.EnvVar { name: "LC_ALL", value: "C" }],
    has_side_effects: false,
  }

  run = exec.run(command, options) catch e { fail Unreadable { reason: "{e}" } }
  complaints = run.error.utf8_lossy().lines().map(line => copy line)
  if complaints.first_where(line => not is_about_something_gone(line)) is some(reason) {
    fail Unreadable { reason }
  }

  if run.status != :exited(if complaints.is_empty() { 0 } else { 1 }) {
    fail Unreadable { reason: "find or sh didn't finish" }
  }

  run.unchecked_output
}

// The server runs meanwhile, so a descriptor may close or a worker exit halfway through.
fn is_about_something_gone(complaint: Str) -> Bool {
  complaint.ends_with(": No such file or directory") or complaint.ends_with(": No such process")
}

fn add_listing(edit links: Map<Int, List<Link>>, listing: [u8]) {
  for entry in fields_in(listing).chunks(4) {
    (pid, link) = parse_entry(entry) else fail garbled()

    // There's no target if the descriptor was closed just after it was listed.
    if not link.target.is_empty() { links.get_or_insert(pid, []).push(link) }
  }
}

// Each field ends with a zero byte.
fn fields_in(output: [u8]) -> List<Text> {
  var fields = output.split(0).map(field => system.decode_file_name(field))
  _ = fields.pop()
  fields
}

fn parse_entry(fields: [Text]) -> (Int, Link)? {
  [path, letter, mode, target] = fields else return none
  ["", "proc", pid, "fd", number] = path.split('/').list() else return none

  // A link's own mode says how its descriptor was opened.
  link = Link {
    number: try Size.of(try number.to_int()),
    target,
    file_type: file_type(letter),
    is_write_only: mode == "300",
  }

  (try pid.to_int(), link)
}

table file_type(letter: Str) -> FileType {
  "d"        => :folder
  "p"        => :pipe
  "b" or "c" => :device
  else       => :other
}
