// Lists processes' descriptors, which are the links in /proc/PID/fd.
//
// Stet's file calls can list /proc/PID/fd, but don't open it, which they'd need to read a link
// there. So GNU find reads them, for many processes in one run.
import exec
import ./groups { FileType, Link }
import ./tools

// Returns the links of each process, in order of their numbers. One that has exited has none.
pub fn of_processes(pids: [Int]) -> Map<Int, List<Link>> {
  var links = Map<Int, List<Link>>()
  for some_pids in pids.chunks(tools.paths_per_run) {
    folders = some_pids.map(pid => "/proc/{pid}/fd")
    command: Command =
      "find {exec.any_argument(folders)} -mindepth 1 -maxdepth 1 -printf %p\\0%Y\\0%m\\0%l\\0"
    add_listing(edit links, tools.run(command))
  }

  links
}

fn add_listing(edit links: Map<Int, List<Link>>, listing: [u8]) {
  for entry in tools.fields_in(listing).chunks(4) {
    (pid, link) = parse_entry(entry) else fail tools.garbled()

    // There's no target if the descriptor was closed just after it was listed.
    if not link.target.is_empty() { links.get_or_insert(pid, []).push(link) }
  }
}

fn parse_entry(fields: [Text]) -> (Int, Link)? {
  [path, letter, mode, target] = fields else return none
  ["", "proc", pid, "fd", number] = path.split('/').list() else return none

  // A link's own mode says how its descriptor was opened.
  link = Link {
    number: try Size.of(try number.to_int()),
    target,
    file_type: file_type(letter),
    is_write_only: mode == "300",
  }

  (try pid.to_int(), link)
}

table file_type(letter: Str) -> FileType {
  "d"        => :folder
  "p"        => :pipe
  "b" or "c" => :device
  else       => :other
}
