// Reads the times of named pipes, from which requests.stet tells whether a request is unread.
import exec
import ./groups { Link }
import ./holders { Timestamp }
import ./tools

// For each named pipe that's open to read, returns when it was last written to, unless its times
// show a read since. The pipes aren't opened.
pub fn unread_writes(open: Map<Int, List<Link>>) -> Map<Text, Timestamp> {
  // Workers may share a pipe many times over. Its first descriptor is the likeliest to stay open.
  var pipe_at = Map<Text, Text>(), pipes = Set<Text>()
  for pid, held in open {
    for link in held {
      if not link.reads_named_pipe() or pipes.has(link.target) { continue }
      pipes.add(link.target)
      pipe_at["/proc/{pid}/fd/{link.number}"] = link.target
    }
  }

  var times = Map<Text, Timestamp>()
  for paths in pipe_at.keys().chunks(tools.paths_per_run) {
    command: Command =
      "find -H {exec.any_argument(paths)} -maxdepth 0 -type p -printf %p,%T@,%A@\\n"
    for line in tools.run(command).utf8_lossy().lines() {
      (pipe, modified, accessed) = parse_times(line, pipe_at) else fail tools.garbled()
      if modified > accessed { times[pipe] = modified }
    }
  }

  times
}

fn parse_times(line: Str, pipe_at: Map<Text, Text>) -> (Text, Timestamp, Timestamp)? {
  [path, modified, accessed] = line.split(',').list() else return none
  (try pipe_at.get(path), try parse_timestamp(modified), try parse_timestamp(accessed))
}

fn parse_timestamp(text: Str) -> Timestamp? {
  (seconds, fraction) = text.cut('.')
  (try seconds.to_int(), try fraction?.to_int())
}
