// Finds the real folder that each Unix socket is bound in. The kernel only keeps the path that it
// was bound by, which may be relative or go through links, so that path is followed again.
import ./commands
import ./groups { Link, Socket }
import ./tools

// A path that a socket was bound by, and a thread that it's taken to start from.
data Binding { thread: Int, path: Text }

// `open` has each thread's descriptors, with parents first.
pub fn fill_in(edit sockets: Map<Int, Socket>, open: Map<Int, List<Link>>) {
  by_inode = bindings(sockets, open)
  destinations = follow(Set.of(by_inode.values().map(binding => binding.path_in_proc())).keys())
  for inode, binding in by_inode {
    sockets[inode].folder = real_folder(binding.path, destinations[binding.path_in_proc()])
  }
}

// A socket goes by the first process that has it, and a connection by its listener.
fn bindings(sockets: Map<Int, Socket>, open: Map<Int, List<Link>>) -> Map<Int, Binding> {
  var by_inode = Map<Int, Binding>(), listeners = Map<Text, Binding>()
  for thread, held in open {
    bound = groups.socket_inodes(held).filter(inode => sockets.get(inode)?.has_file() else false)
    for inode in bound.sorted_by(inode => sockets[inode].role is :other) {
      Socket { path, role, .. } = sockets[inode]
      if not by_inode.has(inode) {
        listener = if role is :other { listeners.get(path) } else { none }
        by_inode[inode] = listener else Binding { thread, path }
      }

      if role is :endpoint { listeners[path] = by_inode[inode] }
    }
  }

  by_inode
}

// The process may have moved on since it bound the socket, or a link may have changed. So unless
// the path spells out its real folder, the socket has to be there still, or it's in no folder.
fn real_folder(path: Str, destination: Destination) -> Text {
  is_sure = destination.is_socket or destination.folder == groups.folder_of(path)
  if is_sure { destination.folder } else { "" }
}

fn Binding.path_in_proc(self) -> Text {
  start = if @path.starts_with("/") { "root" } else { "cwd/" }
  "/proc/{@thread}/{start}{@path}"
}

// Where a path leads now: its real folder, which is empty if there's none, and whether it's a
// socket.
data Destination { folder: Text, is_socket: Bool }

const following_script = """
  for path; do
    if [ -S "$path" ] && [ ! -L "$path" ]; then is_socket=y; else is_socket=n; fi
    cd -P "$\{path%/*}/" 2>/dev/null || PWD=
    printf '%s\\0%s\\0' $is_socket "$PWD"
  done
  """

// The paths are absolute. find can't print a real path, so a shell follows them, many in one run.
fn follow(paths: [Text]) -> Map<Text, Destination> {
  var destinations = Map<Text, Destination>()
  for some_paths in paths.chunks(tools.paths_per_run) {
    fields = tools.fields_in(tools.run(commands.script(following_script, some_paths)))
    if fields.size != 2 * some_paths.size { fail tools.garbled() }
    for at, path in some_paths {
      destinations[path] = Destination {
        folder: fields[2 * at + 1],
        is_socket: fields[2 * at] == "y",
      }
    }
  }

  destinations
}
