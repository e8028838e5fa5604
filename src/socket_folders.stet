// Finds the real folder that each Unix socket is bound in. The kernel only keeps the path that it
// was bound by, which may be relative or go through links, so that path is followed again.
import ./groups { Link, Socket }
import ./links { Destination }

// A path that a socket was bound by, and a thread that it's taken to start from.
data Binding { thread: Int, path: Text }

// `open` has each thread's descriptors, with parents first.
pub fn fill_in(edit sockets: Map<Int, Socket>, open: Map<Int, List<Link>>) {
  by_inode = bindings(sockets, open)
  destinations =
    links.follow(Set.of(by_inode.values().map(binding => binding.path_in_proc())).keys())
  for inode, binding in by_inode {
    sockets[inode].folder = real_folder(binding.path, destinations[binding.path_in_proc()])
  }
}

// A socket goes by the first process that has it, and a connection by its listener.
fn bindings(sockets: Map<Int, Socket>, open: Map<Int, List<Link>>) -> Map<Int, Binding> {
  var by_inode = Map<Int, Binding>(), listeners = Map<Text, Binding>()
  for thread, held in open {
    bound = groups.socket_inodes(held).filter(inode => sockets.get(inode)?.has_file() else false)
    for inode in bound.sorted_by(inode => sockets[inode].role is :other) {
      Socket { path, role, .. } = sockets[inode]
      if not by_inode.has(inode) {
        listener = if role is :other { listeners.get(path) } else { none }
        by_inode[inode] = listener else Binding { thread, path }
      }

      if role is :endpoint { listeners[path] = by_inode[inode] }
    }
  }

  by_inode
}

// The process may have moved on since it bound the socket, or a link may have changed. So unless
// the path spells out its real folder, the socket has to be there still, or it's in no folder.
fn real_folder(path: Str, destination: Destination) -> Text {
  is_sure = destination.is_socket or destination.folder == groups.folder_of(path)
  if is_sure { destination.folder } else { "" }
}

fn Binding.path_in_proc(self) -> Text {
  start = if @path.starts_with("/") { "root" } else { "cwd/" }
  "/proc/{@thread}/{start}{@path}"
}
