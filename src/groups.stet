// Sorts a descriptor into its group, by kind and folder, from the target of its link in /proc.

pub table Kind | plural: Str {
  file         | "files"
  deleted_file | "deleted files"
  memory_file  | "memory files"
  folder       | "folders"
  device       | "devices"
  named_pipe   | "named pipes"
  pipe         | "pipes"
  unix_socket  | "Unix sockets"
  tcp_socket   | "TCP sockets"
  udp_socket   | "UDP sockets"
  other_socket | "other sockets"
  epoll        | "epoll instances"
  eventfd      | "eventfds"
  timerfd      | "timerfds"
  signalfd     | "signalfds"
  inotify      | "inotify instances"
  pidfd        | "pidfds"
  other        | "other descriptors"
}

// `folder` is a real path, with no links or dots. It's empty for a descriptor that's in none.
pub data Group { kind: Kind, folder: Text = "" }

// A row of the report's table, in which one or more groups are counted. Its `folder` may stand for
// many, as /tmp/* does, so it's only a name and not a path.
pub data Row { kind: Kind, folder: Text = "" }

pub fn Row.name(self) -> Text {
  if @folder.is_empty() { @kind.plural } else { "{@kind.plural} in {@folder}" }
}

// What a link leads to. A path alone doesn't tell a file from a named pipe.
pub type FileType = folder | pipe | device | other

// An entry of /proc/PID/fd.
pub data Link {
  number: Size,
  target: Text,
  file_type: FileType = :other,
  is_write_only: Bool = false,
}

// `path` is what a Unix socket, or the listener that accepted it, was bound by, and `folder` is the
// real folder that it's in. Either may be empty.
pub data Socket { kind: Kind, path: Text = "", folder: Text = "", role: Role = :other }

// The name of an abstract socket begins with @, and isn't in a folder even if it has slashes.
pub fn Socket.has_file(self) -> Bool { not @path.is_empty() and not @path.starts_with("@") }

// A client can reach the server through an endpoint, which is a named pipe that it reads, or a
// named Unix socket that's listening or takes datagrams. A future one has its file, but isn't
// listening yet.
pub type Role = endpoint | future_endpoint | other

// `sockets` has the sockets that the kernel lists, by inode.
pub fn group_of(link: Link, sockets: Map<Int, Socket>) -> Group {
  if link.target.starts_with("/") { return group_of_path(link) }
  if link.target.starts_with("pipe:") { return Group { kind: :pipe } }
  if socket_inode(link.target) is some(inode) {
    socket = sockets.get(inode) else return Group { kind: :other_socket }
    return Group { kind: socket.kind, folder: socket.folder }
  }

  Group { kind: kind_of_object(link.target) }
}

pub fn role_of(link: Link, sockets: Map<Int, Socket>) -> Role {
  if socket_inode(link.target) is some(inode) { return sockets.get(inode)?.role else :other }
  if link.reads_named_pipe() { :endpoint } else { :other }
}

pub fn Link.reads_named_pipe(self) -> Bool {
  @file_type is :pipe and @target.starts_with("/") and not @is_write_only
}

pub fn socket_inode(target: Str) -> Int? {
  (try (try target.strip_prefix("socket:[")).strip_suffix("]")).to_int()
}

pub fn socket_inodes(held: [Link]) -> List<Int> {
  held.filter_map(link => socket_inode(link.target))
}

fn group_of_path(link: Link) -> Group {
  is_deleted = link.target.ends_with(" (deleted)")
  if is_deleted and link.target.starts_with("/memfd:") { return Group { kind: :memory_file } }
  kind: Kind = match link.file_type {
    :folder => :folder
    :pipe => :named_pipe
    :device => :device
    :other => if is_deleted { :deleted_file } else { :file }
  }

  Group { kind, folder: folder_of(link.target) }
}

table kind_of_object(target: Str) -> Kind {
  "anon_inode:[eventpoll]" => :epoll
  "anon_inode:[eventfd]"   => :eventfd
  "anon_inode:[timerfd]"   => :timerfd
  "anon_inode:[signalfd]"  => :signalfd
  "anon_inode:inotify"     => :inotify
  "anon_inode:[pidfd]"     => :pidfd
  else                     => :other
}

pub fn folder_of(path: Str) -> Str {
  (folder, name) = path.cut_last('/')
  if name is none { "" } else if folder.is_empty() { "/" } else { folder }
}
