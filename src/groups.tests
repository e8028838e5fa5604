const sockets = Map.of_pairs([
  (1, Socket { kind: :unix_socket, path: "app/api.sock", folder: "/run/app", role: :endpoint }),
  (2, Socket { kind: :unix_socket }),
  (3, Socket { kind: :unix_socket, path: "@/tmp/bus", role: :endpoint }),
  (4, Socket { kind: :unix_socket, path: "api.sock" }),
  (5, Socket { kind: :tcp_socket }),
])

fn name_of(target: Str, file_type: FileType = :other) -> Text {
  Group { kind, folder } = group_of(Link { number: 3, target, file_type }, sockets)
  Row { kind, folder }.name()
}

test "a path is grouped by what it leads to, and by its folder" {
  expect name_of("/var/log/app.log") == "files in /var/log"
  expect name_of("/swapfile") == "files in /"
  expect name_of("/var/cache/a b (deleted)") == "deleted files in /var/cache"
  expect name_of("/srv/data", :folder) == "folders in /srv"
  expect name_of("/", :folder) == "folders in /"
  expect name_of("/dev/null", :device) == "devices in /dev"
  expect name_of("/run/jobs (deleted)", :pipe) == "named pipes in /run"
  expect name_of("/memfd:a/b (deleted)") == "memory files"
}

test "a socket is grouped by its protocol, and by the folder that it's bound in" {
  expect name_of("socket:[1]") == "Unix sockets in /run/app"
  expect name_of(each("socket:[2]", "socket:[3]", "socket:[4]")) == "Unix sockets"
  expect name_of("socket:[5]") == "TCP sockets"
  expect name_of("socket:[6]") == "other sockets"
}

test "anything else is grouped by its kind alone" {
  expect name_of("pipe:[77]", :pipe) == "pipes"
  expect name_of("anon_inode:[eventpoll]") == "epoll instances"
  expect name_of("anon_inode:inotify") == "inotify instances"
  expect name_of(each("net:[4026531840]", "anon_inode:[io_uring]", "")) == "other descriptors"
}

test "only listening sockets, and named pipes that are read, are endpoints" {
  targets: List<Text> = [
    "socket:[1]", "socket:[2]", "socket:[3]", "socket:[5]", "pipe:[9]", "/jobs",
  ]
  expect targets.filter(
    target => role_of(Link { number: 3, target, file_type: :pipe }, sockets) is :endpoint
  ) == ["socket:[1]", "socket:[3]", "/jobs"]
  expect role_of(Link { number: 2, target: "/log", file_type: :pipe, is_write_only: true }, sockets)
    is :other
}

test "any target has a group" (target: Text, file_type: FileType) {
  expect not name_of(target, file_type).is_empty()
}
