import ./groups { Group }
import ./samples { open_in, pipe_reader, process }

const idle: List<Holder> = [pipe_reader(1, written_at: 1, bytes_read: 3)]

test "a request is unread if the pipe was written to, and its reader has read nothing since" {
  (written_at, bytes_read) = (each(1, 2), each(3, 6))
  expect is_one_unread(idle, [pipe_reader(1, written_at, bytes_read)])
    == (written_at == 2 and bytes_read == 3)
}

test "any one of a pipe's readers may take the request, even a new one or one that then ends" {
  parent = pipe_reader(1, written_at: 2, bytes_read: 3)
  expect is_one_unread(idle, [parent, pipe_reader(2, written_at: 2, bytes_read: 0)])
  expect not is_one_unread(idle, [parent, pipe_reader(2, written_at: 2, bytes_read: 3)])
  expect not is_one_unread(idle + [pipe_reader(2, written_at: 1, bytes_read: 0)], [parent])
}

test "a reader may take the request and close the pipe, while another process keeps it open" {
  keeper = pipe_reader(1, written_at: 2, bytes_read: 3)
  reader = pipe_reader(2, written_at: 1, bytes_read: 0)
  expect not is_one_unread(idle + [reader], [keeper, process(2, [])])
}

test "what's read by a process that doesn't have the pipe is no sign" {
  other = pipe_reader(2, written_at: 2, bytes_read: 3, pipe: "/run/other")
  expect is_one_unread(idle, [pipe_reader(1, written_at: 2, bytes_read: 3), other])
}

test "writing is a sign only in a process that has a socket" {
  sockets = each(0, 1)
  var writer = pipe_reader(1, written_at: 2, bytes_read: 3)
  writer.io_counts = IoCounts { bytes_read: 3, bytes_written: 7 }
  writer.descriptors += open_in(Group { kind: :unix_socket }, sockets)
  expect is_one_unread(idle, [writer]) == (sockets == 0)
}

test "a server isn't blamed where the kernel doesn't count reads" {
  uncounted = Holder { ..pipe_reader(1, written_at: 2, bytes_read: 3), io_counts: none }
  expect not is_one_unread(idle, [uncounted])
}
