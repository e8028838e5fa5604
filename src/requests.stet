// Tells whether a request still lies in one of the server's named pipes.
//
// Unread bytes can only be seen by opening the pipe. That would let in a client that's waiting for
// the server, and could lose its request, so this goes by a sign of reading instead.
import ./holders { Holder, IoCounts }

// Whether a pipe has been written to since `earlier`, and none of its readers has read since then.
pub fn is_one_unread(earlier: [Holder], now: [Holder]) -> Bool {
  old_writes = Set.of(earlier.flat_map(holder => holder.pipe_writes))
  writes = Set.of(now.flat_map(holder => holder.pipe_writes))
  writes.any(
    write => not old_writes.has(write) and not may_have_been_read(write.pipe, earlier, now)
  )
}

fn may_have_been_read(pipe: Str, earlier: [Holder], now: [Holder]) -> Bool {
  readers = now.filter(holder => holder.can_read(pipe))

  // One that has closed the pipe, or ended, may have taken the request first.
  has_one_left = earlier.any(
    holder => holder.can_read(pipe) and not readers.any(reader => reader.id == holder.id)
  )
  has_one_left or readers.any(reader => shows_reading(reader, earlier))
}

fn shows_reading(reader: Holder, earlier: [Holder]) -> Bool {
  counts = reader.io_counts else return true

  // A new process starts from nothing.
  had = earlier.first_where(holder => holder.id == reader.id)?.io_counts
    else IoCounts { bytes_read: 0, bytes_written: 0 }

  // Linux doesn't count what's received from a socket. A process that gets its requests there may
  // have written to the pipe itself, as a log or an answer.
  counts.bytes_read != had.bytes_read
    or (reader.has_socket() and counts.bytes_written != had.bytes_written)
}
