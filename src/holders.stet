// What one look at /proc sees: each of the server's processes, and what it has open.
import ./groups { Group, Role }

// A pid can be reused, but not with the same start time.
pub data ProcessId { pid: Int, start_time: Int }

pub data Descriptor { number: Size, group: Group, target: Text, role: Role = :other }

// All that a process has read and written so far, from any file.
pub data IoCounts { bytes_read: Int, bytes_written: Int }

// The latest write to a named pipe, where its times don't show a read since.
pub data PipeWrite { pipe: Text, time: Timestamp }

// Whole seconds, and then the ten digits that find prints after the point.
pub type Timestamp = (Int, Int)

// `parent` is a pid, and `limit` is the soft limit on open files. The descriptors are in order of
// their numbers. `io_counts` is none if the kernel doesn't keep them. `pipe_writes` is about the
// named pipes that it has open to read.
pub data Holder {
  id: ProcessId,
  name: Text,
  parent: Int,
  is_shell: Bool = false,
  limit: Size,
  descriptors: List<Descriptor>,
  io_counts: IoCounts? = none,
  pipe_writes: List<PipeWrite> = [],
}

// Whether nothing has changed, apart from descriptors' numbers and what has been read and written.
pub fn Holder.holds_same_as(self, other: Holder) -> Bool {
  (@id, @parent, @is_shell, @limit) == (other.id, other.parent, other.is_shell, other.limit)
    and @name == other.name
    and @descriptors.size == other.descriptors.size
    and every at, open in @descriptors { open.is_like(other.descriptors[at]) }
}

fn Descriptor.is_like(self, other: Descriptor) -> Bool {
  @group == other.group and @target == other.target and @role == other.role
}

pub fn Holder.has(self, role: Role) -> Bool { @descriptors.any(open => open.role == role) }

pub fn Holder.listens_on_socket(self) -> Bool {
  @descriptors.any(open => open.role is :endpoint and open.group.kind is :unix_socket)
}

pub fn Holder.reads_named_pipe(self) -> Bool {
  @descriptors.any(open => open.role is :endpoint and open.group.kind is :named_pipe)
}

pub fn Holder.can_read(self, pipe: Str) -> Bool {
  @descriptors.any(open => open.role is :endpoint and open.target == pipe)
}

pub fn Holder.has_socket(self) -> Bool {
  @descriptors.any(
    open => open.group.kind is :unix_socket | :tcp_socket | :udp_socket | :other_socket
  )
}

// A leak stalls a little short of the limit, since work needs a few descriptors of its own.
pub fn Holder.is_nearly_full(self) -> Bool {
  spec free = @limit - @descriptors.size

  // A run isn't stopped for a process that has room, or that was never meant to open anything.
  claim if @limit == 0 or (free >= 8 and 20 * free >= @limit) { not result }

  @limit > 0 and @limit - @descriptors.size < max(8, @limit / 20)
}
