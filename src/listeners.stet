// Tells the server from what runs it and from its workers. Its shell may outlive it, as in
// `./server | tee log`, and so may a supervisor that restarts it, or a worker that goes on
// answering.
import ./history { Holder, ProcessId }

// `processes` are those that are known to be the server, which has died once any of them has ended.
// `readers` had a named pipe and read something in the latest round.
pub type Server { pub readonly processes: Set<ProcessId>, readers: Set<ProcessId> = Set() }

// Goes by a look from before the first round.
pub fn Server.new(holders: [Holder]) -> Server {
  var server = Server { processes: topmost_listeners(holders) }

  // A shell above them may hold a named pipe, such as their log.
  server.add_programs(holders, holder => holder.listens_on_socket())
  server
}

// A shell that opens a named pipe passes it to the server and to helpers alike. The one that reads
// in two rounds in a row is taken to be reading the requests.
pub fn Server.add_round(edit self, earlier: [Holder], now: [Holder]) {
  had_read = Map.of(earlier, holder => (holder.id, holder.io_counts?.bytes_read))
  readers = Set.of(
    now
      .filter(holder => {
        holder.reads_named_pipe()
          and had_read.get(holder.id) is some(bytes)
          and bytes != holder.io_counts?.bytes_read
      })
      .map(holder => holder.id)
  )

  regulars = readers.intersection(@readers)
  if not regulars.is_empty() { @add_programs(now, holder => regulars.has(holder.id)) }
  @readers = readers
}

// Adds each process that serves, or if it's a worker, the listener that it works for. Nothing works
// for a shell that just holds a named pipe, or for what's above that shell.
fn Server.add_programs(edit self, holders: [Holder], serves: fn(Holder) -> Bool) {
  programs = holders.filter(holder => {
    not (holder.is_shell and holder.reads_named_pipe() and not holder.listens_on_socket())
  })

  highest = highest_listeners(programs)
  for holder in holders {
    if serves(holder) { @processes.add(highest.get(holder.parent) else holder.id) }
  }
}

pub fn Server.has_died(self, running: [Holder]) -> Bool {
  not Set.of(running.map(holder => holder.id)).has_all(@processes)
}

// Whether a process that was listening at the baseline is still running, if there were any.
pub spec fn one_remains(baseline: [Holder], running: [Holder]) -> Bool {
  if any holder in baseline { listens(holder) } {
    any listener in baseline {
      listens(listener) and any holder in running { holder.id == listener.id }
    }
  }
}

pub spec fn listens(holder: Holder) -> Bool {
  any open in holder.descriptors { open.role is :endpoint }
}

fn topmost_listeners(holders: [Holder]) -> Set<ProcessId> {
  highest = highest_listeners(holders)
  listeners = holders.filter(holder => highest.get(holder.id.pid) == holder.id)
  oldest = listeners.min_by(holder => (holder.id.start_time, holder.id.pid)) else return Set()

  // One that was detached has nothing above it, though it may have just inherited a pipe.
  pids = Set.of(holders.map(holder => holder.id.pid))
  own = listeners.filter(holder => {
    holder.id == oldest.id or pids.has(holder.parent) or not has_only_pipes_of(holder, oldest)
  })

  Set.of(own.map(holder => holder.id))
}

// For each pid, the highest listener at or above it, if there's any. A parent has to come before
// its children.
fn highest_listeners(holders: [Holder]) -> Map<Int, ProcessId> {
  var highest = Map<Int, ProcessId>()
  for holder in holders {
    if highest.get(holder.parent) is some(id) {
      highest[holder.id.pid] = id
    } else if holder.has(:endpoint) {
      highest[holder.id.pid] = holder.id
    }
  }

  highest
}

fn has_only_pipes_of(holder: Holder, other: Holder) -> Bool {
  not holder.listens_on_socket()
    and holder.descriptors.all(open => open.role is not :endpoint or other.can_read(open.target))
}
