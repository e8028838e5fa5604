// Tells the server from what runs it and from its workers. Its shell may outlive it, as in
// `./server | tee log`, and so may a supervisor that restarts it, or a worker that goes on
// answering.
import ./history { Holder, ProcessId }

// `processes` are those that are known to be the server, which has died once any of them has ended.
// `readers` had a named pipe and read something in the latest round.
pub type Server { pub readonly processes: Set<ProcessId>, readers: Set<ProcessId> = Set() }

// Goes by a look from before the first round.
pub fn Server.new(holders: [Holder]) -> Server {
  claim has_the_listeners(result.processes, holders)
  claim every id in result.processes { is_in(holders, id) }

  var server = Server { processes: topmost_listeners(holders) }

  // A shell above them may hold a named pipe, such as their log.
  server.add_programs(holders, holder => holder.listens_on_socket())
  server
}

// A shell that opens a named pipe passes it to the server and to helpers alike. The one that reads
// in two rounds in a row is taken to be reading the requests.
pub fn Server.add_round(edit self, earlier: [Holder], now: [Holder]) {
  claim only_gains(@processes, old @processes, now)

  had_read = Map.of(earlier, holder => (holder.id, holder.io_counts?.bytes_read))
  readers = Set.of(
    now
      .filter(holder => {
        holder.reads_named_pipe()
          and had_read.get(holder.id) is some(bytes)
          and bytes != holder.io_counts?.bytes_read
      })
      .map(holder => holder.id)
  )

  regulars = readers.intersection(@readers)
  if not regulars.is_empty() { @add_programs(now, holder => regulars.has(holder.id)) }
  @readers = readers
}

// Adds each process that serves, or if it's a worker, the listener that it works for. Nothing works
// for a shell that just holds a named pipe, or for what's above that shell.
fn Server.add_programs(edit self, holders: [Holder], serves: fn(Holder) -> Bool) {
  claim only_gains(@processes, old @processes, holders)

  programs = holders.filter(holder => {
    not (holder.is_shell and holder.reads_named_pipe() and not holder.listens_on_socket())
  })

  highest = highest_listeners(programs)
  for holder in holders {
    if serves(holder) { @processes.add(highest.get(holder.parent) else holder.id) }
  }
}

pub fn Server.has_died(self, running: [Holder]) -> Bool {
  claim result == any id in @processes { not is_in(running, id) }

  not Set.of(running.map(holder => holder.id)).has_all(@processes)
}

// Those with no listener above them.
fn topmost_listeners(holders: [Holder]) -> Set<ProcessId> {
  claim has_the_listeners(result, holders)
  claim every id in result { is_in(holders, id) }

  highest = Set.of(highest_listeners(holders).values())
  listeners = holders.filter(holder => highest.has(holder.id))
  prove if any holder in holders { listens(holder) } { not listeners.is_empty() }
  oldest = listeners.min_by(holder => (holder.id.start_time, holder.id.pid)) else return Set()

  // One that was detached has nothing above it, though it may have just inherited a pipe.
  pids = Set.of(holders.map(holder => holder.id.pid))
  own = listeners.filter(holder => {
    holder.id == oldest.id or pids.has(holder.parent) or not has_only_pipes_of(holder, oldest)
  })

  prove own.any(holder => holder.id == oldest.id)
  prove any holder in holders { listens(holder) and holder.id == oldest.id }
  prove every at, holder in holders {
    if is_topmost(holders, at) { own.any(kept => kept.id == holder.id) }
  }

  Set.of(own.map(holder => holder.id))
}

// For each pid, the highest listener at or above it, if there's any. A parent has to come before
// its children.
fn highest_listeners(holders: [Holder]) -> Map<Int, ProcessId> {
  claim every _, id in result {
    any holder in holders { listens(holder) and holder.id == id }
  }

  claim every holder in holders {
    if listens(holder) { result.has(holder.id.pid) }
  }

  claim every at, holder in holders {
    if is_topmost(holders, at) { result.get(holder.id.pid) == holder.id }
  }

  var highest = Map<Int, ProcessId>()
  for at, holder in holders {
    invariant every _, id in highest {
      any done in holders { listens(done) and done.id == id }
    }

    invariant every done in holders[..at] {
      if listens(done) { highest.has(done.id.pid) }
    }

    invariant every pid: Int { highest.has(pid) == has_listener_from(holders[..at], pid) }
    invariant every done in 0..at {
      if is_topmost(holders, done) { highest.get(holders[done].id.pid) == holders[done].id }
    }

    if highest.get(holder.parent) is some(id) {
      highest[holder.id.pid] = id
    } else if holder.has(:endpoint) {
      highest[holder.id.pid] = holder.id
    }
  }

  highest
}

fn has_only_pipes_of(holder: Holder, other: Holder) -> Bool {
  not holder.listens_on_socket()
    and holder.descriptors.all(open => open.role is not :endpoint or other.can_read(open.target))
}

// Whether a process that was listening at the baseline is still running, if there were any.
pub spec fn one_remains(baseline: [Holder], running: [Holder]) -> Bool {
  if any holder in baseline { listens(holder) } {
    any listener in baseline {
      listens(listener) and any holder in running { holder.id == listener.id }
    }
  }
}

// Whether each process that was listening at the baseline, with none above it, is still running.
pub spec fn topmost_remain(baseline: [Holder], running: [Holder]) -> Bool {
  every at, holder in baseline {
    if is_topmost(baseline, at) { is_in(running, holder.id) }
  }
}

// This leaves out a process that has no socket and no watched parent, which may be a helper.
pub spec fn is_topmost(holders: [Holder], at: Int) -> Bool {
  0 <= at < holders.size
    and holders.all_distinct(holder => holder.id.pid)
    and listens(holders[at])
    and not has_listener_from(holders[..at], holders[at].parent)
    and (listens_on_socket(holders[at])
      or any parent in holders { parent.id.pid == holders[at].parent })
}

// Whether the process with this pid listens, or one above it does. Parents come first.
spec fn has_listener_from(holders: [Holder], pid: Int) -> Bool {
  last = holders.last() else return false
  earlier = holders[..holders.size - 1]
  has_listener_from(earlier, pid)
    or (last.id.pid == pid and (listens(last) or has_listener_from(earlier, last.parent)))
}

pub spec fn is_in(holders: [Holder], id: ProcessId) -> Bool {
  any holder in holders { holder.id == id }
}

pub spec fn listens_on_socket(holder: Holder) -> Bool {
  any open in holder.descriptors { open.role is :endpoint and open.group.kind is :unix_socket }
}

pub spec fn listens(holder: Holder) -> Bool {
  any open in holder.descriptors { open.role is :endpoint }
}

// Whether these processes include one of the listeners, and all of the topmost ones.
pub spec fn has_the_listeners(processes: Set<ProcessId>, holders: [Holder]) -> Bool {
  (if any holder in holders { listens(holder) } {
    any holder in holders { listens(holder) and processes.has(holder.id) }
  })
    and every at, holder in holders {
      if is_topmost(holders, at) { processes.has(holder.id) }
    }
}

// Whether no process was forgotten, and any new one is running.
pub spec fn only_gains(now: Set<ProcessId>, before: Set<ProcessId>, running: [Holder]) -> Bool {
  (every id in before { now.has(id) }) and every id in now { before.has(id) or is_in(running, id) }
}
