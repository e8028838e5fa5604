// Tells the server from what runs it and from its workers. Its shell may outlive it, as in
// `./server | tee log`, and so may a supervisor that restarts it, or a worker that goes on
// answering.
//
// A process that serves stands for the highest listener at or above it, which is the server. It
// shows that it serves in any of three ways:
// 1. It listens before the first round. A detached helper that only inherited a pipe doesn't count.
// 2. It listens on a socket then.
// 3. It has a named pipe, and reads something in two rounds in a row.
//
// The first may lead to a shell that just holds a named pipe, as in `server <>in`, and miss the
// program below it. The other two are surer, so they look no higher than such a shell's child.
import ./holders { Holder, ProcessId }

// `processes` are those that are known to be the server, which has died once any of them has ended.
// `readers` had a named pipe and read something in the latest round.
pub type Server { pub readonly processes: Set<ProcessId>, readers: Set<ProcessId> = Set() }

pub fn Server.new() -> Server { Server { processes: Set() } }

// Signs 1 and 2, from a look before the first round. It replaces any earlier one, unless nothing
// listens now, as in the middle of a restart.
pub fn Server.add_early_look(edit self, holders: [Holder]) {
  claim has_the_listeners(@processes, holders)
  claim if any holder in holders { listens(holder) } {
    every id in @processes { is_in(holders, id) }
  } else {
    @processes == old @processes
  }

  if not holders.any(holder => holder.has(:endpoint)) { return }
  topmost = listeners_over(holders, holder => holder.has(:endpoint), past_shells: true)
  on_sockets = listeners_over(holders, holder => holder.listens_on_socket(), past_shells: false)
  @processes = without_helpers(topmost, holders).union(on_sockets)
}

// Sign 3. A shell passes its pipe to the server and to helpers alike, but a helper seldom goes on
// reading.
pub fn Server.add_round(edit self, earlier: [Holder], now: [Holder]) {
  claim only_gains(@processes, old @processes, now)

  readers = pipe_readers(earlier, now)
  regulars = readers.intersection(@readers)
  if not regulars.is_empty() {
    @processes.add_all(listeners_over(now, holder => regulars.has(holder.id), past_shells: false))
  }

  @readers = readers
}

pub fn Server.has_died(self, running: [Holder]) -> Bool {
  claim result == any id in @processes { not is_in(running, id) }

  not Set.of(running.map(holder => holder.id)).has_all(@processes)
}

// The highest listener at or above each process that serves. A parent has to come before its
// children.
fn listeners_over(
  holders: [Holder],
  serves: fn(Holder) -> Bool,
  past_shells: Bool,
) -> Set<ProcessId> {
  spec is_first_sign = past_shells and every holder in holders { serves(holder) == listens(holder) }
  claim every id in result { is_in(holders, id) }
  claim if is_first_sign {
    has_the_listeners(result, holders) and are_listeners(result, holders)
  }

  // `highest` has the highest listener so far at or above each pid, if there's any.
  var highest = Map<Int, ProcessId>(), found = Set<ProcessId>()
  for at, holder in holders {
    invariant every _, id in highest {
      any done in holders { listens(done) and done.id == id }
    }

    invariant if is_first_sign and any done in holders[..at] { listens(done) } {
      any done in holders { listens(done) and found.has(done.id) }
    }

    invariant if past_shells {
      every pid: Int { highest.has(pid) == has_listener_from(holders[..at], pid) }
    }

    invariant if is_first_sign {
      every done in 0..at {
        if is_topmost(holders, done) { found.has(holders[done].id) }
      }
    }

    above = highest.get(holder.parent)
    top = copy above else holder.id
    is_below_listener = above is not none
    if serves(holder) { found.add(top) }
    if not past_shells and is_shell_with_pipe(holder) { continue }
    if is_below_listener or holder.has(:endpoint) { highest[holder.id.pid] = top }
  }

  found
}

fn is_shell_with_pipe(holder: Holder) -> Bool {
  holder.is_shell and holder.reads_named_pipe() and not holder.listens_on_socket()
}

// A detached process has nothing above it, though it may have just inherited the oldest one's
// pipes.
fn without_helpers(topmost: Set<ProcessId>, holders: [Holder]) -> Set<ProcessId> {
  claim every id in result { is_in(holders, id) }
  claim if has_the_listeners(topmost, holders) and are_listeners(topmost, holders) {
    has_the_listeners(result, holders)
  }

  listeners = holders.filter(holder => topmost.has(holder.id))
  oldest = listeners.min_by(holder => (holder.id.start_time, holder.id.pid)) else return Set()
  pids = Set.of(holders.map(holder => holder.id.pid))
  own = listeners.filter(holder => {
    holder.id == oldest.id or pids.has(holder.parent) or not has_only_pipes_of(holder, oldest)
  })

  prove own.any(holder => holder.id == oldest.id)
  prove if are_listeners(topmost, holders) {
    any holder in holders { listens(holder) and holder.id == oldest.id }
  }

  prove every at, holder in holders {
    if is_topmost(holders, at) and topmost.has(holder.id) { own.any(kept => kept.id == holder.id) }
  }

  Set.of(own.map(holder => holder.id))
}

fn has_only_pipes_of(holder: Holder, other: Holder) -> Bool {
  not holder.listens_on_socket()
    and holder.descriptors.all(open => open.role is not :endpoint or other.can_read(open.target))
}

// Those that have a named pipe, and have read something since the earlier count.
fn pipe_readers(earlier: [Holder], now: [Holder]) -> Set<ProcessId> {
  had_read = Map.of(earlier, holder => (holder.id, holder.io_counts?.bytes_read))
  readers = now.filter(holder => {
    holder.reads_named_pipe()
      and had_read.get(holder.id) is some(bytes)
      and bytes != holder.io_counts?.bytes_read
  })

  Set.of(readers.map(holder => holder.id))
}

// Whether a process that was listening at the baseline is still running, if there were any.
pub spec fn one_remains(baseline: [Holder], running: [Holder]) -> Bool {
  if any holder in baseline { listens(holder) } {
    any listener in baseline {
      listens(listener) and any holder in running { holder.id == listener.id }
    }
  }
}

// Whether each process that was listening at the baseline, with none above it, is still running.
pub spec fn topmost_remain(baseline: [Holder], running: [Holder]) -> Bool {
  every at, holder in baseline {
    if is_topmost(baseline, at) { is_in(running, holder.id) }
  }
}

// This leaves out a process that has no socket and no watched parent, which may be a helper.
pub spec fn is_topmost(holders: [Holder], at: Int) -> Bool {
  0 <= at < holders.size
    and holders.all_distinct(holder => holder.id.pid)
    and listens(holders[at])
    and not has_listener_from(holders[..at], holders[at].parent)
    and (listens_on_socket(holders[at])
      or any parent in holders { parent.id.pid == holders[at].parent })
}

// Whether the process with this pid listens, or one above it does. Parents come first.
spec fn has_listener_from(holders: [Holder], pid: Int) -> Bool {
  last = holders.last() else return false
  earlier = holders[..holders.size - 1]
  has_listener_from(earlier, pid)
    or (last.id.pid == pid and (listens(last) or has_listener_from(earlier, last.parent)))
}

pub spec fn is_in(holders: [Holder], id: ProcessId) -> Bool {
  any holder in holders { holder.id == id }
}

pub spec fn listens_on_socket(holder: Holder) -> Bool {
  any open in holder.descriptors { open.role is :endpoint and open.group.kind is :unix_socket }
}

pub spec fn listens(holder: Holder) -> Bool {
  any open in holder.descriptors { open.role is :endpoint }
}

spec fn are_listeners(processes: Set<ProcessId>, holders: [Holder]) -> Bool {
  every id in processes {
    any holder in holders { listens(holder) and holder.id == id }
  }
}

// Whether these processes include one of the listeners, and all of the topmost ones.
pub spec fn has_the_listeners(processes: Set<ProcessId>, holders: [Holder]) -> Bool {
  (if any holder in holders { listens(holder) } {
    any holder in holders { listens(holder) and processes.has(holder.id) }
  })
    and every at, holder in holders {
      if is_topmost(holders, at) { processes.has(holder.id) }
    }
}

// Whether no process was forgotten, and any new one is running.
pub spec fn only_gains(now: Set<ProcessId>, before: Set<ProcessId>, running: [Holder]) -> Bool {
  (every id in before { now.has(id) }) and every id in now { before.has(id) or is_in(running, id) }
}
