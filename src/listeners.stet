// Tells the server from what runs it and from its workers. Its shell may outlive it, as in
// `./server | tee log`, and so may a supervisor that restarts it, or a worker that goes on
// answering.
import ./history { Holder, ProcessId }

// The processes that are known to be the server. It has died once any of them has ended.
pub type Server { pub readonly processes: Set<ProcessId> }

// Goes by a look from before the first round.
pub fn Server.new(holders: [Holder]) -> Server {
  highest = highest_above(holders, holder => holder.has(:endpoint))
  listeners = holders.filter(holder => highest.get(holder.id.pid) == holder.id)
  oldest = listeners.min_by(holder => (holder.id.start_time, holder.id.pid))
    else return Server { processes: Set() }

  // One that was detached has nothing above it, though it may have just inherited a pipe.
  pids = Set.of(holders.map(holder => holder.id.pid))
  own = listeners.filter(holder => {
    holder.id == oldest.id or pids.has(holder.parent) or not has_only_pipes_of(holder, oldest)
  })

  Server { processes: Set.of(own.map(holder => holder.id)) }
}

pub fn Server.has_died(self, running: [Holder]) -> Bool {
  not Set.of(running.map(holder => holder.id)).has_all(@processes)
}

// Whether a process that was listening at the baseline is still running, if there were any.
pub spec fn one_remains(baseline: [Holder], running: [Holder]) -> Bool {
  if any holder in baseline { listens(holder) } {
    any listener in baseline {
      listens(listener) and any holder in running { holder.id == listener.id }
    }
  }
}

pub spec fn listens(holder: Holder) -> Bool {
  any open in holder.descriptors { open.role is :endpoint }
}

// For each pid, the highest process at or above it that passes the test, if any does. A parent has
// to come before its children.
fn highest_above(holders: [Holder], passes: fn(Holder) -> Bool) -> Map<Int, ProcessId> {
  var highest = Map<Int, ProcessId>()
  for holder in holders {
    if highest.get(holder.parent) is some(id) {
      highest[holder.id.pid] = id
    } else if passes(holder) {
      highest[holder.id.pid] = holder.id
    }
  }

  highest
}

fn has_only_pipes_of(holder: Holder, other: Holder) -> Bool {
  not holder.listens_on_socket()
    and holder.descriptors.all(open => open.role is not :endpoint or other.can_read(open.target))
}
