// Tells the server from what runs it and from its workers. Its shell may outlive it, as in
// `./server | tee log`, and so may a supervisor that restarts it, or a worker that goes on
// answering.
import ./history { Holder, ProcessId }

// Whether a process that was the server at the baseline isn't running any more.
pub fn has_one_died(shell_pid: Int, baseline: [Holder], running: [Holder]) -> Bool {
  not among(baseline, shell_pid).all(id => running.any(holder => holder.id == id))
}

pub fn all_in(holders: [Holder]) -> List<ProcessId> {
  claim every holder in holders {
    if listens(holder) { result.has(holder.id) }
  }

  claim every id in result {
    any holder in holders { listens(holder) and holder.id == id }
  }

  holders.filter(holder => holder.has(:endpoint)).map(holder => holder.id)
}

pub fn have_all_ended(listeners: [ProcessId], running: [Holder]) -> Bool {
  not listeners.is_empty() and not running.any(holder => listeners.has(holder.id))
}

// Whether a process that was listening at the baseline is still running, if there were any.
pub spec fn one_remains(baseline: [Holder], running: [Holder]) -> Bool {
  if any holder in baseline { listens(holder) } {
    any listener in baseline {
      listens(listener) and any holder in running { holder.id == listener.id }
    }
  }
}

pub spec fn listens(holder: Holder) -> Bool {
  any open in holder.descriptors { open.role is :endpoint }
}

// Goes down from the shell, through any others, to the first processes that have an endpoint. A
// parent has to come before its children.
fn among(holders: [Holder], shell_pid: Int) -> List<ProcessId> {
  var found = List<ProcessId>(), shells = Set<Int>()
  for holder in holders {
    if holder.id.pid != shell_pid and not shells.has(holder.parent) { continue }
    if holder.has(:endpoint) {
      found.push(holder.id)
    } else if holder.is_shell {
      shells.add(holder.id.pid)
    }
  }

  found
}
