// What the counts after each step show, and the rounds' counts don't.
import ./history { Holder, ProcessId }

// `steps` are those of the latest round that have been counted. With a plain workload it's empty.
pub type Ledger { pub readonly steps: List<StepCount> = [] }

// How many descriptors each process had open after a step.
pub data StepCount { name: Text, open: Map<ProcessId, Size> }

pub fn Ledger.new() -> Ledger { Ledger {} }

pub fn Ledger.add_step(edit self, name: Str, holders: [Holder]) {
  open = Map.of(holders, holder => (holder.id, Size(holder.descriptors.size)))
  @steps.push(StepCount { name, open })
}

// A process's highest count in a round. `step` is the first that had it, or none if the last did.
pub data Peak { open: Size, step: Text? }

// `holder` is from the round's last count.
pub fn Ledger.peak_of(self, holder: Holder) -> Peak {
  // No count is higher.
  claim result.open >= holder.descriptors.size
  claim every step in @steps { step.open_in(holder.id) <= result.open }

  claim (result.step is none) == (result.open == holder.descriptors.size)
  claim if result.step is some(name) {
    any at, step in @steps {
      step.name == name
        and step.open_in(holder.id) == result.open
        and every earlier in @steps[..at] { earlier.open_in(holder.id) < result.open }
    }
  }

  if @steps.max_by(step => step.open_in(holder.id)) is some(busiest)
      and busiest.open_in(holder.id) > holder.descriptors.size {
    return Peak { open: busiest.open_in(holder.id), step: busiest.name }
  }

  Peak { open: holder.descriptors.size, step: none }
}

// A worker has nothing open before it begins.
pub fn StepCount.open_in(self, process: ProcessId) -> Size { @open.get(process) else 0 }
