// What the counts after each step show, and the rounds' counts don't: the step at which each
// descriptor appeared, and each process's busiest step.
import ./holders { Holder, ProcessId }

// `steps` are those of this round that have been counted, and `entries` has each descriptor of the
// latest count. With a plain workload, both are empty.
pub type Ledger {
  pub readonly round: Size,
  pub readonly steps: List<StepCount>,
  pub readonly entries: Map<Slot, Entry>,
}

// How many descriptors each process had open after a step.
pub data StepCount { name: Text, open: Map<ProcessId, Size> }

pub data Slot { process: ProcessId, number: Size }
pub data Entry { target: Text, origin: Origin }

// The count since which a descriptor has been in every one. `step` is a position in the round, and
// round 0 is the baseline.
pub data Origin { round: Size, step: Size }

pub fn Ledger.new(baseline: [Holder]) -> Ledger {
  origin = Origin { round: 0, step: 0 }
  Ledger { round: 0, steps: [], entries: entries_of(baseline, Map(), origin) }
}

// This is a copy, so a round that isn't finished leaves no trace.
pub fn Ledger.for_next_round(self) -> Ledger {
  Ledger { round: @round + 1, steps: [], entries: @entries }
}

pub fn Ledger.add_step(edit self, name: Str, holders: [Holder]) {
  claim are_entries_of(@entries, holders)
  claim origins_follow(@entries, old @entries, Origin { round: @round, step: old @steps.size })

  @entries = entries_of(holders, @entries, Origin { round: @round, step: @steps.size })
  open = Map.of(holders, holder => (holder.id, Size(holder.descriptors.size)))
  @steps.push(StepCount { name, open })
}

// Every open descriptor has an entry, and one that has been closed has none.
spec fn are_entries_of(entries: Map<Slot, Entry>, holders: [Holder]) -> Bool {
  (every holder in holders {
    every open in holder.descriptors {
      entries.has(Slot { process: holder.id, number: open.number })
    }
  })
    and every slot, entry in entries {
      any holder in holders {
        holder.id == slot.process and any open in holder.descriptors {
          open.number == slot.number and open.target == entry.target
        }
      }
    }
}

// A descriptor keeps its origin if it was in the count before, and otherwise it's from `now`.
spec fn origins_follow(entries: Map<Slot, Entry>, earlier: Map<Slot, Entry>, now: Origin) -> Bool {
  every slot, entry in entries {
    if earlier.get(slot) is some(had)
        and (entry.target == had.target
          or entry.target.bytes == had.target.bytes + " (deleted)".bytes) {
      entry.origin == had.origin
    } else {
      entry.origin == now
    }
  }
}

fn entries_of(holders: [Holder], earlier: Map<Slot, Entry>, now: Origin) -> Map<Slot, Entry> {
  claim are_entries_of(result, holders)
  claim origins_follow(result, earlier, now)

  var entries = Map<Slot, Entry>()
  for holder in holders {
    for open in holder.descriptors {
      slot = Slot { process: holder.id, number: open.number }
      origin = match earlier.get(slot) {
        some(had) if had.is_still(open.target) => had.origin
        else => now
      }

      entries[slot] = Entry { target: open.target, origin }
    }
  }

  entries
}

// A file can be deleted while it's open, but it never comes back.
fn Entry.is_still(self, target: Str) -> Bool {
  target == @target or target.strip_suffix(" (deleted)") == @target
}

// A process's highest count in a round. `step` is the first that had it, or none if the last did.
pub data Peak { open: Size, step: Text? }

// `holder` is from the round's last count.
pub fn Ledger.peak_of(self, holder: Holder) -> Peak {
  // No count is higher.
  claim result.open >= holder.descriptors.size
  claim every step in @steps { step.open_in(holder.id) <= result.open }

  claim (result.step is none) == (result.open == holder.descriptors.size)
  claim if result.step is some(name) {
    any at, step in @steps {
      step.name == name
        and step.open_in(holder.id) == result.open
        and every earlier in @steps[..at] { earlier.open_in(holder.id) < result.open }
    }
  }

  if @steps.max_by(step => step.open_in(holder.id)) is some(busiest)
      and busiest.open_in(holder.id) > holder.descriptors.size {
    return Peak { open: busiest.open_in(holder.id), step: busiest.name }
  }

  Peak { open: holder.descriptors.size, step: none }
}

// A worker has nothing open before it begins.
pub fn StepCount.open_in(self, process: ProcessId) -> Size { @open.get(process) else 0 }
