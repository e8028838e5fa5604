// Shares out each group's descriptors among the steps that left them open.
import ./groups { Group }
import ./history { Descriptor, History, Holder }
import ./ledger { Ledger, Slot }

// `step` is none for those that have been open since warm-up or before.
pub data Share { step: Text?, count: Size, example: Text }

// One descriptor. `step` is a position in the round, or none as in a Share.
data Leftover { group: Group, target: Text, step: Size? }

// Goes by the end of the latest round. With a plain workload, no group has shares.
pub fn by_group(
  history: History,
  warmup: Size,
  counted_in: Map<Group, Group>,
) -> Map<Group, List<Share>> {
  ledger = history.ledger
  if ledger.steps.is_empty() { return Map() }
  leftovers = history.latest.flat_map(holder => {
    holder.descriptors.map(open => leftover_of(holder, open, ledger, warmup))
  })

  var shares = Map<Group, List<Share>>()
  for group, in_group in leftovers.group_by(left => copy counted_in[left.group]) {
    shares[group] = share_out(in_group, ledger)
  }

  shares
}

fn leftover_of(holder: Holder, open: Descriptor, ledger: Ledger, warmup: Size) -> Leftover {
  origin = ledger.entries[Slot { process: holder.id, number: open.number }].origin
  step = if origin.round > warmup { some(origin.step) } else { none }
  Leftover { group: open.group, target: open.target, step }
}

// The steps come largest first, with ties in the order given, and then the older descriptors.
fn share_out(leftovers: [Leftover], ledger: Ledger) -> List<Share> {
  by_step = leftovers.group_by(left => left.step).entry_list()
  in_order = by_step.sorted_by(entry => (entry.key is none, -entry.value.size, entry.key else 0))
  in_order.map(entry => Share {
    step: entry.key.map(at => copy ledger.steps[at].name),
    count: entry.value.size,
    example: entry.value[entry.value.size - 1].target,
  })
}
