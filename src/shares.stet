// Shares out each row's descriptors among the steps that left them open.
import ./groups { Group, Row }
import ./history { History, holdings, holdings_of }
import ./holders { Descriptor, Holder }
import ./ledger { Ledger, Slot }

// `step` is none for those that have been open since warm-up or before.
pub data Share { step: Text?, count: Size, example: Text }

// One descriptor. `step` is a position in the round, or none as in a Share.
data Leftover { group: Group, target: Text, step: Size? }

// Goes by the end of the latest round. With a plain workload, no row has shares.
pub fn by_row(history: History, warmup: Size, row_of: Map<Group, Row>) -> Map<Row, List<Share>> {
  // No descriptor is left out of its row's shares, or is in two of them.
  claim if history.ledger.steps.size > 0 {
    every row: Row {
      (result.get(row) else []).sum(share => share.count)
        == holdings(history.latest).count(held => row_of.get(held.group) == row)
    }
  }

  // No share is empty, and none names a descriptor that was closed by the end of the round.
  claim every row, shares in result {
    every share in shares {
      share.count > 0 and any holder in history.latest {
        any open in holder.descriptors {
          open.target == share.example and row_of.get(open.group) == row
        }
      }
    }
  }

  if history.ledger.steps.is_empty() { return Map() }
  share_out_each(leftovers_of(history.latest, history.ledger, warmup), history.ledger, row_of)
}

fn leftovers_of(holders: [Holder], ledger: Ledger, warmup: Size) -> List<Leftover> {
  claim result.map(left => left.group) == holdings(holders).map(held => held.group)
  claim every left in result {
    any holder in holders {
      any open in holder.descriptors { open.target == left.target and open.group == left.group }
    }
  }

  var leftovers = List<Leftover>()
  for at, holder in holders {
    invariant leftovers.map(left => left.group) == holdings(holders[..at]).map(held => held.group)

    leftovers += holder.descriptors.map(open => leftover_of(holder, open, ledger, warmup))
  }

  leftovers
}

fn leftover_of(holder: Holder, open: Descriptor, ledger: Ledger, warmup: Size) -> Leftover {
  origin = ledger.entries[Slot { process: holder.id, number: open.number }].origin
  step = if origin.round > warmup { some(origin.step) } else { none }
  Leftover { group: open.group, target: open.target, step }
}

fn share_out_each(
  leftovers: [Leftover],
  ledger: Ledger,
  row_of: Map<Group, Row>,
) -> Map<Row, List<Share>> {
  claim every row: Row {
    (result.get(row) else []).sum(share => share.count)
      == leftovers.count(left => row_of.get(left.group) == row)
  }

  claim every row, shares in result {
    every share in shares {
      share.count > 0 and any left in leftovers {
        left.target == share.example and row_of.get(left.group) == row
      }
    }
  }

  in_rows = leftovers.group_by(left => row_of.get(left.group))
  var shares = Map<Row, List<Share>>()
  for key, in_row in in_rows {
    invariant every row: Row {
      shares.has(row) == (in_rows.has(some(row)) and not _rest.has(some(row)))
    }

    invariant every row, done in shares {
      done.sum(share => share.count) == leftovers.count(left => row_of.get(left.group) == row)
    }

    invariant every row, done in shares {
      every share in done {
        share.count > 0 and any left in leftovers {
          left.target == share.example and row_of.get(left.group) == row
        }
      }
    }

    // Ignored descriptors are counted in no row.
    if key is some(row) { shares[row] = share_out(in_row, ledger) }
  }

  shares
}

// The steps come largest first, with ties in the order given, and then the older descriptors.
fn share_out(leftovers: [Leftover], ledger: Ledger) -> List<Share> {
  claim result.sum(share => share.count) == leftovers.size
  claim every share in result {
    share.count > 0 and any left in leftovers { left.target == share.example }
  }

  by_step = leftovers.group_by(left => left.step)
  in_order = by_step.entry_list()
    .sorted_by(entry => (entry.key is none, -entry.value.size, entry.key else 0))

  // Neither grouping nor sorting changes how many there are.
  proof sum_by_groups(leftovers, left => left.step, by_step, _ => 1)
  proof sum_same(by_step.entry_list(), entry => entry.value.sum(_ => 1), entry => entry.value.size)
  proof permutation_sum(by_step.entry_list(), in_order, entry => entry.value.size)
  prove every entry in in_order {
    entry.value.size > 0 and leftovers.has(entry.value[entry.value.size - 1])
  }

  in_order.map(entry => Share {
    step: entry.key.map(at => copy ledger.steps[at].name),
    count: entry.value.size,
    example: entry.value[entry.value.size - 1].target,
  })
}
