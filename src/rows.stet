// Says where each group of descriptors is counted, once ignored folders are set aside and swarms of
// folders are merged.
import ./groups { Group, Row }
import ./history { History, holdings }
import ./ignore { Ignored }
import ./wildcards

// The row that each group in the history is counted in. An ignored one is counted in none.
pub fn assign(history: History, ignored: Ignored) -> Map<Group, Row> {
  claim every round in 0..history.seen.size {
    every held in holdings(history.seen[round]) {
      if not ignored.covers(held.group) {
        result.get(held.group) is some(row) and row.kind == held.group.kind
      }
    }
  }

  claim every group, _ in result { not ignored.covers(group) }

  merge_where(history, group => not ignored.covers(group))
}

// A row of the table, or ignored descriptors that would make one.
pub data Place { row: Row, is_ignored: Bool = false }

// The place of each group in the history. Ignored ones are merged apart from the rest.
pub fn places(history: History, row_of: Map<Group, Row>) -> Map<Group, Place> {
  claim are_places(result, history, row_of)

  ignored_in = merge_where(history, group => not row_of.has(group))
  seen = history.groups()
  var place_of = Map<Group, Place>()
  for group in seen {
    invariant every done in seen { _rest.has(done) or place_of.has(done) }
    invariant every done, place in place_of { is_place_of(place, row_of.get(done)) }

    place_of[group] = match row_of.get(group) {
      some(row) => Place { row }
      none => Place { row: ignored_in[group], is_ignored: true }
    }
  }

  place_of
}

// Whether every descriptor has a place, which is its row unless it's ignored.
pub spec fn are_places(
  place_of: Map<Group, Place>,
  history: History,
  row_of: Map<Group, Row>,
) -> Bool {
  every round in 0..history.seen.size {
    every held in holdings(history.seen[round]) {
      place_of.get(held.group) is some(place) and is_place_of(place, row_of.get(held.group))
    }
  }
}

pub spec fn is_place_of(place: Place, row: Row?) -> Bool {
  if row is some(counted) { place == Place { row: counted } } else { place.is_ignored }
}

fn merge_where(history: History, passes: fn(Group) -> Bool) -> Map<Group, Row> {
  known =
    history.baseline.flat_map(holder => holder.descriptors.map(open => copy open.group.folder))
  var chosen = history.groups()
  chosen.retain(group => passes(group))
  wildcards.merge(chosen, known)
}
