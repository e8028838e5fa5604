// The steps that prove the claims in theorems.stet.
part of theorems

proof fn counts_stay_level(
  history: History,
  warmup: Size,
  ignored: Ignored,
  row_of: Map<Group, Row>,
  row: Row,
  counts: [Size],
) {
  require every counted, _ in row_of { not ignored.covers(counted) }
  require are_counts(counts, history.seen, held => row_of.get(held.group) == row)
  require every round in warmup + 1..history.seen.size {
    is_permutation(
      groups_in(history.seen[round], ignored),
      groups_in(history.seen[history.rounds], ignored),
    )
  }

  claim counts.size == history.rounds + 1
  claim every round in warmup + 1..counts.size { counts[round] == counts[counts.size - 1] } by {
    same_groups_same_count(history.seen[round], history.seen[history.rounds], ignored, row_of, row)
  }
}

proof fn same_groups_same_count(
  one: [Holder],
  other: [Holder],
  ignored: Ignored,
  row_of: Map<Group, Row>,
  row: Row,
) {
  require every counted, _ in row_of { not ignored.covers(counted) }
  require is_permutation(groups_in(one, ignored), groups_in(other, ignored))
  claim holdings(one).count(held => row_of.get(held.group) == row)
    == holdings(other).count(held => row_of.get(held.group) == row)

  prove groups_in(one, ignored).count(each => row_of.get(each) == row)
    == groups_in(other, ignored).count(each => row_of.get(each) == row)
}

proof fn row_is_a_place(
  history: History,
  row_of: Map<Group, Row>,
  place_of: Map<Group, Place>,
  row: Row,
  counts: [Size],
) {
  require are_places(place_of, history, row_of)
  require are_counts(counts, history.seen, held => row_of.get(held.group) == row)
  claim are_counts(counts, history.seen, held => place_of.get(held.group) == Place { row })
}

proof fn table_is_the_rows(
  history: History,
  ignored: Ignored,
  row_of: Map<Group, Row>,
  place_of: Map<Group, Place>,
  table: [Size],
) {
  require are_places(place_of, history, row_of)
  require every round in 0..history.seen.size {
    every held in holdings(history.seen[round]) {
      row_of.has(held.group) == not ignored.covers(held.group)
    }
  }

  require are_counts(
    table,
    history.seen,
    held => place_of.get(held.group) is some(place) and not place.is_ignored,
  )
  claim are_counts(table, history.seen, held => row_of.has(held.group))
  claim are_counts(table, history.seen, held => not ignored.covers(held.group))
}
