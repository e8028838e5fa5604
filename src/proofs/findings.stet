// The steps that prove the claims in findings.stet.
part of findings

proof fn counts_stay_level(
  history: History,
  warmup: Size,
  ignored: Ignored,
  counted_in: Map<Group, Group>,
  group: Group,
  counts: [Size],
) {
  require every counted, _ in counted_in { not ignored.covers(counted) }
  require are_counts(counts, history.seen, held => counted_in.get(held.group) == group)
  require every round in warmup + 1..history.seen.size {
    is_permutation(
      groups_in(history.seen[round], ignored),
      groups_in(history.seen[history.rounds], ignored),
    )
  }

  claim counts.size == history.rounds + 1
  claim every round in warmup + 1..counts.size { counts[round] == counts[counts.size - 1] } by {
    same_groups_same_count(
      history.seen[round],
      history.seen[history.rounds],
      ignored,
      counted_in,
      group,
    )
  }
}

proof fn same_groups_same_count(
  one: [Holder],
  other: [Holder],
  ignored: Ignored,
  counted_in: Map<Group, Group>,
  group: Group,
) {
  require every counted, _ in counted_in { not ignored.covers(counted) }
  require is_permutation(groups_in(one, ignored), groups_in(other, ignored))
  claim holdings(one).count(held => counted_in.get(held.group) == group)
    == holdings(other).count(held => counted_in.get(held.group) == group)

  prove groups_in(one, ignored).count(each => counted_in.get(each) == group)
    == groups_in(other, ignored).count(each => counted_in.get(each) == group)
}

proof fn row_is_a_place(
  history: History,
  counted_in: Map<Group, Group>,
  place_of: Map<Group, Place>,
  group: Group,
  counts: [Size],
) {
  require are_places(place_of, history, counted_in)
  require are_counts(counts, history.seen, held => counted_in.get(held.group) == group)
  claim are_counts(counts, history.seen, held => place_of.get(held.group) == Place { group })
}
