// The steps that prove the claims in findings.stet.
part of findings

proof fn counts_stay_level(
  history: History,
  warmup: Size,
  counted_in: Map<Group, Group>,
  group: Group,
  counts: [Size],
) {
  require are_counts(counts, history.seen, held => counted_in.get(held.group) == group)
  require every round in warmup + 1..history.seen.size {
    is_permutation(groups_in(history.seen[round]), groups_in(history.seen[history.rounds]))
  }

  claim counts.size == history.rounds + 1
  claim every round in warmup + 1..counts.size { counts[round] == counts[counts.size - 1] } by {
    same_groups_same_count(history.seen[round], history.seen[history.rounds], counted_in, group)
  }
}

proof fn same_groups_same_count(
  one: [Holder],
  other: [Holder],
  counted_in: Map<Group, Group>,
  group: Group,
) {
  require is_permutation(groups_in(one), groups_in(other))
  claim holdings(one).count(held => counted_in.get(held.group) == group)
    == holdings(other).count(held => counted_in.get(held.group) == group)

  prove groups_in(one).count(each => counted_in.get(each) == group)
    == groups_in(other).count(each => counted_in.get(each) == group)
}
