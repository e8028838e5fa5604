// Turns a history into one finding for each group of descriptors that aren't ignored.
part proofs/findings

import ./forecast { Forecast }
import ./groups { Group }
import ./history { History, Holder, are_counts, holdings }
import ./ignore { Ignored, no_folders }
import ./moves { Place, Surroundings }
import ./shares { Share }
import ./trend { Trend }
import ./wildcards

// `counts` is indexed by round, and begins with the baseline. `trend` is none if there are too few
// rounds to judge. `example` is one of the group's descriptors that was open at the end.
// Only a run with steps has `shares`, and only a leak has a `forecast`.
pub data Finding {
  group: Group,
  counts: List<Size>,
  trend: Trend?,
  example: Text? = none,
  shares: List<Share> = [],
  forecast: Forecast? = none,
}

pub fn find(history: History, warmup: Size, ignored: Ignored = no_folders) -> List<Finding> {
  spec merged = merged_groups(history, ignored)
  spec surroundings = Surroundings(history, warmup, places(history, merged))

  // Each descriptor of each round is ignored, or belongs to exactly one finding, of its own kind.
  claim every round in 0..history.seen.size {
    every held in holdings(history.seen[round]) {
      if not ignored.covers(held.group) {
        merged.get(held.group) is some(group)
          and group.kind == held.group.kind
          and any finding in result { finding.group == group }
      }
    }
  }

  claim result.all_distinct(finding => finding.group)

  // An ignored descriptor belongs to none.
  claim every group, _ in merged { not ignored.covers(group) }

  // A finding's counts are of the descriptors that belong to it, and its trend is of those counts.
  claim every finding in result {
    are_counts(finding.counts, history.seen, held => merged.get(held.group) == finding.group)
  }

  claim every finding in result {
    finding.trend == trend_of(finding.group, finding.counts, surroundings)
  }

  claim are_counts(surroundings.table, history.seen, held => merged.has(held.group))

  // With steps, a finding's shares add up to its last count.
  claim if history.ledger.steps.size > 0 {
    every finding in result {
      finding.shares.sum(share => share.count) == finding.counts[history.rounds]
    }
  }

  // A forecast is about a process that has some of that finding's descriptors open.
  claim every finding in result {
    if finding.forecast is some(found) {
      forecast.is_about_a_holder(found, finding.group, history, merged)
    }
  }

  counted_in = merged_groups(history, ignored)
  around = Surroundings(history, warmup, places(history, counted_in))
  by_group = history.counts_by(holding => counted_in.get(holding.group))
  findings = judge_each(by_group, around)
  prove every finding in findings {
    are_counts(finding.counts, history.seen, held => merged.get(held.group) == finding.group)
  }

  examples = examples_in(history.latest, counted_in)
  forecasts = forecast.for_leaks(history, warmup, leaks_in(findings, counted_in))
  with_details(findings, examples, shares.by_group(history, warmup, counted_in), forecasts)
}

// Whatever happened during warm-up, a server that then has as many descriptors of each kind and
// folder in every round is found steady, even if they move between its processes. What it has in
// ignored folders may do anything.
pub proof fn full_pools_are_steady(history: History, warmup: Size, ignored: Ignored) {
  require history.rounds >= warmup + 24
  require every round in warmup + 1..history.seen.size {
    is_permutation(
      groups_in(history.seen[round], ignored),
      groups_in(history.seen[history.rounds], ignored),
    )
  }

  claim every finding in find(history, warmup, ignored) { finding.trend is some(:steady) } by {
    counts_stay_level(
      history,
      warmup,
      ignored,
      merged_groups(history, ignored),
      finding.group,
      finding.counts,
    )
  }
}

// No row of a full pool is called a leak, however its descriptors move, whatever else grows, and
// whichever folders are ignored.
pub proof fn full_pool_is_no_leak(
  history: History,
  warmup: Size,
  ignored: Ignored,
  in_pool: fn(Place) -> Bool,
) {
  claim every finding in find(history, warmup, ignored) {
    if in_pool(Place { group: finding.group })
        and moves.is_full_pool(
          in_pool,
          history,
          warmup,
          places(history, merged_groups(history, ignored)),
        ) {
      finding.trend is not some(:leaking)
    }
  } by {
    if merged_groups(history, ignored) returns merged {
      if places(history, merged) returns place_of {
        if Surroundings(history, warmup, place_of) returns around {
          prove are_counts(
            finding.counts,
            history.seen,
            held => merged.get(held.group) == finding.group,
          )
          row_is_a_place(history, merged, place_of, finding.group, finding.counts)
          moves.full_pool_is_fed(
            around,
            history,
            place_of,
            in_pool,
            Place { group: finding.group },
            finding.counts,
          )
        }
      }
    }
  }
}

// A server that has as many descriptors in all, in every round after warm-up, isn't said to leak,
// however they move between kinds, folders and processes, and whichever folders are ignored.
pub proof fn level_total_is_no_leak(history: History, warmup: Size, ignored: Ignored) {
  require every round in warmup + 1..history.seen.size {
    holdings(history.seen[round]).size == holdings(history.latest).size
  }

  claim every finding in find(history, warmup, ignored) { finding.trend is not some(:leaking) }

  full_pool_is_no_leak(history, warmup, ignored, _ => true)
}

// Nor is one that has as many outside the ignored folders, however fast those fill.
pub proof fn ignored_growth_is_no_leak(history: History, warmup: Size, ignored: Ignored) {
  require every round in warmup + 1..history.seen.size {
    holdings(history.seen[round]).count(held => not ignored.covers(held.group))
      == holdings(history.latest).count(held => not ignored.covers(held.group))
  }

  claim every finding in find(history, warmup, ignored) { finding.trend is not some(:leaking) } by {
    prove if merged_groups(history, ignored) returns merged {
      every round in 0..history.seen.size {
        holdings(history.seen[round]).count(held => merged.has(held.group))
          == holdings(history.seen[round]).count(held => not ignored.covers(held.group))
      }
    }
  }
}

// With no folder to ignore, the total of all the groups is the server's.
pub proof fn plain_run_counts_everything(history: History, warmup: Size) {
  claim if merged_groups(history, no_folders) returns merged {
    if places(history, merged) returns place_of {
      if Surroundings(history, warmup, place_of) returns around {
        are_counts(around.table, history.seen, _ => true)
      }
    }
  }
}

// Unless another place falls, ignored or not, a trend goes by the group's own counts alone.
pub proof fn only_a_fall_casts_doubt(history: History, warmup: Size, ignored: Ignored) {
  spec merged = merged_groups(history, ignored)
  claim every finding in find(history, warmup, ignored) {
    if finding.trend is some(found)
        and moves.no_other_falls(
          Place { group: finding.group },
          history,
          warmup,
          places(history, merged),
        ) {
      found == trend.judge(finding.counts[warmup + 1..])
    }
  } by {
    if merged_groups(history, ignored) returns counted_in {
      if places(history, counted_in) returns place_of {
        if Surroundings(history, warmup, place_of) returns around {
          row_is_a_place(history, counted_in, place_of, finding.group, finding.counts)
          moves.only_a_fall_feeds(
            around,
            history,
            place_of,
            Place { group: finding.group },
            finding.counts,
          )
        }
      }
    }
  }
}

// The group of each descriptor that isn't ignored.
pub spec fn groups_in(holders: [Holder], ignored: Ignored) -> [Group] {
  holdings(holders).map(held => held.group).filter(group => not ignored.covers(group))
}

// One process's count of a group, at the baseline and at the end.
pub data Growth { group: Group, from: Size, to: Size } where from < to

// The group that gained most in this process, if any gained. Ties go to the first by name. Nothing
// is ignored here, since every descriptor uses up the limit.
pub fn largest_growth(history: History, pid: Int) -> Growth? {
  process = (try history.latest.first_where(holder => holder.id.pid == pid)).id
  counted_in = merged_groups(history, no_folders)
  by_group = history.counts_by(holding => {
    if holding.process == process { counted_in.get(holding.group) } else { none }
  })

  grown = by_group.filter_map((group, counts) => {
    (from, to) = (counts[0], counts[history.rounds])
    if from < to { some(Growth { group, from, to }) } else { none }
  })

  grown.min_by(growth => (growth.from - growth.to, growth.group.name()))
}

// The group that each one in the history is counted in. An ignored one is counted in none.
fn merged_groups(history: History, ignored: Ignored) -> Map<Group, Group> {
  claim every round in 0..history.seen.size {
    every held in holdings(history.seen[round]) {
      if not ignored.covers(held.group) {
        result.get(held.group) is some(group) and group.kind == held.group.kind
      }
    }
  }

  claim every group, _ in result { not ignored.covers(group) }

  merge_where(history, group => not ignored.covers(group))
}

// The place of each group in the history. Ignored ones are merged apart from the rest.
fn places(history: History, counted_in: Map<Group, Group>) -> Map<Group, Place> {
  claim are_places(result, history, counted_in)

  ignored_in = merge_where(history, group => not counted_in.has(group))
  seen = history.groups()
  var place_of = Map<Group, Place>()
  for group in seen {
    invariant every done in seen { _rest.has(done) or place_of.has(done) }
    invariant every done, place in place_of { is_place_of(place, counted_in.get(done)) }

    place_of[group] = match counted_in.get(group) {
      some(row) => Place { group: row }
      none => Place { group: ignored_in[group], is_ignored: true }
    }
  }

  place_of
}

// Whether every descriptor has a place, which is its row unless it's ignored.
spec fn are_places(
  place_of: Map<Group, Place>,
  history: History,
  counted_in: Map<Group, Group>,
) -> Bool {
  every round in 0..history.seen.size {
    every held in holdings(history.seen[round]) {
      place_of.get(held.group) is some(place) and is_place_of(place, counted_in.get(held.group))
    }
  }
}

spec fn is_place_of(place: Place, row: Group?) -> Bool {
  if row is some(group) { place == Place { group } } else { place.is_ignored }
}

fn merge_where(history: History, passes: fn(Group) -> Bool) -> Map<Group, Group> {
  known =
    history.baseline.flat_map(holder => holder.descriptors.map(open => copy open.group.folder))
  var chosen = history.groups()
  chosen.retain(group => passes(group))
  wildcards.merge(chosen, known)
}

fn judge_each(by_group: Map<Group, List<Size>>, around: Surroundings) -> List<Finding> {
  claim every group, _ in by_group {
    any finding in result { finding.group == group }
  }

  claim result.all_distinct(finding => finding.group)
  claim every finding in result { by_group.get(finding.group) == finding.counts }
  claim every finding in result {
    finding.trend == trend_of(finding.group, finding.counts, around)
  }

  by_group.map((group, counts) => Finding { group, counts, trend: trend_of(group, counts, around) })
}

fn with_details(
  findings: [Finding],
  examples: Map<Group, Text>,
  shared_out: Map<Group, List<Share>>,
  forecasts: Map<Group, Forecast>,
) -> List<Finding> {
  claim result.size == findings.size
  claim every i, finding in findings {
    result[i].group == finding.group
      and result[i].counts == finding.counts
      and result[i].trend == finding.trend
      and result[i].shares == (shared_out.get(finding.group) else [])
      and result[i].forecast == forecasts.get(finding.group)
  }

  findings.map(finding => Finding {
    ..finding,
    example: examples.get(finding.group),
    shares: shared_out.get(finding.group) else [],
    forecast: forecasts.get(finding.group),
  })
}

// The highest number is likely the newest, so the last example of each group is kept.
fn examples_in(holders: [Holder], counted_in: Map<Group, Group>) -> Map<Group, Text> {
  var examples = Map<Group, Text>()
  for holder in holders {
    for open in holder.descriptors {
      if counted_in.get(open.group) is some(group) { examples[group] = open.target }
    }
  }

  examples
}

// The leak that each group is part of, for those that are part of one.
fn leaks_in(findings: [Finding], counted_in: Map<Group, Group>) -> Map<Group, Group> {
  claim every group, leak in result { counted_in.get(group) == leak }

  leaks =
    Set.of(findings.filter(finding => finding.trend is some(:leaking)).map(leak => leak.group))
  var leak_of = copy counted_in
  leak_of.retain((_, merged) => leaks.has(merged))
  leak_of
}

fn trend_of(group: Group, counts: [Size], around: Surroundings) -> Trend? {
  claim (result is none) == (counts.size - 1 - around.warmup < 24)
  claim if result is some(found) { found == around.judge(Place { group }, counts) }

  // Whatever happened during warm-up, a count that holds steady afterward passes.
  claim if result is some(found) and every round in around.warmup + 1..counts.size {
    counts[round] == counts[counts.size - 1]
  } {
    found is :steady
  }

  if can_judge(counts.size - 1, around.warmup) {
    around.judge(Place { group }, counts)
  } else {
    none
  }
}

pub fn can_judge(rounds: Int, warmup: Size) -> Bool { rounds >= warmup + trend.min_rounds }
