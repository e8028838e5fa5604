// Turns a history into one finding for each row of the table.
part proofs/findings

import ./forecast { Forecast }
import ./groups { Group, Row }
import ./history { History, Holder, are_counts, holdings }
import ./ignore { Ignored, no_folders }
import ./moves { Place, Surroundings }
import ./shares { Share }
import ./trend { Trend }
import ./wildcards

// `counts` is indexed by round, and begins with the baseline. `trend` is none if there are too few
// rounds to judge. `example` is one of the row's descriptors that was open at the end.
// Only a run with steps has `shares`, and only a leak has a `forecast`.
pub data Finding {
  row: Row,
  counts: List<Size>,
  trend: Trend?,
  example: Text? = none,
  shares: List<Share> = [],
  forecast: Forecast? = none,
}

pub fn find(history: History, warmup: Size, ignored: Ignored = no_folders) -> List<Finding> {
  spec merged = merged_groups(history, ignored)
  spec surroundings = Surroundings(history, warmup, places(history, merged))

  // Each descriptor of each round is ignored, or belongs to exactly one finding, of its own kind.
  claim every round in 0..history.seen.size {
    every held in holdings(history.seen[round]) {
      if not ignored.covers(held.group) {
        merged.get(held.group) is some(row)
          and row.kind == held.group.kind
          and any finding in result { finding.row == row }
      }
    }
  }

  claim result.all_distinct(finding => finding.row)

  // An ignored descriptor belongs to none.
  claim every group, _ in merged { not ignored.covers(group) }

  // A finding's counts are of the descriptors that belong to it, and its trend is of those counts.
  claim every finding in result {
    are_counts(finding.counts, history.seen, held => merged.get(held.group) == finding.row)
  }

  claim every finding in result {
    finding.trend == trend_of(finding.row, finding.counts, surroundings)
  }

  claim are_counts(surroundings.table, history.seen, held => merged.has(held.group))

  // With steps, a finding's shares add up to its last count.
  claim if history.ledger.steps.size > 0 {
    every finding in result {
      finding.shares.sum(share => share.count) == finding.counts[history.rounds]
    }
  }

  // A forecast is about a process that has some of that finding's descriptors open.
  claim every finding in result {
    if finding.forecast is some(found) {
      forecast.is_about_a_holder(found, finding.row, history, merged)
    }
  }

  row_of = merged_groups(history, ignored)
  around = Surroundings(history, warmup, places(history, row_of))
  by_row = history.counts_by(holding => row_of.get(holding.group))
  findings = judge_each(by_row, around)
  prove every finding in findings {
    are_counts(finding.counts, history.seen, held => merged.get(held.group) == finding.row)
  }

  examples = examples_in(history.latest, row_of)
  forecasts = forecast.for_leaks(history, warmup, leaks_in(findings, row_of))
  with_details(findings, examples, shares.by_row(history, warmup, row_of), forecasts)
}

// Whatever happened during warm-up, a server that then has as many descriptors of each kind and
// folder in every round is found steady, even if they move between its processes. What it has in
// ignored folders may do anything.
pub proof fn full_pools_are_steady(history: History, warmup: Size, ignored: Ignored) {
  require history.rounds >= warmup + 24
  require every round in warmup + 1..history.seen.size {
    is_permutation(
      groups_in(history.seen[round], ignored),
      groups_in(history.seen[history.rounds], ignored),
    )
  }

  claim every finding in find(history, warmup, ignored) { finding.trend is some(:steady) } by {
    counts_stay_level(
      history,
      warmup,
      ignored,
      merged_groups(history, ignored),
      finding.row,
      finding.counts,
    )
  }
}

// No row of a full pool is called a leak, however its descriptors move, whatever else grows, and
// whichever folders are ignored.
pub proof fn full_pool_is_no_leak(
  history: History,
  warmup: Size,
  ignored: Ignored,
  in_pool: fn(Place) -> Bool,
) {
  claim every finding in find(history, warmup, ignored) {
    if in_pool(Place { row: finding.row })
        and moves.is_full_pool(
          in_pool,
          history,
          warmup,
          places(history, merged_groups(history, ignored)),
        ) {
      finding.trend is not some(:leaking)
    }
  } by {
    if merged_groups(history, ignored) returns merged {
      if places(history, merged) returns place_of {
        if Surroundings(history, warmup, place_of) returns around {
          prove are_counts(
            finding.counts,
            history.seen,
            held => merged.get(held.group) == finding.row,
          )
          row_is_a_place(history, merged, place_of, finding.row, finding.counts)
          moves.full_pool_is_fed(
            around,
            history,
            place_of,
            in_pool,
            Place { row: finding.row },
            finding.counts,
          )
        }
      }
    }
  }
}

// A server that has as many descriptors in all, in every round after warm-up, isn't said to leak,
// however they move between kinds, folders and processes, and whichever folders are ignored.
pub proof fn level_total_is_no_leak(history: History, warmup: Size, ignored: Ignored) {
  require every round in warmup + 1..history.seen.size {
    holdings(history.seen[round]).size == holdings(history.latest).size
  }

  claim every finding in find(history, warmup, ignored) { finding.trend is not some(:leaking) }

  full_pool_is_no_leak(history, warmup, ignored, _ => true)
}

// Nor is one that has as many outside the ignored folders, however fast those fill.
pub proof fn ignored_growth_is_no_leak(history: History, warmup: Size, ignored: Ignored) {
  require every round in warmup + 1..history.seen.size {
    holdings(history.seen[round]).count(held => not ignored.covers(held.group))
      == holdings(history.latest).count(held => not ignored.covers(held.group))
  }

  claim every finding in find(history, warmup, ignored) { finding.trend is not some(:leaking) } by {
    prove if merged_groups(history, ignored) returns merged {
      every round in 0..history.seen.size {
        holdings(history.seen[round]).count(held => merged.has(held.group))
          == holdings(history.seen[round]).count(held => not ignored.covers(held.group))
      }
    }
  }
}

// With no folder to ignore, the table's total is the server's.
pub proof fn plain_run_counts_everything(history: History, warmup: Size) {
  claim if merged_groups(history, no_folders) returns merged {
    if places(history, merged) returns place_of {
      if Surroundings(history, warmup, place_of) returns around {
        are_counts(around.table, history.seen, _ => true)
      }
    }
  }
}

// Unless another place falls, ignored or not, a trend goes by the row's own counts alone.
pub proof fn only_a_fall_casts_doubt(history: History, warmup: Size, ignored: Ignored) {
  spec merged = merged_groups(history, ignored)
  claim every finding in find(history, warmup, ignored) {
    if finding.trend is some(found)
        and moves.no_other_falls(
          Place { row: finding.row },
          history,
          warmup,
          places(history, merged),
        ) {
      found == trend.judge(finding.counts[warmup + 1..])
    }
  } by {
    if merged_groups(history, ignored) returns row_of {
      if places(history, row_of) returns place_of {
        if Surroundings(history, warmup, place_of) returns around {
          row_is_a_place(history, row_of, place_of, finding.row, finding.counts)
          moves.only_a_fall_feeds(
            around,
            history,
            place_of,
            Place { row: finding.row },
            finding.counts,
          )
        }
      }
    }
  }
}

// The group of each descriptor that isn't ignored.
pub spec fn groups_in(holders: [Holder], ignored: Ignored) -> [Group] {
  holdings(holders).map(held => held.group).filter(group => not ignored.covers(group))
}

// One process's count in a row, at the baseline and at the end.
pub data Growth { row: Row, from: Size, to: Size } where from < to

// The row that gained most in this process, if any gained. Ties go to the first by name. Nothing
// is ignored here, since every descriptor uses up the limit.
pub fn largest_growth(history: History, pid: Int) -> Growth? {
  process = (try history.latest.first_where(holder => holder.id.pid == pid)).id
  row_of = merged_groups(history, no_folders)
  by_row = history.counts_by(holding => {
    if holding.process == process { row_of.get(holding.group) } else { none }
  })

  grown = by_row.filter_map((row, counts) => {
    (from, to) = (counts[0], counts[history.rounds])
    if from < to { some(Growth { row, from, to }) } else { none }
  })

  grown.min_by(growth => (growth.from - growth.to, growth.row.name()))
}

// The row that each group in the history is counted in. An ignored one is counted in none.
fn merged_groups(history: History, ignored: Ignored) -> Map<Group, Row> {
  claim every round in 0..history.seen.size {
    every held in holdings(history.seen[round]) {
      if not ignored.covers(held.group) {
        result.get(held.group) is some(row) and row.kind == held.group.kind
      }
    }
  }

  claim every group, _ in result { not ignored.covers(group) }

  merge_where(history, group => not ignored.covers(group))
}

// The place of each group in the history. Ignored ones are merged apart from the rest.
fn places(history: History, row_of: Map<Group, Row>) -> Map<Group, Place> {
  claim are_places(result, history, row_of)

  ignored_in = merge_where(history, group => not row_of.has(group))
  seen = history.groups()
  var place_of = Map<Group, Place>()
  for group in seen {
    invariant every done in seen { _rest.has(done) or place_of.has(done) }
    invariant every done, place in place_of { is_place_of(place, row_of.get(done)) }

    place_of[group] = match row_of.get(group) {
      some(row) => Place { row }
      none => Place { row: ignored_in[group], is_ignored: true }
    }
  }

  place_of
}

// Whether every descriptor has a place, which is its row unless it's ignored.
spec fn are_places(place_of: Map<Group, Place>, history: History, row_of: Map<Group, Row>) -> Bool {
  every round in 0..history.seen.size {
    every held in holdings(history.seen[round]) {
      place_of.get(held.group) is some(place) and is_place_of(place, row_of.get(held.group))
    }
  }
}

spec fn is_place_of(place: Place, row: Row?) -> Bool {
  if row is some(counted) { place == Place { row: counted } } else { place.is_ignored }
}

fn merge_where(history: History, passes: fn(Group) -> Bool) -> Map<Group, Row> {
  known =
    history.baseline.flat_map(holder => holder.descriptors.map(open => copy open.group.folder))
  var chosen = history.groups()
  chosen.retain(group => passes(group))
  wildcards.merge(chosen, known)
}

fn judge_each(by_row: Map<Row, List<Size>>, around: Surroundings) -> List<Finding> {
  claim every row, _ in by_row {
    any finding in result { finding.row == row }
  }

  claim result.all_distinct(finding => finding.row)
  claim every finding in result { by_row.get(finding.row) == finding.counts }
  claim every finding in result {
    finding.trend == trend_of(finding.row, finding.counts, around)
  }

  by_row.map((row, counts) => Finding { row, counts, trend: trend_of(row, counts, around) })
}

fn with_details(
  findings: [Finding],
  examples: Map<Row, Text>,
  shared_out: Map<Row, List<Share>>,
  forecasts: Map<Row, Forecast>,
) -> List<Finding> {
  claim result.size == findings.size
  claim every i, finding in findings {
    result[i].row == finding.row
      and result[i].counts == finding.counts
      and result[i].trend == finding.trend
      and result[i].shares == (shared_out.get(finding.row) else [])
      and result[i].forecast == forecasts.get(finding.row)
  }

  findings.map(finding => Finding {
    ..finding,
    example: examples.get(finding.row),
    shares: shared_out.get(finding.row) else [],
    forecast: forecasts.get(finding.row),
  })
}

// The highest number is likely the newest, so the last example of each row is kept.
fn examples_in(holders: [Holder], row_of: Map<Group, Row>) -> Map<Row, Text> {
  var examples = Map<Row, Text>()
  for holder in holders {
    for open in holder.descriptors {
      if row_of.get(open.group) is some(row) { examples[row] = open.target }
    }
  }

  examples
}

// The leak that each group is part of, for those that are part of one.
fn leaks_in(findings: [Finding], row_of: Map<Group, Row>) -> Map<Group, Row> {
  claim every group, leak in result { row_of.get(group) == leak }

  leaks = Set.of(findings.filter(finding => finding.trend is some(:leaking)).map(leak => leak.row))
  var leak_of = copy row_of
  leak_of.retain((_, row) => leaks.has(row))
  leak_of
}

fn trend_of(row: Row, counts: [Size], around: Surroundings) -> Trend? {
  claim (result is none) == (counts.size - 1 - around.warmup < 24)
  claim if result is some(found) { found == around.judge(Place { row }, counts) }

  // Whatever happened during warm-up, a count that holds steady afterward passes.
  claim if result is some(found) and every round in around.warmup + 1..counts.size {
    counts[round] == counts[counts.size - 1]
  } {
    found is :steady
  }

  if can_judge(counts.size - 1, around.warmup) { around.judge(Place { row }, counts) } else { none }
}

pub fn can_judge(rounds: Int, warmup: Size) -> Bool { rounds >= warmup + trend.min_rounds }
