// Turns a history into one finding for each row of the table. theorems.stet says what follows.
import ./forecast { Forecast }
import ./groups { Group, Row }
import ./history { History, are_counts, holdings }
import ./holders { Holder }
import ./ignore { Ignored, no_folders }
import ./moves { Surroundings }
import ./rows
import ./shares { Share }
import ./trend { Trend }

// `counts` is indexed by round, and begins with the baseline. `trend` is none if there are too few
// rounds to judge. `example` is one of the row's descriptors that was open at the end.
// Only a run with steps has `shares`, and only a leak has a `forecast`.
pub data Finding {
  row: Row,
  counts: List<Size>,
  trend: Trend?,
  example: Text? = none,
  shares: List<Share> = [],
  forecast: Forecast? = none,
}

pub fn find(history: History, warmup: Size, ignored: Ignored = no_folders) -> List<Finding> {
  spec row_of = rows.assign(history, ignored)
  spec around = Surroundings(history, warmup, rows.places(history, row_of))

  // Each descriptor of each round is ignored, or belongs to exactly one finding, of its own kind.
  claim every round in 0..history.seen.size {
    every held in holdings(history.seen[round]) {
      if not ignored.covers(held.group) {
        row_of.get(held.group) is some(row)
          and row.kind == held.group.kind
          and any finding in result { finding.row == row }
      }
    }
  }

  claim result.all_distinct(finding => finding.row)

  // An ignored descriptor belongs to none.
  claim every group, _ in row_of { not ignored.covers(group) }

  // A finding's counts are of the descriptors that belong to it, and its trend is of those counts.
  claim every finding in result {
    are_counts(finding.counts, history.seen, held => row_of.get(held.group) == finding.row)
  }

  claim every finding in result {
    finding.trend == trend_of(finding.row, finding.counts, around)
  }

  // With steps, a finding's shares add up to its last count.
  claim if history.ledger.steps.size > 0 {
    every finding in result {
      finding.shares.sum(share => share.count) == finding.counts[history.rounds]
    }
  }

  // A forecast is about a process that has some of that finding's descriptors open.
  claim every finding in result {
    if finding.forecast is some(found) {
      forecast.is_about_a_holder(found, finding.row, history, row_of)
    }
  }

  find_in_rows(history, warmup, rows.assign(history, ignored))
}

fn find_in_rows(history: History, warmup: Size, row_of: Map<Group, Row>) -> List<Finding> {
  around = Surroundings(history, warmup, rows.places(history, row_of))
  by_row = history.counts_by(holding => row_of.get(holding.group))
  findings = judge_each(by_row, around)
  prove every finding in findings {
    are_counts(finding.counts, history.seen, held => row_of.get(held.group) == finding.row)
  }

  examples = examples_in(history.latest, row_of)
  forecasts = forecast.for_leaks(history, warmup, leaks_in(findings, row_of))
  with_details(findings, examples, shares.by_row(history, warmup, row_of), forecasts)
}

fn judge_each(by_row: Map<Row, List<Size>>, around: Surroundings) -> List<Finding> {
  claim every row, _ in by_row {
    any finding in result { finding.row == row }
  }

  claim result.all_distinct(finding => finding.row)
  claim every finding in result { by_row.get(finding.row) == finding.counts }
  claim every finding in result {
    finding.trend == trend_of(finding.row, finding.counts, around)
  }

  by_row.map((row, counts) => Finding { row, counts, trend: trend_of(row, counts, around) })
}

fn with_details(
  findings: [Finding],
  examples: Map<Row, Text>,
  shared_out: Map<Row, List<Share>>,
  forecasts: Map<Row, Forecast>,
) -> List<Finding> {
  claim result.size == findings.size
  claim every i, finding in findings {
    result[i].row == finding.row
      and result[i].counts == finding.counts
      and result[i].trend == finding.trend
      and result[i].shares == (shared_out.get(finding.row) else [])
      and result[i].forecast == forecasts.get(finding.row)
  }

  findings.map(finding => Finding {
    ..finding,
    example: examples.get(finding.row),
    shares: shared_out.get(finding.row) else [],
    forecast: forecasts.get(finding.row),
  })
}

// The highest number is likely the newest, so the last example of each row is kept.
fn examples_in(holders: [Holder], row_of: Map<Group, Row>) -> Map<Row, Text> {
  var examples = Map<Row, Text>()
  for holder in holders {
    for open in holder.descriptors {
      if row_of.get(open.group) is some(row) { examples[row] = open.target }
    }
  }

  examples
}

// The leak that each group is part of, for those that are part of one.
fn leaks_in(findings: [Finding], row_of: Map<Group, Row>) -> Map<Group, Row> {
  claim every group, leak in result { row_of.get(group) == leak }

  leaks = Set.of(findings.filter(finding => finding.trend is some(:leaking)).map(leak => leak.row))
  var leak_of = copy row_of
  leak_of.retain((_, row) => leaks.has(row))
  leak_of
}

fn trend_of(row: Row, counts: [Size], around: Surroundings) -> Trend? {
  claim (result is none) == (counts.size - 1 - around.warmup < 24)
  claim if result is some(found) { found == around.judge(row, counts) }

  // Whatever happened during warm-up, a count that holds steady afterward passes.
  claim if result is some(found) and every round in around.warmup + 1..counts.size {
    counts[round] == counts[counts.size - 1]
  } {
    found is :steady
  }

  if can_judge(counts.size - 1, around.warmup) { around.judge(row, counts) } else { none }
}

pub fn can_judge(rounds: Int, warmup: Size) -> Bool { rounds >= warmup + trend.min_rounds }
