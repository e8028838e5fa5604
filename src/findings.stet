// Turns a history into one finding for each group of descriptors.
import ./forecast { Forecast }
import ./groups { Group }
import ./history { History }
import ./trend { Trend }
import ./wildcards

// `counts` is indexed by round, and begins with the baseline. `trend` is none if there are too few
// rounds to judge. `example` is one of the group's descriptors that was open at the end.
// Only a leak has a `forecast`.
pub data Finding {
  group: Group,
  counts: List<Size>,
  trend: Trend?,
  example: Text?,
  forecast: Forecast? = none,
}

pub fn find(history: History, warmup: Size) -> List<Finding> {
  known =
    history.baseline.flat_map(holder => holder.descriptors.map(open => copy open.group.folder))
  counted_in = wildcards.merge(history.groups(), known)

  // The highest number is likely the newest, so the last example of each group is kept.
  var examples = Map<Group, Text>()
  for holder in history.latest {
    for open in holder.descriptors { examples[counted_in[open.group]] = open.target }
  }

  var findings = history
    .counts_by(holding => counted_in.get(holding.group))
    .map((group, counts) => {
      Finding { group, counts, trend: trend_after(warmup, counts), example: examples.get(group) }
    })

  leaks =
    Set.of(findings.filter(finding => finding.trend is some(:leaking)).map(leak => leak.group))
  var leak_of = copy counted_in
  leak_of.retain((_, merged) => leaks.has(merged))
  forecasts = forecast.for_leaks(history, warmup, leak_of)
  for edit finding in findings { finding.forecast = forecasts.get(finding.group) }
  findings
}

fn trend_after(warmup: Size, counts: [Size]) -> Trend? {
  claim (result is none) == (counts.size - 1 - warmup < 24)

  // Whatever happened during warm-up, a count that holds steady afterward passes.
  claim if result is some(found)
      and every round in warmup + 1..counts.size { counts[round] == counts[counts.size - 1] } {
    found is :steady
  }

  if can_judge(counts.size - 1, warmup) { trend.judge(counts[warmup + 1..]) } else { none }
}

pub fn can_judge(rounds: Int, warmup: Size) -> Bool { rounds >= warmup + trend.min_rounds }
