// Works out when a leak will use up a process's descriptors. The limit is on each process, so a
// leak that's spread over four workers lasts four times as long.
import ./groups { Group, Row }
import ./history { History }
import ./holders { Holder }
import ./ledger { Peak }
import ./trend { Rate }

// A process runs out at its busiest step, so `open` and `step` are its peak in the latest round.
pub data Forecast { name: Text, pid: Int, open: Size, step: Text?, limit: Size, rounds_left: Size }

// A process in which a leak may be growing. `is_sure` says that it's a leak there by itself.
type Suspect { leak: Row, is_sure: Bool, forecast: Forecast }

// Returns a forecast for each leak, about the first to run out among the processes in which it's
// growing. A leak that only grows as processes pile up has none. `leak_of` gives the leak that a
// group is part of.
pub fn for_leaks(history: History, warmup: Size, leak_of: Map<Group, Row>) -> Map<Row, Forecast> {
  claim every leak, forecast in result { is_about_a_holder(forecast, leak, history, leak_of) }

  first_to_run_out(suspects(history, warmup, leak_of))
}

// Whether it names a process that has some of this leak open, and gives that process's own numbers.
pub spec fn is_about_a_holder(
  forecast: Forecast,
  leak: Row,
  history: History,
  leak_of: Map<Group, Row>,
) -> Bool {
  any holder in history.latest {
    describes(forecast, holder, history.ledger.peak_of(holder))
      and any open in holder.descriptors { leak_of.get(open.group) == leak }
  }
}

pub spec fn describes(forecast: Forecast, holder: Holder, peak: Peak) -> Bool {
  forecast.pid == holder.id.pid
    and forecast.name == holder.name
    and forecast.limit == holder.limit
    and forecast.open == peak.open
    and forecast.step == peak.step
}

fn suspects(history: History, warmup: Size, leak_of: Map<Group, Row>) -> List<Suspect> {
  claim every suspect in result {
    is_about_a_holder(suspect.forecast, suspect.leak, history, leak_of)
  }

  running = Set.of(history.latest.map(holder => holder.id))
  leaks = history.counts_by(holding => {
    if not running.has(holding.process) { return none }
    some((holding.process, copy try leak_of.get(holding.group)))
  })

  // All of a process's leaks use up the same limit.
  all_leaks = history.counts_by(holding => {
    if running.has(holding.process) and leak_of.has(holding.group) {
      some(holding.process)
    } else {
      none
    }
  })

  var found = List<Suspect>()
  for holder in history.latest {
    from = max(warmup + 1, history.first_rounds[holder.id])
    held = leaks_held(holder, leak_of)
    if held.is_empty() or history.rounds + 1 - from < trend.min_rounds { continue }
    pace = trend.rate(all_leaks[holder.id][from..])
    forecast = forecast_for(holder, history.ledger.peak_of(holder), pace) else continue
    for leak in held {
      counts = leaks[(holder.id, leak)][from..]
      if trend.judge(counts) is not :steady {
        found.push(Suspect { leak, is_sure: is_leaking_by_now(counts), forecast })
      }
    }
  }

  found
}

fn leaks_held(holder: Holder, leak_of: Map<Group, Row>) -> Set<Row> {
  claim every leak in result {
    any open in holder.descriptors { leak_of.get(open.group) == leak }
  }

  var held = Set<Row>()
  for open in holder.descriptors {
    if leak_of.get(open.group) is some(leak) { held.add(leak) }
  }

  held
}

// One worker may have begun to leak long after the others.
fn is_leaking_by_now(counts: [Size]) -> Bool {
  require counts.size >= trend.min_rounds

  [1, 2, 4].any(
    share => trend.judge(counts.last_items(max(counts.size / share, trend.min_rounds))) is :leaking
  )
}

// A doubtful suspect may only be noisy, so it's named just if the leak has no sure one.
fn first_to_run_out(found: [Suspect]) -> Map<Row, Forecast> {
  claim every leak, forecast in result {
    any suspect in found { suspect.leak == leak and suspect.forecast == forecast }
  }

  // No process that surely leaks runs out sooner than the forecast says.
  claim every suspect in found {
    result.get(suspect.leak) is some(forecast)
      and (not suspect.is_sure or forecast.rounds_left <= suspect.forecast.rounds_left)
  }

  var first = Map<Row, Suspect>()
  for at, suspect in found {
    invariant every leak, chosen in first { chosen.leak == leak and found.has(chosen) }
    invariant every done in found[..at] {
      first.get(done.leak) is some(chosen) and not done.comes_before(chosen)
    }

    if first.get(suspect.leak) is some(other) and not suspect.comes_before(other) { continue }
    first[suspect.leak] = suspect
  }

  var forecasts = Map<Row, Forecast>()
  for leak, suspect in first {
    invariant every other, chosen in first {
      _rest.has(other) or forecasts.get(other) == chosen.forecast
    }

    invariant every other, _ in forecasts { first.has(other) and not _rest.has(other) }

    forecasts[leak] = suspect.forecast
  }

  forecasts
}

fn Suspect.comes_before(self, other: Suspect) -> Bool {
  if @is_sure == other.is_sure {
    @forecast.rounds_left < other.forecast.rounds_left
  } else {
    @is_sure
  }
}

// A process whose open count rose in each of the last rounds, and what that comes to at its average
// pace in them.
pub data Surge { pace: Rate, forecast: Forecast }

const rounds_in_surge = 8

// Forecasts leave out growth that's too recent to judge. This returns the surge that runs out
// first, if it has under half the rounds of every one of them.
pub fn sooner_than(forecasts: [Forecast], history: History) -> Surge? {
  first = try surges(history).min_by(surge => surge.forecast.rounds_left)
  left = first.forecast.rounds_left
  if forecasts.all(forecast => 2 * left < forecast.rounds_left) { first } else { none }
}

fn surges(history: History) -> List<Surge> {
  from = history.rounds - rounds_in_surge
  watched = Set.of(history.latest.filter_map(holder => {
    if holder.limit > 0 and history.first_rounds[holder.id] <= from {
      some(holder.id)
    } else {
      none
    }
  }))

  open = history.counts_by(holding => if watched.has(holding.process) {
    some(holding.process)
  } else {
    none
  })

  history.latest.filter_map(holder => {
    counts = (try open.get(holder.id))[from..]
    if any i in 1..counts.size { counts[i] <= counts[i - 1] } { return none }
    pace = Rate { gain: counts[rounds_in_surge] - counts[0], rounds: rounds_in_surge }
    some(Surge { pace, forecast: try forecast_for(holder, history.ledger.peak_of(holder), pace) })
  })
}

fn forecast_for(holder: Holder, peak: Peak, rate: Rate) -> Forecast? {
  spec free = holder.limit - peak.open
  claim (result is none) == (rate.gain <= 0)
  claim if result is some(forecast) { describes(forecast, holder, peak) }

  // The descriptors last for that many rounds at this rate, and not for one more.
  claim if result is some(forecast) and free >= 0 {
    forecast.rounds_left * rate.gain <= free * rate.rounds < (forecast.rounds_left + 1) * rate.gain
  }

  if rate.gain <= 0 { return none }

  // A process can be over its limit, if the limit was lowered.
  Peak { open, step } = peak
  rounds_left = max(holder.limit - open, 0) * rate.rounds / rate.gain
  Forecast { name: holder.name, pid: holder.id.pid, open, step, limit: holder.limit, rounds_left }
}
