// Works out when a leak will use up a process's descriptors. The limit is on each process, so a
// leak that's spread over four workers lasts four times as long.
import ./groups { Group }
import ./history { History, Holder, Holding, ProcessId }
import ./trend { Rate }

pub data Forecast { name: Text, pid: Int, open: Size, limit: Size, rounds_left: Size }

// Returns a forecast for each leak, about the first to run out among the processes in which it's
// growing. A leak that only grows as processes pile up has none. `leak_of` gives the leak that a
// group is part of.
pub fn for_leaks(
  history: History,
  warmup: Size,
  leak_of: Map<Group, Group>,
) -> Map<Group, Forecast> {
  holders = Map.of(history.latest, holder => (holder.id, holder))
  leaks = history.counts_by(holding => {
    if not holders.has(holding.process) { return none }
    some(Holding { process: holding.process, group: try leak_of.get(holding.group) })
  })

  // All of a process's leaks use up the same limit.
  all_leaks = history.counts_by(holding => {
    if holders.has(holding.process) and leak_of.has(holding.group) {
      some(holding.process)
    } else {
      none
    }
  })

  var forecasts = Map<Group, Forecast>()
  for Holding { process, group }, counts in leaks {
    from = max(warmup + 1, history.first_rounds[process])
    if counts.size - from < trend.min_rounds or trend.judge(counts[from..]) is :steady { continue }
    forecast = forecast_for(holders[process], trend.rate(all_leaks[process][from..])) else continue
    if forecasts.get(group) is some(other) and other.rounds_left <= forecast.rounds_left {
      continue
    }

    forecasts[group] = forecast
  }

  forecasts
}

fn forecast_for(holder: Holder, rate: Rate) -> Forecast? {
  spec free = holder.limit - holder.descriptors.size
  claim (result is none) == (rate.gain <= 0)

  // The descriptors last for that many rounds at this rate, and not for one more.
  claim if result is some(forecast) and free >= 0 {
    forecast.rounds_left * rate.gain <= free * rate.rounds < (forecast.rounds_left + 1) * rate.gain
  }

  if rate.gain <= 0 { return none }

  // A process can be over its limit, if the limit was lowered.
  open = holder.descriptors.size
  rounds_left = max(holder.limit - open, 0) * rate.rounds / rate.gain
  Forecast { name: holder.name, pid: holder.id.pid, open, limit: holder.limit, rounds_left }
}
