import ./samples { files, history_of, process }

type Few = Int where 0 <= it <= 2

// How many files each process has open in each folder. A process that isn't listed has exited.
type Round = Map<Few, Map<Few, Few>>

fn holders_in(round: Round) -> List<Holder> {
  round.map((pid, folders) => {
    process(pid, folders.entry_list().flat_map(entry => files("/{entry.key}", entry.value)))
  })
}

test "the counts are those that each round had" (baseline: Round, later: List<Round>) {
  rounds = [baseline] + later
  history = history_of(later.size, round => holders_in(rounds[round]))
  counts = history.counts_by(holding => some((holding.process.pid, copy holding.group.folder)))
  for number, round in rounds {
    for pid in 0..=2 {
      for folder in 0..=2 {
        expected = if round.get(pid) is some(folders) { folders.get(folder) else 0 } else { 0 }
        found = if counts.get((pid, "/{folder}")) is some(series) { series[number] } else { 0 }
        expect found == expected
      }
    }
  }
}

test "a group's count covers every process, including one that comes and goes" {
  history = history_of(3, round => {
    var holders: List<Holder> = [process(1, files("/a", round))]
    if round == 2 { holders.push(process(2, files("/a", 10))) }
    holders
  })

  expect history.counts_by(holding => some(holding.group)).values() == [[0, 1, 12, 3]]
  expect history.first_rounds.values() == [0, 2]
}
