import ./samples { files, history_of, process }

fn verdict_of(rounds: Size, stop: Stop?, count_at: fn(Int) -> Int) -> Verdict {
  history = history_of(rounds, round => [process(1, files("/a", count_at(round)))])
  conclude(Run { history, warmup: 6, stop }).verdict
}

expect verdict_of(30, none, _ => 5) == :pass
expect verdict_of(29, none, _ => 5) == :no_verdict
expect verdict_of(30, none, round => round / 25) == :no_verdict

// With no descriptors there are no findings to object.
expect verdict_of(3, none, _ => 0) == :no_verdict

test "a run that was cut short can show a leak, but can't pass" (stop: Stop) {
  expect verdict_of(30, stop, _ => 5) == :no_verdict
  expect verdict_of(30, stop, round => round) == :leak
}
