test "by default, a fifth of 100 rounds are warm-up, and they can double to 800" {
  plan = Options {
    server: "serve",
    workload: "work",
    ready: none,
    max_rounds: none,
    warmup: none,
  }.plan()

  expect (plan.rounds, plan.warmup, plan.max_rounds) == (100, 20, 800)
}

test "the rounds that were asked for reach the plan" {
  plan = Options {
    server: "serve",
    workload: "work",
    ready: none,
    rounds: 50,
    max_rounds: 70,
    warmup: 3,
  }.plan()

  expect (plan.rounds, plan.warmup, plan.max_rounds) == (50, 3, 70)
}
