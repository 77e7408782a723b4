fn listed(
  times: Str,
  end: Int,
  workers: WorkerCount,
  seed: Int = 1,
  budgets: Size = 1,
) -> List<Text> {
  parsed = CrashTimes.read(times) else panic("not EVERY or EVERY+DOWN")
  parsed.trials(end, workers, seed, budgets).map(trial => {
    "{trial.seed}: {trial.crashes.map(crash => "{crash}").join(" ")}"
  })
}

test "a drill's times have the limits of a crash, and their interval can't be 0" {
  for text in ["1", "150+10", "5+0", "4294967295+4294967295"] {
    expect CrashTimes.read(text) is some(times) and "{times}" == text
  }

  for text in [
    "", "0", "0+5", "+5", "5+", "5++1", "5+1+1", "-5", "1.5", "4294967296", "1+4294967296",
  ] {
    expect CrashTimes.read(text) is none
  }
}

test "each time has a trial for each worker, and each trial has the next seed" {
  expect listed("100", end: 250, workers: 2, seed: -1)
    == ["-1: 1@100", "0: 2@100", "1: 1@200", "2: 2@200"]
}

test "several workers also crash together, if they come back" {
  expect listed("100+0", end: 150, workers: 2) == ["1: 1@100+0", "2: 2@100+0", "3: 1@100+0 2@100+0"]
  expect listed("100+5", end: 150, workers: 1) == ["1: 1@100+5"]
}

test "the times are strictly before the end" {
  expect listed("100", end: 200, workers: 1) == ["1: 1@100"]
  expect listed("100", end: 201, workers: 1) == ["1: 1@100", "2: 1@200"]
  expect listed("100", end: 100, workers: 1) fails :no_trials
  expect listed("1", end: 0, workers: 1) fails :no_trials
}

test "a drill may have 10,000 runs, and no more" {
  expect listed("1+1", end: 501, workers: 3, budgets: 5).size == 2000
  expect listed("1+1", end: 502, workers: 3, budgets: 5) fails :too_many_runs
  expect listed("1", end: 74, workers: 1, budgets: 137) fails :too_many_runs
  expect listed("1+1", end: 1 << 40, workers: 65_535, budgets: 1 << 20) fails :too_many_runs
}

test "the last trial may have the largest seed" {
  largest = Int.max_value()
  expect listed("1", end: 3, workers: 1, seed: largest - 1)[1] == "{largest}: 1@2"
  expect listed("1", end: 3, workers: 1, seed: largest) fails :seed_too_large
}

test "no trial is later than --crash could repeat" {
  expect listed("4294967295", end: 5_000_000_000, workers: 1) == ["1: 1@4294967295"]
  expect listed("2147483648", end: 5_000_000_000, workers: 1) fails :time_too_late
}
