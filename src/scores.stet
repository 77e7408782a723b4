// Sums up a drill's runs for each budget, and chooses one. Times are in whole seconds.

// What a finished run took. `wait` is that of its slowest forecast.
pub data Times { computing: Size, wait: Size }

// There's a run for each trial, in order, which is none if it gave up.
pub data BudgetRuns { budget: Size, runs: List<Times?> }

// `trial` is the position of the first trial that waited this long.
pub data LongestWait { seconds: Size, trial: Size }

// A time is none if it covers no trials, and `late` is none if there's no deadline.
pub data Score {
  budget: Size,
  gave_up: Size,
  mean_computing: Size?,
  mean_wait: Size?,
  longest_wait: LongestWait?,
  late: Size?,
}

// `compared_count` is the number of trials that finished with every budget.
pub data Scoreboard { compared_count: Size, scores: List<Score> }

pub fn scoreboard(trial_count: Size, budgets: [BudgetRuns], deadline: Int?) -> Scoreboard {
  // The means leave out a trial that any budget gave up on, so that giving up doesn't look cheap.
  compared = List
    .filled_by(trial_count, trial => trial)
    .filter(trial => budgets.all(each => each.runs[trial] is not none))
  Scoreboard {
    compared_count: compared.size,
    scores: budgets.map(each => each.score(compared, deadline)),
  }
}

fn BudgetRuns.score(self, compared: [Int], deadline: Int?) -> Score {
  times = compared.map(trial => @runs[trial] else panic("every budget finished this trial"))
  Score {
    budget: @budget,
    gave_up: @runs.count(run => run is none),
    mean_computing: mean(times.map(each => each.computing)),
    mean_wait: mean(times.map(each => each.wait)),
    longest_wait: longest_wait(@runs),
    late: deadline.map(seconds => @runs.count(run => is_late(run, seconds))),
  }
}

fn is_late(run: Times?, deadline: Int) -> Bool {
  times = run else return true
  times.wait > deadline
}

// Rounds to the nearest second, with a half going up.
fn mean(seconds: [Size]) -> Size? {
  if seconds.is_empty() { return none }
  Size((seconds.sum() + seconds.size / 2) / seconds.size)
}

fn longest_wait(runs: [Times?]) -> LongestWait? {
  var longest: LongestWait? = none
  for trial, run in runs {
    times = run else continue
    if longest is some(earlier) and earlier.seconds >= times.wait { continue }
    longest = LongestWait { seconds: times.wait, trial }
  }

  longest
}

// Returns none if no run finished.
pub fn Scoreboard.choice(self) -> Score? {
  if @scores.all(score => score.longest_wait is none) { return none }

  // If one budget has no mean, then none has, and they tie on it.
  @scores.min_by(
    score => (score.gave_up, score.late else score.mean_computing else 0, score.budget)
  )
}
