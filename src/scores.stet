// Sums up a drill's runs for each budget, and chooses one. Times are in whole seconds.

// What a finished run took. `wait` is that of its slowest forecast.
pub data Times { computing: Size, wait: Size }

// There's a run for each trial, in order, which is none if it gave up.
pub data BudgetRuns { budget: Size, runs: List<Times?> }

// `trial` is the position of the first trial that waited this long.
pub data LongestWait { seconds: Size, trial: Size }

// A time is none if it covers no trials, and `late` is none if there's no deadline.
pub data Score {
  budget: Size,
  gave_up: Size,
  mean_computing: Size?,
  mean_wait: Size?,
  longest_wait: LongestWait?,
  late: Size?,
}

// `compared_count` is the number of trials that finished with every budget.
pub data Scoreboard { compared_count: Size, scores: List<Score> }

pub fn scoreboard(trial_count: Size, budgets: [BudgetRuns], deadline: Int?) -> Scoreboard {
  claim result.scores.size == budgets.size
  claim every at, score in result.scores {
    runs = budgets[at].runs
    score.budget == budgets[at].budget
      and score.gave_up == runs.count(run => run is none)
      and is_longest(score.longest_wait, runs)
      and (score.late is none) == (deadline is none)
  }

  // The means leave out a trial that any budget gave up on, so that giving up doesn't look cheap.
  compared = List
    .filled_by(trial_count, trial => trial)
    .filter(trial => budgets.all(each => each.runs[trial] is not none))
  Scoreboard {
    compared_count: compared.size,
    scores: budgets.map(each => each.score(compared, deadline)),
  }
}

fn BudgetRuns.score(self, compared: [Int], deadline: Int?) -> Score {
  times = compared.map(trial => @runs[trial] else panic("every budget finished this trial"))
  Score {
    budget: @budget,
    gave_up: @runs.count(run => run is none),
    mean_computing: mean(times.map(each => each.computing)),
    mean_wait: mean(times.map(each => each.wait)),
    longest_wait: longest_wait(@runs),
    late: deadline.map(seconds => @runs.count(run => is_late(run, seconds))),
  }
}

fn is_late(run: Times?, deadline: Int) -> Bool {
  times = run else return true
  times.wait > deadline
}

// Rounds to the nearest second, with a half going up.
fn mean(seconds: [Size]) -> Size? {
  claim (result is none) == seconds.is_empty()
  claim if result is some(rounded) {
    (2 * rounded - 1) * seconds.size <= 2 * seconds.sum() < (2 * rounded + 1) * seconds.size
  }

  if seconds.is_empty() { return none }
  Size((seconds.sum() + seconds.size / 2) / seconds.size)
}

fn longest_wait(runs: [Times?]) -> LongestWait? {
  claim is_longest(result, runs)

  var longest: LongestWait? = none
  for trial, run in runs {
    times = run else continue
    if longest is some(earlier) and earlier.seconds >= times.wait { continue }
    longest = LongestWait { seconds: times.wait, trial }
  }

  longest
}

spec fn is_longest(found: LongestWait?, runs: [Times?]) -> Bool {
  longest = found else return every run in runs { run is none }
  longest.trial < runs.size
    and runs[longest.trial]?.wait == longest.seconds
    and every trial, run in runs {
      if run is some(times) {
        times.wait < longest.seconds or (times.wait == longest.seconds and trial >= longest.trial)
      }
    }
}

spec fn beats(a: Score, b: Score) -> Bool {
  if a.gave_up != b.gave_up { return a.gave_up < b.gave_up }
  (ours, theirs) = if a.late is none and b.late is none {
    (a.mean_computing, b.mean_computing)
  } else {
    (a.late, b.late)
  }

  if ours == theirs { return a.budget < b.budget }
  ours is some(less) and theirs is some(more) and less < more
}

// Returns none if no run finished.
pub fn Scoreboard.choice(self) -> Score? {
  claim (result is none) == @scores.all(score => score.longest_wait is none)
  claim if result is some(chosen) {
    @scores.has(chosen) and every other in @scores { not beats(other, chosen) }
  }

  // However cheap a budget looks, it's never chosen over one that finished more often.
  claim if result is some(chosen) {
    every other in @scores { chosen.gave_up <= other.gave_up }
  }

  if @scores.all(score => score.longest_wait is none) { return none }

  // If one budget has no mean, then none has, and they tie on it.
  @scores.min_by(
    score => (score.gave_up, score.late else score.mean_computing else 0, score.budget)
  )
}
