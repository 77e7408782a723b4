// Runs every trial with every budget, and writes up which budget to choose.
import parallel
import unicode { Align }
import ./network { Conditions }
import ./outcome { Outcome }
import ./plan { Plan }
import ./scores { BudgetRuns, Score, Scoreboard, Times }
import ./simulation { Faults }
import ./splitting { Project }
import ./times { format_seconds, nearest_second }
import ./trials { CrashTimes, Trial }

// `budgets` are as the user gave them.
pub data Drill { crash_times: CrashTimes, budgets: List<Size>, deadline: Int? = none }

pub data Findings { trials: List<Trial>, board: Scoreboard }

// `faults` are the user's own, which every trial has too.
pub fn Drill.run(self, plan: Plan, project: Project, faults: Faults) -> Findings {
  budgets = budgets_to_try(@budgets)
  var budgeted = Plan { ..plan, budget_rows: 0 }
  undisturbed = simulation.run(budgeted, project, Faults {})
  end_seconds = undisturbed.ended_at.seconds()
  listed = @crash_times.trials(end_seconds, plan.workers, faults.network.seed, budgets.size)

  var results = List<BudgetRuns>()
  for budget in budgets {
    budgeted.budget_rows = budget
    runs = parallel.map(listed, trial => {
      measure(budgeted, project, faults_in(trial, faults), undisturbed)
    })

    results.push(BudgetRuns { budget, runs })
  }

  Findings { trials: listed, board: scores.scoreboard(listed.size, results, @deadline) }
}

fn budgets_to_try(given: [Size]) -> List<Size> {
  var budgets = Set.of(given)
  budgets.add(0)
  budgets.keys().sorted()
}

fn faults_in(trial: Trial, given: Faults) -> Faults {
  Faults {
    crashes: given.crashes + trial.crashes,
    network: Conditions { ..given.network, seed: trial.seed },
  }
}

// Makes one run, and rounds its times as its own report would. Returns none if it gave up.
fn measure(plan: Plan, project: Project, faults: Faults, undisturbed: Outcome) -> Times? {
  outcome = simulation.run(plan, project, faults)
  outcome.check_figures(undisturbed)
  if not outcome.is_complete() { return none }

  waits = project.releases.map(release => outcome.ready_time(release) - release.at)
  wait = waits.max() else panic("every plan has a first revision")
  Times { computing: nearest_second(outcome.computing_time()), wait: wait.seconds() }
}

pub fn Findings.report(self) -> Text {
  var text = "Trials: {@trials.size}. Finished with every budget: {@board.compared_count}.\n"
  text += score_table(@board.scores)
  chosen = @board.choice() else return text

  longest = chosen.longest_wait else panic("the budget that gave up least has finished a run")
  trial = @trials[longest.trial]
  crashes = trial.crashes.map(crash => "--crash {crash}").join(" ")
  text += "Choose --budget {chosen.budget}\n"
  text + "Repeat its longest wait with --seed {trial.seed} {crashes}\n"
}

fn score_table(rows: [Score]) -> Text {
  var titles: List<Text> = ["budget", "gave up", "mean computing", "mean wait", "longest wait"]
  if rows.any(score => score.late is not none) { titles.push("late") }

  var lines: List<List<Text>> = [titles]
  for score in rows {
    var cells: List<Text> = ["{score.budget}", "{score.gave_up}"]
    for time in [score.mean_computing, score.mean_wait, score.longest_wait?.seconds] {
      cells.push(if time is some(seconds) { format_seconds(seconds) } else { "-" })
    }

    if score.late is some(count) { cells.push("{count}") }
    lines.push(cells)
  }

  unicode.format_table(lines, List.filled(titles.size, Align.right))
}
