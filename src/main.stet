// Runs a plan on simulated workers, under the faults that the command line gives.
import cli
import io
import system
import ./drill { Drill }
import ./network { Conditions, LossPercent, Outage }
import ./plan { Invalid, Plan, WorkerCount }
import ./report { Runs }
import ./simulation { Faults }
import ./splitting { Project }
import ./timeline
import ./trials { Refusal, CrashTimes }
import ./worker { TooLarge }

// Computes a forecast on simulated workers, and reports what their saved copies spared.
data Options {
  plan: cli.File,
  crash: List<Outage>,    // crash worker W at second T, for good or for N seconds
  cut: List<Outage>,      // cut a worker off from the network, in the same way
  loss: LossPercent = 0,  // the percentage of messages that are lost
  delay: u16 = 200,       // the longest that a message is delayed, in milliseconds
  seed: Int = 1,          // picks the delays and the losses
  workers: WorkerCount?,  // use this many workers, and not the plan's number
  budget: Size?,          // use this budget in rows, and not the plan's
  timeline: Bool,         // list every event before the report
  drill: CrashTimes?,     // choose a budget, by trying crashes EVERY seconds apart that last DOWN
  budgets: Budgets?,      // drill with these budgets and 0, and not with the plan's
  deadline: Deadline?,    // count a drill's run as late if a forecast takes longer
}
  where drill is not none or budgets is none, "--budgets needs --drill",
    drill is not none or deadline is none, "--deadline needs --drill",
    budgets is none or budget is none, "--budgets can't be used with --budget",
    drill is none or not timeline, "--drill can't be used with --timeline"

Options is cli.Cli {
  plan as "PLAN",
  crash as "--crash W@T[+N]",
  cut as "--cut W@T[+N]",
  drill as "--drill EVERY[+DOWN]",
  budgets as "--budgets A,B,...",
  deadline as "--deadline SECONDS"
}

type Deadline = Int where it >= 0

data Budgets { rows: List<Size> }

Budgets is Shown {
  fn text(self) -> Text { @rows.map(budget => "{budget}").join(",") }
}

Budgets is FromText {
  misfit = "must be whole numbers of rows, with commas between them"

  fn read(text: Str) -> Budgets? {
    var rows = List<Size>()
    for number in text.split(',') { rows.push(try Size.of(try number.to_int())) }
    Budgets { rows }
  }
}

type Failure = no_forecast(Text) | bad_input(Text) | write_failed(Text)

fn load_plan(options: Options) -> Plan {
  source = io.read(options.plan.path()) catch e { fail Failure.bad_input("{e}") }
  given = plan.parse(source) catch Invalid { message } {
    fail Failure.bad_input("{options.plan.text()}: {message}")
  }

  Plan {
    ..given,
    workers: options.workers else given.workers,
    budget_rows: options.budget else given.budget_rows,
  }
}

fn faults_for(options: Options, workers: WorkerCount) -> Faults {
  for outage in options.crash + options.cut {
    if not 1 <= outage.machine <= workers {
      fail Failure.bad_input("{outage}: the workers are numbered from 1 to {workers}")
    }
  }

  conditions = Conditions {
    loss_percent: options.loss,
    max_delay_ms: options.delay,
    cuts: options.cut,
    seed: options.seed,
  }

  Faults { crashes: options.crash, network: conditions }
}

fn simulate_all(chosen: Plan, project: Project, faults: Faults) -> Runs {
  Runs.checked(
    asked: simulation.run(chosen, project, faults),
    undisturbed: simulation.run(chosen, project, Faults {}),
    without_copies: if chosen.budget_rows > 0 {
      simulation.run(Plan { ..chosen, budget_rows: 0 }, project, faults)
    } else {
      none
    },
  )
}

fn run(options: Options) {
  chosen = load_plan(options)
  faults = faults_for(options, chosen.workers)
  project = splitting.split(chosen)
  {
    if options.drill is some(crash_times) {
      budgets = options.budgets?.rows else [chosen.budget_rows]
      run_drill(chosen, project, faults, Drill { crash_times, budgets, deadline: options.deadline })
    } else {
      run_once(chosen, project, faults, with_timeline: options.timeline)
    }
  } catch TooLarge { piece } {
    fail Failure.no_forecast("a figure in {piece} is too large")
  }
}

fn run_once(chosen: Plan, project: Project, faults: Faults, with_timeline: Bool) {
  runs = simulate_all(chosen, project, faults)

  var output = ""
  if with_timeline {
    output += timeline.timeline(project.lineage, runs.asked.journal) + "\n"
  }

  write_output(output + report.report(chosen, project, runs))
  if not runs.asked.is_complete() {
    fail Failure.no_forecast("every worker was lost before the forecast was finished")
  }
}

fn run_drill(chosen: Plan, project: Project, faults: Faults, asked: Drill) {
  findings = asked.run(chosen, project, faults) catch Refusal(refusal) {
    fail Failure.bad_input(refusal.message)
  }

  write_output(findings.report())
  if findings.board.choice() is none {
    fail Failure.no_forecast("no run finished, so there's no budget to choose")
  }
}

fn write_output(output: Str) {
  io.write_stdout(output) catch e { fail Failure.write_failed("the output is incomplete: {e}") }
}

// Prints the message on standard error, with any control characters escaped, and returns the code.
fn report_error(exit_code: u8, message: Str) -> u8 {
  io.report(exit_code, "forecast: {system.unquoted_line(message)}")
}

fn main() -> u8 {
  options = cli.read<Options>("forecast") catch e { return cli.report(e) }
  run(options) catch failure {
    return match failure {
      :no_forecast(message) => report_error(1, message)
      :bad_input(message) => report_error(2, message)
      :write_failed(message) => report_error(3, message)
    }
  }

  0
}
