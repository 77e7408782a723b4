// Works out a drill as its user would, by running the command once for each trial and budget, and
// reading the reports. It calls none of the drill's code.
import server/scenarios { run_command }
import ./printed { seconds_after }

// A drill of the file "plan", whose revisions arrive at the seconds in `arrivals`. `faults` has the
// user's own options, with `seed` among them.
pub data Request {
  arrivals: List<Int>,
  workers: Int,
  faults: Text,
  seed: Int,
  interval: Int,
  down: Int?,
  budgets: List<Int>,
  deadline: Int?,
}

// `trial` has the options that repeat it. A run that gave up has times of 0.
data Run { trial: Text, budget: Int, gave_up: Bool, computing: Int = 0, wait: Int = 0 }

pub fn Request.command(self) -> Text {
  budgets = @budgets.map(budget => "{budget}").join(",")
  deadline = if @deadline is some(seconds) { " --deadline {seconds}" } else { "" }
  "plan --workers {@workers} {@faults} --drill {@interval}{@length()} --budgets {budgets}{deadline}"
}

// Returns the drill's exit code and its output.
pub fn Request.by_hand(self) -> (Int, Text) {
  undisturbed = run_command("plan --workers {@workers} --budget 0").stdout
  trials = @trials(seconds_after("Finished at", undisturbed))
  if trials.is_empty() { return (2, "") }

  var budgets = (@budgets + [0]).sorted()
  budgets.dedup()
  runs = trials.flat_map(trial => budgets.map(budget => @run(trial, budget, undisturbed)))
  compared = trials.filter(trial => not runs.any(run => run.trial == trial and run.gave_up))

  var text = "Trials: {trials.size}. Finished with every budget: {compared.size}.\n"
  text += "budget  gave up  mean computing  mean wait  longest wait"
  text += if @deadline is none { "\n" } else { "  late\n" }

  var ranks = List<(Int, Int, Int)>()
  for budget in budgets {
    finished = runs.filter(run => run.budget == budget and not run.gave_up)
    counted = finished.filter(run => compared.has(run.trial))
    gave_up = trials.size - finished.size
    computing = mean(counted.map(run => run.computing))
    text += "{budget}".pad_start(6) + "{gave_up}".pad_start(9) + time(computing).pad_start(16)
    text += time(mean(counted.map(run => run.wait))).pad_start(11)
    text += time(finished.map(run => run.wait).max()).pad_start(14)
    if @deadline is some(deadline) {
      late = gave_up + finished.count(run => run.wait > deadline)
      text += "{late}".pad_start(6)
      ranks.push((gave_up, late, budget))
    } else {
      ranks.push((gave_up, computing else 0, budget))
    }

    text += "\n"
  }

  if runs.all(run => run.gave_up) { return (1, text) }
  (_, _, chosen) = ranks.sorted()[0]
  slowest_first =
    runs.filter(run => run.budget == chosen and not run.gave_up).sorted_by(run => -run.wait)
  (0, "{text}Choose --budget {chosen}\nRepeat its longest wait with {slowest_first[0].trial}\n")
}

fn Request.length(self) -> Text {
  if @down is some(seconds) { "+{seconds}" } else { "" }
}

fn Request.trials(self, end: Int) -> List<Text> {
  var trials = List<Text>()
  for at in @interval..end by @interval {
    var crashes = List.filled_by(@workers, worker => "--crash {worker + 1}@{at}{@length()}")
    if @down is not none and @workers > 1 { crashes.push(crashes.join(" ")) }
    for options in crashes { trials.push("--seed {@seed + trials.size} {options}") }
  }

  trials
}

// The trial's --seed comes last, so it replaces the user's.
fn Request.run(self, trial: Str, budget: Int, undisturbed: Str) -> Run {
  result = run_command("plan --workers {@workers} --budget {budget} {@faults} {trial}")
  sections = result.stdout.split_text("\n\n").list()
  expected = undisturbed.split_text("\n\n").list()

  var wait = 0
  for revision, arrival in @arrivals {
    if sections[revision].ends_with("unfinished") { continue }
    expect sections[revision].lines()[1..] == expected[revision].lines()[1..]
    wait = max(wait, seconds_after("ready at", sections[revision]) - arrival)
  }

  if result.stdout.contains("Gave up") { return Run { trial, budget, gave_up: true } }
  computing = seconds_after("Workers computed for", result.stdout)
  Run { trial, budget, gave_up: false, computing, wait }
}

fn mean(numbers: [Int]) -> Int? {
  if numbers.is_empty() { return none }
  (F64(numbers.sum()) / F64(numbers.size) + 0.5).floor().to_int()
}

fn time(seconds: Int?) -> Text {
  total = seconds else return "-"
  "{total / 3600}:{(total % 3600 / 60).zero_pad(2)}:{(total % 60).zero_pad(2)}"
}
