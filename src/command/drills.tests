// What a drill prints, and when it's refused.
import random
import server/scenarios { CommandResult, run_command }
import ../drill_model { Request }
import ../main { refusal, with_plan, with_source }
import ../model
import ../network { Outage }
import ../plan
import ../printed { options_for }
import ../samples { make_faults, too_many_chairs, two_regions }

test "a drill chooses the smallest of the budgets that compute least" with scenarios {
  expected = """
    Trials: 3. Finished with every budget: 3.
    budget  gave up  mean computing  mean wait  longest wait
         0        0         0:13:30    0:13:40       0:16:10
         1        0         0:11:50    0:12:00       0:14:30
         2        0         0:10:43    0:10:53       0:12:50
         3        0         0:10:43    0:10:53       0:12:50
    Choose --budget 2
    Repeat its longest wait with --seed 3 --crash 1@450+10

    """

  with_plan(two_regions(workers: 1, budget_rows: 3), () => {
    expect run_command("plan --drill 150+10 --budgets 3,1,2,3 --delay 0")
      == CommandResult { stdout: expected }
  })
}

test "with a deadline, a drill chooses the smallest of those that are late least" with scenarios {
  expected = """
    Trials: 3. Finished with every budget: 3.
    budget  gave up  mean computing  mean wait  longest wait  late
         0        0         0:13:30    0:13:40       0:16:10     1
         1        0         0:11:50    0:12:00       0:14:30     0
         2        0         0:10:43    0:10:53       0:12:50     0
    Choose --budget 1
    Repeat its longest wait with --seed 3 --crash 1@450+10

    """

  with_plan(two_regions(workers: 1, budget_rows: 3), () => {
    expect run_command("plan --drill 150+10 --budgets 1,2 --deadline 870 --delay 0")
      == CommandResult { stdout: expected }
  })
}

test "a wait counts from its revision, and the budget is the plan's by default" with scenarios {
  expected = """
    Trials: 6. Finished with every budget: 6.
    budget  gave up  mean computing  mean wait  longest wait
         0        0         0:17:50    0:08:17       0:11:10
         3        0         0:16:10    0:07:43       0:09:30
    Choose --budget 3
    Repeat its longest wait with --seed 4 --crash 1@1250+10

    """

  with_plan(two_regions(workers: 1, budget_rows: 3, corrected_at: [1000]), () => {
    expect run_command("plan --drill 625+10 --workers 2 --delay 0")
      == CommandResult { stdout: expected }
  })
}

test "the user's own crash is in every trial, and giving up doesn't look cheap" with scenarios {
  expected = """
    Trials: 3. Finished with every budget: 1.
    budget  gave up  mean computing  mean wait  longest wait
         0        2         0:11:00    0:11:10       0:11:10
         1        1         0:09:20    0:09:30       0:12:00
         2        0         0:09:20    0:09:30       0:12:50
    Choose --budget 2
    Repeat its longest wait with --seed 3 --crash 1@450+10

    """

  with_plan(two_regions(workers: 1, budget_rows: 3), () => {
    expect run_command("plan --drill 150+10 --budgets 1,2 --delay 0 --crash 1@800")
      == CommandResult { stdout: expected }
  })
}

test "if no run finishes, the table is printed and no budget is chosen" with scenarios {
  expected = """
    Trials: 2. Finished with every budget: 0.
    budget  gave up  mean computing  mean wait  longest wait  late
         0        2               -          -             -     2
         3        2               -          -             -     2

    """

  with_plan(two_regions(workers: 1, budget_rows: 3), () => {
    expect run_command("plan --drill 200 --deadline 600 --delay 0") == CommandResult {
      exit_code: 1,
      stdout: expected,
      stderr: "forecast: no run finished, so there's no budget to choose\n",
    }
  })
}

test "the trials have the user's losses, and seeds that count up from the user's" with scenarios {
  expected = """
    Trials: 8. Finished with every budget: 8.
    budget  gave up  mean computing  mean wait  longest wait
         0        0         0:17:34    0:09:36       0:15:40
         2        0         0:17:09    0:09:13       0:14:10
    Choose --budget 2
    Repeat its longest wait with --seed 13 --crash 1@1400

    """

  with_plan(two_regions(workers: 2, budget_rows: 3, corrected_at: [1000]), () => {
    expect run_command("plan --drill 350 --budgets 2 --seed 7 --loss 20")
      == CommandResult { stdout: expected }
  })
}

test "a drill that's refused names the option" with scenarios {
  with_plan(two_regions(workers: 1, budget_rows: 3), () => {
    nineteen = List.filled_by(19, at => "{at + 1}").join(",")
    for (options, message) in [
      ("--drill 0", "--drill must be"),
      ("--drill 150+", "--drill must be"),
      ("--drill 150 --deadline -1", "--deadline"),
      ("--drill 150 --deadline 1.5", "--deadline"),
      ("--budgets 1", "--budgets needs --drill"),
      ("--deadline 0", "--deadline needs --drill"),
      ("--drill 150 --budgets 1 --budget 1", "--budgets can't be used with --budget"),
      ("--drill 150 --timeline", "--drill can't be used with --timeline"),
      ("--drill 510+10 --delay 0", "--drill has no trials"),
      ("--drill 150 --seed 9223372036854775806", "--seed is too large"),
    ] {
      expect refusal("plan {options}").contains(message)
    }

    expect refusal("plan --drill 1+10 --budgets {nineteen}")
      .contains("--drill would take over 10,000")
    for budgets in ["", ",", "1,", ",1", "1,,2", "1,-2", "1,x", "1.5", "72057594037927937"] {
      expect refusal("plan --drill 150 --budgets={budgets}").contains("--budgets must be")
    }
  })
}

test "a figure that's too large fails a drill too" with scenarios {
  with_plan(too_many_chairs(), () => {
    expect run_command("plan --drill 100") == CommandResult {
      exit_code: 1,
      stderr: "forecast: a figure in parts[south] r1 is too large\n",
    }
  })
}

// Makes up a drill of a plan, with faults of the user's own that make some of the runs give up.
fn make_request(seed: Int, source: Str) -> Request {
  var rng = random.stream(seed, 2)
  workers = 1 + rng.below(3)
  var faults = make_faults(seed, workers, outage_limit: 3)
  if rng.chance(0.5) {
    for machine in 1..=workers {
      faults.crashes.push(Outage { machine, start: u32(100 + rng.below(900)) })
    }
  }

  Request {
    arrivals: plan.parse(source).revisions.map(revision => revision.at.seconds()),
    workers,
    faults: options_for(faults),
    seed,
    interval: 40 + rng.below(160),
    down: if rng.chance(0.7) { rng.below(60) } else { none },
    budgets: List.filled_by(1 + rng.below(3), _ => rng.below(12)),
    deadline: if rng.chance(0.5) { rng.below(400) } else { none },
  }
}

test "a drill prints what's worked out from running its trials one by one" with scenarios {
  set_time_limit(120s)
  var results = List<CommandResult>()
  with_source("", () => {
    for seed in 0..80 {
      source = if seed % 4 == 0 {
        model.make_tangled_plan(seed)
      } else {
        model.make_case(seed).source
      }

      scenarios.write_file("plan", source)
      request = make_request(seed, source)
      result = run_command(request.command())
      expect (result.exit_code, result.stdout) == request.by_hand()
      results.push(result)
    }
  })

  expect Set.of(results.map(result => result.exit_code)).size == 3
  choices = results.filter(result => result.exit_code == 0).map(result => copy result.stdout)
  expect choices.count(output => not output.contains("Choose --budget 0")) >= 10
  expect choices.count(output => leaves_out_a_trial(output)) >= 5
}

fn leaves_out_a_trial(output: Str) -> Bool {
  words = output.lines()[0].words().list()
  words[1] != words[words.size - 1]
}

test "if every run is late, a drill chooses budget 0" with scenarios {
  expected = """
    Trials: 3. Finished with every budget: 3.
    budget  gave up  mean computing  mean wait  longest wait  late
         0        0         0:13:30    0:13:40       0:16:10     3
         2        0         0:10:43    0:10:53       0:12:50     3
    Choose --budget 0
    Repeat its longest wait with --seed 3 --crash 1@450+10

    """

  with_plan(two_regions(workers: 1, budget_rows: 0), () => {
    expect run_command("plan --drill 150+10 --budgets 2 --deadline 100 --delay 0")
      == CommandResult { stdout: expected }
  })
}
