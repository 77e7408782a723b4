// Runs the real main on a simulated machine. These tests are about its options and exit codes, and
// those in command/ about what it prints.
import server/scenarios { CommandResult, run_command }
import ./drafts { Correction, Draft, Input, Row, Step, multiply, row, scale, subtract, total }
import ./printed { seconds_after, time_after }
import ./samples { chairs, furniture, one_figure, store_sales, too_many_chairs, two_regions }

// Runs the scene on a machine that has this text in the file "plan".
pub fn with_source(source: Str, scene: fn()) {
  scenarios.run(main, autostart: false, files: [("plan", source)], scene)
}

pub fn with_plan(draft: Draft, scene: fn()) { with_source(draft.source(), scene) }

// Runs a command that has to be refused, and returns its message.
pub fn refusal(arguments: Str) -> Text {
  result = run_command(arguments)
  expect result.exit_code == 2 and result.stdout == ""
  result.stderr
}

test "the options override the plan" with scenarios {
  with_source(chairs, () => {
    output = run_command("plan --workers 1 --budget 0").stdout
    expect output.contains("revision 1, ready at 0:04:30")
    expect output.contains("Copies, with a budget of 0 rows: none")
  })
}

test "losing every worker is a failure, but finished forecasts are still printed" with scenarios {
  with_source(chairs, () => {
    result = run_command("plan --crash 1@500+10 --crash 1@900 --cut 2@900")
    expect result.exit_code == 1
    expect result.stderr == "forecast: every worker was lost before the forecast was finished\n"
    expect result.stdout.contains("leg         48")
    expect result.stdout.contains("revision 2: unfinished")
  })
}

test "a figure that's too large is a failure" with scenarios {
  with_plan(too_many_chairs(), () => {
    expect run_command("plan") == CommandResult {
      exit_code: 1,
      stderr: "forecast: a figure in parts[south] r1 is too large\n",
    }
  })
}

test "a mistake in the options or the plan exits with 2" with scenarios {
  with_source(chairs, () => {
    expect refusal("missing") == "forecast: \"missing\": no such file or folder\n"
    expect refusal("plan --cut 3@5") == "forecast: 3@5: the workers are numbered from 1 to 2\n"
    expect refusal("plan --crash 0@5+1")
      == "forecast: 0@5+1: the workers are numbered from 1 to 2\n"
    expect refusal("plan --loss 100").contains("--loss")
    for outage in ["1", "1@", "@5", "1@5+", "1@-5", "1@5+2+3", "1@4294967296"] {
      expect refusal("plan --crash {outage}").contains("--crash must be WORKER@START")
    }
  })
}

test "a mistake in the plan names the file" with scenarios {
  var draft = Draft.read(chairs)
  draft.step("order").by = ["color"]
  with_plan(draft, () => {
    expect refusal("plan") == "forecast: plan: step order: there's no column color\n"
  })
}

test "a damaged plan is refused or runs, and never panics" (position: u16, new_byte: u8?) {
  var source = copy chairs.bytes
  at = Int(position) % source.size
  if new_byte is some(byte) { source[at] = byte } else { source.truncate(at) }
  damaged = plan.parse(source) catch _ { return }
  expect simulation.run(damaged, splitting.split(damaged), Faults {}).is_complete()
}

test "when two workers compute a piece, the forecast waits only for the first" with scenarios {
  expected = """
    Forecast order, revision 1, ready at 0:06:50
    product  quantity
    chair          24

    Copies, with a budget of 3 rows
    piece               rows  now   reads   spared
    regional[north] r1     1  kept      1  0:01:40
    regional[south] r1     1  kept      0  0:00:00
    national r1            1  kept      0  0:00:00
    total                  3  kept         0:01:40

    Recomputed after 0 crashes and 0 lost transfers
    piece        worker  started     cost
    national r1       2  0:02:55  0:05:00
    total                         0:05:00

    Finished at 0:06:50. An undisturbed run gives the same figures at 0:06:50.
    Workers computed for 0:12:25 in all.
    With no copies, they compute for 0:10:10 and finish at 0:06:50. Copies really cost 0:02:15.

    """

  with_plan(two_regions(workers: 2, budget_rows: 3), () => {
    expect run_command("plan --cut 1@150+40 --delay 0") == CommandResult { stdout: expected }
  })
}

// Worker 1 saves the national total at 0:06:40 and then loses it. Worker 2's is due at 0:07:55.
test "a forecast doesn't wait for a worker to compute what the vault has" with scenarios {
  with_plan(two_regions(workers: 2, budget_rows: 3), () => {
    output = run_command("plan --cut 1@150+40 --crash 1@405+5 --delay 0").stdout
    expect output.lines()[0] == "Forecast order, revision 1, ready at 0:07:00"
  })
}

// Returns a plan whose sales are one piece of three rows, which is doubled and then totaled.
fn three_products(workers: Int, budget_rows: Int, ms_per_row: Int) -> Draft {
  rows: List<Row> = [row("chair", 7), row("desk", 2), row("shelf", 3)]
  Draft {
    workers,
    budget_rows,
    transfer_ms_per_row: ms_per_row,
    inputs: [Input { name: "sales", columns: ["product"], rows }],
    steps: [scale("next", 100, of: "sales", times: 2), total("all", 600, of: "next")],
  }
}

test "a copy that's on its way when its worker crashes is lost, and spares nothing" with scenarios {
  expected = """
    Forecast all, revision 1, ready at 0:13:38
    quantity
          24

    Copies, with a budget of 3 rows
    piece    rows  now   reads   spared
    next r1     3  kept      0  0:00:00
    total       3  kept         0:00:00

    Recomputed after 1 crash and 1 lost transfer
    piece    worker  started     cost
    next r1       1  0:01:57  0:01:40
    all r1        1  0:03:37  0:10:00
    total                     0:11:40

    Finished at 0:13:38. An undisturbed run gives the same figures at 0:11:44.
    Workers computed for 0:13:21 in all.
    With no copies, they compute for 0:13:21 and finish at 0:13:38. Copies really spared 0:00:00.

    """

  draft = three_products(workers: 1, budget_rows: 3, ms_per_row: 1000)
  with_plan(draft.with_pin("next"), () => {
    expect run_command("plan --crash 1@104+10 --delay 0") == CommandResult { stdout: expected }
  })
}

test "a worker that has crashed for good doesn't rejoin" with scenarios {
  expected = """
    Forecast all, revision 1, ready at 0:16:14
    quantity
          24

    Copies, with a budget of 3 rows
    piece    rows  now   reads   spared
    next r1     3  kept      0  0:00:00
    total       3  kept         0:00:00

    Recomputed after 1 crash and 1 lost transfer
    piece    worker  started     cost
    next r1       2  0:04:13  0:01:40
    all r1        2  0:05:53  0:10:00
    total                     0:11:40

    Finished at 0:16:14. An undisturbed run gives the same figures at 0:13:04.
    Workers computed for 0:13:21 in all.
    With no copies, they compute for 0:13:21 and finish at 0:16:14. Copies really spared 0:00:00.

    """

  draft = three_products(workers: 2, budget_rows: 3, ms_per_row: 21_000)
  with_plan(draft.with_pin("next"), () => {
    expect run_command("plan --crash 1@164 --delay 0") == CommandResult { stdout: expected }
  })
}

test "a result that's on its way when its worker crashes is recomputed" with scenarios {
  expected = """
    Forecast next, revision 1, ready at 0:03:40
    product  quantity
    chair          14
    desk            4
    shelf           6

    Copies, with a budget of 0 rows: none

    Recomputed after 1 crash and 1 lost transfer
    piece    worker  started     cost
    next r1       1  0:01:57  0:01:40
    total                     0:01:40

    Finished at 0:03:40. An undisturbed run gives the same figures at 0:01:46.
    Workers computed for 0:03:20 in all.

    """

  var draft = three_products(workers: 1, budget_rows: 0, ms_per_row: 1000)
  draft.steps.truncate(1)
  with_plan(draft, () => {
    expect run_command("plan --crash 1@104+10 --delay 0") == CommandResult { stdout: expected }
  })
}

// Returns a plan in which `demand` and `usable` are independent, and may be listed either way.
fn two_branches(is_demand_first: Bool) -> Draft {
  stock = Input { name: "stock", columns: ["store"], rows: [row("s0", 1)] }
  var steps: List<Step> = [
    scale("trend", 600, of: "market"),
    multiply("demand", 10, left: "sales", right: "trend"),
    scale("usable", 600, of: "stock"),
    subtract("order", 10, left: "demand", right: "usable"),
  ]
  if not is_demand_first { steps.swap(1, 2) }
  Draft {
    workers: 2,
    inputs: [store_sales(2, split_by: ["store"]), one_figure("market", 2), stock],
    steps,
  }
}

test "a piece goes to the idle worker, whichever way the steps are listed" with scenarios {
  expected = """
    Forecast order, revision 1, ready at 0:10:20
    store  quantity
    s0            1
    s1            2

    Copies, with a budget of 0 rows: none

    Recomputed after 0 crashes and 0 lost transfers: nothing

    Finished at 0:10:20. An undisturbed run gives the same figures at 0:10:20.
    Workers computed for 0:20:40 in all.

    """

  with_plan(two_branches(is_demand_first: each(true, false)), () => {
    expect run_command("plan --delay 0") == CommandResult { stdout: expected }
  })
}

test "the order in which messages arrive doesn't cost a recovery five minutes" with scenarios {
  with_source(furniture, () => {
    for seed in 1..=20 {
      output = run_command("plan --crash 2@240+60 --seed {seed}").stdout
      expect 900 <= seconds_after("ready at", output) <= 902
    }
  })
}

// Returns a plan in which 50 rows of sales travel to worker 1 while it computes the trend.
fn slow_sales(workers: Int, ms_per_row: Int) -> Draft {
  Draft {
    workers,
    transfer_ms_per_row: ms_per_row,
    inputs: [store_sales(50), one_figure("market", 2)],
    steps: [
      scale("trend", 600, of: "market"),
      multiply("demand", 10, left: "sales", right: "trend"),
      total("all", 10, of: "demand"),
    ],
  }
}

test "a transfer to a busy worker carries on through two other workers' crashes" with scenarios {
  expected = """
    Forecast all, revision 1, ready at 0:10:40
    quantity
         100

    Copies, with a budget of 0 rows: none

    Recomputed after 2 crashes and 0 lost transfers: nothing

    Finished at 0:10:40. An undisturbed run gives the same figures at 0:10:40.
    Workers computed for 0:10:20 in all.

    """

  with_plan(slow_sales(workers: 3, ms_per_row: 10_000), () => {
    expect run_command("plan --crash 2@460 --crash 3@480 --delay 0")
      == CommandResult { stdout: expected }
  })
}

test "a transfer to a busy worker carries on through a crash and a revision" with scenarios {
  expected = """
    Forecast all, revision 1, ready at 0:10:40
    quantity
         100

    Forecast all, revision 2, ready at 0:10:40
    quantity
         100

    Copies, with a budget of 0 rows: none

    Recomputed after 1 crash and 0 lost transfers: nothing

    Finished at 0:10:40. An undisturbed run gives the same figures at 0:10:40.
    Workers computed for 0:10:20 in all.

    """

  var draft = slow_sales(workers: 2, ms_per_row: 10_000)
  draft.correct(495, "sales", row("s0", 1))
  with_plan(draft, () => {
    expect run_command("plan --crash 2@490 --delay 0") == CommandResult { stdout: expected }
  })
}

test "a busy worker asks again for a lost transfer" with scenarios {
  expected = """
    Forecast all, revision 1, ready at 0:10:24
    quantity
         100

    Copies, with a budget of 0 rows: none

    Recomputed after 0 crashes and 1 lost transfer: nothing

    Finished at 0:10:24. An undisturbed run gives the same figures at 0:10:24.
    Workers computed for 0:10:20 in all.

    """

  with_plan(slow_sales(workers: 1, ms_per_row: 2000), () => {
    expect run_command("plan --cut 1@3+1 --delay 0") == CommandResult { stdout: expected }
  })
}

test "random losses hardly delay a transfer to a busy worker" with scenarios {
  with_plan(slow_sales(workers: 2, ms_per_row: 2000), () => {
    for seed in 1..=40 {
      expect seconds_after("ready at", run_command("plan --loss 10 --seed {seed}").stdout) <= 680
    }
  })
}

// Worker 1 is free from 0:05:10 on, and would win a tie for the piece that worker 2 is preparing.
test "a new round doesn't move a piece away from the transfer that it's waiting for"
    with scenarios {
  var draft = slow_sales(workers: 2, ms_per_row: 10_000)
  draft.steps = [
    scale("trend", 300, of: "market"),
    scale("next", 10, of: "sales"),
    total("sold", 10, of: "next"),
    multiply("demand", 10, left: "sold", right: "trend"),
    total("all", 10, of: "demand"),
  ]
  draft.revisions.push(Correction { at_seconds: each(100, 400, 495) })
  with_plan(draft, () => {
    expect time_after("ready at", run_command("plan --delay 0").stdout) == "0:09:20"
  })
}

test "a sound worker gets on with the forecast while two others crash in turn" with scenarios {
  crashes = List.filled_by(270, at => "--crash 2@{10 + 40 * at}+25 --crash 3@{30 + 40 * at}+25")
  with_source(furniture, () => {
    expect seconds_after("ready at", run_command("plan {crashes.join(" ")}").stdout) <= 45 * 60
  })
}
