// Runs the real main on a simulated machine. These tests are about its options and exit codes, and
// those in command/ about what it prints.
import server/scenarios { CommandResult, run_command }
import ./drafts { Correction, Draft, Input, Row, Step, multiply, row, scale, subtract, total }
import ./model
import ./printed { options_for, seconds_after, time_after }
import ./samples {
  chairs, furniture, make_faults, one_figure, store_sales, too_many_chairs, two_regions,
}
import ./times { format_time }

// Runs the scene on a machine that has this text in the file "plan".
pub fn with_source(source: Str, scene: fn()) {
  scenarios.run(main, autostart: false, files: [("plan", source)], scene)
}

pub fn with_plan(draft: Draft, scene: fn()) { with_source(draft.source(), scene) }

// Runs a command that has to be refused, and returns its message.
pub fn refusal(arguments: Str) -> Text {
  result = run_command(arguments)
  expect result.exit_code == 2 and result.stdout == ""
  result.stderr
}

test "the options override the plan" with scenarios {
  with_source(chairs, () => {
    output = run_command("plan --workers 1 --budget 0").stdout
    expect output.contains("revision 1, ready at 0:04:30")
    expect output.contains("Copies, with a budget of 0 rows: none")
  })
}

test "losing every worker is a failure, but finished forecasts are still printed" with scenarios {
  with_source(chairs, () => {
    result = run_command("plan --crash 1@500+10 --crash 1@900 --cut 2@900")
    expect result.exit_code == 1
    expect result.stderr == "forecast: every worker was lost before the forecast was finished\n"
    expect result.stdout.contains("leg         48")
    expect result.stdout.contains("revision 2: unfinished")
  })
}

test "a figure that's too large is a failure" with scenarios {
  with_plan(too_many_chairs(), () => {
    expect run_command("plan") == CommandResult {
      exit_code: 1,
      stderr: "forecast: a figure in parts[south] r1 is too large\n",
    }
  })
}

test "a mistake in the options or the plan exits with 2" with scenarios {
  with_source(chairs, () => {
    expect refusal("missing") == "forecast: \"missing\": no such file or folder\n"
    expect refusal("plan --cut 3@5") == "forecast: 3@5: the workers are numbered from 1 to 2\n"
    expect refusal("plan --crash 0@5+1")
      == "forecast: 0@5+1: the workers are numbered from 1 to 2\n"
    expect refusal("plan --loss 100").contains("--loss")
    for outage in ["1", "1@", "@5", "1@5+", "1@-5", "1@5+2+3", "1@4294967296"] {
      expect refusal("plan --crash {outage}").contains("--crash must be WORKER@START")
    }
  })
}

test "a mistake in the plan names the file" with scenarios {
  var draft = Draft.read(chairs)
  draft.step("order").by = ["color"]
  with_plan(draft, () => {
    expect refusal("plan") == "forecast: plan: step order: there's no column color\n"
  })
}

test "a damaged plan is refused or runs, and never panics" (position: u16, new_byte: u8?) {
  var source = copy chairs.bytes
  at = Int(position) % source.size
  if new_byte is some(byte) { source[at] = byte } else { source.truncate(at) }
  damaged = plan.parse(source) catch _ { return }
  expect simulation.run(damaged, splitting.split(damaged), Faults {}).is_complete()
}

test "the report has each forecast, what each copy spared and what was recomputed" with scenarios {
  expected = """
    Forecast order, revision 1, ready at 0:03:15
    part  quantity
    leg         48
    seat        12

    Forecast order, revision 2, ready at 0:19:20
    part  quantity
    leg         52
    seat        13

    Copies, with a budget of 2 rows
    piece               rows  now      reads   spared
    regional[south] r1     1  evicted      1  0:01:40
    regional[north] r1     1  kept         0  0:00:00
    regional[south] r2     1  kept         0  0:00:00
    total                  2  kept            0:01:40

    Recomputed after 1 crash and 0 lost transfers
    piece            worker  started     cost
    parts[south] r1       1  0:02:15  0:00:10
    total                             0:00:10

    Finished at 0:19:20. An undisturbed run gives the same figures at 0:19:20.
    Workers computed for 0:07:15 in all.
    With no copies, they compute for 0:08:55 and finish at 0:19:20. Copies really spared 0:01:40.

    """

  with_source(chairs, () => {
    expect run_command("plan --crash 2@105") == CommandResult { stdout: expected }
  })
}

test "the totals add up every copy and every recomputed piece" with scenarios {
  expected = """
    piece               rows  now      reads   spared
    regional[south] r1     1  evicted      1  0:01:40
    regional[north] r1     1  kept         1  0:01:40
    parts[south] r1        2  evicted      0  0:00:00
    parts[north] r1        2  kept         1  0:01:50
    regional[south] r2     1  kept         0  0:00:00
    parts[south] r2        2  kept         0  0:00:00
    total                  6  kept            0:05:10

    Recomputed after 4 crashes and 0 lost transfers
    piece            worker  started     cost
    parts[south] r1       2  0:01:46  0:00:10
    parts[north] r1       1  0:01:46  0:00:10
    total                             0:00:20
    """

  with_source(chairs, () => {
    crashes = "--crash 1@105+1 --crash 2@105+1 --crash 1@500+1 --crash 2@500+1"
    expect run_command("plan --budget 9 {crashes}").stdout.contains(expected)
  })
}

test "the timeline shows a crash being noticed and traced back to a copy" with scenarios {
  recovery = """
    0:01:45  worker 2 crashes
    0:01:50  worker 1 finishes parts[north] r1
    0:01:50  the vault declines parts[north] r1
    0:02:15  worker 2 is written off
    0:02:15  round 2 begins with worker 1
    0:02:15  worker 1 reads the copy of regional[south] r1
    0:02:15  worker 1 starts parts[south] r1
    """

  with_source(chairs, () => {
    expect run_command("plan --crash 2@105 --timeline").stdout.contains(recovery)
  })
}

test "after a short cut, copies really spare far less than their credit" with scenarios {
  expected = """
    Forecast order, revision 1, ready at 0:07:25
    product  quantity
    chair          24

    Copies, with a budget of 3 rows
    piece               rows  now   reads   spared
    regional[north] r1     1  kept      0  0:00:00
    regional[south] r1     1  kept      0  0:00:00
    national r1            1  kept      1  0:06:40
    total                  3  kept         0:06:40

    Recomputed after 0 crashes and 1 lost transfer
    piece     worker  started     cost
    order r1       2  0:07:15  0:00:10
    total                      0:00:10

    Finished at 0:07:25. An undisturbed run gives the same figures at 0:06:50.
    Workers computed for 0:08:40 in all.
    With no copies, they compute for 0:08:45 and finish at 0:07:30. Copies really spared 0:00:05.

    """

  with_plan(two_regions(workers: 2, budget_rows: 3), () => {
    expect run_command("plan --cut 1@405+45 --delay 0") == CommandResult { stdout: expected }
  })
}

test "a piece that's cut short counts only until the crash" with scenarios {
  expected = """
    Forecast order, revision 1, ready at 0:11:10
    product  quantity
    chair          24

    Copies, with a budget of 3 rows
    piece               rows  now   reads   spared
    regional[north] r1     1  kept      3  0:05:00
    regional[south] r1     1  kept      3  0:05:00
    national r1            1  kept      0  0:00:00
    total                  3  kept         0:10:00

    Recomputed after 3 crashes and 0 lost transfers
    piece        worker  started     cost
    national r1       1  0:04:20  0:05:00
    national r1       1  0:05:10  0:05:00
    national r1       1  0:06:00  0:05:00
    total                         0:15:00

    Finished at 0:11:10. An undisturbed run gives the same figures at 0:08:30.
    Workers computed for 0:10:40 in all.
    With no copies, they compute for 0:14:00 and finish at 0:14:30. Copies really spared 0:03:20.

    """

  with_plan(two_regions(workers: 1, budget_rows: 3), () => {
    expect run_command("plan --crash 1@250+10 --crash 1@300+10 --crash 1@350+10 --delay 0")
      == CommandResult { stdout: expected }
  })
}

test "a run with a budget of 0 isn't compared with itself" with scenarios {
  expected = """
    Forecast order, revision 1, ready at 0:14:30
    product  quantity
    chair          24

    Copies, with a budget of 0 rows: none

    Recomputed after 3 crashes and 0 lost transfers
    piece               worker  started     cost
    regional[north] r1       1  0:04:20  0:01:40
    regional[north] r1       1  0:05:10  0:01:40
    regional[north] r1       1  0:06:00  0:01:40
    regional[south] r1       1  0:07:40  0:01:40
    national r1              1  0:09:20  0:05:00
    total                                0:11:40

    Finished at 0:14:30. An undisturbed run gives the same figures at 0:08:30.
    Workers computed for 0:14:00 in all.

    """

  with_plan(two_regions(workers: 1, budget_rows: 3), () => {
    crashes = "--crash 1@250+10 --crash 1@300+10 --crash 1@350+10"
    expect run_command("plan {crashes} --budget 0 --delay 0") == CommandResult { stdout: expected }
  })
}

test "no difference is given if the run with no copies gives up" with scenarios {
  expected = """
    Forecast order, revision 1, ready at 0:08:45
    product  quantity
    chair          24

    Copies, with a budget of 3 rows
    piece               rows  now   reads   spared
    regional[north] r1     1  kept      0  0:00:00
    regional[south] r1     1  kept      0  0:00:00
    national r1            1  kept      1  0:08:20
    total                  3  kept         0:08:20

    Recomputed after 1 crash and 0 lost transfers
    piece     worker  started     cost
    order r1       1  0:08:35  0:00:10
    total                      0:00:10

    Finished at 0:08:45. An undisturbed run gives the same figures at 0:08:30.
    Workers computed for 0:08:35 in all.
    With no copies, they compute for 0:09:50 and give up at 0:10:25.

    """

  with_plan(two_regions(workers: 1, budget_rows: 3), () => {
    expect run_command("plan --crash 1@505+10 --crash 1@600 --delay 0")
      == CommandResult { stdout: expected }
  })
}

test "outdated copies don't crowd out the one that the next forecast needs" with scenarios {
  expected = """
    Forecast order, revision 1, ready at 0:08:30
    product  quantity
    chair          24

    Forecast order, revision 2, ready at 0:23:30
    product  quantity
    chair          26

    Forecast order, revision 3, ready at 0:40:10
    product  quantity
    chair          28

    Copies, with a budget of 3 rows
    piece               rows  now      reads   spared
    regional[north] r1     1  kept         1  0:01:40
    regional[south] r1     1  evicted      0  0:00:00
    national r1            1  evicted      0  0:00:00
    regional[south] r2     1  evicted      0  0:00:00
    national r2            1  evicted      0  0:00:00
    regional[south] r3     1  kept         0  0:00:00
    national r3            1  kept         0  0:00:00
    total                  3  kept            0:01:40

    Recomputed after 1 crash and 0 lost transfers: nothing

    Finished at 0:40:10. An undisturbed run gives the same figures at 0:40:10.
    Workers computed for 0:22:10 in all.
    With no copies, they compute for 0:23:50 and finish at 0:41:50. Copies really spared 0:01:40.

    """

  with_plan(two_regions(workers: 1, budget_rows: 3, corrected_at: [1000, 2000]), () => {
    expect run_command("plan --crash 1@1900+10 --delay 0") == CommandResult { stdout: expected }
  })
}

test "an earlier revision keeps its copies until its forecast is finished" with scenarios {
  expected = """
    Forecast order, revision 1, ready at 0:10:20
    product  quantity
    chair          24

    Forecast order, revision 2, ready at 0:17:10
    product  quantity
    chair          26

    Copies, with a budget of 10 rows
    piece               rows  now      reads   spared
    regional[north] r1     1  kept         1  0:01:40
    regional[south] r1     1  evicted      1  0:01:40
    national r1            1  evicted      0  0:00:00
    regional[south] r2     1  kept         0  0:00:00
    national r2            1  kept         0  0:00:00
    total                  3  kept            0:03:20

    Recomputed after 1 crash and 0 lost transfers
    piece        worker  started     cost
    national r1       1  0:05:10  0:05:00
    total                         0:05:00

    Finished at 0:17:10. An undisturbed run gives the same figures at 0:15:20.
    Workers computed for 0:17:00 in all.
    With no copies, they compute for 0:20:20 and finish at 0:20:30. Copies really spared 0:03:20.

    """

  with_plan(two_regions(workers: 1, budget_rows: 10, corrected_at: [250]), () => {
    expect run_command("plan --crash 1@300+10 --delay 0") == CommandResult { stdout: expected }
  })
}

test "a revision evicts outdated copies even with no workers left" with scenarios {
  expected = """
    Forecast order, revision 1, ready at 0:08:30
    product  quantity
    chair          24

    Forecast order, revision 2: unfinished

    Copies, with a budget of 10 rows
    piece               rows  now      reads   spared
    regional[north] r1     1  kept         0  0:00:00
    regional[south] r1     1  evicted      0  0:00:00
    national r1            1  evicted      0  0:00:00
    total                  1  kept            0:00:00

    Recomputed after 1 crash and 0 lost transfers: nothing

    Gave up at 0:16:40, with no workers left.
    Workers computed for 0:08:30 in all.
    With no copies, they compute for 0:08:30 and give up at 0:16:40.

    """

  with_plan(two_regions(workers: 1, budget_rows: 10, corrected_at: [1000]), () => {
    expect run_command("plan --crash 1@600 --delay 0") == CommandResult {
      exit_code: 1,
      stdout: expected,
      stderr: "forecast: every worker was lost before the forecast was finished\n",
    }
  })
}

test "when two workers compute a piece, the forecast waits only for the first" with scenarios {
  expected = """
    Forecast order, revision 1, ready at 0:06:50
    product  quantity
    chair          24

    Copies, with a budget of 3 rows
    piece               rows  now   reads   spared
    regional[north] r1     1  kept      1  0:01:40
    regional[south] r1     1  kept      0  0:00:00
    national r1            1  kept      0  0:00:00
    total                  3  kept         0:01:40

    Recomputed after 0 crashes and 0 lost transfers
    piece        worker  started     cost
    national r1       2  0:02:55  0:05:00
    total                         0:05:00

    Finished at 0:06:50. An undisturbed run gives the same figures at 0:06:50.
    Workers computed for 0:12:25 in all.
    With no copies, they compute for 0:10:10 and finish at 0:06:50. Copies really cost 0:02:15.

    """

  with_plan(two_regions(workers: 2, budget_rows: 3), () => {
    expect run_command("plan --cut 1@150+40 --delay 0") == CommandResult { stdout: expected }
  })
}

// Worker 1 saves the national total at 0:06:40 and then loses it. Worker 2's is due at 0:07:55.
test "a forecast doesn't wait for a worker to compute what the vault has" with scenarios {
  with_plan(two_regions(workers: 2, budget_rows: 3), () => {
    output = run_command("plan --cut 1@150+40 --crash 1@405+5 --delay 0").stdout
    expect output.lines()[0] == "Forecast order, revision 1, ready at 0:07:00"
  })
}

fn computing_time(output: Str) -> Duration { 1s * seconds_after("Workers computed for", output) }

// Works out a report's last line from the rest of it, and from that of a run with no copies.
fn comparison(asked: CommandResult, bare: CommandResult) -> Text {
  (words, verb) = if bare.exit_code == 0 { ("Finished", "finish") } else { ("Gave up", "give up") }
  end = time_after("{words} at", bare.stdout) else panic("no end is given")
  computed = computing_time(bare.stdout)
  line = "With no copies, they compute for {format_time(computed)} and {verb} at {end}."
  if asked.exit_code != 0 or bare.exit_code != 0 { return line }

  spared = computed - computing_time(asked.stdout)
  effect = if spared < 0s { "cost" } else { "spared" }
  "{line} Copies really {effect} {format_time(spared.abs())}."
}

test "what's said of a run with no copies is what --budget 0 prints" with scenarios {
  set_time_limit(120s)
  var lines = List<Text>()
  with_source("", () => {
    for seed in 0..150 {
      case = model.make_case(seed)
      scenarios.write_file("plan", case.source)

      // Losing the first worker for good makes some of the runs give up.
      workers = 1 + seed % 4
      var faults = make_faults(seed, workers)
      if seed % 3 == 0 {
        faults.crashes.push(Outage { machine: 1, start: u32(seed * 3) })
      }

      command = "plan --workers {workers} {options_for(faults)}"
      asked = run_command("{command} --budget {1 + seed % 15}")
      line = comparison(asked, run_command("{command} --budget 0"))
      expect asked.stdout.ends_with(" in all.\n{line}\n")
      lines.push(line)
    }

    // Copies cost time in under 1% of such runs, so here's one in which they do.
    scenarios.write_file("plan", two_regions(workers: 2, budget_rows: 3).source())
    costly = run_command("plan --cut 1@150+40 --delay 0")
    last_line = comparison(costly, run_command("plan --cut 1@150+40 --delay 0 --budget 0"))
    expect costly.stdout.ends_with(" in all.\n{last_line}\n")
    lines.push(last_line)
  })

  for words in ["really spared 0:00:00", "really spared 0:01", "really cost", "give up"] {
    expect lines.any(line => line.contains(words))
  }
}

// Returns a plan whose sales are one piece of three rows, which is doubled and then totaled.
fn three_products(workers: Int, budget_rows: Int, ms_per_row: Int) -> Draft {
  rows: List<Row> = [row("chair", 7), row("desk", 2), row("shelf", 3)]
  Draft {
    workers,
    budget_rows,
    transfer_ms_per_row: ms_per_row,
    inputs: [Input { name: "sales", columns: ["product"], rows }],
    steps: [scale("next", 100, of: "sales", times: 2), total("all", 600, of: "next")],
  }
}

test "a copy that's on its way when its worker crashes is lost, and spares nothing" with scenarios {
  expected = """
    Forecast all, revision 1, ready at 0:13:38
    quantity
          24

    Copies, with a budget of 3 rows
    piece    rows  now   reads   spared
    next r1     3  kept      0  0:00:00
    total       3  kept         0:00:00

    Recomputed after 1 crash and 1 lost transfer
    piece    worker  started     cost
    next r1       1  0:01:57  0:01:40
    all r1        1  0:03:37  0:10:00
    total                     0:11:40

    Finished at 0:13:38. An undisturbed run gives the same figures at 0:11:44.
    Workers computed for 0:13:21 in all.
    With no copies, they compute for 0:13:21 and finish at 0:13:38. Copies really spared 0:00:00.

    """

  draft = three_products(workers: 1, budget_rows: 3, ms_per_row: 1000)
  with_plan(draft.with_pin("next"), () => {
    expect run_command("plan --crash 1@104+10 --delay 0") == CommandResult { stdout: expected }
  })
}

test "a worker that has crashed for good doesn't rejoin" with scenarios {
  expected = """
    Forecast all, revision 1, ready at 0:16:14
    quantity
          24

    Copies, with a budget of 3 rows
    piece    rows  now   reads   spared
    next r1     3  kept      0  0:00:00
    total       3  kept         0:00:00

    Recomputed after 1 crash and 1 lost transfer
    piece    worker  started     cost
    next r1       2  0:04:13  0:01:40
    all r1        2  0:05:53  0:10:00
    total                     0:11:40

    Finished at 0:16:14. An undisturbed run gives the same figures at 0:13:04.
    Workers computed for 0:13:21 in all.
    With no copies, they compute for 0:13:21 and finish at 0:16:14. Copies really spared 0:00:00.

    """

  draft = three_products(workers: 2, budget_rows: 3, ms_per_row: 21_000)
  with_plan(draft.with_pin("next"), () => {
    expect run_command("plan --crash 1@164 --delay 0") == CommandResult { stdout: expected }
  })
}

test "a result that's on its way when its worker crashes is recomputed" with scenarios {
  expected = """
    Forecast next, revision 1, ready at 0:03:40
    product  quantity
    chair          14
    desk            4
    shelf           6

    Copies, with a budget of 0 rows: none

    Recomputed after 1 crash and 1 lost transfer
    piece    worker  started     cost
    next r1       1  0:01:57  0:01:40
    total                     0:01:40

    Finished at 0:03:40. An undisturbed run gives the same figures at 0:01:46.
    Workers computed for 0:03:20 in all.

    """

  var draft = three_products(workers: 1, budget_rows: 0, ms_per_row: 1000)
  draft.steps.truncate(1)
  with_plan(draft, () => {
    expect run_command("plan --crash 1@104+10 --delay 0") == CommandResult { stdout: expected }
  })
}

// Returns a plan in which `demand` and `usable` are independent, and may be listed either way.
fn two_branches(is_demand_first: Bool) -> Draft {
  stock = Input { name: "stock", columns: ["store"], rows: [row("s0", 1)] }
  var steps: List<Step> = [
    scale("trend", 600, of: "market"),
    multiply("demand", 10, left: "sales", right: "trend"),
    scale("usable", 600, of: "stock"),
    subtract("order", 10, left: "demand", right: "usable"),
  ]
  if not is_demand_first { steps.swap(1, 2) }
  Draft {
    workers: 2,
    inputs: [store_sales(2, split_by: ["store"]), one_figure("market", 2), stock],
    steps,
  }
}

test "a piece goes to the idle worker, whichever way the steps are listed" with scenarios {
  expected = """
    Forecast order, revision 1, ready at 0:10:20
    store  quantity
    s0            1
    s1            2

    Copies, with a budget of 0 rows: none

    Recomputed after 0 crashes and 0 lost transfers: nothing

    Finished at 0:10:20. An undisturbed run gives the same figures at 0:10:20.
    Workers computed for 0:20:40 in all.

    """

  with_plan(two_branches(is_demand_first: each(true, false)), () => {
    expect run_command("plan --delay 0") == CommandResult { stdout: expected }
  })
}

test "the order in which messages arrive doesn't cost a recovery five minutes" with scenarios {
  with_source(furniture, () => {
    for seed in 1..=20 {
      output = run_command("plan --crash 2@240+60 --seed {seed}").stdout
      expect 900 <= seconds_after("ready at", output) <= 902
    }
  })
}

// Returns a plan in which 50 rows of sales travel to worker 1 while it computes the trend.
fn slow_sales(workers: Int, ms_per_row: Int) -> Draft {
  Draft {
    workers,
    transfer_ms_per_row: ms_per_row,
    inputs: [store_sales(50), one_figure("market", 2)],
    steps: [
      scale("trend", 600, of: "market"),
      multiply("demand", 10, left: "sales", right: "trend"),
      total("all", 10, of: "demand"),
    ],
  }
}

test "a transfer to a busy worker carries on through two other workers' crashes" with scenarios {
  expected = """
    Forecast all, revision 1, ready at 0:10:40
    quantity
         100

    Copies, with a budget of 0 rows: none

    Recomputed after 2 crashes and 0 lost transfers: nothing

    Finished at 0:10:40. An undisturbed run gives the same figures at 0:10:40.
    Workers computed for 0:10:20 in all.

    """

  with_plan(slow_sales(workers: 3, ms_per_row: 10_000), () => {
    expect run_command("plan --crash 2@460 --crash 3@480 --delay 0")
      == CommandResult { stdout: expected }
  })
}

test "a transfer to a busy worker carries on through a crash and a revision" with scenarios {
  expected = """
    Forecast all, revision 1, ready at 0:10:40
    quantity
         100

    Forecast all, revision 2, ready at 0:10:40
    quantity
         100

    Copies, with a budget of 0 rows: none

    Recomputed after 1 crash and 0 lost transfers: nothing

    Finished at 0:10:40. An undisturbed run gives the same figures at 0:10:40.
    Workers computed for 0:10:20 in all.

    """

  var draft = slow_sales(workers: 2, ms_per_row: 10_000)
  draft.correct(495, "sales", row("s0", 1))
  with_plan(draft, () => {
    expect run_command("plan --crash 2@490 --delay 0") == CommandResult { stdout: expected }
  })
}

test "a busy worker asks again for a lost transfer" with scenarios {
  expected = """
    Forecast all, revision 1, ready at 0:10:24
    quantity
         100

    Copies, with a budget of 0 rows: none

    Recomputed after 0 crashes and 1 lost transfer: nothing

    Finished at 0:10:24. An undisturbed run gives the same figures at 0:10:24.
    Workers computed for 0:10:20 in all.

    """

  with_plan(slow_sales(workers: 1, ms_per_row: 2000), () => {
    expect run_command("plan --cut 1@3+1 --delay 0") == CommandResult { stdout: expected }
  })
}

test "random losses hardly delay a transfer to a busy worker" with scenarios {
  with_plan(slow_sales(workers: 2, ms_per_row: 2000), () => {
    for seed in 1..=40 {
      expect seconds_after("ready at", run_command("plan --loss 10 --seed {seed}").stdout) <= 680
    }
  })
}

// Worker 1 is free from 0:05:10 on, and would win a tie for the piece that worker 2 is preparing.
test "a new round doesn't move a piece away from the transfer that it's waiting for"
    with scenarios {
  var draft = slow_sales(workers: 2, ms_per_row: 10_000)
  draft.steps = [
    scale("trend", 300, of: "market"),
    scale("next", 10, of: "sales"),
    total("sold", 10, of: "next"),
    multiply("demand", 10, left: "sold", right: "trend"),
    total("all", 10, of: "demand"),
  ]
  draft.revisions.push(Correction { at_seconds: each(100, 400, 495) })
  with_plan(draft, () => {
    expect time_after("ready at", run_command("plan --delay 0").stdout) == "0:09:20"
  })
}

test "a sound worker gets on with the forecast while two others crash in turn" with scenarios {
  crashes = List.filled_by(270, at => "--crash 2@{10 + 40 * at}+25 --crash 3@{30 + 40 * at}+25")
  with_source(furniture, () => {
    expect seconds_after("ready at", run_command("plan {crashes.join(" ")}").stdout) <= 45 * 60
  })
}
