// What a pin does to the vault's copies, and which pins are mistakes.
import server/scenarios { CommandResult, run_command }
import ../drafts { Draft, Input, Step, row, scale, subtract, total }
import ../main { refusal, with_plan, with_source }
import ../samples { chairs, furniture, regional_sales, two_regions }

test "a pinned piece gets a copy even if it's quicker to rebuild" with scenarios {
  expected = """
    Forecast order, revision 1, ready at 0:07:00
    product  quantity
    chair          24

    Copies, with a budget of 3 rows
    piece               rows  now   reads   spared
    regional[north] r1     1  kept      1  0:00:00
    regional[south] r1     1  kept      1  0:00:00
    national r1            1  kept      0  0:00:00
    total                  3  kept         0:00:00

    Recomputed after 1 crash and 0 lost transfers
    piece        worker  started     cost
    national r1       1  0:01:50  0:05:00
    total                         0:05:00

    Finished at 0:07:00. An undisturbed run gives the same figures at 0:05:10.
    Workers computed for 0:06:50 in all.
    With no copies, they compute for 0:06:50 and finish at 0:07:00. Copies really spared 0:00:00.

    """

  var instant = two_regions(workers: 1, budget_rows: 3)
  instant.step("regional").seconds = 0
  with_plan(instant.with_pin("regional"), () => {
    expect run_command("plan --crash 1@100+10 --delay 0") == CommandResult { stdout: expected }
  })
}

test "a pin that's false is the same as none" with scenarios {
  expected = """
    Forecast order, revision 1, ready at 0:08:45
    product  quantity
    chair          24

    Copies, with a budget of 2 rows
    piece               rows  now      reads   spared
    regional[north] r1     1  evicted      0  0:00:00
    regional[south] r1     1  kept         0  0:00:00
    national r1            1  kept         1  0:08:20
    total                  2  kept            0:08:20

    Recomputed after 1 crash and 0 lost transfers
    piece     worker  started     cost
    order r1       1  0:08:35  0:00:10
    total                      0:00:10

    Finished at 0:08:45. An undisturbed run gives the same figures at 0:08:30.
    Workers computed for 0:08:35 in all.
    With no copies, they compute for 0:16:55 and finish at 0:17:05. Copies really spared 0:08:20.

    """

  draft = two_regions(workers: 1, budget_rows: 2)
  with_plan(each(draft, draft.with_pin("regional", false)), () => {
    expect run_command("plan --crash 1@505+10 --delay 0") == CommandResult { stdout: expected }
  })
}

test "a pin does nothing on the last step, or on one that the forecast doesn't depend on"
    with scenarios {
  expected = """
    Forecast order, revision 1, ready at 0:08:30
    product  quantity
    chair          24

    Copies, with a budget of 3 rows
    piece               rows  now   reads   spared
    regional[north] r1     1  kept      0  0:00:00
    regional[south] r1     1  kept      0  0:00:00
    national r1            1  kept      0  0:00:00
    total                  3  kept         0:00:00

    Recomputed after 0 crashes and 0 lost transfers: nothing

    Finished at 0:08:30. An undisturbed run gives the same figures at 0:08:30.
    Workers computed for 0:08:30 in all.
    With no copies, they compute for 0:08:30 and finish at 0:08:30. Copies really spared 0:00:00.

    """

  var draft = two_regions(workers: 1, budget_rows: 3)
  draft.steps.insert(0, scale("unused", 40, of: "sales"))
  with_plan(draft.with_pin("unused").with_pin("order"), () => {
    expect run_command("plan --delay 0") == CommandResult { stdout: expected }
  })
}

test "a pinned piece that the budget has no room for is declined" with scenarios {
  expected = """
    piece               rows  now   reads   spared
    regional[north] r1     1  kept      0  0:00:00
    total                  1  kept         0:00:00
    """

  with_plan(two_regions(workers: 1, budget_rows: 1).with_pin("regional"), () => {
    output = run_command("plan --timeline --delay 0").stdout
    expect output.contains("0:03:20  the vault declines regional[south] r1\n")
    expect output.contains(expected)
    expect run_command("plan --budget 0").stdout.contains("with a budget of 0 rows: none")
  })
}

test "a pinned copy that's outdated is evicted, and leaves room for its successor" with scenarios {
  expected = """
    piece               rows  now      reads   spared
    regional[north] r1     1  kept         0  0:00:00
    regional[south] r1     1  evicted      0  0:00:00
    regional[south] r2     1  kept         0  0:00:00
    total                  2  kept            0:00:00
    """

  draft = two_regions(workers: 1, budget_rows: 2, corrected_at: [1000])
  with_plan(draft.with_pin("regional"), () => {
    output = run_command("plan --timeline --delay 0").stdout
    expect output.contains("0:16:40  the vault evicts regional[south] r1\n")
    expect output.contains(expected)
  })
}

test "pinned copies don't give way to a piece that would spare more" with scenarios {
  expected = """
    Forecast order, revision 1, ready at 0:13:45
    product  quantity
    chair          24

    Copies, with a budget of 2 rows
    piece               rows  now   reads   spared
    regional[north] r1     1  kept      1  0:01:40
    regional[south] r1     1  kept      1  0:01:40
    total                  2  kept         0:03:20

    Recomputed after 1 crash and 0 lost transfers
    piece        worker  started     cost
    national r1       1  0:08:35  0:05:00
    order r1          1  0:13:35  0:00:10
    total                         0:05:10

    Finished at 0:13:45. An undisturbed run gives the same figures at 0:08:30.
    Workers computed for 0:13:35 in all.
    With no copies, they compute for 0:16:55 and finish at 0:17:05. Copies really spared 0:03:20.

    """

  with_plan(two_regions(workers: 1, budget_rows: 2).with_pin("regional"), () => {
    expect run_command("plan --crash 1@505+10 --delay 0") == CommandResult { stdout: expected }
  })
}

// Returns a plan for one worker, with the sales of two regions and a stock of four chairs.
fn with_stock(budget_rows: Int, steps: List<Step>) -> Draft {
  stock = Input { name: "stock", columns: ["product"], rows: [row("chair", 4)] }
  Draft { budget_rows, inputs: [regional_sales(), stock], steps }
}

fn national_of(source: Str) -> Step { total("national", 300, of: source, by: ["product"]) }

fn pinned_count(seconds: Int) -> Step {
  Step { ..scale("counted", seconds, of: "stock"), pin: true }
}

fn order_less_stock(seconds: Int) -> Step {
  subtract("order", seconds, left: "national", right: "counted")
}

test "an unpinned copy gives way to a pinned one, even if recovery gets longer" with scenarios {
  expected = """
    Forecast order, revision 1, ready at 0:11:40
    product  quantity
    chair           8

    Copies, with a budget of 1 row
    piece        rows  now      reads   spared
    national r1     1  evicted      0  0:00:00
    counted r1      1  kept         1  0:00:20
    total           1  kept            0:00:20

    Recomputed after 1 crash and 0 lost transfers
    piece        worker  started     cost
    national r1       1  0:05:50  0:05:00
    order r1          1  0:10:50  0:00:50
    total                         0:05:50

    Finished at 0:11:40. An undisturbed run gives the same figures at 0:06:10.
    Workers computed for 0:11:30 in all.
    With no copies, they compute for 0:11:50 and finish at 0:12:00. Copies really spared 0:00:20.

    """

  steps: List<Step> = [national_of("sales"), pinned_count(20), order_less_stock(50)]
  with_plan(with_stock(budget_rows: 1, steps: steps), () => {
    expect run_command("plan --crash 1@340+10 --delay 0") == CommandResult { stdout: expected }
  })
}

test "only the least valuable copy gives way to a pinned one" with scenarios {
  expected = """
    Forecast order, revision 1, ready at 0:10:00
    product  quantity
    chair          20

    Copies, with a budget of 3 rows
    piece               rows  now      reads   spared
    regional[north] r1     1  evicted      0  0:00:00
    regional[south] r1     1  kept         0  0:00:00
    national r1            1  kept         1  0:08:20
    counted r1             1  kept         1  0:00:20
    total                  3  kept            0:08:40

    Recomputed after 1 crash and 0 lost transfers
    piece     worker  started     cost
    order r1       1  0:09:10  0:00:50
    total                      0:00:50

    Finished at 0:10:00. An undisturbed run gives the same figures at 0:09:30.
    Workers computed for 0:09:50 in all.
    With no copies, they compute for 0:18:30 and finish at 0:18:40. Copies really spared 0:08:40.

    """

  regional = scale("regional", 100, of: "sales", times: 2)
  steps: List<Step> = [regional, national_of("regional"), pinned_count(20), order_less_stock(50)]
  with_plan(with_stock(budget_rows: 3, steps: steps), () => {
    expect run_command("plan --crash 1@540+10 --delay 0") == CommandResult { stdout: expected }
  })
}

test "a pinned copy stays through corrections that don't touch it" with scenarios {
  expected = """
    Forecast order, revision 1, ready at 0:06:50
    product  quantity
    chair           8

    Forecast order, revision 2, ready at 0:21:50
    product  quantity
    chair           9

    Forecast order, revision 3, ready at 0:38:30
    product  quantity
    chair          12

    Copies, with a budget of 1 row
    piece       rows  now   reads   spared
    counted r1     1  kept      1  0:01:40
    total          1  kept         0:01:40

    Recomputed after 1 crash and 0 lost transfers: nothing

    Finished at 0:38:30. An undisturbed run gives the same figures at 0:38:30.
    Workers computed for 0:17:10 in all.
    With no copies, they compute for 0:18:50 and finish at 0:40:10. Copies really spared 0:01:40.

    """

  steps: List<Step> = [pinned_count(100), national_of("sales"), order_less_stock(10)]
  var draft = with_stock(budget_rows: 1, steps: steps)
  draft.correct(1000, "sales", row("south chair", 6))
  draft.correct(2000, "sales", row("south chair", 9))
  with_plan(draft, () => {
    expect run_command("plan --crash 1@1900+10 --delay 0") == CommandResult { stdout: expected }
  })
}

// Returns the report's table of recomputed pieces.
fn recomputed(arguments: Str) -> Text {
  output = run_command(arguments).stdout
  output.split_text("\n\n").first_where(part => part.starts_with("Recomputed"))
    else panic("every report has this table")
}

test "a pin saves the south and the west through ten corrections to the north" with scenarios {
  var draft = Draft.read(furniture)
  for at in 0..9 {
    draft.correct(1200 * (at + 2), "sales", row("north york desk w2", 61 + at))
  }

  command = "plan --budget 24 --crash 1@11900+10 --crash 2@11900+10 --crash 3@11900+10"
  with_plan(draft, () => {
    unpinned = recomputed(command)
    expect unpinned.count("next_week") == 2 and unpinned.ends_with(" 0:22:40")

    scenarios.write_file("plan", draft.with_pin("next_week").source())
    pinned = recomputed(command)
    expect pinned.count("next_week") == 0 and pinned.ends_with(" 0:02:40")
  })
}

test "the pin in README.md spares what it says" with scenarios {
  (pin, cost) = each((false, " 0:12:40"), (true, " 0:02:40"))
  with_plan(Draft.read(furniture).with_pin("next_week", pin), () => {
    crashes = "--crash 1@1000+10 --crash 2@1000+10 --crash 3@1000+10"
    expect recomputed("plan --budget 9 {crashes}").ends_with(cost)
  })
}

// Returns the text of the chairs plan, with a `pin` that no Draft could have.
fn chairs_with_pin(name: Str, value: Str) -> Text {
  named = "\"name\": \"{name}\""
  if not chairs.contains(named) { panic("no table has this name") }
  chairs.replace(named, "{named}, \"pin\": {value}")
}

test "a pin that isn't true or false is a mistake" with scenarios {
  value = each(`"yes"`, `"true"`, "1", "0", "null")
  with_source(chairs_with_pin(each("regional", "order"), value), () => {
    expect refusal("plan").contains(".pin")
  })
}

test "an input can't have a pin" with scenarios {
  with_source(chairs_with_pin("sales", each("true", "false")), () => {
    expect refusal("plan")
      == "forecast: plan: \"inputs[0]\": line 5: the name at column 24 isn't allowed here\n"
  })
}

test "the timeline shows each piece that a pinned copy leaves no room for" with scenarios {
  expected = """
    0:00:00  revision 1 arrives
    0:00:00  round 1 begins with worker 1
    0:00:00  worker 1 starts regional[north] r1
    0:01:40  worker 1 finishes regional[north] r1
    0:01:40  worker 1 starts regional[south] r1
    0:01:40  the vault saves regional[north] r1
    0:03:20  worker 1 finishes regional[south] r1
    0:03:20  worker 1 starts national r1
    0:03:20  the vault declines regional[south] r1
    0:08:20  worker 1 finishes national r1
    0:08:20  worker 1 starts order r1
    0:08:20  the vault declines national r1
    0:08:30  worker 1 finishes order r1
    0:08:30  order r1 is delivered

    Forecast order, revision 1, ready at 0:08:30
    product  quantity
    chair          24

    Copies, with a budget of 1 row
    piece               rows  now   reads   spared
    regional[north] r1     1  kept      0  0:00:00
    total                  1  kept         0:00:00

    Recomputed after 0 crashes and 0 lost transfers: nothing

    Finished at 0:08:30. An undisturbed run gives the same figures at 0:08:30.
    Workers computed for 0:08:30 in all.
    With no copies, they compute for 0:08:30 and finish at 0:08:30. Copies really spared 0:00:00.

    """

  with_plan(two_regions(workers: 1, budget_rows: 1).with_pin("regional"), () => {
    expect run_command("plan --timeline --delay 0") == CommandResult { stdout: expected }
  })
}
