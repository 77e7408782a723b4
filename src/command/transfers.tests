// What happens to a piece on its way, when workers crash or messages are lost.
import server/scenarios { CommandResult, run_command }
import ../drafts { Correction, Draft, Input, Row, multiply, row, scale, total }
import ../main { with_plan }
import ../printed { seconds_after, time_after }
import ../samples { one_figure, store_sales }

// Returns a plan whose sales are one piece of three rows, which is doubled and then totaled.
fn three_products(workers: Int, budget_rows: Int, ms_per_row: Int) -> Draft {
  rows: List<Row> = [row("chair", 7), row("desk", 2), row("shelf", 3)]
  Draft {
    workers,
    budget_rows,
    transfer_ms_per_row: ms_per_row,
    inputs: [Input { name: "sales", columns: ["product"], rows }],
    steps: [scale("next", 100, of: "sales", times: 2), total("all", 600, of: "next")],
  }
}

test "a copy that's on its way when its worker crashes is lost, and spares nothing" with scenarios {
  expected = """
    Forecast all, revision 1, ready at 0:13:38
    quantity
          24

    Copies, with a budget of 3 rows
    piece    rows  now   reads   spared
    next r1     3  kept      0  0:00:00
    total       3  kept         0:00:00

    Recomputed after 1 crash and 1 lost transfer
    piece    worker  started     cost
    next r1       1  0:01:57  0:01:40
    all r1        1  0:03:37  0:10:00
    total                     0:11:40

    Finished at 0:13:38. An undisturbed run gives the same figures at 0:11:44.
    Workers computed for 0:13:21 in all.
    With no copies, they compute for 0:13:21 and finish at 0:13:38. Copies really spared 0:00:00.

    """

  draft = three_products(workers: 1, budget_rows: 3, ms_per_row: 1000)
  with_plan(draft.with_pin("next"), () => {
    expect run_command("plan --crash 1@104+10 --delay 0") == CommandResult { stdout: expected }
  })
}

test "a worker that has crashed for good doesn't rejoin" with scenarios {
  expected = """
    Forecast all, revision 1, ready at 0:16:14
    quantity
          24

    Copies, with a budget of 3 rows
    piece    rows  now   reads   spared
    next r1     3  kept      0  0:00:00
    total       3  kept         0:00:00

    Recomputed after 1 crash and 1 lost transfer
    piece    worker  started     cost
    next r1       2  0:04:13  0:01:40
    all r1        2  0:05:53  0:10:00
    total                     0:11:40

    Finished at 0:16:14. An undisturbed run gives the same figures at 0:13:04.
    Workers computed for 0:13:21 in all.
    With no copies, they compute for 0:13:21 and finish at 0:16:14. Copies really spared 0:00:00.

    """

  draft = three_products(workers: 2, budget_rows: 3, ms_per_row: 21_000)
  with_plan(draft.with_pin("next"), () => {
    expect run_command("plan --crash 1@164 --delay 0") == CommandResult { stdout: expected }
  })
}

test "a result that's on its way when its worker crashes is recomputed" with scenarios {
  expected = """
    Forecast next, revision 1, ready at 0:03:40
    product  quantity
    chair          14
    desk            4
    shelf           6

    Copies, with a budget of 0 rows: none

    Recomputed after 1 crash and 1 lost transfer
    piece    worker  started     cost
    next r1       1  0:01:57  0:01:40
    total                     0:01:40

    Finished at 0:03:40. An undisturbed run gives the same figures at 0:01:46.
    Workers computed for 0:03:20 in all.

    """

  var draft = three_products(workers: 1, budget_rows: 0, ms_per_row: 1000)
  draft.steps.truncate(1)
  with_plan(draft, () => {
    expect run_command("plan --crash 1@104+10 --delay 0") == CommandResult { stdout: expected }
  })
}

// Returns a plan in which 50 rows of sales travel to worker 1 while it computes the trend.
fn slow_sales(workers: Int, ms_per_row: Int) -> Draft {
  Draft {
    workers,
    transfer_ms_per_row: ms_per_row,
    inputs: [store_sales(50), one_figure("market", 2)],
    steps: [
      scale("trend", 600, of: "market"),
      multiply("demand", 10, left: "sales", right: "trend"),
      total("all", 10, of: "demand"),
    ],
  }
}

test "a transfer to a busy worker carries on through two other workers' crashes" with scenarios {
  expected = """
    Forecast all, revision 1, ready at 0:10:40
    quantity
         100

    Copies, with a budget of 0 rows: none

    Recomputed after 2 crashes and 0 lost transfers: nothing

    Finished at 0:10:40. An undisturbed run gives the same figures at 0:10:40.
    Workers computed for 0:10:20 in all.

    """

  with_plan(slow_sales(workers: 3, ms_per_row: 10_000), () => {
    expect run_command("plan --crash 2@460 --crash 3@480 --delay 0")
      == CommandResult { stdout: expected }
  })
}

test "a transfer to a busy worker carries on through a crash and a revision" with scenarios {
  expected = """
    Forecast all, revision 1, ready at 0:10:40
    quantity
         100

    Forecast all, revision 2, ready at 0:10:40
    quantity
         100

    Copies, with a budget of 0 rows: none

    Recomputed after 1 crash and 0 lost transfers: nothing

    Finished at 0:10:40. An undisturbed run gives the same figures at 0:10:40.
    Workers computed for 0:10:20 in all.

    """

  var draft = slow_sales(workers: 2, ms_per_row: 10_000)
  draft.correct(495, "sales", row("s0", 1))
  with_plan(draft, () => {
    expect run_command("plan --crash 2@490 --delay 0") == CommandResult { stdout: expected }
  })
}

test "a busy worker asks again for a lost transfer" with scenarios {
  expected = """
    Forecast all, revision 1, ready at 0:10:24
    quantity
         100

    Copies, with a budget of 0 rows: none

    Recomputed after 0 crashes and 1 lost transfer: nothing

    Finished at 0:10:24. An undisturbed run gives the same figures at 0:10:24.
    Workers computed for 0:10:20 in all.

    """

  with_plan(slow_sales(workers: 1, ms_per_row: 2000), () => {
    expect run_command("plan --cut 1@3+1 --delay 0") == CommandResult { stdout: expected }
  })
}

test "random losses hardly delay a transfer to a busy worker" with scenarios {
  with_plan(slow_sales(workers: 2, ms_per_row: 2000), () => {
    for seed in 1..=40 {
      expect seconds_after("ready at", run_command("plan --loss 10 --seed {seed}").stdout) <= 680
    }
  })
}

// Worker 1 is free from 0:05:10 on, and would win a tie for the piece that worker 2 is preparing.
test "a new round doesn't move a piece away from the transfer that it's waiting for"
    with scenarios {
  var draft = slow_sales(workers: 2, ms_per_row: 10_000)
  draft.steps = [
    scale("trend", 300, of: "market"),
    scale("next", 10, of: "sales"),
    total("sold", 10, of: "next"),
    multiply("demand", 10, left: "sold", right: "trend"),
    total("all", 10, of: "demand"),
  ]
  draft.revisions.push(Correction { at_seconds: each(100, 400, 495) })
  with_plan(draft, () => {
    expect time_after("ready at", run_command("plan --delay 0").stdout) == "0:09:20"
  })
}
