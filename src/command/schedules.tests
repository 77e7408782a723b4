// Which worker gets each piece, and how soon that brings the forecast.
import server/scenarios { CommandResult, run_command }
import ../drafts { Draft, Input, Step, multiply, row, scale, subtract }
import ../main { with_plan, with_source }
import ../printed { seconds_after }
import ../samples { furniture, one_figure, store_sales, two_regions }

// Returns a plan in which `demand` and `usable` are independent, and may be listed either way.
fn two_branches(is_demand_first: Bool) -> Draft {
  stock = Input { name: "stock", columns: ["store"], rows: [row("s0", 1)] }
  var steps: List<Step> = [
    scale("trend", 600, of: "market"),
    multiply("demand", 10, left: "sales", right: "trend"),
    scale("usable", 600, of: "stock"),
    subtract("order", 10, left: "demand", right: "usable"),
  ]
  if not is_demand_first { steps.swap(1, 2) }
  Draft {
    workers: 2,
    inputs: [store_sales(2, split_by: ["store"]), one_figure("market", 2), stock],
    steps,
  }
}

test "a piece goes to the idle worker, whichever way the steps are listed" with scenarios {
  expected = """
    Forecast order, revision 1, ready at 0:10:20
    store  quantity
    s0            1
    s1            2

    Copies, with a budget of 0 rows: none

    Recomputed after 0 crashes and 0 lost transfers: nothing

    Finished at 0:10:20. An undisturbed run gives the same figures at 0:10:20.
    Workers computed for 0:20:40 in all.

    """

  with_plan(two_branches(is_demand_first: each(true, false)), () => {
    expect run_command("plan --delay 0") == CommandResult { stdout: expected }
  })
}

test "when two workers compute a piece, the forecast waits only for the first" with scenarios {
  expected = """
    Forecast order, revision 1, ready at 0:06:50
    product  quantity
    chair          24

    Copies, with a budget of 3 rows
    piece               rows  now   reads   spared
    regional[north] r1     1  kept      1  0:01:40
    regional[south] r1     1  kept      0  0:00:00
    national r1            1  kept      0  0:00:00
    total                  3  kept         0:01:40

    Recomputed after 0 crashes and 0 lost transfers
    piece        worker  started     cost
    national r1       2  0:02:55  0:05:00
    total                         0:05:00

    Finished at 0:06:50. An undisturbed run gives the same figures at 0:06:50.
    Workers computed for 0:12:25 in all.
    With no copies, they compute for 0:10:10 and finish at 0:06:50. Copies really cost 0:02:15.

    """

  with_plan(two_regions(workers: 2, budget_rows: 3), () => {
    expect run_command("plan --cut 1@150+40 --delay 0") == CommandResult { stdout: expected }
  })
}

// Worker 1 saves the national total at 0:06:40 and then loses it. Worker 2's is due at 0:07:55.
test "a forecast doesn't wait for a worker to compute what the vault has" with scenarios {
  with_plan(two_regions(workers: 2, budget_rows: 3), () => {
    output = run_command("plan --cut 1@150+40 --crash 1@405+5 --delay 0").stdout
    expect output.lines()[0] == "Forecast order, revision 1, ready at 0:07:00"
  })
}

test "the order in which messages arrive doesn't cost a recovery five minutes" with scenarios {
  with_source(furniture, () => {
    for seed in 1..=20 {
      output = run_command("plan --crash 2@240+60 --seed {seed}").stdout
      expect 900 <= seconds_after("ready at", output) <= 902
    }
  })
}

test "a sound worker gets on with the forecast while two others crash in turn" with scenarios {
  crashes = List.filled_by(270, at => "--crash 2@{10 + 40 * at}+25 --crash 3@{30 + 40 * at}+25")
  with_source(furniture, () => {
    expect seconds_after("ready at", run_command("plan {crashes.join(" ")}").stdout) <= 45 * 60
  })
}
