// When the vault evicts a copy that a correction has outdated.
import server/scenarios { CommandResult, run_command }
import ../main { with_plan }
import ../samples { two_regions }

test "outdated copies don't crowd out the one that the next forecast needs" with scenarios {
  expected = """
    Forecast order, revision 1, ready at 0:08:30
    product  quantity
    chair          24

    Forecast order, revision 2, ready at 0:23:30
    product  quantity
    chair          26

    Forecast order, revision 3, ready at 0:40:10
    product  quantity
    chair          28

    Copies, with a budget of 3 rows
    piece               rows  now      reads   spared
    regional[north] r1     1  kept         1  0:01:40
    regional[south] r1     1  evicted      0  0:00:00
    national r1            1  evicted      0  0:00:00
    regional[south] r2     1  evicted      0  0:00:00
    national r2            1  evicted      0  0:00:00
    regional[south] r3     1  kept         0  0:00:00
    national r3            1  kept         0  0:00:00
    total                  3  kept            0:01:40

    Recomputed after 1 crash and 0 lost transfers: nothing

    Finished at 0:40:10. An undisturbed run gives the same figures at 0:40:10.
    Workers computed for 0:22:10 in all.
    With no copies, they compute for 0:23:50 and finish at 0:41:50. Copies really spared 0:01:40.

    """

  with_plan(two_regions(workers: 1, budget_rows: 3, corrected_at: [1000, 2000]), () => {
    expect run_command("plan --crash 1@1900+10 --delay 0") == CommandResult { stdout: expected }
  })
}

test "an earlier revision keeps its copies until its forecast is finished" with scenarios {
  expected = """
    Forecast order, revision 1, ready at 0:10:20
    product  quantity
    chair          24

    Forecast order, revision 2, ready at 0:17:10
    product  quantity
    chair          26

    Copies, with a budget of 10 rows
    piece               rows  now      reads   spared
    regional[north] r1     1  kept         1  0:01:40
    regional[south] r1     1  evicted      1  0:01:40
    national r1            1  evicted      0  0:00:00
    regional[south] r2     1  kept         0  0:00:00
    national r2            1  kept         0  0:00:00
    total                  3  kept            0:03:20

    Recomputed after 1 crash and 0 lost transfers
    piece        worker  started     cost
    national r1       1  0:05:10  0:05:00
    total                         0:05:00

    Finished at 0:17:10. An undisturbed run gives the same figures at 0:15:20.
    Workers computed for 0:17:00 in all.
    With no copies, they compute for 0:20:20 and finish at 0:20:30. Copies really spared 0:03:20.

    """

  with_plan(two_regions(workers: 1, budget_rows: 10, corrected_at: [250]), () => {
    expect run_command("plan --crash 1@300+10 --delay 0") == CommandResult { stdout: expected }
  })
}

test "a revision evicts outdated copies even with no workers left" with scenarios {
  expected = """
    Forecast order, revision 1, ready at 0:08:30
    product  quantity
    chair          24

    Forecast order, revision 2: unfinished

    Copies, with a budget of 10 rows
    piece               rows  now      reads   spared
    regional[north] r1     1  kept         0  0:00:00
    regional[south] r1     1  evicted      0  0:00:00
    national r1            1  evicted      0  0:00:00
    total                  1  kept            0:00:00

    Recomputed after 1 crash and 0 lost transfers: nothing

    Gave up at 0:16:40, with no workers left.
    Workers computed for 0:08:30 in all.
    With no copies, they compute for 0:08:30 and give up at 0:16:40.

    """

  with_plan(two_regions(workers: 1, budget_rows: 10, corrected_at: [1000]), () => {
    expect run_command("plan --crash 1@600 --delay 0") == CommandResult {
      exit_code: 1,
      stdout: expected,
      stderr: "forecast: every worker was lost before the forecast was finished\n",
    }
  })
}
