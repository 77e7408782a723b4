// The parts of a report, and its comparison with a run that has no copies.
import server/scenarios { CommandResult, run_command }
import ../main { with_plan, with_source }
import ../model
import ../network { Outage }
import ../printed { options_for, seconds_after, time_after }
import ../samples { chairs, make_faults, two_regions }
import ../times { format_time }

test "the report has each forecast, what each copy spared and what was recomputed" with scenarios {
  expected = """
    Forecast order, revision 1, ready at 0:03:15
    part  quantity
    leg         48
    seat        12

    Forecast order, revision 2, ready at 0:19:20
    part  quantity
    leg         52
    seat        13

    Copies, with a budget of 2 rows
    piece               rows  now      reads   spared
    regional[south] r1     1  evicted      1  0:01:40
    regional[north] r1     1  kept         0  0:00:00
    regional[south] r2     1  kept         0  0:00:00
    total                  2  kept            0:01:40

    Recomputed after 1 crash and 0 lost transfers
    piece            worker  started     cost
    parts[south] r1       1  0:02:15  0:00:10
    total                             0:00:10

    Finished at 0:19:20. An undisturbed run gives the same figures at 0:19:20.
    Workers computed for 0:07:15 in all.
    With no copies, they compute for 0:08:55 and finish at 0:19:20. Copies really spared 0:01:40.

    """

  with_source(chairs, () => {
    expect run_command("plan --crash 2@105") == CommandResult { stdout: expected }
  })
}

test "the totals add up every copy and every recomputed piece" with scenarios {
  expected = """
    piece               rows  now      reads   spared
    regional[south] r1     1  evicted      1  0:01:40
    regional[north] r1     1  kept         1  0:01:40
    parts[south] r1        2  evicted      0  0:00:00
    parts[north] r1        2  kept         1  0:01:50
    regional[south] r2     1  kept         0  0:00:00
    parts[south] r2        2  kept         0  0:00:00
    total                  6  kept            0:05:10

    Recomputed after 4 crashes and 0 lost transfers
    piece            worker  started     cost
    parts[south] r1       2  0:01:46  0:00:10
    parts[north] r1       1  0:01:46  0:00:10
    total                             0:00:20
    """

  with_source(chairs, () => {
    crashes = "--crash 1@105+1 --crash 2@105+1 --crash 1@500+1 --crash 2@500+1"
    expect run_command("plan --budget 9 {crashes}").stdout.contains(expected)
  })
}

test "the timeline shows a crash being noticed and traced back to a copy" with scenarios {
  recovery = """
    0:01:45  worker 2 crashes
    0:01:50  worker 1 finishes parts[north] r1
    0:01:50  the vault declines parts[north] r1
    0:02:15  worker 2 is written off
    0:02:15  round 2 begins with worker 1
    0:02:15  worker 1 reads the copy of regional[south] r1
    0:02:15  worker 1 starts parts[south] r1
    """

  with_source(chairs, () => {
    expect run_command("plan --crash 2@105 --timeline").stdout.contains(recovery)
  })
}

test "a piece that's cut short counts only until the crash" with scenarios {
  expected = """
    Forecast order, revision 1, ready at 0:11:10
    product  quantity
    chair          24

    Copies, with a budget of 3 rows
    piece               rows  now   reads   spared
    regional[north] r1     1  kept      3  0:05:00
    regional[south] r1     1  kept      3  0:05:00
    national r1            1  kept      0  0:00:00
    total                  3  kept         0:10:00

    Recomputed after 3 crashes and 0 lost transfers
    piece        worker  started     cost
    national r1       1  0:04:20  0:05:00
    national r1       1  0:05:10  0:05:00
    national r1       1  0:06:00  0:05:00
    total                         0:15:00

    Finished at 0:11:10. An undisturbed run gives the same figures at 0:08:30.
    Workers computed for 0:10:40 in all.
    With no copies, they compute for 0:14:00 and finish at 0:14:30. Copies really spared 0:03:20.

    """

  with_plan(two_regions(workers: 1, budget_rows: 3), () => {
    expect run_command("plan --crash 1@250+10 --crash 1@300+10 --crash 1@350+10 --delay 0")
      == CommandResult { stdout: expected }
  })
}

test "after a short cut, copies really spare far less than their credit" with scenarios {
  expected = """
    Forecast order, revision 1, ready at 0:07:25
    product  quantity
    chair          24

    Copies, with a budget of 3 rows
    piece               rows  now   reads   spared
    regional[north] r1     1  kept      0  0:00:00
    regional[south] r1     1  kept      0  0:00:00
    national r1            1  kept      1  0:06:40
    total                  3  kept         0:06:40

    Recomputed after 0 crashes and 1 lost transfer
    piece     worker  started     cost
    order r1       2  0:07:15  0:00:10
    total                      0:00:10

    Finished at 0:07:25. An undisturbed run gives the same figures at 0:06:50.
    Workers computed for 0:08:40 in all.
    With no copies, they compute for 0:08:45 and finish at 0:07:30. Copies really spared 0:00:05.

    """

  with_plan(two_regions(workers: 2, budget_rows: 3), () => {
    expect run_command("plan --cut 1@405+45 --delay 0") == CommandResult { stdout: expected }
  })
}

test "a run with a budget of 0 isn't compared with itself" with scenarios {
  expected = """
    Forecast order, revision 1, ready at 0:14:30
    product  quantity
    chair          24

    Copies, with a budget of 0 rows: none

    Recomputed after 3 crashes and 0 lost transfers
    piece               worker  started     cost
    regional[north] r1       1  0:04:20  0:01:40
    regional[north] r1       1  0:05:10  0:01:40
    regional[north] r1       1  0:06:00  0:01:40
    regional[south] r1       1  0:07:40  0:01:40
    national r1              1  0:09:20  0:05:00
    total                                0:11:40

    Finished at 0:14:30. An undisturbed run gives the same figures at 0:08:30.
    Workers computed for 0:14:00 in all.

    """

  with_plan(two_regions(workers: 1, budget_rows: 3), () => {
    crashes = "--crash 1@250+10 --crash 1@300+10 --crash 1@350+10"
    expect run_command("plan {crashes} --budget 0 --delay 0") == CommandResult { stdout: expected }
  })
}

test "no difference is given if the run with no copies gives up" with scenarios {
  expected = """
    Forecast order, revision 1, ready at 0:08:45
    product  quantity
    chair          24

    Copies, with a budget of 3 rows
    piece               rows  now   reads   spared
    regional[north] r1     1  kept      0  0:00:00
    regional[south] r1     1  kept      0  0:00:00
    national r1            1  kept      1  0:08:20
    total                  3  kept         0:08:20

    Recomputed after 1 crash and 0 lost transfers
    piece     worker  started     cost
    order r1       1  0:08:35  0:00:10
    total                      0:00:10

    Finished at 0:08:45. An undisturbed run gives the same figures at 0:08:30.
    Workers computed for 0:08:35 in all.
    With no copies, they compute for 0:09:50 and give up at 0:10:25.

    """

  with_plan(two_regions(workers: 1, budget_rows: 3), () => {
    expect run_command("plan --crash 1@505+10 --crash 1@600 --delay 0")
      == CommandResult { stdout: expected }
  })
}

fn computing_time(output: Str) -> Duration { 1s * seconds_after("Workers computed for", output) }

// Works out a report's last line from the rest of it, and from that of a run with no copies.
fn comparison(asked: CommandResult, bare: CommandResult) -> Text {
  (words, verb) = if bare.exit_code == 0 { ("Finished", "finish") } else { ("Gave up", "give up") }
  end = time_after("{words} at", bare.stdout) else panic("no end is given")
  computed = computing_time(bare.stdout)
  line = "With no copies, they compute for {format_time(computed)} and {verb} at {end}."
  if asked.exit_code != 0 or bare.exit_code != 0 { return line }

  spared = computed - computing_time(asked.stdout)
  effect = if spared < 0s { "cost" } else { "spared" }
  "{line} Copies really {effect} {format_time(spared.abs())}."
}

test "what's said of a run with no copies is what --budget 0 prints" with scenarios {
  set_time_limit(120s)
  var lines = List<Text>()
  with_source("", () => {
    for seed in 0..150 {
      case = model.make_case(seed)
      scenarios.write_file("plan", case.source)

      // Losing the first worker for good makes some of the runs give up.
      workers = 1 + seed % 4
      var faults = make_faults(seed, workers)
      if seed % 3 == 0 {
        faults.crashes.push(Outage { machine: 1, start: u32(seed * 3) })
      }

      command = "plan --workers {workers} {options_for(faults)}"
      asked = run_command("{command} --budget {1 + seed % 15}")
      line = comparison(asked, run_command("{command} --budget 0"))
      expect asked.stdout.ends_with(" in all.\n{line}\n")
      lines.push(line)
    }

    // Copies cost time in under 1% of such runs, so here's one in which they do.
    scenarios.write_file("plan", two_regions(workers: 2, budget_rows: 3).source())
    costly = run_command("plan --cut 1@150+40 --delay 0")
    last_line = comparison(costly, run_command("plan --cut 1@150+40 --delay 0 --budget 0"))
    expect costly.stdout.ends_with(" in all.\n{last_line}\n")
    lines.push(last_line)
  })

  for words in ["really spared 0:00:00", "really spared 0:01", "really cost", "give up"] {
    expect lines.any(line => line.contains(words))
  }
}

test "a crash of a machine that's down already isn't counted" with scenarios {
  expected = """
    Forecast order, revision 1, ready at 0:10:10
    product  quantity
    chair          24

    Copies, with a budget of 0 rows: none

    Recomputed after 1 crash and 0 lost transfers
    piece               worker  started     cost
    regional[north] r1       1  0:01:40  0:01:40
    total                                0:01:40

    Finished at 0:10:10. An undisturbed run gives the same figures at 0:08:30.
    Workers computed for 0:08:40 in all.

    """

  with_plan(two_regions(workers: 1, budget_rows: 0), () => {
    expect run_command("plan --crash 1@10+90 --crash 1@20+9 --delay 0")
      == CommandResult { stdout: expected }
  })
}
