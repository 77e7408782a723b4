import ./plan
import ./samples { chairs }
import ./splitting
import ./worker { TooLarge }

fn run_chairs(faults: Faults, budget_rows: Size = 2, source: Str = chairs) -> Outcome {
  sample = Plan { ..plan.parse(source), budget_rows }
  run(sample, splitting.split(sample), faults)
}

fn order_for(chair_count: Size) -> Rows? {
  var rows = Rows()
  rows[["leg"]] = chair_count * 4
  rows[["seat"]] = chair_count
  rows
}

// Returns the names of the pieces that were started more than once.
fn repeated(outcome: Outcome) -> List<Text> {
  lineage = samples.chairs_project().lineage
  var seen = Set<Size>(), names = List<Text>()
  for entry in outcome.journal {
    if entry.event is :started(_, id) and not seen.add(id) { names.push(lineage.name(id)) }
  }

  names
}

test "an undisturbed run gives each revision its forecast, and computes nothing twice" {
  outcome = run_chairs(Faults {})
  expect outcome.forecasts == [order_for(12), order_for(13)]
  expect repeated(outcome) == []
}

test "after a crash, only the lost machine's pieces are rebuilt" {
  outcome = run_chairs(Faults { crashes: [Outage { machine: 2, start: 105 }] }, budget_rows: 0)
  expect outcome.forecasts == [order_for(12), order_for(13)]
  expect repeated(outcome) == ["regional[south] r1", "parts[south] r1"]
}

test "a copy stops the trace" {
  outcome = run_chairs(Faults { crashes: [Outage { machine: 2, start: 105 }] })
  expect repeated(outcome) == ["parts[south] r1"]
}

test "pieces that no unfinished result needs stay lost" {
  crashes: List<Outage> = [
    Outage { machine: 1, start: 500 },
    Outage { machine: 2, start: 500, length: 9 },
  ]
  outcome = run_chairs(Faults { crashes }, budget_rows: 0)
  expect outcome.forecasts == [order_for(12), order_for(13)]
  expect repeated(outcome) == ["regional[north] r1", "parts[north] r1"]
}

test "work finishes even if nine messages in ten are lost" {
  outcome = run_chairs(Faults { network: Conditions { loss_percent: 90, seed: each(1..4) } })
  expect outcome.forecasts == [order_for(12), order_for(13)]
}

test "a machine stays down until the last of its crashes is over" {
  crashes: List<Outage> = [
    Outage { machine: 1, start: 10, length: 90 },
    Outage { machine: 1, start: 20, length: 9 },
  ]
  restarts = run_chairs(Faults { crashes }).journal.filter(entry => entry.event is :restarted(_))
  expect restarts == [Entry { at: 100s, event: :restarted(1) }]
}

test "the run ends when every worker is gone for good, with the forecasts that were finished" {
  network = Conditions { cuts: [Outage { machine: 2, start: 1020 }] }
  outcome = run_chairs(Faults { crashes: [Outage { machine: 1, start: 1010 }], network })
  expect outcome.forecasts == [order_for(12), none]
}

test "a figure that's too large names its piece" {
  source = chairs.replace(`"chair", 5`, `"chair", 9000000000000000000`)
  expect run_chairs(Faults {}, source: source) fails TooLarge { piece: "parts[south] r1" }
}
