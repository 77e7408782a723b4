import ./lineage { PieceId }
import ./model
import ./plan
import ./samples { chairs, make_faults }
import ./splitting
import ./worker { TooLarge }

fn run_chairs(faults: Faults, budget_rows: Size = 2, source: Str = chairs) -> Outcome {
  sample = Plan { ..plan.parse(source), budget_rows }
  run(sample, splitting.split(sample), faults)
}

fn order_for(chair_count: Size) -> Rows? {
  var rows = Rows()
  rows[["leg"]] = chair_count * 4
  rows[["seat"]] = chair_count
  rows
}

// Returns the names of the pieces that were started more than once.
fn repeated(outcome: Outcome) -> List<Text> {
  lineage = samples.chairs_project().lineage
  var seen = Set<Size>(), names = List<Text>()
  for entry in outcome.journal {
    if entry.event is :started(_, id) and not seen.add(id) { names.push(lineage.name(id)) }
  }

  names
}

test "an undisturbed run gives each revision its forecast, and computes nothing twice" {
  outcome = run_chairs(Faults {})
  expect outcome.forecasts == [order_for(12), order_for(13)]
  expect repeated(outcome) == []
}

test "after a crash, only the lost machine's pieces are rebuilt" {
  outcome = run_chairs(Faults { crashes: [Outage { machine: 2, start: 105 }] }, budget_rows: 0)
  expect outcome.forecasts == [order_for(12), order_for(13)]
  expect repeated(outcome) == ["regional[south] r1", "parts[south] r1"]
}

test "a copy stops the trace" {
  outcome = run_chairs(Faults { crashes: [Outage { machine: 2, start: 105 }] })
  expect repeated(outcome) == ["parts[south] r1"]
}

test "pieces that no unfinished result needs stay lost" {
  crashes: List<Outage> = [
    Outage { machine: 1, start: 500 },
    Outage { machine: 2, start: 500, length: 9 },
  ]
  outcome = run_chairs(Faults { crashes }, budget_rows: 0)
  expect outcome.forecasts == [order_for(12), order_for(13)]
  expect repeated(outcome) == ["regional[north] r1", "parts[north] r1"]
}

test "work finishes even if nine messages in ten are lost" {
  outcome = run_chairs(Faults { network: Conditions { loss_percent: 90, seed: each(1..4) } })
  expect outcome.forecasts == [order_for(12), order_for(13)]
}

test "a machine stays down until the last of its crashes is over" {
  crashes: List<Outage> = [
    Outage { machine: 1, start: 10, length: 90 },
    Outage { machine: 1, start: 20, length: 9 },
  ]
  restarts = run_chairs(Faults { crashes }).journal.filter(entry => entry.event is :restarted(_))
  expect restarts == [Entry { at: 100s, event: :restarted(1) }]
}

test "the run ends when every worker is gone for good, with the forecasts that were finished" {
  network = Conditions { cuts: [Outage { machine: 2, start: 1020 }] }
  outcome = run_chairs(Faults { crashes: [Outage { machine: 1, start: 1010 }], network })
  expect outcome.forecasts == [order_for(12), none]
}

test "a figure that's too large names its piece" {
  source = chairs.replace(`"chair", 5`, `"chair", 9000000000000000000`)
  expect run_chairs(Faults {}, source: source) fails TooLarge { piece: "parts[south] r1" }
}

// Looks inside the vault and at every live member of the round, and not at what they've reported.
fn Simulation.is_missing(self, id: PieceId, members: [WorkerId]) -> Bool {
  @coordinator.vault.get(id) is none and members.all(member => {
    worker = @live_worker(member) else return true
    not worker.held.has(id) and worker.job?.piece != id
  })
}

fn Simulation.is_needed(self, id: PieceId, members: [WorkerId]) -> Bool {
  if @coordinator.unfinished.has(id) { return true }
  for child, piece in @lineage.pieces {
    if piece.parents.has(id) and @is_missing(child, members) and @is_needed(child, members) {
      return true
    }
  }

  false
}

// Checks the rules after every step of a run.
fn audited_run(sample: Plan, faults: Faults) -> Outcome {
  var simulation = Simulation.new(sample, splitting.split(sample), faults)
  var members = List<WorkerId>()
  while not simulation.is_over() {
    first_new = simulation.journal.size
    simulation.step()
    expect simulation.now < 100h

    vault = simulation.coordinator.vault
    expect vault.copies.values().sum(saved => saved.rows.value.size) <= sample.budget_rows
    for release in simulation.releases[..simulation.coordinator.releases_published] {
      expect release.originals.all((id, _) => vault.originals.has(id))
    }

    for entry in simulation.journal[first_new..] {
      if entry.event is :round_began(_, census) {
        members = census.members.map(each => each.worker)
      }

      :started(starter, id) = entry.event else continue
      expect members.has(starter)
      expect simulation.is_missing(id, members.filter(member => member != starter))
      expect simulation.live_worker(starter) is some(worker) and not worker.held.has(id)
      expect simulation.is_needed(id, members)
    }
  }

  simulation.outcome()
}

fn check_case(seed: Int) {
  case = model.make_case(seed)
  outcome = audited_run(plan.parse(case.source), make_faults(seed, case.workers))
  expect outcome.forecasts.size == case.forecasts.size
  for revision, forecast in outcome.forecasts {
    expect forecast is some(rows)
      and rows.size == case.forecasts[revision].size
      and rows.all((key, quantity) => case.forecasts[revision].get(key) == quantity)
  }
}

test "whatever fails, each revision gets the model's figures and no work is wasted" (seed: Int) {
  check_case(seed)
}

// Generated numbers lean toward a few values, so this makes sure of many different plans.
test "the same, for the first 500 seeds" {
  set_time_limit(120s)
  for seed in 0..500 { check_case(seed) }
}

test "on a sound network, only a worker that has crashed is written off" (seed: Int) {
  case = model.make_case(seed)
  faults = Faults { crashes: make_faults(seed, case.workers).crashes }
  var down = Set<Size>()
  for entry in audited_run(plan.parse(case.source), faults).journal {
    if entry.event is :crashed(machine) { down.add(machine) }
    if entry.event is :joined(worker) { down.swap_remove(worker.machine) }
    if entry.event is :written_off(worker) { expect down.has(worker.machine) }
  }
}
