// Runs of the chairs plan, and the means for the tests in runs/ to follow generated ones.
import ./drafts { Draft }
import ./samples { chairs }
import ./worker { TooLarge }

// Lets the tests in runs/ take a simulation a step at a time, and look inside its nodes.
pub type Probe { pub readonly project: Project, simulation: Simulation }

pub fn Probe.new(sample: Plan, faults: Faults) -> Probe {
  project = splitting.split(sample)
  simulation = Simulation.new(sample, project, faults)
  Probe { project, simulation }
}

pub fn Probe.step(edit self) { @simulation.step() }

pub fn Probe.change_network(edit self, conditions: Conditions) {
  @simulation.network = Network.new(conditions, @simulation.time_per_row)
}

pub fn Probe.is_over(self) -> Bool { @simulation.is_over() }

pub fn Probe.now(self) -> Duration { @simulation.now }

pub fn Probe.journal(self) -> [Entry] { @simulation.journal }

pub fn Probe.outcome(self) -> Outcome { @simulation.outcome() }

pub fn Probe.has_first_forecast(self) -> Bool {
  @simulation.forecast(@project.releases[0]) is not none
}

pub fn Probe.coordinator(self) -> read Coordinator { @simulation.coordinator }

pub fn Probe.live_worker(self, id: WorkerId) -> read Worker? { @simulation.live_worker(id) }

pub fn Probe.count_workers(self, counts: fn(Worker) -> Bool) -> Int {
  @simulation.machines.count((_, machine) => machine.worker is some(worker) and counts(worker))
}

pub fn Probe.has_worker(self, fits: fn(Worker) -> Bool) -> Bool { @count_workers(fits) > 0 }

pub fn Probe.count_on_the_way(self, counts: fn(Envelope) -> Bool) -> Int {
  @simulation.agenda.unordered().count(next => next.happening is :arrive(sent) and counts(sent))
}

fn Probe.next(self) -> read Scheduled {
  @simulation.agenda.peek() else panic("there's always a tick to come")
}

pub fn Probe.next_at(self) -> Duration { @next().at }

// Returns the message that the next step delivers, if it delivers one.
pub fn Probe.next_arrival(self) -> Envelope? {
  if @next().happening is :arrive(envelope) { envelope } else { none }
}

// Returns the machine that the next step crashes, if it crashes one.
pub fn Probe.next_crash(self) -> Size? {
  if @next().happening is :crash(machine) { machine } else { none }
}

fn run_chairs(faults: Faults, budget_rows: Size = 2, source: Str = chairs) -> Outcome {
  sample = Plan { ..plan.parse(source), budget_rows }
  run(sample, splitting.split(sample), faults)
}

fn order_for(chair_count: Size) -> Rows? {
  var rows = Rows()
  rows[["leg"]] = chair_count * 4
  rows[["seat"]] = chair_count
  rows
}

// Returns the names of the pieces that were started more than once.
fn repeated(outcome: Outcome) -> List<Text> {
  lineage = samples.chairs_project().lineage
  var seen = Set<Size>(), names = List<Text>()
  for entry in outcome.journal {
    if entry.event is :started(_, id) and not seen.add(id) { names.push(lineage.name(id)) }
  }

  names
}

test "an undisturbed run gives each revision its forecast, and computes nothing twice" {
  outcome = run_chairs(Faults {})
  expect outcome.forecasts == [order_for(12), order_for(13)]
  expect repeated(outcome) == []
}

test "after a crash, only the lost machine's pieces are rebuilt" {
  outcome = run_chairs(Faults { crashes: [Outage { machine: 2, start: 105 }] }, budget_rows: 0)
  expect outcome.forecasts == [order_for(12), order_for(13)]
  expect repeated(outcome) == ["regional[south] r1", "parts[south] r1"]
}

test "a copy stops the trace" {
  outcome = run_chairs(Faults { crashes: [Outage { machine: 2, start: 105 }] })
  expect repeated(outcome) == ["parts[south] r1"]
}

test "pieces that no unfinished result needs stay lost" {
  crashes: List<Outage> = [
    Outage { machine: 1, start: 500 },
    Outage { machine: 2, start: 500, length: 9 },
  ]
  outcome = run_chairs(Faults { crashes }, budget_rows: 0)
  expect outcome.forecasts == [order_for(12), order_for(13)]
  expect repeated(outcome) == ["regional[north] r1", "parts[north] r1"]
}

test "work finishes even if nine messages in ten are lost" {
  outcome = run_chairs(Faults { network: Conditions { loss_percent: 90, seed: each(1..4) } })
  expect outcome.forecasts == [order_for(12), order_for(13)]
}

test "a machine stays down until the last of its crashes is over" {
  crashes: List<Outage> = [
    Outage { machine: 1, start: 10, length: 90 },
    Outage { machine: 1, start: 20, length: 9 },
  ]
  restarts = run_chairs(Faults { crashes }).journal.filter(entry => entry.event is :restarted(_))
  expect restarts == [Entry { at: 100s, event: :restarted(1) }]
}

test "the run ends when every worker is gone for good, with the forecasts that were finished" {
  network = Conditions { cuts: [Outage { machine: 2, start: 1020 }] }
  outcome = run_chairs(Faults { crashes: [Outage { machine: 1, start: 1010 }], network })
  expect outcome.forecasts == [order_for(12), none]
}

test "the run waits for a machine that comes back, even if it's to be lost for good later" {
  crashes: List<Outage> = [
    Outage { machine: 1, start: 10 },
    Outage { machine: 2, start: 10, length: 1500 },
    Outage { machine: 2, start: 5000 },
  ]
  expect run_chairs(Faults { crashes }).forecasts == [order_for(12), order_for(13)]
}

test "a result that's on its way when the last worker crashes is lost with it" {
  slow = Draft { ..Draft.read(chairs), workers: 1, transfer_ms_per_row: 1000 }.source()
  in_transit = u32(run_chairs(Faults {}, source: slow).ended_at.seconds() - 1)
  outcome = run_chairs(Faults { crashes: [Outage { machine: 1, start: in_transit }] }, source: slow)
  expect outcome.forecasts == [order_for(12), none]
}

fn lost_transfers(outcome: Outcome) -> Int {
  outcome.journal.count(entry => entry.event is :transfer_lost(_, _))
}

test "a worker that's cut off for good doesn't lose the same transfer for the rest of the run" {
  network = Conditions { cuts: [Outage { machine: 2, start: 50 }] }
  expect lost_transfers(run_chairs(Faults { network })) == 1
}

test "a figure that's too large names its piece" {
  source = samples.too_many_chairs().source()
  expect run_chairs(Faults {}, source: source) fails TooLarge { piece: "parts[south] r1" }
}
