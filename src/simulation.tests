// Runs of the chairs plan, and the means for the tests in runs/ to follow generated ones.
import random
import ./copies_model { Scene }
import ./drafts { Draft, scale, subtract, total }
import ./lineage { PieceId }
import ./model
import ./plan { Revision }
import ./recovery
import ./samples { all_rows, chairs, computed_seconds, is_pinned, make_faults, with_some_pins }
import ./savings
import ./vault { Vault }
import ./worker { TooLarge }

// Lets the tests in runs/ take a simulation a step at a time, and look inside its nodes.
pub type Probe { pub readonly project: Project, simulation: Simulation }

pub fn Probe.new(sample: Plan, faults: Faults) -> Probe {
  project = splitting.split(sample)
  simulation = Simulation.new(sample, project, faults)
  Probe { project, simulation }
}

pub fn Probe.step(edit self) { @simulation.step() }

pub fn Probe.change_network(edit self, conditions: Conditions) {
  @simulation.network = Network.new(conditions, @simulation.time_per_row)
}

pub fn Probe.is_over(self) -> Bool { @simulation.is_over() }

pub fn Probe.now(self) -> Duration { @simulation.now }

pub fn Probe.journal(self) -> [Entry] { @simulation.journal }

pub fn Probe.outcome(self) -> Outcome { @simulation.outcome() }

pub fn Probe.has_first_forecast(self) -> Bool {
  @simulation.forecast(@project.releases[0]) is not none
}

pub fn Probe.coordinator(self) -> read Coordinator { @simulation.coordinator }

pub fn Probe.live_worker(self, id: WorkerId) -> read Worker? { @simulation.live_worker(id) }

pub fn Probe.count_workers(self, counts: fn(Worker) -> Bool) -> Int {
  @simulation.machines.count((_, machine) => machine.worker is some(worker) and counts(worker))
}

pub fn Probe.has_worker(self, fits: fn(Worker) -> Bool) -> Bool { @count_workers(fits) > 0 }

pub fn Probe.count_on_the_way(self, counts: fn(Envelope) -> Bool) -> Int {
  @simulation.agenda.unordered().count(next => next.happening is :arrive(sent) and counts(sent))
}

fn Probe.next(self) -> read Scheduled {
  @simulation.agenda.peek() else panic("there's always a tick to come")
}

pub fn Probe.next_at(self) -> Duration { @next().at }

// Returns the message that the next step delivers, if it delivers one.
pub fn Probe.next_arrival(self) -> Envelope? {
  if @next().happening is :arrive(envelope) { envelope } else { none }
}

// Returns the machine that the next step crashes, if it crashes one.
pub fn Probe.next_crash(self) -> Size? {
  if @next().happening is :crash(machine) { machine } else { none }
}

fn run_chairs(faults: Faults, budget_rows: Size = 2, source: Str = chairs) -> Outcome {
  sample = Plan { ..plan.parse(source), budget_rows }
  run(sample, splitting.split(sample), faults)
}

fn order_for(chair_count: Size) -> Rows? {
  var rows = Rows()
  rows[["leg"]] = chair_count * 4
  rows[["seat"]] = chair_count
  rows
}

// Returns the names of the pieces that were started more than once.
fn repeated(outcome: Outcome) -> List<Text> {
  lineage = samples.chairs_project().lineage
  var seen = Set<Size>(), names = List<Text>()
  for entry in outcome.journal {
    if entry.event is :started(_, id) and not seen.add(id) { names.push(lineage.name(id)) }
  }

  names
}

test "an undisturbed run gives each revision its forecast, and computes nothing twice" {
  outcome = run_chairs(Faults {})
  expect outcome.forecasts == [order_for(12), order_for(13)]
  expect repeated(outcome) == []
}

test "after a crash, only the lost machine's pieces are rebuilt" {
  outcome = run_chairs(Faults { crashes: [Outage { machine: 2, start: 105 }] }, budget_rows: 0)
  expect outcome.forecasts == [order_for(12), order_for(13)]
  expect repeated(outcome) == ["regional[south] r1", "parts[south] r1"]
}

test "a copy stops the trace" {
  outcome = run_chairs(Faults { crashes: [Outage { machine: 2, start: 105 }] })
  expect repeated(outcome) == ["parts[south] r1"]
}

test "pieces that no unfinished result needs stay lost" {
  crashes: List<Outage> = [
    Outage { machine: 1, start: 500 },
    Outage { machine: 2, start: 500, length: 9 },
  ]
  outcome = run_chairs(Faults { crashes }, budget_rows: 0)
  expect outcome.forecasts == [order_for(12), order_for(13)]
  expect repeated(outcome) == ["regional[north] r1", "parts[north] r1"]
}

test "work finishes even if nine messages in ten are lost" {
  outcome = run_chairs(Faults { network: Conditions { loss_percent: 90, seed: each(1..4) } })
  expect outcome.forecasts == [order_for(12), order_for(13)]
}

test "a machine stays down until the last of its crashes is over" {
  crashes: List<Outage> = [
    Outage { machine: 1, start: 10, length: 90 },
    Outage { machine: 1, start: 20, length: 9 },
  ]
  restarts = run_chairs(Faults { crashes }).journal.filter(entry => entry.event is :restarted(_))
  expect restarts == [Entry { at: 100s, event: :restarted(1) }]
}

test "the run ends when every worker is gone for good, with the forecasts that were finished" {
  network = Conditions { cuts: [Outage { machine: 2, start: 1020 }] }
  outcome = run_chairs(Faults { crashes: [Outage { machine: 1, start: 1010 }], network })
  expect outcome.forecasts == [order_for(12), none]
}

test "the run waits for a machine that comes back, even if it's to be lost for good later" {
  crashes: List<Outage> = [
    Outage { machine: 1, start: 10 },
    Outage { machine: 2, start: 10, length: 1500 },
    Outage { machine: 2, start: 5000 },
  ]
  expect run_chairs(Faults { crashes }).forecasts == [order_for(12), order_for(13)]
}

test "a result that's on its way when the last worker crashes is lost with it" {
  slow = Draft { ..Draft.read(chairs), workers: 1, transfer_ms_per_row: 1000 }.source()
  in_transit = u32(run_chairs(Faults {}, source: slow).ended_at.seconds() - 1)
  outcome = run_chairs(Faults { crashes: [Outage { machine: 1, start: in_transit }] }, source: slow)
  expect outcome.forecasts == [order_for(12), none]
}

// Returns when the last piece of the first revision's forecast was delivered.
fn first_forecast_at(sample: Plan, faults: Faults) -> Duration {
  project = splitting.split(sample)
  results = project.releases[0].results
  journal = run(sample, project, faults).journal
  journal.last_where(entry => entry.event is :delivered(id) and results.has(id))?.at else 0s
}

test "a forecast doesn't wait for corrections to stop, when they come faster than a transfer" {
  var sample = Plan { ..plan.parse(chairs), time_per_row: 90s }
  correction = sample.revisions.pop() else panic("the sample has one")
  uncorrected = first_forecast_at(sample, Faults {})
  for minute in 1..=120 {
    sample.revisions.push(Revision { ..correction, at: 1m * minute })
  }

  expect first_forecast_at(sample, Faults {}) < uncorrected * 2
}

test "a machine that keeps crashing doesn't hold up the one that stays up" {
  machine = each(1, 2)
  crashes = List.filled_by(60, at => Outage { machine, start: u32(60 * (at + 1)), length: 1 })
  alone = first_forecast_at(Plan { ..plan.parse(chairs), workers: 1 }, Faults {})
  expect first_forecast_at(plan.parse(chairs), Faults { crashes }) < alone * 2
}

fn lost_transfers(outcome: Outcome) -> Int {
  outcome.journal.count(entry => entry.event is :transfer_lost(_, _))
}

test "a worker that's cut off for good doesn't lose the same transfer for the rest of the run" {
  network = Conditions { cuts: [Outage { machine: 2, start: 50 }] }
  expect lost_transfers(run_chairs(Faults { network })) == 1
}

test "a figure that's too large names its piece" {
  source = samples.too_many_chairs().source()
  expect run_chairs(Faults {}, source: source) fails TooLarge { piece: "parts[south] r1" }
}

// Looks inside the vault and at every live member of the round, and not at what they've reported.
fn Probe.is_missing(self, id: PieceId, members: [WorkerId]) -> Bool {
  @coordinator().vault.get(id) is none and members.all(member => {
    worker = @live_worker(member) else return true
    not worker.held.has(id) and worker.job?.piece != id
  })
}

fn Probe.is_needed(self, id: PieceId, members: [WorkerId]) -> Bool {
  if @coordinator().unfinished.has(id) { return true }
  for child, piece in @project.lineage.pieces {
    if piece.parents.has(id) and @is_missing(child, members) and @is_needed(child, members) {
      return true
    }
  }

  false
}

// Compares the coordinator's running account of the worst case with a fresh trace.
fn Probe.check_worst_case(self) {
  lineage = @project.lineage
  worst_case = @coordinator().worst_case
  is_durable = List.filled_by(lineage.pieces.size, id => {
    @coordinator().vault.get(id) is not none or @coordinator().results.has(id)
  })

  is_built = recovery.trace_back(lineage, @coordinator().unfinished.keys(), is_durable)
  expect worst_case.is_durable == is_durable
  expect worst_case.seconds == samples.seconds_of(lineage, is_built)
  is_parent = recovery.parents_of(lineage, is_built)
  expect @coordinator().vault.copies.all((id, _) => worst_case.relies_on(id) == is_parent[id])
}

// Goes by the plan's revisions and the delivered results, and not by the coordinator's own account.
fn Probe.is_outdated(self, id: PieceId) -> Bool {
  piece = @project.lineage.pieces[id]
  arrived = @project.releases[..@coordinator().revisions.arrived()]
  for revision, release in arrived {
    if not piece.first_revision <= revision <= piece.last_revision { continue }
    is_finished = release.results.all(result => @coordinator().results.has(result))
    if revision == arrived.size - 1 or not is_finished { return false }
  }

  true
}

// Checks a step that began with the vault as it is in `before`, and wrote these entries.
fn Probe.check_evictions(self, before: Vault, entries: [Entry]) {
  vault = @coordinator().vault
  expect vault.copies.keys().filter(id => @is_outdated(id)) == []

  gone = before.copies.filter((id, _) => not vault.copies.has(id))
  expect entries.count(entry => entry.event is :evicted(_)) == gone.size
  for id, saved in gone {
    expect entries.any(entry => entry.event == :evicted(id))
    made_room =
      entries.any(entry => entry.event is :saved(_, _)) and saved.size() > vault.free_rows()
    expect @is_outdated(id) or (made_room and not is_pinned(@project.lineage, id))
  }
}

// Compares the answer to an offer with the model's. The step's entries begin at `first_new`.
fn Probe.check_offer(self, before: Vault, arrival: Envelope?, first_new: Size) {
  some(Envelope { message: :offer(id, offered), .. }) = arrival else return
  events = @journal()[first_new..].map(entry => entry.event)
  if not events.any(event => event is :saved(_, _) | :declined(_)) { return }

  scene = Scene {
    lineage: @project.lineage,
    budget_rows: before.budget_rows,
    copies: before.copies,
    unfinished: @coordinator().unfinished.keys(),
    journal: @journal()[..first_new],
  }

  expect events
    == if @is_outdated(id) { [Event.declined(id)] } else { scene.events_for(id, offered) }
}

// Takes a step. Nothing may arrive from a worker that has crashed, and a crash has to count each
// piece that its worker had on the way.
fn Probe.step_and_check_senders(edit self) {
  if @next_arrival()?.from is some(:worker(sender)) { expect @live_worker(sender) is not none }

  machine = @next_crash() else return @step()
  on_the_way = @count_on_the_way(envelope => {
    envelope.from is :worker(sender)
      and sender.machine == machine
      and envelope.message is :piece(_, _) | :offer(_, _)
  })

  first_new = @journal().size
  @step()
  expect @journal()[first_new..].count(entry => entry.event is :transfer_lost(_, _)) == on_the_way
}

// Checks the rules after every step of a run.
fn audited_run(sample: Plan, faults: Faults) -> Outcome {
  var probe = Probe.new(sample, faults)
  var members = List<WorkerId>(), computing_time = 0s
  while not probe.is_over() {
    first_new = probe.journal().size
    since = probe.now()
    vault_before = probe.coordinator().vault
    busy_count = probe.count_workers(worker => worker.job is not none)
    arrival = probe.next_arrival()
    probe.step_and_check_senders()
    computing_time += (probe.now() - since) * busy_count
    expect probe.now() < 100h

    vault = probe.coordinator().vault
    expect vault.copies.values().sum(saved => saved.rows.value.size) <= sample.budget_rows
    for release in probe.project.releases[..probe.coordinator().revisions.arrived()] {
      expect release.originals.all((id, _) => vault.originals.has(id))
    }

    probe.check_evictions(vault_before, probe.journal()[first_new..])
    probe.check_offer(vault_before, arrival, first_new)
    if probe.journal().size > first_new { probe.check_worst_case() }
    for entry in probe.journal()[first_new..] {
      if entry.event is :round_began(_, census) {
        members = census.members.map(each => each.worker)
      }

      :started(starter, id) = entry.event else continue
      expect members.has(starter)
      expect probe.is_missing(id, members.filter(member => member != starter))
      expect probe.live_worker(starter) is some(worker) and not worker.held.has(id)
      expect probe.is_needed(id, members)
    }
  }

  outcome = probe.outcome()
  expect outcome.computing_time() == computing_time
  outcome
}

fn check_case(seed: Int, has_pins: Bool = false) {
  case = model.make_case(seed)
  var sample = plan.parse(case.source)
  if has_pins { sample = with_some_pins(sample, seed) }
  outcome = audited_run(sample, make_faults(seed, case.workers))
  expect outcome.forecasts.size == case.forecasts.size
  for revision, forecast in outcome.forecasts {
    expect forecast is some(rows)
      and rows.size == case.forecasts[revision].size
      and rows.all((key, quantity) => case.forecasts[revision].get(key) == quantity)
  }
}

test "whatever fails, each revision gets the model's figures and no work is wasted" (seed: Int) {
  check_case(seed)
}

// Generated numbers lean toward a few values, so this makes sure of many different plans.
test "in 500 runs with faults, each revision gets the model's figures and no work is wasted" {
  set_time_limit(120s)
  for seed in 0..500 { check_case(seed) }
}

test "with some steps pinned, each revision gets the model's figures and no work is wasted" {
  set_time_limit(120s)
  for seed in 0..500 { check_case(seed, has_pins: true) }
}

test "the rules hold when pinned and unpinned pieces compete through many revisions" {
  set_time_limit(120s)
  var displacements = 0, refusals = 0
  for seed in 0..200 {
    sample = with_some_pins(plan.parse(model.make_tangled_plan(seed)), seed)
    faults = make_faults(seed, sample.workers, outage_limit: 24, within_seconds: 900)
    outcome = audited_run(sample, faults)
    expect outcome.is_complete()

    lineage = splitting.split(sample).lineage
    for at, entry in outcome.journal {
      if entry.event is :declined(id) and is_pinned(lineage, id) { refusals += 1 }
      if entry.event is :saved(id, _) and is_pinned(lineage, id) {
        if outcome.journal[at - 1].event is :evicted(_) { displacements += 1 }
      }
    }
  }

  expect displacements >= 100 and refusals >= 100
}

fn built_pieces(journal: [Entry]) -> List<PieceId> {
  journal.filter_map(entry => if entry.event is :built(_, id) { id } else { none }).sorted()
}

test "pins compute nothing extra, and each pinned piece but a result is offered to the vault" {
  set_time_limit(120s)
  for seed in 0..300 {
    // A last revision that changes nothing leaves time for every offer to arrive.
    var plain = plan.parse(model.make_case(seed).source)
    plain.revisions.push(Revision { at: 2h, changes: Map() })
    pinned = with_some_pins(plain, seed)
    project = splitting.split(pinned)
    journal = run(pinned, project, Faults {}).journal
    built = built_pieces(journal)
    expect built == built_pieces(run(plain, splitting.split(plain), Faults {}).journal)

    for id in built.filter(id => is_pinned(project.lineage, id)) {
      was_offered =
        journal.any(entry => entry.event is :saved(other, _) | :declined(other) and other == id)
      expect was_offered == not project.releases.any(release => release.results.has(id))
    }
  }
}

test "no work is wasted when transfers outlast their rounds" {
  set_time_limit(120s)
  for seed in 0..300 {
    sample = Plan { ..plan.parse(model.make_tangled_plan(seed)), time_per_row: 1s * (seed % 60) }
    faults = make_faults(seed, sample.workers, outage_limit: 24, within_seconds: 900)
    expect audited_run(sample, faults).is_complete()
  }
}

test "on a sound network, only a worker that has crashed is written off" (seed: Int) {
  case = model.make_case(seed)
  faults = Faults { crashes: make_faults(seed, case.workers).crashes }
  var down = Set<Size>()
  for entry in audited_run(plan.parse(case.source), faults).journal {
    if entry.event is :crashed(machine) { down.add(machine) }
    if entry.event is :joined(worker) { down.swap_remove(worker.machine) }
    if entry.event is :written_off(worker) { expect down.has(worker.machine) }
  }
}

// The time that the first forecast takes if nothing is done in parallel, and each transfer waits
// for two heartbeats.
fn one_at_a_time(sample: Plan) -> Duration {
  project = splitting.split(sample)
  rows = all_rows(project)
  var time = 0s
  for id, piece in project.lineage.pieces {
    if piece.first_revision > 0 or project.lineage.is_original(id) { continue }
    time += Duration.from_seconds(piece.seconds)
    for sent in piece.parents + [id] {
      time += sample.time_per_row * rows[sent].value.size + heartbeat_interval * 2
    }
  }

  time
}

test "however often new rounds begin, a forecast is no later than if its work were done in turn" {
  set_time_limit(120s)
  var late_seeds = List<Int>()
  for seed in 0..300 {
    var sample = plan.parse(model.make_case(seed).source), rng = random.stream(seed, 2)
    sample.time_per_row = 1s * rng.below(40)
    sample.revisions.truncate(1)
    limit = one_at_a_time(sample)

    // These change nothing, but each one starts a round.
    gap = 6 + rng.below(60)
    for number in 1..=limit.seconds() / gap + 1 {
      sample.revisions.push(Revision { at: 1s * gap * number, changes: Map() })
    }

    if first_forecast_at(sample, Faults {}) > limit { late_seeds.push(seed) }
  }

  expect late_seeds == []
}

test "while one machine stays up, the forecast comes though all the others keep crashing" {
  set_time_limit(120s)
  var late_seeds = List<Int>()
  for seed in 0..300 {
    var sample = plan.parse(model.make_case(seed).source), rng = random.stream(seed, 2)
    sample.workers += 1
    sample.revisions.truncate(1)

    // The sound machine may have to wait for a crash before it's given each piece.
    gap = 6 + rng.below(30)
    limit = one_at_a_time(sample) + 1s * gap * splitting.split(sample).lineage.pieces.size

    sound = 1 + rng.below(sample.workers)
    var crashes = List<Outage>()
    for machine in 1..=sample.workers {
      if machine == sound { continue }
      for start in rng.below(gap)..limit.seconds() + gap by gap {
        crashes.push(Outage { machine, start: u32(start), length: 1 })
      }
    }

    if first_forecast_at(sample, Faults { crashes }) > limit { late_seeds.push(seed) }
  }

  expect late_seeds == []
}

type Trouble = crashes | corrections | both

// Gives every machine but one a cycle of crashes, or corrects an input again and again, or both, on
// a network that may be bad. The trouble outlasts the deadline.
fn meets_deadline(take sample: Plan, trouble: Trouble, seed: Int, deadline: Duration) -> Bool {
  var rng = random.stream(seed, 2), crashes = List<Outage>()
  sample.workers = u16(3 + rng.below(4))
  sound = 1 + rng.below(sample.workers)
  for machine in 1..=sample.workers {
    if machine == sound or trouble is :corrections { continue }
    down = 1 + rng.below(40)
    period = down + 1 + rng.below(25)
    for start in rng.below(period)..deadline.seconds() + period by period {
      crashes.push(Outage { machine, start: u32(start), length: u32(down) })
    }
  }

  sample.revisions.truncate(1)
  gap = 2 + rng.below(20)
  if trouble is not :crashes {
    for number in 1..=deadline.seconds() / gap + 1 {
      var rows = Rows()
      rows[[]] = number + 1
      sample.revisions.push(Revision {
        at: 1s * gap * number,
        changes: Map.of_pairs([(Size(0), rows)]),
      })
    }
  }

  (loss_percent, delay) = [(0, 0), (0, 200), (30, 200), (0, 10_000)][rng.below(4)]
  faults = Faults { crashes, network: Conditions { loss_percent, max_delay_ms: u16(delay), seed } }
  var probe = Probe.new(sample, faults)
  while probe.now() <= deadline {
    if probe.has_first_forecast() { return true }
    probe.step()
  }

  false
}

test "whatever the trouble, the sound worker builds the pieces that no other could finish" {
  set_time_limit(120s)
  trouble = each(Trouble.all)
  late_seeds = List.filled_by(40, seed => seed).filter(seed => {
    // At most twelve steps of a minute each.
    var sample = plan.parse(model.make_tangled_plan(seed))
    for edit table in sample.tables {
      if edit table.step is some(step) { step.seconds = 60 }
    }

    not meets_deadline(sample, trouble, seed, 30m)
  })

  expect late_seeds == []
}

test "whatever the trouble, the sound worker gets through many short pieces between roll calls" {
  set_time_limit(120s)
  draft = Draft {
    inputs: [samples.one_figure("stock", 1), samples.store_sales(300, split_by: ["store"])],
    steps: [
      scale("next", 1, of: "sales"),
      total("all", 1, of: "next"),
      subtract("order", 1, left: "all", right: "stock"),
    ],
  }

  sample = plan.parse(draft.source())
  trouble = each(Trouble.all)
  expect List
      .filled_by(20, seed => seed)
      .filter(seed => not meets_deadline(sample, trouble, seed, 15m))
    == []
}

test "once the forecasts are delivered and the outages have passed, nothing more happens" {
  var restless_seeds = List<Int>()
  for seed in 0..300 {
    var sample = plan.parse(model.make_tangled_plan(seed))
    sample.revisions.push(Revision { at: 1h, changes: Map() })
    outages = make_faults(seed, sample.workers, outage_limit: 24, within_seconds: 900)
    faults = Faults { ..outages, network: Conditions { cuts: outages.network.cuts, seed } }
    journal = run(sample, splitting.split(sample), faults).journal
    if journal.any(entry => 45m < entry.at < 1h) { restless_seeds.push(seed) }
  }

  expect restless_seeds == []
}

// At one moment, some machines crash, some are cut off for good, and messages begin to get lost.
data Disaster { start: u32, crashes: List<Outage>, network: Conditions }

fn make_disaster(seed: Int, workers: Size, within_seconds: Int) -> Disaster {
  var rng = random.stream(seed, 1), crashes = List<Outage>(), cuts = List<Outage>()
  start = u32(rng.below(within_seconds))
  for machine in 1..=workers {
    match rng.below(if machine == 1 { 3 } else { 5 }) {
      0 => {}
      1 | 2 => crashes.push(Outage { machine, start, length: u32(rng.below(70)) })
      3 => crashes.push(Outage { machine, start })
      else => cuts.push(Outage { machine, start })
    }
  }

  Disaster { start, crashes, network: Conditions { loss_percent: 25 * rng.below(2), cuts, seed } }
}

// The network is perfect until the disaster, so that it interrupts the same work with any budget.
fn journal_of(sample: Plan, disaster: Disaster) -> List<Entry> {
  perfect = Conditions { max_delay_ms: 0, cuts: disaster.network.cuts }
  var probe = Probe.new(sample, Faults { crashes: disaster.crashes, network: perfect })
  while probe.next_at().seconds() < disaster.start { probe.step() }
  probe.change_network(disaster.network)
  while not probe.is_over() { probe.step() }
  copy probe.journal()
}

fn writes_off_a_survivor(journal: [Entry], disaster: Disaster) -> Bool {
  struck = (disaster.crashes + disaster.network.cuts).map(outage => WorkerId {
    machine: outage.machine,
    life: 0,
  })

  journal.any(entry => entry.event is :written_off(worker) and not struck.has(worker))
}

test "after a disaster in mid-work, the time spared is the extra computing of a run with no copies" {
  set_time_limit(120s)
  var with_savings = List<Disaster>()
  for seed in 0..800 {
    is_tangled = seed % 2 == 0
    sample = plan.parse(
      if is_tangled { model.make_tangled_plan(seed) } else { model.make_case(seed).source }
    )
    project = splitting.split(sample)
    disaster = make_disaster(seed, sample.workers, if is_tangled { 800 } else { 150 })
    with_copies = journal_of(sample, disaster)
    without = journal_of(Plan { ..sample, budget_rows: 0 }, disaster)

    // Losses can silence a survivor, which is a second disaster that only one of the runs has.
    if writes_off_a_survivor(with_copies + without, disaster) {
      expect disaster.network.loss_percent > 0
      continue
    }

    spared =
      savings.accounts(project.lineage, with_copies).values().sum(account => account.spared_seconds)
    extra =
      computed_seconds(project.lineage, without) - computed_seconds(project.lineage, with_copies)
    expect "seed {seed}: {spared}" == "seed {seed}: {extra}"
    if spared > 0 { with_savings.push(disaster) }
  }

  expect with_savings.count(disaster => not disaster.crashes.is_empty()) >= 200
  expect with_savings.count(disaster => not disaster.network.cuts.is_empty()) >= 50
  expect with_savings.count(disaster => disaster.network.loss_percent > 0) >= 100
}
