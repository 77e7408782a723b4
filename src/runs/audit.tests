// Checks the rules that must always hold, after every step of the runs of generated plans.
import ../copies_model { Scene }
import ../journal { Entry, Event }
import ../lineage { PieceId }
import ../model
import ../outcome { Outcome }
import ../plan { Plan, Revision }
import ../protocol { Envelope, WorkerId }
import ../recovery
import ../samples { is_pinned, make_faults, with_some_pins }
import ../simulation { Faults, Probe, run }
import ../splitting
import ../vault { Vault }

// Looks inside the vault and at every live member of the round, and not at what they've reported.
fn Probe.is_missing(self, id: PieceId, members: [WorkerId]) -> Bool {
  @coordinator().vault.get(id) is none and members.all(member => {
    worker = @live_worker(member) else return true
    not worker.held.has(id) and worker.job?.piece != id
  })
}

fn Probe.is_needed(self, id: PieceId, members: [WorkerId]) -> Bool {
  if @coordinator().unfinished.has(id) { return true }
  for child, piece in @project.lineage.pieces {
    if piece.parents.has(id) and @is_missing(child, members) and @is_needed(child, members) {
      return true
    }
  }

  false
}

// Compares the coordinator's running account of the worst case with a fresh trace.
fn Probe.check_worst_case(self) {
  lineage = @project.lineage
  worst_case = @coordinator().worst_case
  is_durable = List.filled_by(lineage.pieces.size, id => {
    @coordinator().vault.get(id) is not none or @coordinator().results.has(id)
  })

  is_built = recovery.trace_back(lineage, @coordinator().unfinished.keys(), is_durable)
  expect worst_case.is_durable == is_durable
  expect worst_case.seconds == samples.seconds_of(lineage, is_built)
  is_parent = recovery.parents_of(lineage, is_built)
  expect @coordinator().vault.copies.all((id, _) => worst_case.relies_on(id) == is_parent[id])
}

// Goes by the plan's revisions and the delivered results, and not by the coordinator's own account.
fn Probe.is_outdated(self, id: PieceId) -> Bool {
  piece = @project.lineage.pieces[id]
  arrived = @project.releases[..@coordinator().revisions.arrived()]
  for revision, release in arrived {
    if not piece.first_revision <= revision <= piece.last_revision { continue }
    is_finished = release.results.all(result => @coordinator().results.has(result))
    if revision == arrived.size - 1 or not is_finished { return false }
  }

  true
}

// Checks a step that began with the vault as it is in `before`, and wrote these entries.
fn Probe.check_evictions(self, before: Vault, entries: [Entry]) {
  vault = @coordinator().vault
  expect vault.copies.keys().filter(id => @is_outdated(id)) == []

  gone = before.copies.filter((id, _) => not vault.copies.has(id))
  expect entries.count(entry => entry.event is :evicted(_)) == gone.size
  for id, saved in gone {
    expect entries.any(entry => entry.event == :evicted(id))
    made_room =
      entries.any(entry => entry.event is :saved(_, _)) and saved.size() > vault.free_rows()
    expect @is_outdated(id) or (made_room and not is_pinned(@project.lineage, id))
  }
}

// Compares the answer to an offer with the model's. The step's entries begin at `first_new`.
fn Probe.check_offer(self, before: Vault, arrival: Envelope?, first_new: Size) {
  some(Envelope { message: :offer(id, offered), .. }) = arrival else return
  events = @journal()[first_new..].map(entry => entry.event)
  if not events.any(event => event is :saved(_, _) | :declined(_)) { return }

  scene = Scene {
    lineage: @project.lineage,
    budget_rows: before.budget_rows,
    copies: before.copies,
    unfinished: @coordinator().unfinished.keys(),
    journal: @journal()[..first_new],
  }

  expect events
    == if @is_outdated(id) { [Event.declined(id)] } else { scene.events_for(id, offered) }
}

// Takes a step. Nothing may arrive from a worker that has crashed, and a crash has to count each
// piece that its worker had on the way.
fn Probe.step_and_check_senders(edit self) {
  if @next_arrival()?.from is some(:worker(sender)) { expect @live_worker(sender) is not none }

  machine = @next_crash() else return @step()
  on_the_way = @count_on_the_way(envelope => {
    envelope.from is :worker(sender)
      and sender.machine == machine
      and envelope.message is :piece(_, _) | :offer(_, _)
  })

  first_new = @journal().size
  @step()
  expect @journal()[first_new..].count(entry => entry.event is :transfer_lost(_, _)) == on_the_way
}

// Checks the rules after every step of a run.
fn audited_run(sample: Plan, faults: Faults) -> Outcome {
  var probe = Probe.new(sample, faults)
  var members = List<WorkerId>(), computing_time = 0s
  while not probe.is_over() {
    first_new = probe.journal().size
    since = probe.now()
    vault_before = probe.coordinator().vault
    busy_count = probe.count_workers(worker => worker.job is not none)
    arrival = probe.next_arrival()
    probe.step_and_check_senders()
    computing_time += (probe.now() - since) * busy_count
    expect probe.now() < 100h

    vault = probe.coordinator().vault
    expect vault.copies.values().sum(saved => saved.rows.value.size) <= sample.budget_rows
    for release in probe.project.releases[..probe.coordinator().revisions.arrived()] {
      expect release.originals.all((id, _) => vault.originals.has(id))
    }

    probe.check_evictions(vault_before, probe.journal()[first_new..])
    probe.check_offer(vault_before, arrival, first_new)
    if probe.journal().size > first_new { probe.check_worst_case() }
    for entry in probe.journal()[first_new..] {
      if entry.event is :round_began(_, census) {
        members = census.members.map(each => each.worker)
      }

      :started(starter, id) = entry.event else continue
      expect members.has(starter)
      expect probe.is_missing(id, members.filter(member => member != starter))
      expect probe.live_worker(starter) is some(worker) and not worker.held.has(id)
      expect probe.is_needed(id, members)
    }
  }

  outcome = probe.outcome()
  expect outcome.computing_time() == computing_time
  outcome
}

fn check_case(seed: Int, has_pins: Bool = false) {
  case = model.make_case(seed)
  var sample = plan.parse(case.source)
  if has_pins { sample = with_some_pins(sample, seed) }
  outcome = audited_run(sample, make_faults(seed, case.workers))
  expect outcome.forecasts.size == case.forecasts.size
  for revision, forecast in outcome.forecasts {
    expect forecast is some(rows)
      and rows.size == case.forecasts[revision].size
      and rows.all((key, quantity) => case.forecasts[revision].get(key) == quantity)
  }
}

test "whatever fails, each revision gets the model's figures and no work is wasted" (seed: Int) {
  check_case(seed)
}

// Generated numbers lean toward a few values, so this makes sure of many different plans.
test "in 500 runs with faults, each revision gets the model's figures and no work is wasted" {
  set_time_limit(120s)
  for seed in 0..500 { check_case(seed) }
}

test "with some steps pinned, each revision gets the model's figures and no work is wasted" {
  set_time_limit(120s)
  for seed in 0..500 { check_case(seed, has_pins: true) }
}

test "the rules hold when pinned and unpinned pieces compete through many revisions" {
  set_time_limit(120s)
  var displacements = 0, refusals = 0
  for seed in 0..200 {
    sample = with_some_pins(plan.parse(model.make_tangled_plan(seed)), seed)
    faults = make_faults(seed, sample.workers, outage_limit: 24, within_seconds: 900)
    outcome = audited_run(sample, faults)
    expect outcome.is_complete()

    lineage = splitting.split(sample).lineage
    for at, entry in outcome.journal {
      if entry.event is :declined(id) and is_pinned(lineage, id) { refusals += 1 }
      if entry.event is :saved(id, _) and is_pinned(lineage, id) {
        if outcome.journal[at - 1].event is :evicted(_) { displacements += 1 }
      }
    }
  }

  expect displacements >= 100 and refusals >= 100
}

fn built_pieces(journal: [Entry]) -> List<PieceId> {
  journal.filter_map(entry => if entry.event is :built(_, id) { id } else { none }).sorted()
}

test "pins compute nothing extra, and each pinned piece but a result is offered to the vault" {
  set_time_limit(120s)
  for seed in 0..300 {
    // A last revision that changes nothing leaves time for every offer to arrive.
    var plain = plan.parse(model.make_case(seed).source)
    plain.revisions.push(Revision { at: 2h, changes: Map() })
    pinned = with_some_pins(plain, seed)
    project = splitting.split(pinned)
    journal = run(pinned, project, Faults {}).journal
    built = built_pieces(journal)
    expect built == built_pieces(run(plain, splitting.split(plain), Faults {}).journal)

    for id in built.filter(id => is_pinned(project.lineage, id)) {
      was_offered =
        journal.any(entry => entry.event is :saved(other, _) | :declined(other) and other == id)
      expect was_offered == not project.releases.any(release => release.results.has(id))
    }
  }
}

test "no work is wasted when transfers outlast their rounds" {
  set_time_limit(120s)
  for seed in 0..300 {
    sample = Plan { ..plan.parse(model.make_tangled_plan(seed)), time_per_row: 1s * (seed % 60) }
    faults = make_faults(seed, sample.workers, outage_limit: 24, within_seconds: 900)
    expect audited_run(sample, faults).is_complete()
  }
}

test "on a sound network, only a worker that has crashed is written off" (seed: Int) {
  case = model.make_case(seed)
  faults = Faults { crashes: make_faults(seed, case.workers).crashes }
  var down = Set<Size>()
  for entry in audited_run(plan.parse(case.source), faults).journal {
    if entry.event is :crashed(machine) { down.add(machine) }
    if entry.event is :joined(worker) { down.swap_remove(worker.machine) }
    if entry.event is :written_off(worker) { expect down.has(worker.machine) }
  }
}
