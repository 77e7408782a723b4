// Runs the nodes on a simulated clock, passes their messages through the network, and crashes
// machines. Nodes learn nothing from it but their messages and the time.
import ./calculator { Calculator }
import ./coordinator { Coordinator }
import ./journal { Entry, Event, Outbox }
import ./lineage { Lineage }
import ./network { Conditions, Network, Outage }
import ./outcome { Outcome }
import ./plan { Plan }
import ./protocol { Address, Envelope, WorkerId, heartbeat_interval }
import ./splitting { Project, Release }
import ./tables { Rows }
import ./worker { Worker }

pub data Faults { crashes: List<Outage> = [], network: Conditions = Conditions {} }

type Happening =
  | publish(revision: Size)
  | crash(machine: Size)
  | recover(machine: Size)
  | tick(Address)
  | alarm(WorkerId)
  | arrive(Envelope)

// Happenings at the same time go in the order that they were scheduled.
data Scheduled { at: Duration, sequence: Int, happening: Happening }

// Crashes may overlap, and a machine restarts when the last of them is over.
data Machine {
  worker: Worker? = none,
  lives: Size = 0,
  open_crashes: Size = 0,
  sending_until: Duration = 0s,  // when all that it has sent will have arrived
}

type Simulation {
  lineage: Frozen<Lineage>,
  releases: List<Release>,
  time_per_row: Duration,
  faults: Faults,
  network: Network,
  coordinator: Coordinator,
  machines: Map<Size, Machine> = Map(),
  calculator: Calculator = Calculator.new(),  // shared, since its indexes change no figure or time
  now: Duration = 0s,
  agenda: Heap<Scheduled> = Heap(),
  scheduled_count: Int = 0,
  journal: List<Entry> = [],
}

// The faults have to name machines from 1 to the plan's number of workers.
pub fn run(plan: Plan, project: Project, faults: Faults) -> Outcome {
  var simulation = Simulation.new(plan, project, faults)
  while not simulation.is_over() { simulation.step() }
  simulation.outcome()
}

fn Simulation.new(plan: Plan, project: Project, faults: Faults) -> Simulation {
  lineage = Frozen.of(project.lineage)
  workers = List.filled_by(plan.workers, at => WorkerId { machine: at + 1, life: 0 })
  var simulation = Simulation {
    lineage,
    releases: project.releases,
    time_per_row: plan.time_per_row,
    faults,
    network: Network.new(faults.network, plan.time_per_row),
    coordinator: Coordinator.new(lineage, plan.budget_rows, workers),
    machines: Map.of(workers, worker => (worker.machine, Machine {})),
  }

  for revision, release in project.releases { simulation.schedule(release.at, :publish(revision)) }
  for crash in faults.crashes {
    simulation.schedule(crash.begins_at(), :crash(crash.machine))
  }

  for crash in faults.crashes {
    if crash.ends_at() is some(end) { simulation.schedule(end, :recover(crash.machine)) }
  }

  simulation.schedule(0s, :tick(:coordinator))
  for worker in workers { simulation.boot(worker.machine) }
  simulation
}

fn Simulation.is_over(self) -> Bool {
  @coordinator.revisions.arrived() == @releases.size
    and (@coordinator.unfinished.is_empty() or @is_hopeless())
}

// A run gives up only once the coordinator has noticed that its last worker is gone.
fn Simulation.is_hopeless(self) -> Bool {
  not @coordinator.rounds.has_members() and @machines.all((machine, _) => {
    is_gone_for_good(@faults.crashes, machine, @now)
      or is_gone_for_good(@faults.network.cuts, machine, @now)
  })
}

fn is_gone_for_good(outages: [Outage], machine: Size, now: Duration) -> Bool {
  outages.any(
    outage => outage.machine == machine and outage.begins_at() <= now and outage.length is none
  )
}

fn Simulation.step(edit self) {
  next = @agenda.pop(is_earlier) else panic("the coordinator always has a tick to come")
  @now = next.at
  match next.happening {
    :publish(revision) => {
      @coordinator.publish(@releases[revision])
      @flush(:coordinator)
    }
    :crash(machine) => @crash(machine)
    :recover(machine) => @recover(machine)
    :tick(node) => @tick(node)
    :alarm(id) => if edit @machines[id.machine].worker is some(worker) and worker.id == id {
      worker.wake(next.at, edit @calculator)
      @flush(:worker(id))
    }
    :arrive(envelope) => @deliver(envelope)
  }
}

fn Simulation.live_worker(self, id: WorkerId) -> edit Worker? {
  edit worker = @machines[id.machine].worker else return none
  if worker.id == id { worker } else { none }
}

fn Simulation.boot(edit self, number: Size) {
  edit machine = @machines[number]
  id = WorkerId { machine: number, life: machine.lives }
  machine.worker = Worker.new(id, @lineage, @time_per_row)
  machine.lives += 1
  @schedule(@now, :tick(:worker(id)))
}

fn Simulation.crash(edit self, number: Size) {
  @machines[number].open_crashes += 1
  worker = @machines[number].worker.take() else return
  @record(:crashed(number))
  if @now <= @machines[number].sending_until { @lose_messages_from(worker.id) }
}

fn Simulation.lose_messages_from(edit self, worker: WorkerId) {
  lost = @agenda.unordered().filter(next => next.is_message_from(worker))
  @agenda.retain(next => not next.is_message_from(worker), is_earlier)
  for next in lost.sorted_by(next => next.sequence) {
    if next.happening is :arrive(envelope) { @record_loss(envelope) }
  }
}

fn Scheduled.is_message_from(self, worker: WorkerId) -> Bool {
  @happening is :arrive(envelope) and envelope.from == :worker(worker)
}

fn Simulation.recover(edit self, number: Size) {
  @machines[number].open_crashes -= 1
  if @machines[number].open_crashes > 0 { return }
  @record(:restarted(number))
  @boot(number)
}

fn Simulation.tick(edit self, node: Address) {
  now = @now
  match node {
    :coordinator => @coordinator.tick(now)
    :worker(id) => {
      edit worker = @live_worker(id) else return
      worker.tick(now)
    }
  }

  @flush(node)
  @schedule(now + heartbeat_interval, :tick(node))
}

fn Simulation.deliver(edit self, envelope: Envelope) {
  now = @now
  match envelope.to {
    :coordinator => @coordinator.receive(now, envelope)
    :worker(id) => {
      edit worker = @live_worker(id) else return @record_loss(envelope)
      worker.receive(now, envelope)
    }
  }

  @flush(envelope.to)
}

// Carries out what a node has just decided.
fn Simulation.flush(edit self, node: Address) {
  outbox = @take_outbox(node)
  for event in outbox.events { @record(event) }
  if outbox.alarm is some(at) and node is :worker(id) { @schedule(at, :alarm(id)) }
  for envelope in take outbox.envelopes { @send(envelope) }
}

fn Simulation.send(edit self, take envelope: Envelope) {
  at = @network.arrival_time(@now, envelope) else return @record_loss(envelope)
  if envelope.from is :worker(id) {
    edit machine = @machines[id.machine]
    machine.sending_until = max(machine.sending_until, at)
  }

  @schedule(at, :arrive(envelope))
}

fn Simulation.take_outbox(edit self, node: Address) -> Outbox {
  :worker(id) = node else return @coordinator.take_outbox()
  edit worker = @live_worker(id) else panic("only a live worker acts")
  worker.take_outbox()
}

fn Simulation.schedule(edit self, at: Duration, take happening: Happening) {
  @agenda.push(Scheduled { at, sequence: @scheduled_count, happening }, is_earlier)
  @scheduled_count += 1
}

fn is_earlier(a: Scheduled, b: Scheduled) -> Bool { (a.at, a.sequence) < (b.at, b.sequence) }

fn Simulation.record(edit self, take event: Event) { @journal.push(Entry { at: @now, event }) }

fn Simulation.record_loss(edit self, envelope: Envelope) {
  if envelope.message is :piece(id, _) | :offer(id, _) { @record(:transfer_lost(id, envelope.to)) }
}

fn Simulation.outcome(self) -> Outcome {
  forecasts = @releases.map(release => @forecast(release))
  Outcome { forecasts, journal: @journal, ended_at: @now }
}

fn Simulation.forecast(self, release: Release) -> Rows? {
  var rows = Rows()
  for id in release.results {
    piece = try @coordinator.results.get(id)
    for key, quantity in piece.value { rows[key] = quantity }
  }

  rows
}
