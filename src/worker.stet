// The rules that each worker follows. All of its state is in memory, and a crash loses it.
import ./backlog { Backlog }
import ./copies
import ./journal { Outbox }
import ./lineage { Indexes, Lineage, PieceId }
import ./load { LoadGauge }
import ./orders { Orders, orders_for }
import ./protocol { Address, Census, Envelope, Heartbeat, Inventory, Job, Load, Message, WorkerId }
import ./requests { Requests }
import ./tables { Rows }
import ./vault { SavedCopy }

pub type Worker {
  pub readonly id: WorkerId,
  pub readonly held: Map<PieceId, Frozen<Rows>> = Map(),
  pub readonly job: Job? = none,
  pub readonly round: Size = 0,
  lineage: Frozen<Lineage>,
  time_per_row: Duration,
  is_paused: Bool = true,  // from a roll call until its census
  orders: Orders = Orders {},
  backlog: Backlog,  // what's left of the orders' pieces to build
  requests: Requests,  // and of their pieces to fetch
  early_jobs: List<Job> = [],  // those that it finishes ahead of schedule, as they were scheduled
  set_aside: Map<(PieceId, Address), Frozen<Rows>> = Map(),  // what arrived while it was paused
  gauge: LoadGauge = LoadGauge.new(),
  lease_until: Duration = 0s,
  is_durable: Frozen<List<Bool>>,    // as last heard from the coordinator
  open_results: List<PieceId> = [],  // those that it holds and has to deliver in this round
  open_offers: Map<PieceId, SavedCopy> = Map(),
  outbox: Outbox = Outbox {},
}

pub data TooLarge { piece: Text }

pub fn Worker.new(id: WorkerId, lineage: Frozen<Lineage>, time_per_row: Duration) -> Worker {
  is_durable = Frozen.of(List.filled(lineage.pieces.size, false))
  backlog = Backlog.new(lineage.value, [], Map(), is_alone: true)
  Worker { id, lineage, time_per_row, backlog, requests: Requests.new(Orders {}), is_durable }
}

pub fn Worker.take_outbox(edit self) -> Outbox { replace(edit @outbox, Outbox {}) }

// Runs at every heartbeat interval, and repeats whatever hasn't been answered.
pub fn Worker.tick(edit self, now: Duration) {
  @send_heartbeat(now)
  @fetch_parents(now)
  @announce_early_pieces(now)

  // With no lease, it may be cut off for good, so its offers wait until it's back in touch.
  if now >= @lease_until { return }
  for id, saved in copy @open_offers { @send(:coordinator, :offer(id, saved)) }
}

pub fn Worker.receive(edit self, now: Duration, envelope: Envelope) {
  if envelope.message is :roll_call and envelope.round > @round {
    @round = envelope.round
    @is_paused = true
  }

  is_current = envelope.round == @round
  match envelope.message {
    :roll_call => if is_current { @send_heartbeat(now) }
    :census(census) => if is_current and @is_paused { @begin_round(now, census.value) }
    :lease(lease) => if is_current {
      @lease_until = max(@lease_until, lease.until)
      @is_durable = lease.is_durable
      @send_results()
    }
    :fetch(ids) => for id in ids { @send_if_held(envelope.from, id) }
    :ready(id) => if @orders.to_fetch.get(id) == envelope.from and not @held.has(id) {
      if @requests.open_early(id, envelope.from) { @send(envelope.from, :fetch([id])) }
    }
    :piece(id, rows) => if @is_paused {
      @set_aside[(id, envelope.from)] = rows
    } else {
      @accept(id, rows, envelope.from)
    }
    :offer_settled(id) => @open_offers.swap_remove(id)
    :heartbeat(_) | :offer(_, _) => panic("only the coordinator is sent these")
  }

  @start_next_job(now)
}

fn Worker.begin_round(edit self, now: Duration, census: Census) {
  orders = orders_for(@id, @lineage.value, census)
  @backlog = Backlog.new(@lineage.value, orders.jobs, @held, is_alone: census.members.size == 1)
  @requests = Requests.new(orders)
  @is_paused = false
  @gauge.note_round(
    is_starting: orders.jobs.first() is some(job)
      and not @lineage.pieces[job.piece].parents.any(id => orders.due_at.has(id))
  )
  @early_jobs.clear()
  @open_results = census.progress.unfinished.filter(id => orders.to_send.has(id) and @held.has(id))
  @is_durable = Frozen.of(census.progress.is_durable)
  @orders = orders
  for (id, from), rows in replace(edit @set_aside, Map()) { @accept(id, rows, from) }
  @fetch_parents(now)
  @send_results()
}

// Runs when an alarm goes off.
pub fn Worker.wake(edit self, now: Duration, edit indexes: Indexes) {
  if @job?.done_at == now { @finish_job(now, edit indexes) } else { @start_next_job(now) }
}

fn Worker.finish_job(edit self, now: Duration, edit indexes: Indexes) {
  job = @job.take() else panic("there's no job to finish")
  id = job.piece
  rows = Frozen.of(@lineage.value.compute(id, @held, edit indexes)) catch _ {
    fail TooLarge { piece: @lineage.value.name(id) }
  }

  @hold(id, rows)
  @gauge.note_finish(now)
  @outbox.events.push(:built(@id, id))
  for consumer in @consumers(id) {
    @send(consumer, :piece(id, rows))
    if consumer is :coordinator { @open_results.push(id) }
  }

  @consider_copy(id, rows)
  @start_next_job(now)
}

fn Worker.start_next_job(edit self, now: Duration) {
  if @is_paused or @job is not none or now >= @lease_until { return }
  match @backlog.take_next(now) {
    :start(scheduled) => @start_job(now, scheduled)
    :wake_at(time) => @outbox.alarm = time
    :stay_idle => {}
  }
}

fn Worker.start_job(edit self, now: Duration, scheduled: Job) {
  id = scheduled.piece
  done_at = now + @lineage.value.time_to_compute(id)
  if done_at < scheduled.done_at and @orders.to_send.has(id) { @early_jobs.push(scheduled) }
  @job = Job { piece: id, done_at }
  @gauge.note_start(now)
  @outbox.alarm = done_at
  @outbox.events.push(:started(@id, id))
}

// A transfer may outlast its round. It's refused only if this round may have counted the piece as
// missing, since someone would then build what's already here.
fn Worker.may_keep(self, id: PieceId, from: Address) -> Bool {
  source = @orders.to_fetch.get(id) else return @lineage.value.is_original(id)
  from == source or not @orders.due_at.has(id)
}

fn Worker.accept(edit self, id: PieceId, rows: Frozen<Rows>, from: Address) {
  if @held.has(id) or not @may_keep(id, from) { return }
  @hold(id, rows)
  if from is :coordinator and not @lineage.value.is_original(id) {
    @outbox.events.push(:read_back(@id, id, @round))
  }
}

fn Worker.hold(edit self, id: PieceId, rows: Frozen<Rows>) {
  @held[id] = rows
  @gauge.note_piece()
  @backlog.supply(id)
}

// A result goes to the forecasters, so it needs no copy.
fn Worker.consider_copy(edit self, id: PieceId, rows: Frozen<Rows>) {
  if @lineage.value.is_result(id) { return }
  saved =
    copies.worth_saving(@lineage.value, id, rows, @is_durable.value, @time_per_row) else return
  @open_offers[id] = saved
  @send(:coordinator, :offer(id, saved))
}

fn Worker.fetch_parents(edit self, now: Duration) {
  @requests.update(now, @held)
  var lacking = Map<Address, List<PieceId>>()
  for id, source in @requests.open {
    if not @set_aside.has((id, source)) { lacking.get_or_insert(source, []).push(id) }
  }

  for source, ids in lacking { @send(source, :fetch(ids)) }
}

// Otherwise, nobody would ask for one of these again until its scheduled time.
fn Worker.announce_early_pieces(edit self, now: Duration) {
  @early_jobs.retain(job => now < job.done_at)
  for job in @early_jobs.filter(job => @held.has(job.piece)) {
    for consumer in @consumers(job.piece) {
      if consumer is :worker(_) { @send(consumer, :ready(job.piece)) }
    }
  }
}

fn Worker.send_results(edit self) {
  @open_results.retain(id => not @is_durable.value[id])
  for id in copy @open_results { @send_if_held(:coordinator, id) }
}

fn Worker.consumers(self, id: PieceId) -> List<Address> { @orders.to_send.get(id) else [] }

fn Worker.send_heartbeat(edit self, now: Duration) {
  inventory: Frozen<Inventory>? = if @is_paused {
    @requests.update(now, @held)
    incoming = Map.of(@requests.open.keys(), id => (id, @backlog.waiting_for(id)))
    held = @held.keys().filter(id => not @lineage.value.is_original(id))
    Frozen.of(Inventory { worker: @id, held, job: @job, incoming })
  } else {
    none
  }

  @send(:coordinator, :heartbeat(Heartbeat { sent_at: now, inventory, load: @load(now) }))
}

fn Worker.load(self, now: Duration) -> Load {
  if @is_paused { return :busy }
  @gauge.load(now, @job, @backlog.first_ready()?.piece, id => @time_to_send_parents(id))
}

// They travel side by side, so the largest one decides.
fn Worker.time_to_send_parents(self, id: PieceId) -> Duration {
  @time_per_row * (@lineage.pieces[id].parents.map(parent => @held[parent].value.size).max() else 0)
}

fn Worker.send_if_held(edit self, to: Address, id: PieceId) {
  if @held.get(id) is some(rows) { @send(to, :piece(id, rows)) }
}

fn Worker.send(edit self, to: Address, take message: Message) {
  @outbox.envelopes.push(Envelope { from: :worker(@id), to, round: @round, message })
}
