// The rules that each worker follows. All of its state is in memory, and a crash loses it.
import ./calculator { Calculator }
import ./copies
import ./journal { Outbox }
import ./lineage { Lineage, PieceId }
import ./load { LoadGauge }
import ./protocol { Address, Census, Envelope, Heartbeat, Inventory, Job, Load, Message, WorkerId }
import ./share { Share }
import ./tables { Rows }
import ./vault { SavedCopy }

// These last for its life. What belongs to one round is in `share`.
pub type Worker {
  pub readonly id: WorkerId,
  pub readonly held: Map<PieceId, Frozen<Rows>> = Map(),
  pub readonly job: Job? = none,
  pub readonly round: Size = 0,  // the latest that it has been called to
  lineage: Frozen<Lineage>,
  time_per_row: Duration,
  share: Share,
  gauge: LoadGauge = LoadGauge.new(),
  lease_until: Duration = 0s,
  is_durable: Frozen<List<Bool>>,  // as last heard from the coordinator
  open_offers: Map<PieceId, SavedCopy> = Map(),
  outbox: Outbox = Outbox {},
}

pub data TooLarge { piece: Text }

pub fn Worker.new(id: WorkerId, lineage: Frozen<Lineage>, time_per_row: Duration) -> Worker {
  is_durable = Frozen.of(List.filled(lineage.pieces.size, false))
  Worker { id, lineage, time_per_row, share: Share.empty(lineage.value), is_durable }
}

pub fn Worker.take_outbox(edit self) -> Outbox { replace(edit @outbox, Outbox {}) }

// Runs at every heartbeat interval, and repeats whatever hasn't been answered.
pub fn Worker.tick(edit self, now: Duration) {
  @send_heartbeat(now)
  @fetch_parents(now)
  @announce_early_pieces(now)

  // With no lease, it may be cut off for good, so its offers wait until it's back in touch.
  if now >= @lease_until { return }
  for id, saved in copy @open_offers { @send(:coordinator, :offer(id, saved)) }
}

pub fn Worker.receive(edit self, now: Duration, envelope: Envelope) {
  if envelope.message is :roll_call and envelope.round > @round {
    @round = envelope.round
    @share.pause()
  }

  is_current = envelope.round == @round
  match envelope.message {
    :roll_call => if is_current { @send_heartbeat(now) }
    :census(census) => if is_current and @share.is_paused { @begin_round(now, census.value) }
    :lease(lease) => if is_current {
      @lease_until = max(@lease_until, lease.until)
      @is_durable = lease.is_durable
      @send_results()
    }
    :fetch(ids) => for id in ids { @send_if_held(envelope.from, id) }
    :ready(id) => if not @held.has(id) and @share.open_request(id, envelope.from) {
      @send(envelope.from, :fetch([id]))
    }
    :piece(id, rows) => if @share.is_paused {
      @share.put_aside(id, rows, envelope.from)
    } else {
      @accept(id, rows, envelope.from)
    }
    :offer_settled(id) => @open_offers.swap_remove(id)
    :heartbeat(_) | :offer(_, _) => panic("only the coordinator is sent these")
  }

  @start_next_job(now)
}

fn Worker.begin_round(edit self, now: Duration, census: Census) {
  previous = replace(edit @share, Share.new(@id, @lineage.value, census, @held))
  @gauge.note_round(is_starting: @share.first_job_waits_only_for_transfers(@lineage.value))
  @is_durable = Frozen.of(census.progress.is_durable)
  for (id, from), rows in previous.set_aside { @accept(id, rows, from) }
  @fetch_parents(now)
  @send_results()
}

// Runs when an alarm goes off.
pub fn Worker.wake(edit self, now: Duration, edit calculator: Calculator) {
  if @job?.done_at == now { @finish_job(now, edit calculator) } else { @start_next_job(now) }
}

fn Worker.finish_job(edit self, now: Duration, edit calculator: Calculator) {
  job = @job.take() else panic("there's no job to finish")
  id = job.piece
  rows = Frozen.of(calculator.compute(@lineage.value, id, @held)) catch _ {
    fail TooLarge { piece: @lineage.value.name(id) }
  }

  @hold(id, rows)
  @gauge.note_finish(now)
  @outbox.events.push(:built(@id, id))
  for consumer in @share.consumers(id) {
    @send(consumer, :piece(id, rows))
    if consumer is :coordinator { @share.add_result(id) }
  }

  @consider_copy(id, rows)
  @start_next_job(now)
}

fn Worker.start_next_job(edit self, now: Duration) {
  if @share.is_paused or @job is not none or now >= @lease_until { return }
  match @share.take_next(now, @lineage.value) {
    :start(scheduled) => @start_job(now, scheduled.piece)
    :wake_at(time) => @outbox.alarm = time
    :stay_idle => {}
  }
}

fn Worker.start_job(edit self, now: Duration, id: PieceId) {
  done_at = now + @lineage.value.time_to_compute(id)
  @job = Job { piece: id, done_at }
  @gauge.note_start(now)
  @outbox.alarm = done_at
  @outbox.events.push(:started(@id, id))
}

fn Worker.accept(edit self, id: PieceId, rows: Frozen<Rows>, from: Address) {
  if @held.has(id) or not @share.may_keep(id, from, @lineage.value) { return }
  @hold(id, rows)
  if from is :coordinator and not @lineage.value.is_original(id) {
    @outbox.events.push(:read_back(@id, id, @round))
  }
}

fn Worker.hold(edit self, id: PieceId, rows: Frozen<Rows>) {
  @held[id] = rows
  @gauge.note_piece()
  @share.supply(id)
}

// A result goes to the forecasters, so it needs no copy.
fn Worker.consider_copy(edit self, id: PieceId, rows: Frozen<Rows>) {
  if @lineage.value.is_result(id) { return }
  saved =
    copies.worth_saving(@lineage.value, id, rows, @is_durable.value, @time_per_row) else return
  @open_offers[id] = saved
  @send(:coordinator, :offer(id, saved))
}

fn Worker.fetch_parents(edit self, now: Duration) {
  for source, ids in @share.to_ask_for(now, @held) { @send(source, :fetch(ids)) }
}

// Otherwise, nobody would ask for one of these again until its scheduled time.
fn Worker.announce_early_pieces(edit self, now: Duration) {
  for id in @share.early_pieces(now, @held) {
    for consumer in @share.consumers(id) {
      if consumer is :worker(_) { @send(consumer, :ready(id)) }
    }
  }
}

fn Worker.send_results(edit self) {
  for id in @share.results_to_send(@is_durable.value) { @send_if_held(:coordinator, id) }
}

fn Worker.send_heartbeat(edit self, now: Duration) {
  inventory: Frozen<Inventory>? = if @share.is_paused {
    incoming = @share.incoming(now, @held)
    held = @held.keys().filter(id => not @lineage.value.is_original(id))
    Frozen.of(Inventory { worker: @id, held, job: @job, incoming })
  } else {
    none
  }

  @send(:coordinator, :heartbeat(Heartbeat { sent_at: now, inventory, load: @load(now) }))
}

fn Worker.load(self, now: Duration) -> Load {
  if @share.is_paused { return :busy }
  @gauge.load(now, @job, @share.backlog.first_ready()?.piece, id => @time_to_send_parents(id))
}

// They travel side by side, so the largest one decides.
fn Worker.time_to_send_parents(self, id: PieceId) -> Duration {
  @time_per_row * (@lineage.pieces[id].parents.map(parent => @held[parent].value.size).max() else 0)
}

fn Worker.send_if_held(edit self, to: Address, id: PieceId) {
  if @held.get(id) is some(rows) { @send(to, :piece(id, rows)) }
}

fn Worker.send(edit self, to: Address, take message: Message) {
  @outbox.envelopes.push(Envelope { from: :worker(@id), to, round: @round, message })
}
