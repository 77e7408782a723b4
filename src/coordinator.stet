// The rules of the node that keeps the vault, the roster of workers and the finished results. It
// never crashes, and it doesn't say who computes what.
import ./copies
import ./journal { Outbox }
import ./lineage { Lineage, PieceId }
import ./pace { Pace }
import ./protocol {
  Address, Census, Envelope, Heartbeat, Inventory, Lease, Load, Message, Progress, WorkerId,
}
import ./revisions { Revisions }
import ./splitting { Release }
import ./tables { Rows }
import ./vault { SavedCopy, Vault }
import ./worst_case { WorstCase }

const initial_patience = 30s

// A machine's latest worker, which is written off after `patience` of silence.
data Member {
  worker: WorkerId,
  last_heard: Duration,
  patience: Duration = initial_patience,
  is_written_off: Bool = false,
  round: Size = 0,  // the latest that it has been called to
  called_at: Duration = 0s,
  is_awaited: Bool = false,      // the roll call can't end until it answers or is lost
  inventory: Inventory? = none,  // its answer to the roll call
  is_counted: Bool = false,      // in the latest census
  load: Load = :busy,
}

pub type Coordinator {
  pub readonly vault: Vault,
  pub readonly results: Map<PieceId, Frozen<Rows>> = Map(),
  pub readonly unfinished: Set<PieceId> = Set(),
  pub readonly revisions: Revisions,
  pub readonly worst_case: WorstCase,
  roster: Map<Size, Member>,  // by machine
  round: Size = 0,
  is_calling: Bool = false,        // the round's roll call is under way
  is_round_due: Bool = false,      // something has changed since the census
  census: Frozen<Census>? = none,  // the latest
  pace: Pace = Pace.new(),
  shared_flags: Frozen<List<Bool>>? = none,  // which pieces are durable, or none after a change
  outbox: Outbox = Outbox {},
}
  // The vault never keeps an outdated copy.
  claim every id, _ in @vault.copies { @revisions.can_use(id) }

  // Any other copy is evicted only for a new one, and couldn't have stayed beside it.
  claim every method {
    every id, saved in old @vault.copies {
      @vault.copies.has(id)
        or not @revisions.can_use(id)
        or (saved.size() > @vault.free_rows()
          and any added, _ in @vault.copies { not (old @vault.copies).has(added) })
    }
  }

  // A pinned copy stays as it is until it's outdated.
  claim every method {
    every id, saved in old @vault.copies {
      if saved.is_pinned and @revisions.can_use(id) {
        identical(@vault.copies.get(id), some(saved))
      }
    }
  }

pub fn Coordinator.new(
  lineage: Frozen<Lineage>,
  budget_rows: Size,
  workers: [WorkerId],
) -> Coordinator {
  roster = Map.of(workers, worker => (worker.machine, Member { worker, last_heard: 0s }))
  Coordinator {
    vault: Vault.new(budget_rows),
    revisions: Revisions.new(lineage),
    worst_case: WorstCase.new(lineage),
    roster,
  }
}

pub fn Coordinator.take_outbox(edit self) -> Outbox { replace(edit @outbox, Outbox {}) }

pub fn Coordinator.publish(edit self, release: Release) {
  for id, rows in release.originals {
    @vault.add_original(id, rows)
    @set_durable(id, true)
  }

  for id in release.results {
    if not @results.has(id) and @unfinished.add(id) { @worst_case.want(id) }
  }

  @outbox.events.push(:published(@revisions.arrived()))
  @revisions.add(release.results.count(id => @unfinished.has(id)))
  for id in @vault.evict_outdated(@revisions) { @note_eviction(id) }
  @ask_for_round(release.at)
}

// Runs at every heartbeat interval. A member's lease has run out by the time that it's written off.
pub fn Coordinator.tick(edit self, now: Duration) {
  for _, edit member in @roster {
    if member.is_written_off or now < member.last_heard + member.patience { continue }
    member.is_written_off = true
    member.is_awaited = false
    member.inventory = none
    @outbox.events.push(:written_off(member.worker))
    @is_round_due = true
  }

  // Workers that joined during a roll call get until now to answer, since there may always be more.
  if @is_calling and @has_enough_answers() { return @take_census(now) }
  if @is_round_due or @is_unbalanced(now) { @ask_for_round(now) }
}

fn Coordinator.is_unbalanced(self, now: Duration) -> Bool {
  @roster.any((_, member) => member.load is :backed_up(until) and now + @pace.answer_time < until)
    and @roster.any((_, member) => member.load is :idle)
}

pub fn Coordinator.receive(edit self, now: Duration, envelope: Envelope) {
  :worker(worker) = envelope.from else panic("only workers write to the coordinator")
  if worker.life < @roster[worker.machine].worker.life { return }
  if @note_alive(now, worker) { return @admit(now, worker) }

  is_current = envelope.round == @roster[worker.machine].round
  match envelope.message {
    :heartbeat(heartbeat) if is_current => @answer_heartbeat(now, worker, heartbeat)
    :heartbeat(_) => @send(worker, :roll_call)
    :fetch(ids) => if not @serve(worker, ids) and is_current { @ask_for_round(now) }

    // Whichever round a piece was sent in, the latest census doesn't count it as missing if it
    // counts its sender. Any other worker has to send it again later.
    :piece(id, rows) => if @roster[worker.machine].is_counted { @accept_result(id, rows) }
    :offer(id, offered) => if @roster[worker.machine].is_counted {
      if not @vault.copies.has(id) { @consider_offer(id, offered) }
      @send(worker, :offer_settled(id))
    }
    :roll_call | :census(_) | :lease(_) | :ready(_) | :offer_settled(_) =>
      panic("only workers are sent these")
  }
}

// Returns true if the worker wasn't a member until now.
fn Coordinator.note_alive(edit self, now: Duration, worker: WorkerId) -> Bool {
  edit member = @roster[worker.machine]
  member.last_heard = now
  if member.worker != worker {
    member = Member { worker, last_heard: now }
  } else if member.is_written_off {
    // It was only slow. Waiting longer each time lets work finish on even a very bad network.
    member.is_written_off = false
    member.patience = member.patience * 2
  } else {
    return false
  }

  @outbox.events.push(:joined(worker))
  true
}

pub fn Coordinator.has_members(self) -> Bool {
  @roster.any((_, member) => not member.is_written_off)
}

fn Coordinator.members(self) -> List<WorkerId> {
  @roster.filter_map((_, member) => if member.is_written_off { none } else { member.worker })
}

// It gets no lease until it has heard of this round, so it can't follow orders from an earlier one.
fn Coordinator.admit(edit self, now: Duration, worker: WorkerId) {
  @roster[worker.machine].round = @round
  if @is_calling { @call(now, worker) }
  @ask_for_round(now)
}

// A roll call that's under way is never started again, since its census will cover the change.
fn Coordinator.ask_for_round(edit self, now: Duration) {
  @is_round_due = true
  if not @is_calling {
    if now < @pace.next_call_at { return }
    @round += 1
    @is_calling = true
    for _, edit member in @roster { member.is_awaited = not member.is_written_off }
  }

  @continue_roll_call(now)
}

// The members that have crashed least are called last, so they go on working while the roll call
// waits for a machine that's down again.
fn Coordinator.continue_roll_call(edit self, now: Duration) {
  if @roster.any((_, member) => member.is_awaited and member.round == @round) { return }
  members = @members()
  fewest_crashes = members.map(worker => worker.life).min() else return
  if members.all(worker => @roster[worker.machine].inventory is not none) {
    return @take_census(now)
  }

  awaits_others =
    @roster.any((_, member) => member.is_awaited and member.worker.life > fewest_crashes)
  for worker in members {
    is_its_turn = worker.life > fewest_crashes or not awaits_others
    if is_its_turn and @roster[worker.machine].round != @round { @call(now, worker) }
  }
}

fn Coordinator.call(edit self, now: Duration, worker: WorkerId) {
  @roster[worker.machine].round = @round
  @roster[worker.machine].called_at = now
  @send(worker, :roll_call)
}

fn Coordinator.has_enough_answers(self) -> Bool {
  @roster.all((_, member) => not member.is_awaited)
    and @roster.any((_, member) => member.inventory is not none)
}

fn Coordinator.answer_heartbeat(edit self, now: Duration, worker: WorkerId, heartbeat: Heartbeat) {
  // The lease counts from when the heartbeat was sent, so it ends before the patience does.
  until = heartbeat.sent_at + @roster[worker.machine].patience
  is_durable = @durable_flags()
  @send(worker, :lease(Lease { until, is_durable }))

  edit member = @roster[worker.machine]
  member.load = heartbeat.load
  inventory = heartbeat.inventory else return
  if @is_calling and member.round == @round {
    if member.is_awaited { @pace.note_answer(now - member.called_at) }
    member.is_awaited = false
    member.inventory = inventory.value
    @continue_roll_call(now)
  } else if member.is_counted and @census is some(census) {
    @send(worker, :census(census))
  }
}

fn Coordinator.take_census(edit self, now: Duration) {
  var members = List<Inventory>()
  for _, edit member in @roster {
    member.load = :busy
    member.is_counted = member.inventory is not none
    if member.inventory.take() is some(inventory) { members.push(inventory) }
  }

  progress = Progress { is_durable: @worst_case.is_durable, unfinished: @unfinished.keys() }
  census = Frozen.of(Census { taken_at: now, members, progress: Frozen.of(progress) })
  @census = census
  @is_calling = false
  @is_round_due = @roster.any((_, member) => not member.is_written_off and not member.is_counted)
  @pace.note_census(now)
  @outbox.events.push(:round_began(@round, census))
  for member in census.members { @send(member.worker, :census(census)) }
}

// Returns false if a copy has been evicted since the census. Then it's missing, unless it's
// outdated and the request is only a late repeat.
fn Coordinator.serve(edit self, worker: WorkerId, ids: [PieceId]) -> Bool {
  var has_all = true
  for id in ids {
    match @vault.get(id) {
      some(rows) => @send(worker, :piece(id, rows))
      none => if not @revisions.is_outdated(id) { has_all = false }
    }
  }

  has_all
}

fn Coordinator.accept_result(edit self, id: PieceId, rows: Frozen<Rows>) {
  if not @unfinished.swap_remove(id) { return }
  @results[id] = rows
  @set_durable(id, true)
  @outbox.events.push(:delivered(id))
  if @revisions.deliver(id) {
    for other in @vault.evict_outdated(@revisions) { @note_eviction(other) }
  }
}

fn Coordinator.consider_offer(edit self, id: PieceId, offered: SavedCopy) {
  proved require not @vault.copies.has(id)

  if @revisions.is_outdated(id) { return @outbox.events.push(:declined(id)) }
  evicted = copies.make_room(@vault, edit @worst_case, id, offered)
    else return @outbox.events.push(:declined(id))
  spec full = @vault
  for at, other in evicted {
    invariant every later in at..evicted.size {
      identical(@vault.copies.get(evicted[later]), full.copies.get(evicted[later]))
    }

    invariant every kept, _ in full.copies { @vault.copies.has(kept) or evicted[..at].has(kept) }
    invariant @vault.used_rows == full.used_rows - full.rows_of(evicted[..at])
    invariant @vault.budget_rows == full.budget_rows
    invariant not @vault.copies.has(id)

    @vault.evict(other)
    @note_eviction(other)
  }

  @vault.save(id, offered)
  @set_durable(id, true)
  @outbox.events.push(:saved(id, offered.size()))
}

fn Coordinator.note_eviction(edit self, id: PieceId) {
  @set_durable(id, false)
  @outbox.events.push(:evicted(id))
}

fn Coordinator.set_durable(edit self, id: PieceId, is_durable: Bool) {
  @worst_case.set_durable(id, is_durable)
  @shared_flags = none
}

// Leases share one list until something changes.
fn Coordinator.durable_flags(edit self) -> Frozen<List<Bool>> {
  flags = @shared_flags else Frozen.of(@worst_case.is_durable)
  @shared_flags = flags
  flags
}

fn Coordinator.send(edit self, worker: WorkerId, take message: Message) {
  @outbox.envelopes.push(Envelope {
    from: :coordinator,
    to: :worker(worker),
    round: @roster[worker.machine].round,
    message,
  })
}
