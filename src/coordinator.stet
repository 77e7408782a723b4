// The rules of the node that keeps the vault and the finished results, and calls the rounds. It
// never crashes, and it doesn't say who computes what.
import ./copies
import ./journal { Outbox }
import ./lineage { Lineage, PieceId }
import ./protocol { Envelope, Heartbeat, Lease, Message, Progress, WorkerId }
import ./revisions { Revisions }
import ./rounds { Rounds }
import ./splitting { Release }
import ./tables { Rows }
import ./vault { SavedCopy, Vault }
import ./worst_case { WorstCase }

pub type Coordinator {
  pub readonly vault: Vault,
  pub readonly results: Map<PieceId, Frozen<Rows>> = Map(),
  pub readonly unfinished: Set<PieceId> = Set(),
  pub readonly revisions: Revisions,
  pub readonly worst_case: WorstCase,
  pub readonly rounds: Rounds,
  shared_flags: Frozen<List<Bool>>? = none,  // which pieces are durable, or none after a change
  outbox: Outbox = Outbox {},
}
  // The vault never keeps an outdated copy.
  claim every id, _ in @vault.copies { @revisions.can_use(id) }

  // Any other copy is evicted only for a new one, and couldn't have stayed beside it.
  claim every method {
    every id, saved in old @vault.copies {
      @vault.copies.has(id)
        or not @revisions.can_use(id)
        or (saved.size() > @vault.free_rows()
          and any added, _ in @vault.copies { not (old @vault.copies).has(added) })
    }
  }

  // A pinned copy stays as it is until it's outdated.
  claim every method {
    every id, saved in old @vault.copies {
      if saved.is_pinned and @revisions.can_use(id) {
        identical(@vault.copies.get(id), some(saved))
      }
    }
  }

pub fn Coordinator.new(
  lineage: Frozen<Lineage>,
  budget_rows: Size,
  workers: [WorkerId],
) -> Coordinator {
  Coordinator {
    vault: Vault.new(budget_rows),
    revisions: Revisions.new(lineage),
    worst_case: WorstCase.new(lineage),
    rounds: Rounds.new(workers),
  }
}

pub fn Coordinator.take_outbox(edit self) -> Outbox { replace(edit @outbox, Outbox {}) }

pub fn Coordinator.publish(edit self, release: Release) {
  for id, rows in release.originals {
    @vault.add_original(id, rows)
    @set_durable(id, true)
  }

  for id in release.results {
    if not @results.has(id) and @unfinished.add(id) { @worst_case.want(id) }
  }

  @outbox.events.push(:published(@revisions.arrived()))
  @revisions.add(release.results.count(id => @unfinished.has(id)))
  for id in @vault.evict_outdated(@revisions) { @note_eviction(id) }
  @rounds.ask_for_round(release.at, edit @outbox)
  @take_census_if_due(release.at)
}

// Runs at every heartbeat interval.
pub fn Coordinator.tick(edit self, now: Duration) {
  @rounds.tick(now, edit @outbox)
  @take_census_if_due(now)
}

pub fn Coordinator.receive(edit self, now: Duration, envelope: Envelope) {
  :worker(worker) = envelope.from else panic("only workers write to the coordinator")
  match @rounds.standing(worker) {
    :member => @answer_member(now, worker, envelope)
    :outsider => @rounds.admit(now, worker, edit @outbox)
    :earlier_life => {}
  }

  @take_census_if_due(now)
}

fn Coordinator.take_census_if_due(edit self, now: Duration) {
  if not @rounds.is_census_due() { return }
  progress = Progress { is_durable: @worst_case.is_durable, unfinished: @unfinished.keys() }
  @rounds.take_census(now, progress, edit @outbox)
}

fn Coordinator.answer_member(edit self, now: Duration, worker: WorkerId, envelope: Envelope) {
  @rounds.note_heard(now, worker)
  is_current = envelope.round == @rounds.round_of(worker)
  match envelope.message {
    :heartbeat(heartbeat) if is_current => @answer_heartbeat(now, worker, heartbeat)
    :heartbeat(_) => @send(worker, :roll_call)
    :fetch(ids) => @answer_fetch(now, worker, ids, is_current)

    // Whichever round a piece was sent in, the latest census doesn't count it as missing if it
    // counts its sender. Any other worker has to send it again later.
    :piece(id, rows) => if @rounds.is_counted(worker) { @accept_result(id, rows) }
    :offer(id, offered) => if @rounds.is_counted(worker) {
      if not @vault.copies.has(id) { @consider_offer(id, offered) }
      @send(worker, :offer_settled(id))
    }
    :roll_call | :census(_) | :lease(_) | :ready(_) | :offer_settled(_) =>
      panic("only workers are sent these")
  }
}

fn Coordinator.answer_heartbeat(edit self, now: Duration, worker: WorkerId, heartbeat: Heartbeat) {
  is_durable = @durable_flags()
  @send(worker, :lease(Lease { until: @rounds.lease_end(worker, heartbeat), is_durable }))
  @rounds.note_heartbeat(now, worker, heartbeat, edit @outbox)
}

// A copy that has been evicted since the census is missing, and takes a new round to rebuild. But a
// request for an outdated one, or from an earlier round, is only a late repeat.
fn Coordinator.answer_fetch(
  edit self,
  now: Duration,
  worker: WorkerId,
  ids: [PieceId],
  is_current: Bool,
) {
  var is_any_missing = false
  for id in ids {
    match @vault.get(id) {
      some(rows) => @send(worker, :piece(id, rows))
      none => if not @revisions.is_outdated(id) { is_any_missing = true }
    }
  }

  if is_any_missing and is_current { @rounds.ask_for_round(now, edit @outbox) }
}

fn Coordinator.accept_result(edit self, id: PieceId, rows: Frozen<Rows>) {
  if not @unfinished.swap_remove(id) { return }
  @results[id] = rows
  @set_durable(id, true)
  @outbox.events.push(:delivered(id))
  if @revisions.deliver(id) {
    for other in @vault.evict_outdated(@revisions) { @note_eviction(other) }
  }
}

fn Coordinator.consider_offer(edit self, id: PieceId, offered: SavedCopy) {
  proved require not @vault.copies.has(id)

  if @revisions.is_outdated(id) { return @outbox.events.push(:declined(id)) }
  evicted = copies.make_room(@vault, edit @worst_case, id, offered)
    else return @outbox.events.push(:declined(id))
  spec full = @vault
  for at, other in evicted {
    invariant every later in at..evicted.size {
      identical(@vault.copies.get(evicted[later]), full.copies.get(evicted[later]))
    }

    invariant every kept, _ in full.copies { @vault.copies.has(kept) or evicted[..at].has(kept) }
    invariant @vault.used_rows == full.used_rows - full.rows_of(evicted[..at])
    invariant @vault.budget_rows == full.budget_rows
    invariant not @vault.copies.has(id)

    @vault.evict(other)
    @note_eviction(other)
  }

  @vault.save(id, offered)
  @set_durable(id, true)
  @outbox.events.push(:saved(id, offered.size()))
}

fn Coordinator.note_eviction(edit self, id: PieceId) {
  @set_durable(id, false)
  @outbox.events.push(:evicted(id))
}

fn Coordinator.set_durable(edit self, id: PieceId, is_durable: Bool) {
  @worst_case.set_durable(id, is_durable)
  @shared_flags = none
}

// Leases share one list until something changes.
fn Coordinator.durable_flags(edit self) -> Frozen<List<Bool>> {
  flags = @shared_flags else Frozen.of(@worst_case.is_durable)
  @shared_flags = flags
  flags
}

fn Coordinator.send(edit self, worker: WorkerId, take message: Message) {
  @rounds.send(worker, message, edit @outbox)
}
