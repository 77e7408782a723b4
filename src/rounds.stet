// The coordinator's account of the workers: who's a member, and when a new round begins.
import ./journal { Outbox }
import ./pace { Pace }
import ./protocol { Census, Envelope, Heartbeat, Inventory, Load, Message, Progress, WorkerId }
import ./roll_call { Latecomers, RollCall }

const initial_patience = 30s

// A machine's latest worker, which is written off after `patience` of silence.
data Member {
  worker: WorkerId,
  last_heard: Duration,
  patience: Duration = initial_patience,
  is_written_off: Bool = false,
  round: Size = 0,           // the latest that it has been called to
  is_counted: Bool = false,  // in the latest census
  load: Load = :busy,
}

type Phase =
  | working
  | calling(RollCall)
  | answered(List<Inventory>)  // the roll call is over, and the census is to be taken at once

pub type Standing =
  | member
  | outsider      // it has restarted, or was written off
  | earlier_life  // its machine has restarted since

pub type Rounds {
  roster: List<Member>,  // in order of their machines
  round: Size = 0,
  phase: Phase = :working,
  is_round_due: Bool = false,      // something has changed since the census
  census: Frozen<Census>? = none,  // the latest
  pace: Pace = Pace.new(),
}

// `workers` has the first worker of every machine, in order.
pub fn Rounds.new(workers: [WorkerId]) -> Rounds {
  Rounds { roster: workers.map(worker => Member { worker, last_heard: 0s }) }
}

// Returns the entry for the worker's machine.
fn Rounds.member(self, worker: WorkerId) -> edit Member { @roster[worker.machine - 1] }

pub fn Rounds.standing(self, worker: WorkerId) -> Standing {
  latest = @member(worker)
  if worker.life < latest.worker.life { return :earlier_life }
  if latest.worker != worker or latest.is_written_off { :outsider } else { :member }
}

pub fn Rounds.has_members(self) -> Bool { @roster.any(member => not member.is_written_off) }

pub fn Rounds.round_of(self, worker: WorkerId) -> Size { @member(worker).round }

pub fn Rounds.is_counted(self, worker: WorkerId) -> Bool { @member(worker).is_counted }

// A lease counts from when the heartbeat was sent, so it has run out by the time that its member is
// written off.
pub fn Rounds.lease_end(self, worker: WorkerId, heartbeat: Heartbeat) -> Duration {
  heartbeat.sent_at + @member(worker).patience
}

pub fn Rounds.note_heard(edit self, now: Duration, worker: WorkerId) {
  @member(worker).last_heard = now
}

// Makes an outsider a member.
pub fn Rounds.admit(edit self, now: Duration, worker: WorkerId, edit outbox: Outbox) {
  edit member = @member(worker)
  if member.worker == worker {
    // It was only slow. Waiting longer each time lets work finish on even a very bad network.
    member.last_heard = now
    member.is_written_off = false
    member.patience = member.patience * 2
  } else {
    member = Member { worker, last_heard: now }
  }

  // It gets no lease until it has heard of this round, so it can't follow earlier orders.
  @member(worker).round = @round
  outbox.events.push(:joined(worker))
  if edit @phase is :calling(roll_call) {
    roll_call.add_latecomer(worker)
    @send(worker, :roll_call, edit outbox)
  }

  @ask_for_round(now, edit outbox)
}

// Runs at every heartbeat interval. Workers that joined during a roll call get until now to answer.
pub fn Rounds.tick(edit self, now: Duration, edit outbox: Outbox) {
  for edit member in @roster {
    if member.is_written_off or now < member.last_heard + member.patience { continue }
    member.is_written_off = true
    if edit @phase is :calling(roll_call) { roll_call.write_off(member.worker) }
    outbox.events.push(:written_off(member.worker))
    @is_round_due = true
  }

  if @phase is :calling(_) {
    @continue_roll_call(now, :leave_them_out, edit outbox)
  } else if @is_round_due or @is_unbalanced(now) {
    @ask_for_round(now, edit outbox)
  }
}

fn Rounds.is_unbalanced(self, now: Duration) -> Bool {
  @roster.any(member => member.load is :backed_up(until) and now + @pace.answer_time < until)
    and @roster.any(member => member.load is :idle)
}

// A roll call that's under way is never started again, since its census will cover the change.
pub fn Rounds.ask_for_round(edit self, now: Duration, edit outbox: Outbox) {
  @is_round_due = true
  if @phase is :working and now >= @pace.next_call_at {
    @round += 1
    workers = @roster.map(member => member.worker)
    @phase = :calling(RollCall.new(workers, worker => @standing(worker) is :member))
  }

  @continue_roll_call(now, :wait_for_them, edit outbox)
}

// An inventory either answers the roll call, or shows that its member has missed the census.
pub fn Rounds.note_heartbeat(
  edit self,
  now: Duration,
  worker: WorkerId,
  heartbeat: Heartbeat,
  edit outbox: Outbox,
) {
  @member(worker).load = heartbeat.load
  inventory = heartbeat.inventory else return
  if @round_of(worker) == @round and edit @phase is :calling(roll_call) {
    if roll_call.awaited_since(worker) is some(called_at) { @pace.note_answer(now - called_at) }
    roll_call.add_answer(worker, inventory)
    @continue_roll_call(now, :wait_for_them, edit outbox)
  } else if @is_counted(worker) and @census is some(census) {
    @send(worker, :census(census), edit outbox)
  }
}

fn Rounds.continue_roll_call(
  edit self,
  now: Duration,
  latecomers: Latecomers,
  edit outbox: Outbox,
) {
  :calling(roll_call) = edit @phase else return
  if roll_call.is_over(latecomers) {
    @phase = :answered(roll_call.answers())
    return
  }

  for worker in roll_call.call_next(now) {
    @member(worker).round = @round
    @send(worker, :roll_call, edit outbox)
  }
}

pub fn Rounds.is_census_due(self) -> Bool { @phase is :answered(_) }

// Begins the round's work. A member that was left out makes another round due.
pub fn Rounds.take_census(edit self, now: Duration, take progress: Progress, edit outbox: Outbox) {
  :answered(members) = replace(edit @phase, :working) else panic("the roll call is over")
  for edit member in @roster {
    member.load = :busy
    member.is_counted = false
  }

  for inventory in members { @member(inventory.worker).is_counted = true }
  census = Frozen.of(Census { taken_at: now, members, progress: Frozen.of(progress) })
  @census = census
  @is_round_due = @roster.any(member => not member.is_written_off and not member.is_counted)
  @pace.note_census(now)
  outbox.events.push(:round_began(@round, census))
  for member in census.members { @send(member.worker, :census(census), edit outbox) }
}

// A message carries the latest round that its worker has been called to.
pub fn Rounds.send(self, worker: WorkerId, take message: Message, edit outbox: Outbox) {
  round = @round_of(worker)
  outbox.envelopes.push(Envelope { from: :coordinator, to: :worker(worker), round, message })
}
