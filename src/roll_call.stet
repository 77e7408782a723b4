// One roll call: whom to call next, who has answered, and when it's over.
import ./protocol { Inventory, WorkerId }

// A machine's part in a roll call. A member goes from `due` to `called` to `answered`.
type Part =
  | absent  // it's written off
  | due     // it goes on working until it's called
  | called(at: Duration)
  | late  // it joined during the roll call, and was called at once
  | answered(Frozen<Inventory>)

data Attendee { life: Size, part: Part }

pub type RollCall { attendees: Map<Size, Attendee> }  // by machine

// There may always be more workers that join, so the late ones can't be waited for without end.
pub type Latecomers = wait_for_them | leave_them_out

// `workers` has the latest worker of every machine, in order.
pub fn RollCall.new(workers: [WorkerId], is_member: fn(WorkerId) -> Bool) -> RollCall {
  attendees = Map.of(workers, worker => {
    part: Part = if is_member(worker) { :due } else { :absent }
    (worker.machine, Attendee { life: worker.life, part })
  })

  RollCall { attendees }
}

pub fn RollCall.add_latecomer(edit self, worker: WorkerId) {
  @attendees[worker.machine] = Attendee { life: worker.life, part: :late }
}

pub fn RollCall.write_off(edit self, worker: WorkerId) { @attendees[worker.machine].part = :absent }

// Returns when the member was called, if the roll call is still waiting for it.
pub fn RollCall.awaited_since(self, worker: WorkerId) -> Duration? {
  if @attendees[worker.machine].part is :called(at) { at } else { none }
}

pub fn RollCall.add_answer(edit self, worker: WorkerId, inventory: Frozen<Inventory>) {
  @attendees[worker.machine].part = :answered(inventory)
}

// It's over when it has an answer, and nobody is left to wait for.
pub fn RollCall.is_over(self, latecomers: Latecomers) -> Bool {
  is_waiting = @attendees.any((_, attendee) => match attendee.part {
    :due | :called(_) => true
    :late => latecomers is :wait_for_them
    :absent | :answered(_) => false
  })

  not is_waiting and @attendees.any((_, attendee) => attendee.part is :answered(_))
}

pub fn RollCall.answers(self) -> List<Inventory> {
  @attendees.filter_map((_, attendee) => {
    if attendee.part is :answered(inventory) { inventory.value } else { none }
  })
}

// Returns the members to call now, and notes them as called. Those that have crashed least are
// called last, so they go on working while the roll call waits for a machine that's down again.
pub fn RollCall.call_next(edit self, now: Duration) -> List<WorkerId> {
  if @attendees.any((_, attendee) => attendee.part is :called(_)) { return [] }
  fewest_crashes = @attendees
      .filter_map((_, attendee) => if attendee.part is :absent { none } else { attendee.life })
      .min()
    else return []
  are_others_due =
    @attendees.any((_, attendee) => attendee.part is :due and attendee.life > fewest_crashes)

  var called = List<WorkerId>()
  for machine, edit attendee in @attendees {
    if attendee.part is :due and (attendee.life > fewest_crashes or not are_others_due) {
      attendee.part = :called(now)
      called.push(WorkerId { machine, life: attendee.life })
    }
  }

  called
}
