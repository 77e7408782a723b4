// The pieces that a worker has yet to start, and whose turn it is. It counts what each is waiting
// for, so that finding the next job doesn't mean looking through them all.
import ./lineage { Lineage, PieceId }
import ./protocol { Job }
import ./tables { Rows }

// How long a worker waits for the parents of its next job, before it starts a later one. Other
// members count on its order, so two messages that swap places on the way shouldn't change that.
const turn_wait = 400ms

// A position in the order in which the jobs are scheduled.
type Turn = Size

pub type Backlog {
  jobs: List<Job?> = [],  // by turn, and none once taken
  next_turn: Turn = 0,    // the first that hasn't been taken
  ready: Heap<Turn> = Heap(),
  parents_lacking: List<Size> = [],  // by turn
  waiting: Map<PieceId, List<Turn>> = Map(),  // by the parent that they lack
  is_alone: Bool,  // no other member counts on its order, so it never waits
  waits_until: Duration? = none,  // when it may pass over the job whose turn it is
}

// What a worker that's free should do.
pub type Next = start(Job) | wake_at(Duration) | stay_idle

pub fn Backlog.new(
  lineage: Lineage,
  jobs: [Job],
  held: Map<PieceId, Frozen<Rows>>,
  is_alone: Bool,
) -> Backlog {
  var backlog = Backlog { is_alone }
  for turn, job in jobs {
    lacking = lineage.pieces[job.piece].parents.filter(parent => not held.has(parent))
    for parent in lacking { backlog.waiting.get_or_insert(parent, []).push(turn) }
    backlog.jobs.push(job)
    backlog.parents_lacking.push(lacking.size)
    if lacking.is_empty() { backlog.ready.push(turn, is_earlier) }
  }

  backlog
}

// Notes that the worker now holds this piece.
pub fn Backlog.supply(edit self, parent: PieceId) {
  for turn in @waiting.swap_remove(parent) else [] {
    @parents_lacking[turn] -= 1
    if @parents_lacking[turn] == 0 { @ready.push(turn, is_earlier) }
  }
}

// Returns the pieces that lack this parent.
pub fn Backlog.waiting_for(self, parent: PieceId) -> List<PieceId> {
  turns = @waiting.get(parent) else return []
  turns.filter_map(turn => @jobs[turn]?.piece)
}

pub fn Backlog.first_ready(self) -> Job? { @jobs[try @ready.peek()] }

// Takes the job whose turn it is, or a later one if it has waited long enough for that one's
// parents. It doesn't wait again until it has taken a job in turn.
pub fn Backlog.take_next(edit self, now: Duration) -> Next {
  is_in_turn = not @is_ready_out_of_turn()
  if not is_in_turn and not @is_alone {
    until = @waits_until else {
      @waits_until = now + turn_wait
      return :wake_at(now + turn_wait)
    }

    if now < until { return :stay_idle }
  }

  job = @take_ready() else return :stay_idle
  if is_in_turn { @waits_until = none }
  :start(job)
}

// A job has all of its parents, but one that's scheduled before it doesn't.
fn Backlog.is_ready_out_of_turn(self) -> Bool { @ready.peek() is some(turn) and turn != @next_turn }

// Removes and returns the first job that has all of its parents.
fn Backlog.take_ready(edit self) -> Job? {
  turn = try @ready.pop(is_earlier)
  job = @jobs[turn].take()
  while @next_turn < @jobs.size and @jobs[@next_turn] is none { @next_turn += 1 }
  job
}

fn is_earlier(a: Turn, b: Turn) -> Bool { a < b }
