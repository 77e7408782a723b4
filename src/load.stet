// Works out the load that a worker reports in its heartbeats. If one member is idle while another
// is backed up, the coordinator calls a new round. That pauses everyone, so a worker says that it's
// idle or backed up only if a new round could change that.
import ./lineage { PieceId }
import ./protocol { Job, Load }

// The time that's allowed for handing a piece over from one worker to another. Until it has passed
// since a job started or finished, neither the sender nor the receiver should look out of place.
const settling_time = 1s

pub type LoadGauge {
  changed_at: Duration = 0s,  // when the worker last started or finished a job
  is_starting: Bool = false,  // its first job of the round waits only for transfers
  has_news: Bool = false,     // it has started a job or gained a piece since the census
}

pub fn LoadGauge.new() -> LoadGauge { LoadGauge {} }

pub fn LoadGauge.note_round(edit self, is_starting: Bool) {
  self = LoadGauge { changed_at: @changed_at, is_starting }
}

pub fn LoadGauge.note_start(edit self, now: Duration) {
  self = LoadGauge { changed_at: now, has_news: true }
}

pub fn LoadGauge.note_finish(edit self, now: Duration) { @changed_at = now }

pub fn LoadGauge.note_piece(edit self) { @has_news = true }

// `waiting` is the worker's first piece that has all of its parents, and `time_to_move` gives how
// long a piece's parents would take to reach another member.
pub fn LoadGauge.load(
  self,
  now: Duration,
  job: Job?,
  waiting: PieceId?,
  time_to_move: fn(PieceId) -> Duration,
) -> Load {
  if now < @changed_at + settling_time { return :busy }
  piece = waiting else return if job is none and not @is_starting { :idle } else { :busy }

  // With a piece ready and no job, it only lacks a lease.
  current = job else return :busy

  // With no news, the schedule has already weighed this wait, and a new one would only repeat it.
  if not @has_news { return :busy }

  // Here, the piece starts when the current job is done. Another member could start it sooner only
  // if it's handed over early enough for its parents to get there first.
  :backed_up(current.done_at - time_to_move(piece) - settling_time)
}
