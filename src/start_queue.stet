// The pieces that a planner may place next, and its clock. A piece is held back until the clock
// reaches the time at which it can start.
import ./lineage { PieceId }

data Candidate { startable_at: Duration, piece: PieceId }

pub type StartQueue {
  pub readonly now: Duration,
  startable: Heap<PieceId> = Heap(),
  upcoming: Heap<Candidate> = Heap(),
}

pub spec fn StartQueue.count_of(self, id: Int) -> Int {
  @startable.items().count(other => other == id)
    + @upcoming.items().count(candidate => candidate.piece == id)
}

// The piece won't come first until the clock has reached this time.
pub spec fn StartQueue.holds_back(self, id: Int, time: Duration) -> Bool {
  time <= @now
    or ((every other in @startable.items() { other != id })
      and every candidate in @upcoming.items() {
        candidate.piece != id or time <= candidate.startable_at
      })
}

pub fn StartQueue.new(now: Duration) -> StartQueue {
  claim every id: PieceId { result.count_of(id) == 0 }

  StartQueue { now }
}

pub fn StartQueue.add(edit self, id: PieceId, startable_at: Duration) {
  claim every other: PieceId {
    @count_of(other) == (old self).count_of(other) + if other == id { 1 } else { 0 }
  }

  claim every other: PieceId {
    every time: Duration {
      if (old self).holds_back(other, time) and (other != id or time <= startable_at) {
        @holds_back(other, time)
      }
    }
  }

  if startable_at <= @now {
    @startable.push(id, is_earlier)
  } else {
    @upcoming.push(Candidate { startable_at, piece: id }, is_sooner)
  }
}

// Returns the earliest of the pieces that can start now. So an earlier revision goes before a later
// one.
pub fn StartQueue.first(self) -> PieceId? {
  claim if result is some(id) {
    @count_of(id) > 0 and every time: Duration { time <= @now or not @holds_back(id, time) }
  }

  copy @startable.peek()
}

pub fn StartQueue.remove_first(edit self) {
  claim @now == old @now
  claim every id: PieceId {
    @count_of(id) == (old self).count_of(id) - if (old self).first() == id { 1 } else { 0 }
  }

  claim @holds_back_all_of(old self)

  @startable.pop(is_earlier)
}

pub spec fn StartQueue.holds_back_all_of(self, before: StartQueue) -> Bool {
  every id: PieceId {
    every time: Duration {
      if before.holds_back(id, time) { @holds_back(id, time) }
    }
  }
}

// The clock never goes back.
pub fn StartQueue.advance_to(edit self, time: Duration) {
  claim every id: PieceId { @count_of(id) == (old self).count_of(id) }
  claim @holds_back_all_of(old self)
  claim if old @upcoming.peek() is some(soonest) and soonest.startable_at <= time {
    not @startable.is_empty()
  }

  @now = max(@now, time)
  while @upcoming.peek() is some(candidate) and candidate.startable_at <= @now {
    invariant every id: PieceId { @count_of(id) == (old self).count_of(id) }

    @startable.push(candidate.piece, is_earlier)
    @upcoming.pop(is_sooner)
  }
}

// If no piece can start now, this moves on to when one can.
pub fn StartQueue.skip_wait(edit self) {
  claim every id: PieceId { @count_of(id) == (old self).count_of(id) }
  claim @holds_back_all_of(old self)
  claim @first() is not none
    or ((old self).first() is none and every id: PieceId { @count_of(id) == 0 })

  if @startable.is_empty() and @upcoming.peek() is some(soonest) {
    @advance_to(soonest.startable_at)
  }
}

fn is_earlier(a: PieceId, b: PieceId) -> Bool { a < b }

fn is_sooner(a: Candidate, b: Candidate) -> Bool { a.startable_at < b.startable_at }
