// The pieces that a worker keeps asking for until they arrive. It leaves out those that aren't
// built yet, since a large plan has thousands of them at every heartbeat.
import ./lineage { PieceId }
import ./orders { Orders }
import ./protocol { Job }
import ./tables { Rows }

pub type Requests {
  pub readonly open: Set<PieceId> = Set(),
  upcoming: List<Job> = [],  // of other workers, with the soonest last
}

pub fn Requests.new(orders: Orders) -> Requests {
  var requests = Requests {}
  for id, _ in orders.to_fetch {
    match orders.due_at.get(id) {
      some(done_at) => requests.upcoming.push(Job { piece: id, done_at })
      none => requests.open.add(id)
    }
  }

  requests.upcoming.sort_by_int(job => -job.done_at.ms())
  requests
}

// Opens a request ahead of schedule. Returns false if it was open already.
pub fn Requests.open_early(edit self, id: PieceId) -> Bool { @open.add(id) }

// Opens the requests that have come due, and closes those that have been met.
pub fn Requests.update(edit self, now: Duration, held: Map<PieceId, Frozen<Rows>>) {
  while @upcoming.last() is some(job) and job.done_at <= now {
    @open.add(job.piece)
    @upcoming.pop()
  }

  if not @open.is_empty() { @open = Set.of(@open.keys().filter(id => not held.has(id))) }
}
