// The pieces that a worker keeps asking for until they arrive. It leaves out those that aren't
// built yet, since a large plan has thousands of them at every heartbeat.
import ./lineage { PieceId }
import ./orders { Orders }
import ./protocol { Address }
import ./tables { Rows }

pub type Requests {
  pub readonly open: Map<PieceId, Address> = Map(),  // and whom to ask
  upcoming: List<Request> = [],                      // with the soonest last
}

data Request { piece: PieceId, source: Address, due_at: Duration }

pub fn Requests.new(orders: Orders) -> Requests {
  var requests = Requests {}
  for piece, source in orders.to_fetch {
    match orders.due_at.get(piece) {
      some(due_at) => requests.upcoming.push(Request { piece, source, due_at })
      none => requests.open[piece] = source
    }
  }

  requests.upcoming.sort_by_int(request => -request.due_at.ms())
  requests
}

// Opens a request ahead of schedule. Returns false if it was open already.
pub fn Requests.open_early(edit self, id: PieceId, source: Address) -> Bool {
  @open.put(id, source) is none
}

// Opens the requests that have come due, and closes those that have been met.
pub fn Requests.update(edit self, now: Duration, held: Map<PieceId, Frozen<Rows>>) {
  while @upcoming.last() is some(request) and request.due_at <= now {
    @open[request.piece] = request.source
    @upcoming.pop()
  }

  @open.retain((id, _) => not held.has(id))
}
