// A worker's share of one round, and how far it has got with it. A roll call pauses it, and the
// next census replaces all of it.
import ./backlog { Backlog, Next }
import ./lineage { Lineage, PieceId }
import ./orders { Orders, orders_for }
import ./protocol { Address, Census, Job, WorkerId }
import ./requests { Requests }
import ./tables { Rows }

pub type Share {
  pub readonly is_paused: Bool = false,
  pub readonly set_aside: Map<(PieceId, Address), Frozen<Rows>> = Map(),  // arrived while paused
  pub readonly backlog: Backlog,  // what's left of the orders' pieces to build
  orders: Orders,
  requests: Requests,  // what's left of their pieces to fetch
  early_jobs: List<Job> = [],  // those that it finishes ahead of schedule, as they were scheduled
  open_results: List<PieceId> = [],  // those that it holds and has to deliver
}

// A new worker has nothing to do, and waits for its first census.
pub fn Share.empty(lineage: Lineage) -> Share {
  Share {
    is_paused: true,
    backlog: Backlog.new(lineage, [], Map(), is_alone: true),
    orders: Orders {},
    requests: Requests.new(Orders {}),
  }
}

pub fn Share.new(
  worker: WorkerId,
  lineage: Lineage,
  census: Census,
  held: Map<PieceId, Frozen<Rows>>,
) -> Share {
  orders = orders_for(worker, lineage, census)
  backlog = Backlog.new(lineage, orders.jobs, held, is_alone: census.members.size == 1)
  requests = Requests.new(orders)
  open_results = census.progress.unfinished.filter(id => orders.to_send.has(id) and held.has(id))
  Share { backlog, orders, requests, open_results }
}

pub fn Share.pause(edit self) { @is_paused = true }

pub fn Share.put_aside(edit self, id: PieceId, rows: Frozen<Rows>, from: Address) {
  @set_aside[(id, from)] = rows
}

// Its first job has no parent that's yet to be built by another member.
pub fn Share.first_job_waits_only_for_transfers(self, lineage: Lineage) -> Bool {
  @orders.jobs.first() is some(job)
    and not lineage.pieces[job.piece].parents.any(id => @orders.due_at.has(id))
}

pub fn Share.take_next(edit self, now: Duration, lineage: Lineage) -> Next {
  next = @backlog.take_next(now)
  if next is :start(job) {
    is_early = now + lineage.time_to_compute(job.piece) < job.done_at
    if is_early and @orders.to_send.has(job.piece) { @early_jobs.push(job) }
  }

  next
}

// Notes that the worker now holds this piece.
pub fn Share.supply(edit self, id: PieceId) { @backlog.supply(id) }

// A transfer may outlast its round. It's refused only if this round may have counted the piece as
// missing, since someone would then build what's already here.
pub fn Share.may_keep(self, id: PieceId, from: Address, lineage: Lineage) -> Bool {
  source = @orders.to_fetch.get(id) else return lineage.is_original(id)
  from == source or not @orders.due_at.has(id)
}

// Returns the pieces to ask for now, by the node that has them.
pub fn Share.to_ask_for(
  edit self,
  now: Duration,
  held: Map<PieceId, Frozen<Rows>>,
) -> Map<Address, List<PieceId>> {
  @requests.update(now, held)
  var lacking = Map<Address, List<PieceId>>()
  for id, source in @requests.open {
    if not @set_aside.has((id, source)) { lacking.get_or_insert(source, []).push(id) }
  }

  lacking
}

// Returns each piece that it's asking for, with the pieces that wait for it.
pub fn Share.incoming(
  edit self,
  now: Duration,
  held: Map<PieceId, Frozen<Rows>>,
) -> Map<PieceId, List<PieceId>> {
  @requests.update(now, held)
  Map.of(@requests.open.keys(), id => (id, @backlog.waiting_for(id)))
}

// Opens a request ahead of schedule. Returns false if it was open already, or isn't for this node.
pub fn Share.open_request(edit self, id: PieceId, source: Address) -> Bool {
  @orders.to_fetch.get(id) == source and @requests.open_early(id, source)
}

pub fn Share.consumers(self, id: PieceId) -> List<Address> { @orders.to_send.get(id) else [] }

// Returns the pieces that have been built, though they aren't due yet.
pub fn Share.early_pieces(
  edit self,
  now: Duration,
  held: Map<PieceId, Frozen<Rows>>,
) -> List<PieceId> {
  @early_jobs.retain(job => now < job.done_at)
  @early_jobs.filter_map(job => if held.has(job.piece) { job.piece } else { none })
}

pub fn Share.add_result(edit self, id: PieceId) { @open_results.push(id) }

// Returns its results that the coordinator doesn't have yet.
pub fn Share.results_to_send(edit self, is_durable: [Bool]) -> List<PieceId> {
  @open_results.retain(id => not is_durable[id])
  @open_results
}
