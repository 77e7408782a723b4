// The pieces that a worker has yet to start. It counts what each is waiting for, so that finding
// the next job doesn't mean looking through them all.
import ./lineage { Lineage, PieceId }
import ./tables { Rows }

pub type Backlog {
  ready: Heap<PieceId> = Heap(),
  parents_lacking: Map<PieceId, Int> = Map(),
  waiting: Map<PieceId, List<PieceId>> = Map(),  // by the parent that they lack
}

pub fn Backlog.new(
  lineage: Lineage,
  to_build: [PieceId],
  held: Map<PieceId, Frozen<Rows>>,
) -> Backlog {
  var backlog = Backlog {}
  for id in to_build {
    lacking = lineage.pieces[id].parents.filter(parent => not held.has(parent))
    for parent in lacking { backlog.waiting.get_or_insert(parent, []).push(id) }
    backlog.parents_lacking[id] = lacking.size
    if lacking.is_empty() { backlog.ready.push(id, is_earlier) }
  }

  backlog
}

// Notes that the worker now holds this piece.
pub fn Backlog.supply(edit self, parent: PieceId) {
  for id in @waiting.swap_remove(parent) else [] {
    @parents_lacking[id] -= 1
    if @parents_lacking[id] == 0 { @ready.push(id, is_earlier) }
  }
}

// Removes and returns the earliest piece that has all of its parents.
pub fn Backlog.take_ready(edit self) -> PieceId? { @ready.pop(is_earlier) }

fn is_earlier(a: PieceId, b: PieceId) -> Bool { a < b }
