// Traces backward through the ancestry to find what has to be computed. A set of pieces is a list
// with a flag for each piece.
import ./lineage { Lineage, PieceId }

// A piece has to be built if it's missing, and is either wanted or a parent of one that has to be.
pub spec fn must_build(lineage: Lineage, wanted: [PieceId], is_available: [Bool], id: Int) -> Bool {
  decreases lineage.pieces.size - id

  if not 0 <= id < min(lineage.pieces.size, is_available.size) or is_available[id] { return false }
  wanted.has(id) or any child in id + 1..lineage.pieces.size {
    lineage.pieces[child].parents.has(id) and must_build(lineage, wanted, is_available, child)
  }
}

// Whatever has to be built still has to be if fewer pieces are available.
pub proof fn losses_only_add_work(
  lineage: Lineage,
  wanted: [PieceId],
  fewer: [Bool],
  more: [Bool],
  from: Size,
) {
  require fewer.size == more.size, every id in 0..fewer.size { more[id] or not fewer[id] }
  claim every id in from..lineage.pieces.size {
    if must_build(lineage, wanted, more, id) { must_build(lineage, wanted, fewer, id) }
  }

  decreases lineage.pieces.size - from

  if from < lineage.pieces.size { losses_only_add_work(lineage, wanted, fewer, more, from + 1) }
}

// Returns the pieces that have to be computed to have all the wanted ones.
pub fn trace_back(lineage: Lineage, wanted: [PieceId], is_available: [Bool]) -> List<Bool> {
  require is_available.size == lineage.pieces.size
  claim result.size == lineage.pieces.size

  // Only missing pieces are computed.
  claim every id in 0..result.size { not (result[id] and is_available[id]) }

  // Each one is wanted, or is a parent of a later one. So following children always ends at a
  // wanted piece, and passes only missing ones.
  claim every id in 0..result.size {
    if result[id] { wanted.has(id) or is_parent_of_any(lineage, id, result) }
  }

  // Nothing is left out.
  claim every id in wanted { is_available[id] or result[id] }
  claim every id in 0..result.size {
    if result[id] {
      every parent in lineage.pieces[id].parents { is_available[parent] or result[parent] }
    }
  }

  // Those leave just one answer.
  claim every id in 0..result.size { result[id] == must_build(lineage, wanted, is_available, id) }

  var is_needed = List.filled(lineage.pieces.size, false)
  for at, id in wanted {
    invariant is_supplied(wanted[..at], is_available, is_needed)

    if not is_available[id] { is_needed[id] = true }
  }

  // Parents come before their children, so one pass from the end finds every ancestor.
  for id in reverse 0..is_needed.size {
    invariant is_supplied(wanted, is_available, is_needed)
    invariant every done in id..is_needed.size {
      if is_needed[done] {
        is_supplied(lineage.pieces[done].parents, is_available, is_needed)
      }
    }

    invariant every other in 0..is_needed.size {
      if is_needed[other] {
        not is_available[other]
          and (wanted.has(other) or is_parent_of_any(lineage, other, is_needed))
      }
    }

    if not is_needed[id] { continue }
    spec before = is_needed
    for at, parent in lineage.pieces[id].parents {
      invariant every other in 0..is_needed.size {
        is_needed[other]
          == (before[other]
            or (not is_available[other] and lineage.pieces[id].parents[..at].has(other)))
      }

      if not is_available[parent] { is_needed[parent] = true }
    }
  }

  proof trace_is_unique(lineage, wanted, is_available, is_needed, 0)
  is_needed
}

proof fn trace_is_unique(
  lineage: Lineage,
  wanted: [PieceId],
  is_available: [Bool],
  trace: [Bool],
  from: Size,
) {
  require trace.size == lineage.pieces.size, is_available.size == trace.size
  require every id in 0..trace.size {
    trace[id] == (not is_available[id] and (wanted.has(id) or is_parent_of_any(lineage, id, trace)))
  }

  claim every id in from..trace.size { trace[id] == must_build(lineage, wanted, is_available, id) }
  decreases trace.size - from

  if from < trace.size {
    trace_is_unique(lineage, wanted, is_available, trace, from + 1)
  }
}

spec fn is_supplied(ids: [PieceId], is_available: [Bool], is_needed: [Bool]) -> Bool {
  every id in ids {
    id < min(is_available.size, is_needed.size) and (is_available[id] or is_needed[id])
  }
}

spec fn is_parent_of_any(lineage: Lineage, id: Int, children: [Bool]) -> Bool {
  any child in 0..min(children.size, lineage.pieces.size) {
    id < child and children[child] and lineage.pieces[child].parents.has(id)
  }
}

// Returns the seconds of work that it takes to have the piece. It visits only what has to be built.
pub fn seconds_to_build(lineage: Lineage, wanted: PieceId, is_available: [Bool]) -> Int {
  var seconds = 0, to_visit: List<PieceId> = [wanted], is_counted = copy is_available
  while to_visit.pop() is some(id) {
    if is_counted[id] { continue }
    is_counted[id] = true
    seconds += lineage.pieces[id].seconds
    to_visit.extend(lineage.pieces[id].parents)
  }

  seconds
}

pub fn parents_of(lineage: Lineage, children: [Bool]) -> List<Bool> {
  var is_parent = List.filled(lineage.pieces.size, false)
  for id, is_child in children {
    if not is_child { continue }
    for parent in lineage.pieces[id].parents { is_parent[parent] = true }
  }

  is_parent
}
