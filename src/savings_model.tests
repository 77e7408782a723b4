// Works out what the copies spared in a slow and obvious way, by following each piece's children.
// It calls none of the code that it checks.
import ./journal { Entry }
import ./lineage { Lineage, PieceId }
import ./protocol { Census, WorkerId }

// Without the copy `saved`, the reader would have built this piece and kept it in memory.
pub data SparedWork { piece: PieceId, saved: PieceId, reader: WorkerId }

// What a round builds, and what it would have had to build if there were no copies.
data Round {
  number: Size = 0,
  members: List<WorkerId> = [],
  built: Set<PieceId> = Set(),
  built_without_copies: Set<PieceId> = Set(),
}

pub fn spared_work(lineage: Lineage, journal: [Entry]) -> List<SparedWork> {
  var spared = List<SparedWork>(), round = Round {}
  for entry in journal {
    match entry.event {
      :round_began(number, census) => round = round_of(lineage, number, census.value, spared)
      :read_back(reader, saved, number) => if number == round.number {
        for piece in claim_work(lineage, edit round, saved) {
          spared.push(SparedWork { piece, saved, reader })
        }
      }
      :built(_, id) => for member in round.members {
        at = spared.find_where(work => work.piece == id and work.reader == member) else continue
        _ = spared.remove(at)
        break
      }
      else => {}
    }
  }

  spared
}

fn round_of(lineage: Lineage, number: Size, census: Census, spared: [SparedWork]) -> Round {
  members = census.members.map(member => member.worker)
  var present = Set<PieceId>()
  for id, piece in lineage.pieces {
    if piece.parents.is_empty()
        or census.members.any(member => member.held.has(id) or member.job?.piece == id) {
      present.add(id)
    }
  }

  var with_copies = copy present, without_copies = copy present
  for id, is_durable in census.progress.is_durable {
    if is_durable { with_copies.add(id) }
  }

  for work in spared {
    if members.has(work.reader) { without_copies.add(work.piece) }
  }

  var round = Round { number, members }
  for id in census.progress.unfinished {
    build(lineage, id, with_copies, edit round.built)
    build(lineage, id, without_copies, edit round.built_without_copies)
  }

  round
}

fn build(lineage: Lineage, id: PieceId, present: Set<PieceId>, edit built: Set<PieceId>) {
  if present.has(id) or not built.add(id) { return }
  for parent in lineage.pieces[id].parents { build(lineage, parent, present, edit built) }
}

// Takes the piece and its ancestors, up to the other copies that the round reads.
fn claim_work(lineage: Lineage, edit round: Round, id: PieceId) -> List<PieceId> {
  if not round.built_without_copies.swap_remove(id) { return [] }

  var work: List<PieceId> = [id]
  for parent in lineage.pieces[id].parents {
    if not round.built.any(child => lineage.pieces[child].parents.has(parent)) {
      work += claim_work(lineage, edit round, parent)
    }
  }

  work
}
