// The revisions that have arrived, and how much of each one's forecast is still due. From those, it
// tells which pieces are outdated.
import ./lineage { Lineage, PieceId }

pub type Revisions {
  lineage: Frozen<Lineage>,
  results_due: List<Size> = [],  // for each revision that has arrived
}

pub fn Revisions.new(lineage: Frozen<Lineage>) -> Revisions { Revisions { lineage } }

pub fn Revisions.arrived(self) -> Size { @results_due.size }

// Notes the next revision, and how many pieces of its forecast haven't been delivered already.
pub fn Revisions.add(edit self, results_due: Size) { @results_due.push(results_due) }

// Notes a piece that may be in several forecasts. Returns true if it finishes any of them.
pub fn Revisions.deliver(edit self, id: PieceId) -> Bool {
  claim result or every other: PieceId { @can_use(other) == (old self).can_use(other) }

  piece = @lineage.pieces[id]
  var finished_any = false
  for revision in piece.first_revision..min(piece.last_revision + 1, @arrived()) {
    @results_due[revision] -= 1
    if @results_due[revision] == 0 { finished_any = true }
  }

  finished_any
}

// The piece belongs to the latest revision, or to an earlier one whose forecast is unfinished.
pub spec fn Revisions.can_use(self, id: PieceId) -> Bool {
  @lineage.pieces.get(id) is some(piece) and any revision, due in @results_due {
    piece.belongs_to(revision) and (revision == @results_due.size - 1 or due > 0)
  }
}

pub fn Revisions.is_outdated(self, id: PieceId) -> Bool {
  claim result == not @can_use(id)

  piece = @lineage.pieces[id]
  latest = @arrived() - 1
  if piece.last_revision >= latest { return piece.first_revision > latest }
  @results_due[piece.first_revision..=piece.last_revision].find_last_where(due => due > 0) is none
}
