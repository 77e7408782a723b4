// The record of how each piece is derived. It holds no figures.
import ./plan { Seconds, Table, TableId }
import ./tables { Key }

pub type PieceId = Size

// `label` has the piece's value for each column that its table is split by. The first `left_count`
// parents are from the step's left operand. A piece belongs to a run of revisions, which ends when
// something in its ancestry changes.
pub data Piece {
  table: TableId,
  label: Key,
  parents: List<PieceId> = [],
  left_count: Size = 0,
  seconds: Seconds = 0,
  first_revision: Size,
  last_revision: Size,
}

pub type Lineage { pub readonly tables: List<Table>, pub readonly pieces: List<Piece> = [] }
  // Parents come first, and belong to every revision that their child does.
  claim every id, piece in @pieces {
    every parent in piece.parents {
      parent < id
        and @pieces[parent].first_revision <= piece.first_revision
        and piece.last_revision <= @pieces[parent].last_revision
    }
  }

pub fn Lineage.new(take tables: List<Table>) -> Lineage { Lineage { tables } }

pub spec fn Piece.belongs_to(self, revision: Int) -> Bool {
  @first_revision <= revision <= @last_revision
}

pub spec fn Lineage.all_belong_to(self, ids: [PieceId], revision: Int) -> Bool {
  every id in ids { id < @pieces.size and @pieces[id].belongs_to(revision) }
}

pub fn Lineage.add(edit self, take piece: Piece) -> PieceId {
  proved require piece.first_revision == piece.last_revision
  proved require @all_belong_to(piece.parents, piece.first_revision)
  claim result == old @pieces.size and @pieces == old @pieces + [piece]

  @pieces.push(piece)
  @pieces.size - 1
}

// Records that a piece is still the same in this revision.
pub fn Lineage.carry_over(edit self, id: PieceId, revision: Size) {
  proved require id < @pieces.size and revision - 1 <= @pieces[id].last_revision <= revision
  proved require @all_belong_to(@pieces[id].parents, revision)

  @pieces[id].last_revision = revision
}

pub fn Lineage.is_original(self, id: PieceId) -> Bool { @tables[@pieces[id].table].step is none }

pub spec fn Lineage.is_derived(self, id: Int) -> Bool {
  @pieces.get(id) is some(piece)
    and @tables.get(piece.table) is some(table)
    and table.step is not none
}

pub fn Lineage.is_result(self, id: PieceId) -> Bool { @pieces[id].table == @tables.size - 1 }

pub fn Lineage.time_to_compute(self, id: PieceId) -> Duration {
  Duration.from_seconds(@pieces[id].seconds)
}

pub fn Lineage.is_pinned(self, id: PieceId) -> Bool {
  @tables[@pieces[id].table].step is some(step) and step.is_pinned
}

// Returns a name such as "regional[north] r2", with the revision in which the piece first appears.
pub fn Lineage.name(self, id: PieceId) -> Text {
  piece = @pieces[id]
  label = if piece.label.is_empty() { "" } else { "[{piece.label.join(",")}]" }
  "{@tables[piece.table].name}{label} r{piece.first_revision + 1}"
}
