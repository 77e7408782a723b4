// Computes the figures of a derived piece from those of its parents.
import ./lineage { Lineage, Piece, PieceId }
import ./plan { TableId }
import ./tables { Index, Join, Rows, Side }

// It keeps the index of each large piece that several small ones are multiplied by, for each step
// that does so. With that, a product takes time only for its own rows.
pub type Calculator { indexes: Map<(TableId, PieceId), Index> }

pub fn Calculator.new() -> Calculator { Calculator { indexes: Map() } }

// `held` has to have the piece's parents.
pub fn Calculator.compute(
  edit self,
  lineage: Lineage,
  id: PieceId,
  held: Map<PieceId, Frozen<Rows>>,
) -> Rows {
  piece = lineage.pieces[id]
  step = lineage.tables[piece.table].step else panic("an original input can't be computed")
  parents = piece.parents.map(parent => held[parent])
  left = parents[..piece.left_count]
  right = parents[piece.left_count..]
  match step.operation {
    :total(kept) => tables.total(left, kept)
    :scale(times, per) => tables.scale(left, times, per)
    :add => tables.add(left, right)
    :subtract => tables.subtract(left, right)
    :multiply(join) => @multiply(lineage, piece, join, left, right)
  }
}

// A product has one parent on each side, and looks up the rows of one in an index of the other.
// That's the larger parent if its index will be used again. Otherwise either would do.
fn Calculator.multiply(
  edit self,
  lineage: Lineage,
  piece: Piece,
  join: Join,
  left: [Frozen<Rows>],
  right: [Frozen<Rows>],
) -> Rows {
  (side, parent, larger, smaller) = if left[0].value.size > right[0].value.size {
    (Side.left, piece.parents[0], left, right)
  } else {
    (Side.right, piece.parents[1], right, left)
  }

  // A parent that's split as finely as its child has no other child in this step.
  is_shared = lineage.pieces[parent].label.size < piece.label.size
  if not is_shared { return join.multiply(join.index(:right, right), left) }
  index = @indexes.get_or_insert_by((piece.table, parent), () => join.index(side, larger))
  join.multiply(index, smaller)
}
