// The arithmetic of a forecast. A table maps keys, such as ["North", "chair"], to quantities.

pub type Quantity = Int where it >= 0
pub type Divisor = Int where it >= 1
pub type Key = List<Text>
pub type Rows = Map<Key, Quantity>

// Columns are given by their positions in a key.
pub type Operation =
  | total(kept: List<Size>)
  | scale(times: Quantity, per: Divisor)
  | add
  | subtract
  | multiply(Join)

// Two rows match if they agree on the shared columns. Their key is the left one's, followed by the
// right one's extra columns.
pub data Join { left_shared: List<Size>, right_shared: List<Size>, right_extra: List<Size> }

pub type Side = left | right

// One operand of a join, by its shared columns. Each row has just its part of a product's key.
pub type Index { side: Side, rows: Map<Key, List<(Key, Quantity)>> }

pub data Overflow {}

pub fn select(key: [Text], columns: [Size]) -> Key { columns.map(column => key[column]) }

// Each operand comes as pieces that have no key in common.
pub fn total(pieces: [Frozen<Rows>], kept: [Size]) -> Rows {
  var rows = Rows()
  each_row(pieces, (key, count) => add_to(edit rows, select(key, kept), count))
  rows
}

pub fn scale(pieces: [Frozen<Rows>], times: Quantity, per: Divisor) -> Rows {
  var rows = Rows()
  each_row(pieces, (key, count) => rows[key] = count.mul_div(times, per, :up) else fail Overflow {})
  rows
}

pub fn add(left: [Frozen<Rows>], right: [Frozen<Rows>]) -> Rows {
  var rows = Rows()
  for pieces in [left, right] {
    each_row(pieces, (key, count) => add_to(edit rows, key, count))
  }

  rows
}

pub fn subtract(left: [Frozen<Rows>], right: [Frozen<Rows>]) -> Rows {
  var rows = Rows()
  each_row(left, (key, count) => rows[key] = count)
  for piece in right { subtract_from(edit rows, piece.value) }
  rows
}

// What's left is a shortfall, so a surplus leaves 0. It goes through whichever has fewer rows.
fn subtract_from(edit rows: Rows, stock: Rows) {
  if rows.size < stock.size {
    for key, edit needed in rows {
      if stock.get(key) is some(count) { needed = max(needed - count, 0) }
    }
  } else {
    for key, count in stock {
      if edit rows.get(key) is some(needed) { needed = max(needed - count, 0) }
    }
  }
}

pub fn Join.index(self, side: Side, pieces: [Frozen<Rows>]) -> Index {
  var index = Index { side, rows: Map() }
  each_row(pieces, (key, count) => {
    index.rows.get_or_insert(@shared_part(side, key), []).push((@product_part(side, key), count))
  })

  index
}

// Multiplies the indexed operand by the other one.
pub fn Join.multiply(self, index: Index, other: [Frozen<Rows>]) -> Rows {
  side: Side = if index.side is :right { :left } else { :right }
  var rows = Rows()
  each_row(other, (key, count) => {
    matches = index.rows.get(@shared_part(side, key)) else return
    own = @product_part(side, key)
    for (indexed, factor) in matches {
      joined = if side is :left { (copy own) + indexed } else { (copy indexed) + (copy own) }
      rows[joined] = count.checked_mul(factor) else fail Overflow {}
    }
  })

  rows
}

fn Join.shared_part(self, side: Side, key: Key) -> Key {
  select(key, if side is :left { @left_shared } else { @right_shared })
}

fn Join.product_part(self, side: Side, key: Key) -> Key {
  if side is :left { key } else { select(key, @right_extra) }
}

fn each_row<E>(pieces: [Frozen<Rows>], visit: fn(Key, Quantity) fails E) {
  for piece in pieces {
    for key, count in piece.value { visit(key, count) }
  }
}

fn add_to(edit rows: Rows, key: Key, count: Quantity) {
  edit sum = rows.get_or_insert(key, 0)
  sum = sum.checked_add(count) else fail Overflow {}
}
