// The arithmetic of a forecast. A table maps keys, such as ["North", "chair"], to quantities.

pub type Quantity = Int where it >= 0
pub type Divisor = Int where it >= 1
pub type Key = List<Text>
pub type Rows = Map<Key, Quantity>

// Columns are given by their positions in a key.
pub type Operation =
  | total(kept: List<Size>)
  | scale(times: Quantity, per: Divisor)
  | add
  | subtract
  | multiply(Join)

// Two rows match if they agree on the shared columns. Their key is the left one's, followed by the
// right one's extra columns.
pub data Join { left_shared: List<Size>, right_shared: List<Size>, right_extra: List<Size> }

pub data Overflow {}

pub fn select(key: [Text], columns: [Size]) -> Key { columns.map(column => key[column]) }

// Each operand comes as pieces that have no key in common. `total` and `scale` have no right one.
pub fn Operation.apply(self, left: [Frozen<Rows>], right: [Frozen<Rows>]) -> Rows {
  var rows = Rows()
  match self {
    :total(kept) => each_row(left, (key, count) => add_to(edit rows, select(key, kept), count))
    :scale(times, per) => each_row(left, (key, count) => {
      rows[key] = count.mul_div(times, per, :up) else fail Overflow {}
    })
    :add => for pieces in [left, right] {
      each_row(pieces, (key, count) => add_to(edit rows, key, count))
    }
    :subtract => {
      each_row(left, (key, count) => rows[key] = count)

      // What's left is a shortfall, so a surplus leaves 0.
      each_row(right, (key, count) => {
        if edit rows.get(key) is some(needed) { needed = max(needed - count, 0) }
      })
    }
    :multiply(join) => rows = join.multiply(left, right)
  }

  rows
}

fn Join.multiply(self, left: [Frozen<Rows>], right: [Frozen<Rows>]) -> Rows {
  var factors = Map<Key, List<(Key, Quantity)>>()
  each_row(right, (key, factor) => {
    factors.get_or_insert(select(key, @right_shared), []).push((select(key, @right_extra), factor))
  })

  var rows = Rows()
  each_row(left, (key, count) => {
    matches = factors.get(select(key, @left_shared)) else return
    for (extra, factor) in matches {
      rows[(copy key) + extra] = count.checked_mul(factor) else fail Overflow {}
    }
  })

  rows
}

fn each_row<E>(pieces: [Frozen<Rows>], visit: fn(Key, Quantity) fails E) {
  for piece in pieces {
    for key, count in piece.value { visit(key, count) }
  }
}

fn add_to(edit rows: Rows, key: Key, count: Quantity) {
  edit sum = rows.get_or_insert(key, 0)
  sum = sum.checked_add(count) else fail Overflow {}
}
