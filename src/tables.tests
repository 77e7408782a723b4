// Keys are written with spaces between their columns.
fn rows(cells: [(Str, Quantity)]) -> Rows {
  Map.of(cells, ((key, count)) => (key.words().map(word => "{word}"), count))
}

fn piece(cells: [(Str, Quantity)]) -> Frozen<Rows> { Frozen.of(rows(cells)) }

test "total adds up the rows of every piece by the kept columns" {
  sales = [piece([("leeds chair", 3), ("leeds desk", 1)]), piece([("york chair", 4)])]
  expect total(sales, [1]) == rows([("chair", 7), ("desk", 1)])
  expect total(sales, []) == rows([("", 8)])
}

test "scale rounds up, since nobody can order part of a leg" {
  legs = [piece([("a", 10), ("b", 11), ("c", 0)])]
  expect scale(legs, 110, 100) == rows([("a", 11), ("b", 13), ("c", 0)])
}

test "add keeps the rows of both sides, and subtract stops at 0" {
  left = [piece([("a", 5), ("b", 2), ("c", 1)])]
  right = [piece([("a", 1), ("b", 9), ("d", 4)])]
  expect add(left, right) == rows([("a", 6), ("b", 11), ("c", 1), ("d", 4)])
  expect subtract(left, right) == rows([("a", 4), ("b", 0), ("c", 1)])
}

test "multiply pairs the rows that agree on the shared columns" {
  join = Join { left_shared: [1], right_shared: [0], right_extra: [1] }
  demand = [piece([("north chair", 3), ("north lamp", 9)])]
  parts = [piece([("chair leg", 4), ("chair seat", 1), ("desk top", 1)])]
  expect join.multiply(join.index(:right, parts), demand)
    == rows([("north chair leg", 12), ("north chair seat", 3)])
}

test "the figures don't depend on which operand is indexed, or is the smaller" {
  join = Join { left_shared: [1], right_shared: [0], right_extra: [1] }
  demand = [piece([("north chair", 3), ("south chair", 1), ("north lamp", 9)])]
  parts = [piece([("chair leg", 4), ("desk top", 1)])]
  products = rows([("north chair leg", 12), ("south chair leg", 4)])
  expect join.multiply(join.index(:left, demand), parts) == products
  expect join.multiply(join.index(:right, parts), demand) == products

  few = [piece([("south chair", 2), ("west desk", 1)])]
  expect subtract(few, demand) == rows([("south chair", 1), ("west desk", 1)])
  expect subtract(demand, few) == rows([("north chair", 3), ("south chair", 0), ("north lamp", 9)])
}

test "a figure that's too large is a failure" {
  huge = [piece([("a", Int.max_value()), ("b", 2)])]
  join = Join { left_shared: [0], right_shared: [0], right_extra: [] }
  expect total(huge, []) fails Overflow {}
  expect scale(huge, 2, 1) fails Overflow {}
  expect add(huge, huge) fails Overflow {}
  expect join.multiply(join.index(each(Side.all), huge), huge) fails Overflow {}
}
