import ./samples {
  chairs_project, inputs_and, north_parts, north_total, order, recipe, rows_of_size, south_total,
}

fn seconds_at_stake(id: PieceId, size: Size, already_saved: [PieceId]) -> Int? {
  lineage = chairs_project().lineage
  worth_saving(lineage, id, rows_of_size(size), inputs_and(already_saved), 1s)?.rebuild_seconds
}

test "a piece deserves a copy if it's slower to recreate than to write and read" {
  expect seconds_at_stake(north_total, 49, []) == 100
  expect seconds_at_stake(north_total, 50, []) is none
}

test "a cheap step is worth saving only while its costly ancestor has no copy" {
  expect seconds_at_stake(north_parts, 6, []) == 110
  expect seconds_at_stake(north_parts, 6, [north_total]) is none
}

fn wanting(ids: [PieceId]) -> WorstCase {
  var worst_case = WorstCase.new(Frozen.of(chairs_project().lineage))
  for id in ids { worst_case.want(id) }
  worst_case
}

// Offers a piece to a vault that has these copies, each given with its size. Any of them, or the
// piece, may be pinned.
fn evictions(
  budget_rows: Size,
  held: [(PieceId, Size)],
  id: PieceId,
  size: Size,
  pinned: [PieceId] = [],
) -> List<PieceId>? {
  var vault = Vault.new(budget_rows), worst_case = wanting([order])
  for original in 0..=recipe {
    vault.add_original(original, rows_of_size(1))
    worst_case.set_durable(original, true)
  }

  for (other, other_size) in held {
    is_pinned = pinned.has(other)
    vault.save(other, SavedCopy { rows: rows_of_size(other_size), rebuild_seconds: 100, is_pinned })
    worst_case.set_durable(other, true)
  }

  before = worst_case
  offered = SavedCopy { rows: rows_of_size(size), rebuild_seconds: 10, is_pinned: pinned.has(id) }
  evicted = make_room(vault, edit worst_case, id, offered)
  expect worst_case == before
  evicted
}

test "a copy that fits evicts nothing, and one above the budget is declined" {
  expect evictions(3, [(north_total, 1)], south_total, 2) == []
  expect evictions(3, [(north_total, 1)], north_parts, 4) is none
}

test "a copy takes the place of the ancestor that it makes redundant" {
  expect evictions(3, [(south_total, 2), (north_total, 1)], north_parts, 1) == [north_total]
}

test "a copy that needs the whole budget takes the place of several, even an empty one" {
  expect evictions(3, [(north_total, 2), (south_total, 0)], order, 3) == [north_total, south_total]
}

test "an exchange that wouldn't shorten recovery is declined" {
  expect evictions(1, [(north_total, 1)], south_total, 1) is none
  expect evictions(2, [(north_total, 1), (south_total, 1)], north_parts, 2) is none
  expect evictions(4, [(north_total, 1), (south_total, 3)], north_parts, 3) is none
}

test "an unpinned piece is weighed against unpinned copies only" {
  held: List<(PieceId, Size)> = [(north_total, 2), (south_total, 1)]
  expect evictions(3, held, order, 1, pinned: [north_total]) == [south_total]
  expect evictions(3, held, order, 2, pinned: [north_total]) is none
  expect evictions(4, held, order, 2, pinned: [north_total]) == [south_total]
  expect evictions(3, held, north_parts, 1, pinned: [north_total]) is none
}

test "a pinned piece takes the place of unpinned copies, but not of pinned ones" {
  held: List<(PieceId, Size)> = [(north_total, 1), (south_total, 2)]
  expect evictions(3, held, north_parts, 3, pinned: [north_parts]) == [north_total, south_total]
  expect evictions(3, held, north_parts, 2, pinned: [north_parts, north_total]) == [south_total]
  expect evictions(3, held, north_parts, 3, pinned: [north_parts, north_total]) is none
  expect evictions(3, held, north_parts, 4, pinned: [north_parts]) is none
}

test "no more is evicted than the copy needs" {
  var vault = Vault.new(4)
  vault.save(0, SavedCopy { rows: rows_of_size(1), rebuild_seconds: 1 })
  vault.save(1, SavedCopy { rows: rows_of_size(3), rebuild_seconds: 90 })
  expect least_valuable(vault, wanting([0, 1]), 1) == [0]
  expect least_valuable(vault, wanting([0, 1]), 3) == [1]
  expect least_valuable(vault, wanting([0, 1]), 4) == [0, 1]
}

test "the copy that stands for the least work per row goes first" {
  var vault = Vault.new(4)
  vault.save(0, SavedCopy { rows: rows_of_size(1), rebuild_seconds: 40 })
  vault.save(1, SavedCopy { rows: rows_of_size(3), rebuild_seconds: 90 })
  expect least_valuable(vault, wanting([0, 1]), 1) == [1]
}

test "of copies that are worth the same, the oldest goes first, unless only it is relied on" {
  var vault = Vault.new(3)
  for id in [2, 0, 1] {
    vault.save(id, SavedCopy { rows: rows_of_size(1), rebuild_seconds: 9 })
  }

  expect least_valuable(vault, wanting([0, 1, 2]), 2) == [2, 0]
  expect least_valuable(vault, wanting([2]), 3) == [0, 1, 2]
}
