// Save it or recompute it. A worker decides whether a piece deserves a copy, and the vault's keeper
// decides what gives way when the budget is full. The vault itself enforces the budget.
import ./lineage { Lineage, PieceId }
import ./recovery { seconds_to_build }
import ./tables { Rows }
import ./vault { SavedCopy, Vault, all_but_pinned_rows_are_ranked }
import ./worst_case { WorstCase }

// Returns the copy to offer, if the piece is pinned, or if recreating it from what's already
// durable would take longer than writing it out and reading it back.
pub fn worth_saving(
  lineage: Lineage,
  id: PieceId,
  rows: Frozen<Rows>,
  is_durable: [Bool],
  time_per_row: Duration,
) -> SavedCopy? {
  // A copy is marked as pinned just if its step is, and then there's always one to offer.
  claim (result is some(saved) and saved.is_pinned)
    == (lineage.tables[lineage.pieces[id].table].step is some(step) and step.is_pinned)

  rebuild_seconds = seconds_to_build(lineage, id, is_durable)
  saved = SavedCopy { rows, rebuild_seconds, is_pinned: lineage.is_pinned(id) }
  round_trip = time_per_row * saved.size() * 2
  if saved.is_pinned or Duration.from_seconds(rebuild_seconds) > round_trip { saved } else { none }
}

// Returns the unpinned copies to evict so that the offered one fits, or none to decline it. Unless
// that one is pinned, an exchange is made only if it shortens the worst recovery, in which every
// worker is lost at once. It's tried out on `worst_case`, which is then put back as it was.
pub fn make_room(
  vault: Vault,
  edit worst_case: WorstCase,
  id: PieceId,
  offered: SavedCopy,
) -> List<PieceId>? {
  // It names only unpinned copies that are kept, and none twice.
  claim if result is some(ids) {
    ids.all_distinct(other => other) and every other in ids { vault.has_unpinned(other) }
  }

  // They free enough rows, and wouldn't if any one of them stayed.
  claim if result is some(ids) { offered.size() <= vault.free_rows() + vault.rows_of(ids) }
  claim if result is some(ids) {
    every other in ids {
      offered.size() > vault.free_rows() + vault.rows_of(ids) - vault.rows_of([other])
    }
  }

  // A copy that fits already is never declined.
  claim if offered.size() <= vault.free_rows() { result is some(ids) and ids.is_empty() }

  // Nor is a pinned one, unless the other pinned copies leave no room for it.
  claim if offered.is_pinned {
    (result is none) == (offered.size() + vault.pinned_rows() > vault.budget_rows)
  }

  shortfall = offered.size() - vault.free_rows()
  if shortfall <= 0 { return [] }

  // Each copy takes a row or more, so there's no need to count past the shortfall.
  unpinned_rows = vault.by_value.first_items(shortfall).sum(other => vault.copies[other].size())
  proof all_but_pinned_rows_are_ranked(vault)
  if unpinned_rows < shortfall { return none }

  seconds_before = worst_case.seconds
  worst_case.set_durable(id, true)
  evicted = least_valuable(vault, worst_case, shortfall)
  for other in evicted { worst_case.set_durable(other, false) }
  is_better = worst_case.seconds < seconds_before

  for other in evicted { worst_case.set_durable(other, true) }
  worst_case.set_durable(id, false)
  if offered.is_pinned or is_better { evicted } else { none }
}

// Picks unpinned copies that free enough rows: first those that nothing relies on, and then those
// that stand for the least work per row.
fn least_valuable(vault: Vault, worst_case: WorstCase, shortfall: Int) -> List<PieceId> {
  proved require shortfall <= vault.rows_of(vault.by_value)
  claim result.all_distinct(id => id) and every id in result { vault.has_unpinned(id) }
  claim vault.rows_of(result) >= shortfall
  claim every id in result { vault.rows_of(result) - vault.rows_of([id]) < shortfall }

  proof rows_add_up(vault, vault.by_value, worst_case)
  (spare, spare_rows) = first_to_go(vault, worst_case, is_relied_on: false, wanted_rows: shortfall)
  (others, other_rows) =
    first_to_go(vault, worst_case, is_relied_on: true, wanted_rows: shortfall - spare_rows)
  var evicted = spare + others, surplus = spare_rows + other_rows - shortfall

  // The last pick may be large enough to reprieve an earlier one.
  for at in reverse 0..evicted.size {
    invariant evicted.all_distinct(id => id) and every id in evicted { vault.has_unpinned(id) }
    invariant surplus >= 0 and surplus == vault.rows_of(evicted) - shortfall
    invariant every later in at..evicted.size { vault.copies[evicted[later]].size() > surplus }

    size = vault.copies[evicted[at]].size()
    if size <= surplus {
      surplus -= size
      _ = evicted.remove(at)
    }
  }

  evicted
}

// Takes the least valuable copies that are relied on, or that aren't, until they have enough rows.
// Returns them and their rows.
fn first_to_go(
  vault: Vault,
  worst_case: WorstCase,
  is_relied_on: Bool,
  wanted_rows: Int,
) -> (List<PieceId>, Int) {
  claim result.0.all_distinct(id => id) and result.1 == vault.rows_of(result.0)
  claim every id in result.0 {
    vault.has_unpinned(id) and worst_case.relies_on(id) == is_relied_on
  }

  claim result.1 >= wanted_rows
    or result.1 == rows_among(vault, vault.by_value, worst_case, is_relied_on)

  var picked = List<PieceId>(), rows = 0
  for at, id in vault.by_value {
    invariant picked.all_distinct(other => other) and rows == vault.rows_of(picked)
    invariant every other in picked {
      vault.by_value[..at].has(other) and worst_case.relies_on(other) == is_relied_on
    }

    invariant rows == rows_among(vault, vault.by_value[..at], worst_case, is_relied_on)

    if rows >= wanted_rows { break }
    if worst_case.relies_on(id) != is_relied_on { continue }
    picked.push(id)
    rows += vault.copies[id].size()
  }

  (picked, rows)
}

spec fn rows_among(vault: Vault, ids: [PieceId], worst_case: WorstCase, is_relied_on: Bool) -> Int {
  ids.sum(id => if worst_case.relies_on(id) == is_relied_on { vault.rows_of([id]) } else { 0 })
}

proof fn rows_add_up(vault: Vault, ids: [PieceId], worst_case: WorstCase) {
  claim rows_among(vault, ids, worst_case, false) + rows_among(vault, ids, worst_case, true)
    == vault.rows_of(ids)
}
