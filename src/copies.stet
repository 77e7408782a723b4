// Save it or recompute it. A worker decides whether a piece deserves a copy, and the vault's keeper
// decides what gives way when the budget is full. The vault itself enforces the budget.
import ./lineage { Lineage, PieceId }
import ./recovery { parents_of, seconds_to_build, trace_back }
import ./tables { Rows }
import ./vault { SavedCopy, Vault }

// Returns the copy to offer, if recreating the piece from what's already durable would take longer
// than writing it out and reading it back.
pub fn worth_saving(
  lineage: Lineage,
  id: PieceId,
  rows: Frozen<Rows>,
  is_durable: [Bool],
  time_per_row: Duration,
) -> SavedCopy? {
  saved = SavedCopy { rows, rebuild_seconds: seconds_to_build(lineage, [id], is_durable) }
  round_trip = time_per_row * saved.size() * 2
  if Duration.from_seconds(saved.rebuild_seconds) > round_trip { saved } else { none }
}

// Returns the copies to evict so that the offered one fits, or none to decline it. An exchange is
// made only if it shortens the worst recovery, in which every worker is lost at once.
pub fn make_room(
  lineage: Lineage,
  vault: Vault,
  unfinished: [PieceId],
  id: PieceId,
  offered: SavedCopy,
) -> List<PieceId>? {
  // It names only copies that are kept, and none twice.
  claim if result is some(ids) {
    ids.all_distinct(other => other) and every other in ids { vault.copies.has(other) }
  }

  // They free enough rows, and wouldn't if any one of them stayed.
  claim if result is some(ids) { offered.size() <= vault.free_rows() + vault.rows_of(ids) }
  claim if result is some(ids) {
    every other in ids {
      offered.size() > vault.free_rows() + vault.rows_of(ids) - vault.rows_of([other])
    }
  }

  // A copy that fits already is never declined.
  claim if offered.size() <= vault.free_rows() { result is some(ids) and ids.is_empty() }

  shortfall = offered.size() - vault.free_rows()
  if shortfall <= 0 { return [] }
  if offered.size() > vault.budget_rows { return none }

  var is_durable = vault.contents(lineage.pieces.size)
  seconds_before = seconds_to_build(lineage, unfinished, is_durable)
  is_durable[id] = true
  is_relied_on = parents_of(lineage, trace_back(lineage, unfinished, is_durable))
  evicted = least_valuable(vault, is_relied_on, shortfall)
  for other in evicted { is_durable[other] = false }

  if seconds_to_build(lineage, unfinished, is_durable) < seconds_before { evicted } else { none }
}

// Picks copies that free enough rows: first those that nothing relies on, and then those that stand
// for the least work per row.
fn least_valuable(vault: Vault, is_relied_on: [Bool], shortfall: Int) -> List<PieceId> {
  proved require shortfall <= vault.used_rows
  claim result.all_distinct(id => id) and every id in result { vault.copies.has(id) }
  claim vault.rows_of(result) >= shortfall
  claim every id in result { vault.rows_of(result) - vault.rows_of([id]) < shortfall }

  candidates = vault.copies.keys().sorted_by(id => {
    saved = vault.copies[id]
    (is_relied_on[id], F64(saved.rebuild_seconds) / F64(saved.size()))
  })

  prove vault.rows_of(vault.copies.keys()) == vault.used_rows
  prove vault.rows_of(candidates) == vault.used_rows
  prove candidates.all_distinct(id => id)
  var evicted = List<PieceId>(), surplus = -shortfall
  for at, id in candidates {
    invariant evicted == candidates[..at]
    invariant surplus == vault.rows_of(evicted) - shortfall

    if surplus >= 0 { break }
    evicted.push(id)
    surplus += vault.copies[id].size()
  }

  // The last pick may be large enough to reprieve an earlier one.
  for at in reverse 0..evicted.size {
    invariant at <= evicted.size
    invariant evicted.all_distinct(id => id) and every id in evicted { vault.copies.has(id) }
    invariant surplus >= 0 and surplus == vault.rows_of(evicted) - shortfall
    invariant every later in at..evicted.size { vault.copies[evicted[later]].size() > surplus }

    size = vault.copies[evicted[at]].size()
    if size <= surplus {
      surplus -= size
      _ = evicted.remove(at)
    }
  }

  evicted
}
