// Save it or recompute it. A worker decides whether a piece deserves a copy, and the vault's keeper
// decides what gives way when the budget is full. The vault itself enforces the budget.
import ./lineage { Lineage, PieceId }
import ./recovery { parents_of, seconds_to_build, trace_back }
import ./tables { Rows }
import ./vault { SavedCopy, Vault }

// Returns the copy to offer, if recreating the piece from what's already durable would take longer
// than writing it out and reading it back.
pub fn worth_saving(
  lineage: Lineage,
  id: PieceId,
  rows: Frozen<Rows>,
  is_durable: [Bool],
  time_per_row: Duration,
) -> SavedCopy? {
  saved = SavedCopy { rows, rebuild_seconds: seconds_to_build(lineage, [id], is_durable) }
  round_trip = time_per_row * saved.size() * 2
  if Duration.from_seconds(saved.rebuild_seconds) > round_trip { saved } else { none }
}

// Returns the copies to evict so that the offered one fits, or none to decline it. An exchange is
// made only if it shortens the worst recovery, in which every worker is lost at once.
pub fn make_room(
  lineage: Lineage,
  vault: Vault,
  unfinished: [PieceId],
  id: PieceId,
  offered: SavedCopy,
) -> List<PieceId>? {
  shortfall = offered.size() - vault.free_rows()
  if shortfall <= 0 { return [] }
  if offered.size() > vault.budget_rows { return none }

  var is_durable = vault.contents(lineage.pieces.size)
  seconds_before = seconds_to_build(lineage, unfinished, is_durable)
  is_durable[id] = true
  is_relied_on = parents_of(lineage, trace_back(lineage, unfinished, is_durable))
  evicted = least_valuable(vault, is_relied_on, shortfall)
  for other in evicted { is_durable[other] = false }

  if seconds_to_build(lineage, unfinished, is_durable) < seconds_before { evicted } else { none }
}

// Picks copies that free enough rows: first those that nothing relies on, and then those that stand
// for the least work per row.
fn least_valuable(vault: Vault, is_relied_on: [Bool], shortfall: Int) -> List<PieceId> {
  candidates = vault.copies.keys().sorted_by(id => {
    saved = vault.copies[id]
    (is_relied_on[id], F64(saved.rebuild_seconds) / F64(saved.size()))
  })

  var evicted = List<PieceId>(), surplus = -shortfall
  for id in candidates {
    if surplus >= 0 { break }
    evicted.push(id)
    surplus += vault.copies[id].size()
  }

  // The last pick may be large enough to reprieve an earlier one.
  for at in reverse 0..evicted.size {
    size = vault.copies[evicted[at]].size()
    if size <= surplus {
      surplus -= size
      _ = evicted.remove(at)
    }
  }

  evicted
}
