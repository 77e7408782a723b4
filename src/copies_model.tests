// Decides on an offer in a slow and obvious way, from the rules in README.md and NOTES.md. It goes
// by the plan's pins and the journal, and not by the vault's own flags, order or running totals.
import ./journal { Entry, Event }
import ./lineage { Lineage, PieceId }
import ./recovery { parents_of, trace_back }
import ./samples { is_pinned, seconds_of }
import ./vault { SavedCopy }

// Things as they stood when an offer arrived.
pub data Scene {
  lineage: read Lineage,
  budget_rows: Size,
  copies: read Map<PieceId, SavedCopy>,
  unfinished: List<PieceId>,
  journal: [Entry],
}

// Returns what the vault does with a piece that isn't outdated.
pub fn Scene.events_for(self, id: PieceId, offered: SavedCopy) -> List<Event> {
  before = @copies.keys()
  needed = @rows_in(before) + offered.size() - @budget_rows
  if needed <= 0 { return [:saved(id, offered.size())] }

  is_relied_on = parents_of(@lineage, @rebuilt_with(before + [id]))
  candidates = before.filter(other => not is_pinned(@lineage, other)).sorted_by(other => {
    saved = @copies[other]
    (is_relied_on[other], F64(saved.rebuild_seconds) / F64(saved.size()), @saved_at(other))
  })

  if @rows_in(candidates) < needed { return [:declined(id)] }

  // Each copy stays if it can, starting with the most valuable.
  var evicted = candidates
  for other in reverse candidates {
    rest = evicted.filter(one => one != other)
    if @rows_in(rest) >= needed { evicted = rest }
  }

  after = before.filter(other => not evicted.has(other)) + [id]
  is_shorter =
    seconds_of(@lineage, @rebuilt_with(after)) < seconds_of(@lineage, @rebuilt_with(before))
  if not is_pinned(@lineage, id) and not is_shorter { return [:declined(id)] }
  evicted.map(other => Event.evicted(other)) + [Event.saved(id, offered.size())]
}

fn Scene.rows_in(self, ids: [PieceId]) -> Int { ids.sum(id => @copies[id].size()) }

fn Scene.saved_at(self, id: PieceId) -> Int {
  @journal.find_last_where(entry => entry.event is :saved(other, _) and other == id)
    else panic("every copy was saved")
}

// The pieces that would be rebuilt if every worker were lost, and the vault had these copies.
fn Scene.rebuilt_with(self, kept: [PieceId]) -> List<Bool> {
  is_stored = List.filled_by(@lineage.pieces.size, id => @lineage.is_original(id) or kept.has(id))
  trace_back(@lineage, @unfinished, is_stored)
}
