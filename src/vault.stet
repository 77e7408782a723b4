// Durable storage. Originals are kept apart from copies, and only copies count against the budget.
import ./lineage { PieceId }
import ./revisions { Revisions }
import ./tables { Rows }

// `rebuild_seconds` is what its worker reckoned that it would take to recreate the piece.
pub data SavedCopy { rows: Frozen<Rows>, rebuild_seconds: Int, is_pinned: Bool = false }

// An empty piece counts as one row, so that a budget of 0 means no copies.
pub fn SavedCopy.size(self) -> Size { max(@rows.value.size, 1) }

fn SavedCopy.seconds_per_row(self) -> F64 { F64(@rebuild_seconds) / F64(@size()) }

pub type Vault {
  pub readonly budget_rows: Size,
  pub readonly used_rows: Size = 0,
  pub readonly originals: Map<PieceId, Frozen<Rows>> = Map(),
  pub readonly copies: Map<PieceId, SavedCopy> = Map(),

  // The copies that may give way, with the least work per row first, and then the oldest.
  pub readonly by_value: List<PieceId> = [],
}
  claim @by_value.all_distinct(id => id)
  claim every id: PieceId {
    @by_value.has(id) == (@copies.get(id) is some(saved) and not saved.is_pinned)
  }

  claim @used_rows == @copies.values().sum(saved => saved.size())
  claim @copies.values().sum(saved => saved.rows.value.size) <= @used_rows <= @budget_rows
  claim every method { @budget_rows == old @budget_rows }

  // No original is ever dropped or changed.
  claim every method {
    every id, rows in old @originals { @originals.has(id) and identical(@originals[id], rows) }
  }

pub fn Vault.new(budget_rows: Size) -> Vault { Vault { budget_rows } }

pub fn Vault.add_original(edit self, id: PieceId, rows: Frozen<Rows>) {
  require not @originals.has(id)
  claim @originals.has(id) and identical(@originals[id], rows)

  @originals[id] = rows
}

pub fn Vault.free_rows(self) -> Int { @budget_rows - @used_rows }

pub fn Vault.has_unpinned(self, id: PieceId) -> Bool {
  @copies.get(id) is some(saved) and not saved.is_pinned
}

// The rows of the budget that these copies take.
pub spec fn Vault.rows_of(self, ids: [PieceId]) -> Int {
  ids.sum(id => if @copies.get(id) is some(saved) { saved.size() } else { 0 })
}

pub spec fn Vault.pinned_rows(self) -> Int {
  @copies.values().sum(saved => if saved.is_pinned { saved.size() } else { 0 })
}

pub proof fn all_but_pinned_rows_are_ranked(vault: Vault) {
  claim vault.rows_of(vault.by_value) == vault.used_rows - vault.pinned_rows()

  spec ids = vault.copies.keys()
  spec unpinned = ids.filter(id => vault.has_unpinned(id))
  prove unpinned.all_distinct(id => id)
  prove every id: PieceId { vault.by_value.has(id) == unpinned.has(id) }
  prove is_permutation(vault.by_value, unpinned)
  prove vault.rows_of(vault.by_value) == vault.rows_of(unpinned)
  prove vault.rows_of(unpinned)
    == ids.sum(id => if vault.has_unpinned(id) { vault.copies[id].size() } else { 0 })
  prove vault.rows_of(unpinned)
    == vault.copies.values().sum(saved => if saved.is_pinned { 0 } else { saved.size() })
}

pub fn Vault.save(edit self, id: PieceId, saved: SavedCopy) {
  require not @copies.has(id), saved.size() <= @free_rows()
  proved require not @copies.has(id), saved.size() <= @free_rows()
  claim @copies.has(id) and identical(@copies[id], saved)

  if not saved.is_pinned {
    value = saved.seconds_per_row()
    rank = @by_value.partition_point(other => @copies[other].seconds_per_row() <= value)
    @by_value.insert(rank, id)
  }

  @copies[id] = saved
  @used_rows += saved.size()
}

// Makes room for another copy.
pub fn Vault.evict(edit self, id: PieceId) {
  require @has_unpinned(id)
  proved require @has_unpinned(id)

  _ = @by_value.remove(@by_value.find(id) else panic("every unpinned copy has a rank"))
  @used_rows -= @copies[id].size()
  @copies.swap_remove(id)
}

// Returns the copies that it evicted, pinned or not. A revision can outdate every copy at once, so
// this takes one pass, where `evict` would take one for each.
pub fn Vault.evict_outdated(edit self, revisions: Revisions) -> List<PieceId> {
  claim every id: PieceId {
    @copies.has(id) == ((old @copies).has(id) and revisions.can_use(id))
  }

  outdated = @copies.keys().filter(id => revisions.is_outdated(id))
  @by_value.retain(id => not revisions.is_outdated(id))
  @copies.retain((id, _) => not revisions.is_outdated(id))
  prove @by_value.all_distinct(id => id)
  @used_rows = @copies.values().sum(saved => saved.size())
  outdated.sorted()
}

pub fn Vault.get(self, id: PieceId) -> Frozen<Rows>? {
  if @originals.get(id) is some(rows) { rows } else { @copies.get(id)?.rows }
}
