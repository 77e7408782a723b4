// Works out from a run's journal how much computing each copy spared.
//
// Reading a copy spares the piece, and those of its ancestors that would have had to be rebuilt if
// there were no copies. The reader would then have had them in memory. So as long as it's a member,
// they aren't credited again, and if one gets built after all, its credit is taken back.
import ./journal { Entry }
import ./lineage { Lineage, PieceId }
import ./protocol { Census, WorkerId }
import ./recovery { parents_of, trace_back }

pub data CopyAccount { rows: Size, is_kept: Bool = true, reads: Size = 0, spared_seconds: Int = 0 }

// A piece that the reader of a copy would otherwise have built.
data Work { piece: PieceId, reader: WorkerId }

type Ledger {
  accounts: Map<PieceId, CopyAccount> = Map(),
  credits: Map<Work, PieceId> = Map(),  // and the copy that spared it
  round: Size = 0,
  members: List<WorkerId> = [],
  is_covered: List<Bool> = [],  // the pieces that a read in this round can't be credited with
  is_parent: List<Bool> = [],   // of a piece that this round builds
}

// Returns an account for each piece that was ever saved.
pub fn accounts(lineage: Lineage, journal: [Entry]) -> Map<PieceId, CopyAccount> {
  var ledger = Ledger {}
  for entry in journal {
    match entry.event {
      :saved(id, rows) => ledger.accounts.get_or_insert(id, CopyAccount { rows }).is_kept = true
      :evicted(id) => ledger.accounts[id].is_kept = false
      :round_began(round, census) => ledger.begin_round(lineage, round, census.value)
      :read_back(reader, id, round) => if round == ledger.round {
        ledger.credit(lineage, id, reader)
      }
      :built(_, id) => ledger.take_back(lineage, id)
      else => {}
    }
  }

  take ledger.accounts
}

fn Ledger.begin_round(edit self, lineage: Lineage, round: Size, census: Census) {
  @round = round
  @members = census.members.map(inventory => inventory.worker)

  var is_in_memory = List.filled(lineage.pieces.size, false)
  for inventory in census.members {
    for id in inventory.held { is_in_memory[id] = true }
    if inventory.job is some(job) { is_in_memory[job.piece] = true }
  }

  is_available =
    List.filled_by(is_in_memory.size, id => is_in_memory[id] or census.progress.is_durable[id])
  is_built = trace_back(lineage, census.progress.unfinished, is_available)

  is_available_without_copies = List.filled_by(is_in_memory.size, id => {
    lineage.is_original(id) or is_in_memory[id] or @standing_credit(id) is not none
  })

  would_be_built = trace_back(lineage, census.progress.unfinished, is_available_without_copies)

  // A parent of what's built is built too, or held, or a copy that earns its own credit.
  @is_parent = parents_of(lineage, is_built)
  @is_covered = List.filled_by(is_built.size, id => is_built[id] or not would_be_built[id])
}

fn Ledger.standing_credit(self, piece: PieceId) -> Work? {
  reader = try @members.first_where(member => @credits.has(Work { piece, reader: member }))
  Work { piece, reader }
}

fn Ledger.credit(edit self, lineage: Lineage, saved: PieceId, reader: WorkerId) {
  @accounts[saved].reads += 1
  ends_trace =
    List.filled_by(@is_covered.size, id => @is_covered[id] or (@is_parent[id] and id != saved))
  for id, is_spared in trace_back(lineage, [saved], ends_trace) {
    if not is_spared { continue }
    @is_covered[id] = true
    @credits[Work { piece: id, reader }] = saved
    @accounts[saved].spared_seconds += lineage.pieces[id].seconds
  }
}

fn Ledger.take_back(edit self, lineage: Lineage, id: PieceId) {
  work = @standing_credit(id) else return
  @accounts[@credits[work]].spared_seconds -= lineage.pieces[id].seconds
  @credits.swap_remove(work)
}
