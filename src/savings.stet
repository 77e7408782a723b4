// Works out from a run's journal how much computing each copy spared.
//
// Reading a copy spares the piece, and those of its ancestors that would have had to be rebuilt if
// there were no copies. The reader would then have had them in memory. So as long as it's a member,
// they aren't credited again, and if one gets built after all, its credit is taken back.
import ./journal { Entry }
import ./lineage { Lineage, PieceId }
import ./protocol { Census, Inventory, WorkerId }
import ./recovery { losses_only_add_work, must_build, parents_of, trace_back }

pub data CopyAccount { rows: Size, is_kept: Bool = true, reads: Size = 0, spared_seconds: Int = 0 }

// A piece that the reader of a copy would otherwise have built.
data Work { piece: PieceId, reader: WorkerId }

type Ledger {
  lineage: read Lineage,
  accounts: Map<PieceId, CopyAccount> = Map(),
  credits: Map<Work, PieceId> = Map(),  // and the copy that spared it
  round: Size = 0,
  members: List<WorkerId> = [],
  is_covered: List<Bool> = [],  // the pieces that a read in this round can't be credited with
  is_parent: List<Bool> = [],   // of a piece that this round builds
}
  // An account is the sum of its credits, and only a copy that was read has any.
  claim every id, account in @accounts {
    account.spared_seconds == @credits.entry_list().sum(credit => {
      if credit.value == id { cost(@lineage, credit.key.piece) } else { 0 }
    })
  }

  claim every _, saved in @credits { @accounts.get(saved) is some(account) and account.reads > 0 }

  // No work is credited twice. A piece is covered while any member has a credit for it, and from
  // when it's credited until the round ends. Only a piece that isn't covered gains a credit.
  claim every id, is_covered in @is_covered {
    is_covered or every member in @members { not @credits.has(Work { piece: id, reader: member }) }
  }

  claim every method except [begin_round] {
    every id, was_covered in old @is_covered {
      if was_covered { @is_covered.get(id) == true }
    }
  }

  claim every method {
    every work, saved in @credits {
      if (old @credits).get(work) != saved {
        (old @is_covered).get(work.piece) == false
          and @is_covered.get(work.piece) == true
          and every other, _ in @credits {
            other.piece != work.piece or other == work or (old @credits).has(other)
          }
      }
    }
  }

spec fn cost(lineage: Lineage, id: PieceId) -> Int {
  if lineage.pieces.get(id) is some(piece) { piece.seconds } else { 0 }
}

// The round would have to build the piece if the vault had only originals, and as it is, doesn't.
spec fn is_spared_by_copies(lineage: Lineage, census: Census, id: Int) -> Bool {
  without_copies = stored_or_in_memory(originals(lineage), census)
  with_copies = stored_or_in_memory(census.progress.is_durable, census)
  must_build(lineage, census.progress.unfinished, without_copies, id)
    and not must_build(lineage, census.progress.unfinished, with_copies, id)
}

spec fn originals(lineage: Lineage) -> [Bool] {
  range_list(0, lineage.pieces.size).map(id => not lineage.is_derived(id))
}

spec fn stored_or_in_memory(is_stored: [Bool], census: Census) -> [Bool] {
  range_list(0, is_stored.size).map(id => is_stored[id] or any_has(census.members, id))
}

spec fn any_has(members: [Inventory], id: Int) -> Bool {
  any member in members {
    (member.job is some(job) and job.piece == id) or any held in member.held { held == id }
  }
}

// Returns an account for each piece that was ever saved.
pub fn accounts(lineage: Lineage, journal: [Entry]) -> Map<PieceId, CopyAccount> {
  // The time spared is never negative, and a copy that was never read spared none.
  claim every _, account in result { account.spared_seconds >= 0 }
  claim every _, account in result { account.reads > 0 or account.spared_seconds == 0 }

  var ledger = Ledger { lineage }
  for entry in journal {
    match entry.event {
      :saved(id, rows) => ledger.accounts.get_or_insert(id, CopyAccount { rows }).is_kept = true
      :evicted(id) => ledger.accounts[id].is_kept = false
      :round_began(round, census) => ledger.begin_round(round, census.value)
      :read_back(reader, id, round) => if round == ledger.round { ledger.credit(id, reader) }
      :built(_, id) => ledger.take_back(id)
      else => {}
    }
  }

  take ledger.accounts
}

fn Ledger.begin_round(edit self, round: Size, census: Census) {
  claim @members == census.members.map(inventory => inventory.worker)

  // Only work that's really spared can be credited.
  claim every id, is_covered in @is_covered {
    is_covered or is_spared_by_copies(@lineage, census, id)
  }

  @round = round
  @members = census.members.map(inventory => inventory.worker)

  is_in_memory = in_memory(census.members, @lineage.pieces.size)
  is_durable = census.progress.is_durable
  is_available = List.filled_by(is_durable.size, id => is_durable[id] or is_in_memory[id])
  prove is_available == stored_or_in_memory(is_durable, census)
  is_built = trace_back(@lineage, census.progress.unfinished, is_available)

  is_available_without_copies = List.filled_by(is_in_memory.size, id => {
    @lineage.is_original(id)
      or is_in_memory[id]
      or standing_credit(@credits, @members, id) is not none
  })

  would_be_built = trace_back(@lineage, census.progress.unfinished, is_available_without_copies)
  proof losses_only_add_work(
    @lineage,
    census.progress.unfinished,
    stored_or_in_memory(originals(@lineage), census),
    is_available_without_copies,
    0,
  )

  // A parent of what's built is built too, or held, or a copy that earns its own credit.
  @is_parent = parents_of(@lineage, is_built)
  @is_covered = List.filled_by(is_built.size, id => is_built[id] or not would_be_built[id])
}

fn in_memory(members: [Inventory], piece_count: Size) -> List<Bool> {
  claim result.size == piece_count
    and every id, is_in_memory in result { is_in_memory == any_has(members, id) }

  var is_in_memory = List.filled(piece_count, false)
  for member in members {
    spec before = is_in_memory
    for at, id in member.held {
      invariant every other, flag in is_in_memory {
        flag == (before[other] or member.held[..at].has(other))
      }

      is_in_memory[id] = true
    }

    if member.job is some(job) { is_in_memory[job.piece] = true }
  }

  is_in_memory
}

// Returns the piece's credit, if one of these members has one.
fn standing_credit(credits: Map<Work, PieceId>, members: [WorkerId], piece: PieceId) -> Work? {
  reader = try members.first_where(member => credits.has(Work { piece, reader: member }))
  Work { piece, reader }
}

fn Ledger.credit(edit self, saved: PieceId, reader: WorkerId) {
  require @members.has(reader)

  @accounts[saved].reads += 1
  var to_visit: List<PieceId> = [saved]
  while to_visit.pop() is some(id) {
    if @is_covered[id] or (@is_parent[id] and id != saved) { continue }
    to_visit.extend(@lineage.pieces[id].parents)
    @is_covered[id] = true
    @credits[Work { piece: id, reader }] = saved
    @accounts[saved].spared_seconds += @lineage.pieces[id].seconds
  }
}

fn Ledger.take_back(edit self, id: PieceId) {
  work = standing_credit(@credits, @members, id) else return
  @accounts[@credits[work]].spared_seconds -= @lineage.pieces[id].seconds
  @credits.swap_remove(work)
}
