// Turns a census into one worker's share of a round. Every member works out the same schedule.
import ./frontier { Placement, is_sooner_from_vault, is_well_placed }
import ./lineage { Lineage, PieceId }
import ./placing
import ./protocol { Address, Census, Inventory, Job, WorkerId }
import ./recovery { must_build, trace_back }

pub data Orders {
  jobs: List<Job> = [],  // the pieces to build, in the order of the schedule
  to_fetch: Map<PieceId, Address> = Map(),  // and who has them, or will
  to_send: Map<PieceId, List<Address>> = Map(),  // and who needs them
  due_at: Map<PieceId, Duration> = Map(),  // for those to fetch that aren't built yet
}

// Times stop at this, which is about 36,000 years.
const end_of_time = 1us * (1 << 60)

data Schedule { is_missing: List<Bool>, placements: List<Placement?> }

spec fn builds(jobs: [Job], id: Int) -> Bool {
  any job in jobs { job.piece == id }
}

// No job comes ahead of one of its parents, unless it's due so late that times can't be told apart.
spec fn has_parents_first(lineage: Lineage, jobs: [Job]) -> Bool {
  every at, job in jobs {
    every later in at + 1..jobs.size {
      job.done_at == end_of_time
        or (lineage.pieces.get(job.piece) is some(piece)
          and not piece.parents.has(jobs[later].piece))
    }
  }
}

// A flag for each piece, which is set if the vault or a member has it.
spec fn survivors(lineage: Lineage, census: Census) -> [Bool] {
  range_list(0, lineage.pieces.size).map(id => {
    census.progress.is_durable.get(id) == true
      or any member in census.members { has_piece(member, lineage, id) }
  })
}

// A piece in progress counts, but an original doesn't, since those are read from the vault.
spec fn has_piece(member: Inventory, lineage: Lineage, id: Int) -> Bool {
  (member.job is some(job) and job.piece == id) or (lineage.is_derived(id) and member.held.has(id))
}

spec fn is_missing_and_needed(lineage: Lineage, census: Census, id: Int) -> Bool {
  must_build(lineage, census.progress.unfinished, survivors(lineage, census), id)
}

// Each piece that's missing and needed goes to some member, unless working out the orders panics.
pub proof fn no_piece_is_left_out(lineage: Lineage, census: Census, id: PieceId) {
  require is_missing_and_needed(lineage, census, id), not census.members.is_empty()
  require every member in census.members { orders_for(member.worker, lineage, census) returns _ }
  claim any member in census.members { builds(orders_for(member.worker, lineage, census).jobs, id) }
}

// No piece goes to two workers.
pub proof fn no_piece_is_shared(lineage: Lineage, census: Census, a: WorkerId, b: WorkerId) {
  require a != b
  require orders_for(a, lineage, census) returns _, orders_for(b, lineage, census) returns _
  claim every job in orders_for(a, lineage, census).jobs {
    not builds(orders_for(b, lineage, census).jobs, job.piece)
  }
}

pub fn orders_for(worker: WorkerId, lineage: Lineage, census: Census) -> Orders {
  // A worker is given only pieces that are missing and needed, each once and after its parents.
  claim every job in result.jobs { is_missing_and_needed(lineage, census, job.piece) }
  claim result.jobs.all_distinct(job => job.piece)
  claim has_parents_first(lineage, result.jobs)

  // Its share comes from a schedule that doesn't depend on who asks.
  claim schedule_for(lineage, census) returns _
  spec agreed = schedule_for(lineage, census)
  claim every id in 0..lineage.pieces.size {
    builds(result.jobs, id)
      == (agreed.is_missing[id] and is_placed_on(worker, census, agreed.placements[id]))
  }

  Schedule { is_missing, placements } = schedule_for(lineage, census)
  me = Address.worker(worker)
  var orders = Orders {}, mine = List<PieceId>()
  for id, piece in lineage.pieces {
    invariant every j in 0..mine.size {
      mine[j] < id and every i in 0..j { mine[i] < mine[j] }
    }

    invariant every other in 0..lineage.pieces.size {
      mine.has(other)
        == (other < id and is_missing[other] and is_placed_on(worker, census, placements[other]))
    }

    if not is_missing[id] { continue }
    builder = source(census, placements[id])
    if builder == me { mine.push(id) }
    for parent in piece.parents {
      var holder = source(census, placements[parent])
      if holder == builder { continue }
      if is_sooner_from_vault(census, parent, placements[parent]) { holder = :coordinator }
      if builder == me { orders.to_fetch[parent] = holder }
      if builder == me and holder is :worker(_) and placements[parent] is some(place) {
        is_built = not is_missing[parent] and place.ready_at <= census.taken_at
        if not is_built { orders.due_at[parent] = place.ready_at }
      }

      if holder == me {
        orders.to_send.get_or_insert(parent, []).push_unique(builder)
      }
    }
  }

  for id in census.progress.unfinished {
    if source(census, placements[id]) == me { orders.to_send[id] = [:coordinator] }
  }

  orders.jobs = in_turn(lineage, mine, placements)
  orders
}

// Pieces that take no time go before a longer one that starts at the same moment.
fn in_turn(lineage: Lineage, ids: [PieceId], placements: [Placement?]) -> List<Job> {
  proved require every j in 0..ids.size {
    every i in 0..j { ids[i] < ids[j] }
  }

  proved require placements.size == lineage.pieces.size, every id in ids { id < placements.size }
  proved require every id in ids {
    every parent in lineage.pieces[id].parents {
      if ids.has(parent) and placements[parent] is some(earlier) and placements[id] is some(place) {
        earlier.ready_at + Duration.from_seconds(lineage.pieces[id].seconds) <= place.ready_at
      }
    }
  }

  claim every id: PieceId { builds(result, id) == ids.has(id) }
  claim result.all_distinct(job => job.piece) and has_parents_first(lineage, result)

  jobs =
    ids.map(id => Job { piece: id, done_at: placements[id]?.ready_at else panic("it's placed") })
  jobs.sorted_by(job => (job.done_at - lineage.time_to_compute(job.piece), job.done_at))
}

spec fn is_placed_on(worker: WorkerId, census: Census, placement: Placement?) -> Bool {
  placement is some(place) and census.members.get(place.member)?.worker == worker
}

fn schedule_for(lineage: Lineage, census: Census) -> Schedule {
  claim result.is_missing.size == lineage.pieces.size
    and result.placements.size == lineage.pieces.size
  claim every id, is_missing in result.is_missing {
    is_missing == is_missing_and_needed(lineage, census, id)
  }

  claim every id, is_missing in result.is_missing {
    if is_missing {
      is_well_placed(id, lineage, census, result.is_missing, result.placements)
    }
  }

  placed = place_survivors(lineage, census)
  is_durable = census.progress.is_durable
  is_available = List.filled_by(placed.size, id => placed[id] is not none or is_durable[id])
  is_missing = trace_back(lineage, census.progress.unfinished, is_available)
  placements = placing.place(lineage, census, placed, is_missing)
  Schedule { is_missing, placements }
}

// A piece that's placed on no worker comes from the vault.
fn source(census: Census, placement: Placement?) -> Address {
  if placement is some(place) { :worker(census.members[place.member].worker) } else { :coordinator }
}

// A piece that's still being computed isn't missing. After a cut, several members may be computing
// it, and it's placed on the first to finish. Originals are always read from the vault.
fn place_survivors(lineage: Lineage, census: Census) -> List<Placement?> {
  claim result.size == lineage.pieces.size
  claim every id, placement in result {
    (placement is not none) == any member in census.members { has_piece(member, lineage, id) }
  }

  var placements = List<Placement?>.filled(lineage.pieces.size, none)
  for member, inventory in census.members {
    invariant every id, placement in placements {
      (placement is not none) == any done in census.members[..member] { done.job?.piece == id }
    }

    job = inventory.job else continue
    if placements[job.piece] is some(other) and other.ready_at < job.done_at { continue }
    placements[job.piece] = Placement { member, ready_at: job.done_at }
  }

  spec in_progress = placements
  for member, inventory in census.members {
    invariant every id, placement in placements {
      (placement is not none)
        == (in_progress[id] is not none
          or any done in census.members[..member] { has_piece(done, lineage, id) })
    }

    spec before = placements
    for at, id in inventory.held {
      invariant every other, placement in placements {
        (placement is not none)
          == (before[other] is not none
            or (lineage.is_derived(other) and inventory.held[..at].has(other)))
      }

      if not lineage.is_original(id) {
        placements[id] = Placement { member, ready_at: census.taken_at }
      }
    }
  }

  placements
}
