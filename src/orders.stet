// Turns a census into one worker's share of a round. Every member works out the same schedule.
import ./lineage { Lineage, PieceId }
import ./protocol { Address, Census, WorkerId }
import ./recovery { trace_back }

pub data Orders {
  to_build: List<PieceId> = [],                  // parents come before their children
  to_fetch: Map<PieceId, Address> = Map(),       // and who has them, or will
  to_send: Map<PieceId, List<Address>> = Map(),  // and who needs them
}

// For each piece that a member holds or is to build, which member that is and when it'll have it.
data Placement { member: Size, ready_at: Duration }

pub fn orders_for(worker: WorkerId, lineage: Lineage, census: Census) -> Orders {
  var placements = place_survivors(lineage, census)
  is_durable = census.progress.is_durable
  is_available = List.filled_by(placements.size, id => placements[id] is not none or is_durable[id])
  is_missing = trace_back(lineage, census.progress.unfinished, is_available)
  schedule(edit placements, lineage, census, is_missing)

  me = Address.worker(worker)
  var orders = Orders {}
  for id, piece in lineage.pieces {
    if not is_missing[id] { continue }
    builder = source(census, placements[id])
    if builder == me { orders.to_build.push(id) }
    for parent in piece.parents {
      holder = source(census, placements[parent])
      if holder == builder { continue }
      if builder == me { orders.to_fetch[parent] = holder }
      if holder == me {
        orders.to_send.get_or_insert(parent, []).push_unique(builder)
      }
    }
  }

  for id in census.progress.unfinished {
    if source(census, placements[id]) == me { orders.to_send[id] = [:coordinator] }
  }

  orders
}

// The vault is the source only of what no worker has.
fn source(census: Census, placement: Placement?) -> Address {
  if placement is some(place) { :worker(census.members[place.member].worker) } else { :coordinator }
}

// A piece that's still being computed isn't missing. Originals are always read from the vault.
fn place_survivors(lineage: Lineage, census: Census) -> List<Placement?> {
  var placements = List<Placement?>.filled(lineage.pieces.size, none)
  for member, inventory in census.members {
    if inventory.job is some(job) {
      placements[job.piece] = Placement { member, ready_at: job.done_at }
    }
  }

  for member, inventory in census.members {
    for id in inventory.held {
      if not lineage.is_original(id) {
        placements[id] = Placement { member, ready_at: census.taken_at }
      }
    }
  }

  placements
}

// Gives each missing piece to the member that could start it first. A tie goes to the one that has
// most of its parents, which saves transfers.
fn schedule(
  edit placements: List<Placement?>,
  lineage: Lineage,
  census: Census,
  is_missing: [Bool],
) {
  var free_at = census.members.map(inventory => inventory.job?.done_at else census.taken_at)
  for id, piece in lineage.pieces {
    if not is_missing[id] { continue }

    var parents_ready_at = census.taken_at, parents_held = List.filled(free_at.size, 0)
    for parent in piece.parents {
      place = placements[parent] else continue
      parents_ready_at = max(parents_ready_at, place.ready_at)
      parents_held[place.member] += 1
    }

    ranks =
      List.filled_by(free_at.size, at => (max(free_at[at], parents_ready_at), -parents_held[at]))
    member = ranks.find_min_by(rank => rank) else panic("a census has at least one member")
    free_at[member] = ranks[member].0 + Duration.from_seconds(piece.seconds)
    placements[id] = Placement { member, ready_at: free_at[member] }
  }
}
