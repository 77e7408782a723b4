import random
import ./model
import ./plan
import ./protocol { Progress }
import ./samples {
  ann, bath_sales, bob, census_of, chairs_project, north_parts, north_total, order, recipe,
  south_parts, south_total,
}
import ./splitting { Project }

fn Orders.pieces(self) -> List<PieceId> { @jobs.map(job => job.piece) }

fn orders(worker: WorkerId, census: Census) -> Orders {
  orders_for(worker, chairs_project().lineage, census)
}

test "two workers take a region each, and keep its pieces together" {
  census = census_of([Inventory { worker: ann, held: [] }, Inventory { worker: bob, held: [] }])
  expect orders(ann, census).pieces() == [north_total, north_parts, order]
  expect orders(ann, census).to_fetch[south_parts] == :worker(bob)
  expect orders(ann, census).to_send == Map.of_pairs([(order, [Address.coordinator])])
  expect orders(bob, census) == Orders {
    jobs: [Job { piece: south_total, done_at: 100s }, Job { piece: south_parts, done_at: 110s }],
    to_fetch: Map.of_pairs([(bath_sales, Address.coordinator), (recipe, :coordinator)]),
    to_send: Map.of_pairs([(south_parts, [Address.worker(ann)])]),
  }
}

test "what's held, being computed or saved isn't built again" {
  job = Job { piece: north_parts, done_at: 5s }
  census = census_of([Inventory { worker: ann, held: [north_total], job }], copies: [south_total])
  expect orders(ann, census).pieces() == [south_parts, order]
  expect orders(ann, census).to_fetch.keys() == [south_total, recipe]
}

test "a worker that's computing a piece doesn't read its copy too" {
  job = Job { piece: north_parts, done_at: 5s }
  census = census_of([Inventory { worker: ann, held: [south_parts], job }], copies: [north_parts])
  expect orders(ann, census).pieces() == [order] and orders(ann, census).to_fetch.is_empty()
}

test "a result that was lost on the way is only sent again" {
  census =
    census_of([Inventory { worker: ann, held: [] }, Inventory { worker: bob, held: [order] }])
  expect orders(ann, census) == Orders {}
  expect orders(bob, census) == Orders { to_send: Map.of_pairs([(order, [Address.coordinator])]) }
}

test "a piece stays with the worker that's receiving a parent, unless that parent is missing" {
  (parent, stays) = each((recipe, true), (south_total, false))
  receiver = Inventory { worker: bob, held: [], incoming: Map.of_pairs([(parent, [south_parts])]) }
  census = census_of([Inventory { worker: ann, held: [north_parts] }, receiver])
  expect orders(bob, census).pieces().has(south_parts) == stays
}

// Scatters pieces over the vault and the members, in ways that a run would seldom reach.
fn make_census(seed: Int, project: Project) -> Census {
  var rng = random.new(seed)
  ids = List.filled_by(project.lineage.pieces.size, id => PieceId(id))
  members = List.filled_by(1 + rng.below(4), at => {
    piece = ids.first_where(id => not project.lineage.is_original(id) and rng.chance(0.05))
    Inventory {
      worker: WorkerId { machine: at + 1, life: 0 },
      held: ids.filter(_ => rng.chance(0.1)),
      job: piece.map(id => Job { piece: id, done_at: 9s }),
    }
  })

  progress = Progress {
    is_durable: ids.map(
      id => project.lineage.is_original(id)
        or (not project.lineage.is_result(id) and rng.chance(0.1))
    ),
    unfinished: ids.filter(id => project.lineage.is_result(id) and rng.chance(0.8)),
  }

  Census { taken_at: 0s, members, progress: Frozen.of(progress) }
}

test "each parent and each result comes from a node that has it, or is to build it" {
  for seed in 0..300 {
    project = splitting.split(plan.parse(model.make_case(seed).source))
    census = make_census(seed, project)
    var shares = Map<Address, Orders>(), will_have = Set<(Address, PieceId)>()
    for member in census.members {
      node = Address.worker(member.worker)
      shares[node] = orders_for(member.worker, project.lineage, census)
      for id in member.held + shares[node].pieces() { will_have.add((node, id)) }
      if member.job is some(job) { will_have.add((node, job.piece)) }
    }

    for node, share in shares {
      for parent in share.pieces().flat_map(id => project.lineage.pieces[id].parents) {
        expect will_have.has((node, parent)) or share.to_fetch.has(parent)
      }

      for id, holder in share.to_fetch {
        if holder is :coordinator {
          expect census.progress.is_durable[id]
          if project.lineage.is_original(id) { continue }
          expect not census.members.any(member => member.held.has(id))
          expect not shares.any((_, other) => other.pieces().has(id))
        } else {
          expect will_have.has((holder, id)) and shares[holder].to_send[id].has(node)
        }
      }
    }

    for id in census.progress.unfinished {
      senders = shares.filter((_, share) => share.to_send.get(id) == [Address.coordinator]).keys()
      expect senders is [sender] and will_have.has((sender, id))
    }
  }
}

// Gives most members the same job, each due at its own time. The vault may have the piece too.
fn with_repeated_job(seed: Int, lineage: Lineage, take census: Census) -> Census {
  piece = census.members.filter_map(member => member.job?.piece).first() else return census
  var rng = random.stream(seed, 1)
  for edit member in census.members {
    if rng.chance(0.7) { member.job = Job { piece, done_at: 1s * rng.below(60) } }
  }

  if not lineage.is_result(piece) and rng.chance(0.3) {
    census.progress.edit_value(progress => progress.is_durable[piece] = true)
  }

  census
}

// For each piece, when each node has it or is due to.
fn arrivals_in(census: Census) -> List<Map<Address, Duration>> {
  var arrivals = List.filled(census.progress.is_durable.size, Map<Address, Duration>())
  for id, is_durable in census.progress.is_durable {
    if is_durable { arrivals[id][:coordinator] = 0s }
  }

  for member in census.members {
    if member.job is some(job) { arrivals[job.piece][:worker(member.worker)] = job.done_at }
    for id in member.held { arrivals[id][:worker(member.worker)] = 0s }
  }

  arrivals
}

fn earliest(times: [Duration]) -> Duration { times.min() else panic("no node has the piece") }

// Plays out every member's orders, with transfers that take no time. Returns true if a piece
// starts, or a result is sent, later than it could with another builder or source.
fn waits_needlessly(lineage: Lineage, census: Census) -> Bool {
  nodes = census.members.map(member => Address.worker(member.worker))
  shares = census.members.map(member => orders_for(member.worker, lineage, census))
  var arrivals = arrivals_in(census)
  for at, share in shares {
    for job in share.jobs { arrivals[job.piece][nodes[at]] = job.done_at }
  }

  // When a member is idle, and when a piece waits though its parents exist.
  var idle = List<(Duration, Duration)>(), waits = List<(Duration, Duration)>()
  for at, share in shares {
    var free_at = census.members[at].job?.done_at else 0s
    for job in share.jobs {
      var start = free_at, best_start = 0s
      for parent in lineage.pieces[job.piece].parents {
        sender = share.to_fetch.get(parent) else nodes[at]
        start = max(start, arrivals[parent][sender])
        best_start = max(best_start, earliest(arrivals[parent].values()))
      }

      expect job.done_at == start + Duration.from_seconds(lineage.pieces[job.piece].seconds)
      idle.push((free_at, start))
      waits.push((best_start, start))
      free_at = job.done_at
    }

    idle.push((free_at, 1000h))
  }

  if idle.any(a => waits.any(b => max(a.0, b.0) < min(a.1, b.1))) { return true }
  census.progress.unfinished.any(id => {
    sender = shares.find_where(share => share.to_send.has(id)) else panic("a result has no sender")
    arrivals[id][nodes[sender]] > earliest(arrivals[id].values())
  })
}

test "no piece or result waits for a node, if another could supply it sooner" {
  var late_seeds = List<Int>()
  for seed in 0..1000 {
    project = splitting.split(plan.parse(model.make_case(seed).source))
    census = with_repeated_job(seed, project.lineage, make_census(seed, project))
    if waits_needlessly(project.lineage, census) { late_seeds.push(seed) }
  }

  expect late_seeds == []
}
