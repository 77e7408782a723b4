import random
import ./model
import ./plan
import ./protocol { Job, Progress }
import ./samples {
  ann, bath_sales, bob, census_of, chairs_project, north_parts, north_total, order, recipe,
  south_parts, south_total,
}
import ./splitting { Project }

fn orders(worker: WorkerId, census: Census) -> Orders {
  orders_for(worker, chairs_project().lineage, census)
}

test "two workers take a region each, and keep its pieces together" {
  census = census_of([Inventory { worker: ann, held: [] }, Inventory { worker: bob, held: [] }])
  expect orders(ann, census).to_build == [north_total, north_parts, order]
  expect orders(ann, census).to_fetch[south_parts] == :worker(bob)
  expect orders(ann, census).to_send == Map.of_pairs([(order, [Address.coordinator])])
  expect orders(bob, census) == Orders {
    to_build: [south_total, south_parts],
    to_fetch: Map.of_pairs([(bath_sales, Address.coordinator), (recipe, :coordinator)]),
    to_send: Map.of_pairs([(south_parts, [Address.worker(ann)])]),
  }
}

test "what's held, being computed or saved isn't built again" {
  job = Job { piece: north_parts, done_at: 5s }
  census = census_of([Inventory { worker: ann, held: [north_total], job }], copies: [south_total])
  expect orders(ann, census).to_build == [south_parts, order]
  expect orders(ann, census).to_fetch.keys() == [south_total, recipe]
}

test "a result that was lost on the way is only sent again" {
  census =
    census_of([Inventory { worker: ann, held: [] }, Inventory { worker: bob, held: [order] }])
  expect orders(ann, census) == Orders {}
  expect orders(bob, census) == Orders { to_send: Map.of_pairs([(order, [Address.coordinator])]) }
}

// Scatters pieces over the vault and the members, in ways that a run would seldom reach.
fn make_census(seed: Int, project: Project) -> Census {
  var rng = random.new(seed)
  ids = List.filled_by(project.lineage.pieces.size, id => PieceId(id))
  members = List.filled_by(1 + rng.below(4), at => {
    piece = ids.first_where(id => not project.lineage.is_original(id) and rng.chance(0.05))
    Inventory {
      worker: WorkerId { machine: at + 1, life: 0 },
      held: ids.filter(_ => rng.chance(0.1)),
      job: piece.map(id => Job { piece: id, done_at: 9s }),
    }
  })

  progress = Progress {
    is_durable: ids.map(
      id => project.lineage.is_original(id)
        or (not project.lineage.is_result(id) and rng.chance(0.1))
    ),
    unfinished: ids.filter(id => project.lineage.is_result(id) and rng.chance(0.8)),
  }

  Census { taken_at: 0s, members, progress: Frozen.of(progress) }
}

test "each parent and each result comes from a node that has it, or is to build it" {
  for seed in 0..300 {
    project = splitting.split(plan.parse(model.make_case(seed).source))
    census = make_census(seed, project)
    var shares = Map<Address, Orders>(), will_have = Set<(Address, PieceId)>()
    for member in census.members {
      node = Address.worker(member.worker)
      shares[node] = orders_for(member.worker, project.lineage, census)
      for id in member.held + shares[node].to_build { will_have.add((node, id)) }
      if member.job is some(job) { will_have.add((node, job.piece)) }
    }

    for node, share in shares {
      for parent in share.to_build.flat_map(id => project.lineage.pieces[id].parents) {
        expect will_have.has((node, parent)) or share.to_fetch.has(parent)
      }

      for id, holder in share.to_fetch {
        if holder is :coordinator {
          expect census.progress.is_durable[id]
          expect project.lineage.is_original(id) or not will_have.any(((_, piece)) => piece == id)
        } else {
          expect will_have.has((holder, id)) and shares[holder].to_send[id].has(node)
        }
      }
    }

    for id in census.progress.unfinished {
      senders = shares.filter((_, share) => share.to_send.get(id) == [Address.coordinator]).keys()
      expect senders is [sender] and will_have.has((sender, id))
    }
  }
}
