import ./protocol { Inventory, Job }
import ./samples {
  ann, bath_sales, bob, census_of, chairs_project, north_parts, north_total, order, recipe,
  south_parts, south_total,
}

fn orders(worker: WorkerId, census: Census) -> Orders {
  orders_for(worker, chairs_project().lineage, census)
}

test "two workers take a region each, and keep its pieces together" {
  census = census_of([Inventory { worker: ann, held: [] }, Inventory { worker: bob, held: [] }])
  expect orders(ann, census).to_build == [north_total, north_parts, order]
  expect orders(ann, census).to_fetch[south_parts] == :worker(bob)
  expect orders(ann, census).to_send == Map.of_pairs([(order, [Address.coordinator])])
  expect orders(bob, census) == Orders {
    to_build: [south_total, south_parts],
    to_fetch: Map.of_pairs([(bath_sales, Address.coordinator), (recipe, :coordinator)]),
    to_send: Map.of_pairs([(south_parts, [Address.worker(ann)])]),
  }
}

test "what's held, being computed or saved isn't built again" {
  job = Job { piece: north_parts, done_at: 5s }
  census = census_of([Inventory { worker: ann, held: [north_total], job }], copies: [south_total])
  expect orders(ann, census).to_build == [south_parts, order]
  expect orders(ann, census).to_fetch.keys() == [south_total, recipe]
}

test "a result that was lost on the way is only sent again" {
  census =
    census_of([Inventory { worker: ann, held: [] }, Inventory { worker: bob, held: [order] }])
  expect orders(ann, census) == Orders {}
  expect orders(bob, census) == Orders { to_send: Map.of_pairs([(order, [Address.coordinator])]) }
}
