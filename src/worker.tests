import ./protocol { Lease }
import ./samples {
  ann, bath_sales, bob, census_of, chairs_project, north_parts, recipe, rows_of_size, south_parts,
  south_total,
}

fn Worker.hear(edit self, now: Duration, message: Message, round: Size = 1) -> Outbox {
  @receive(now, Envelope { from: :coordinator, to: :worker(@id), round, message })
  @take_outbox()
}

fn original(id: PieceId) -> Message { :piece(id, chairs_project().releases[0].originals[id]) }

// Returns a worker that has the south to build and has asked for its inputs, with a lease for 30s.
fn briefed_worker() -> Worker {
  census = census_of([Inventory { worker: ann, held: [north_parts] }])
  var worker = Worker.new(ann, Frozen.of(chairs_project().lineage), 10ms)
  _ = worker.hear(0s, :roll_call)
  _ = worker.hear(0s, :census(Frozen.of(census)))
  _ = worker.hear(0s, :lease(Lease { until: 30s, is_durable: worker.is_durable }))
  worker
}

fn Worker.wake_at(edit self, now: Duration) {
  var calculator = Calculator.new()
  @wake(now, edit calculator)
}

fn Worker.messages_at_tick(edit self, now: Duration) -> List<Message> {
  @tick(now)
  @take_outbox().envelopes.map(envelope => envelope.message)
}

test "a lost input is asked for again, and work starts when it arrives" {
  var worker = briefed_worker()
  _ = worker.hear(1s, original(recipe))
  expect worker.messages_at_tick(5s).has(:fetch([bath_sales]))

  outbox = worker.hear(6s, original(bath_sales))
  expect outbox.events == [:started(ann, south_total)] and outbox.alarm == 106s
}

test "a costly piece is offered until the vault answers, but not while out of touch" {
  var worker = briefed_worker()
  _ = worker.hear(1s, original(bath_sales))
  worker.wake_at(101s)
  offer =
    Message.offer(south_total, SavedCopy { rows: worker.held[south_total], rebuild_seconds: 100 })
  expect worker.take_outbox().envelopes.map(envelope => envelope.message) == [offer]
  expect not worker.messages_at_tick(105s).has(offer)

  _ = worker.hear(106s, :lease(Lease { until: 135s, is_durable: worker.is_durable }))
  expect worker.messages_at_tick(110s).has(offer)

  _ = worker.hear(111s, :offer_settled(south_total))
  expect not worker.messages_at_tick(115s).has(offer)
}

test "no job starts after the lease has run out" {
  var worker = briefed_worker()
  expect worker.hear(30s, original(bath_sales)).events == []
  expect worker.hear(31s, :lease(Lease { until: 60s, is_durable: worker.is_durable })).events
    == [:started(ann, south_total)]
}

test "a roll call pauses the orders, but the job goes on and is reported" {
  var worker = briefed_worker()
  _ = worker.hear(1s, original(bath_sales))
  inventory = Inventory {
    worker: ann,
    held: [],
    job: Job { piece: south_total, done_at: 101s },
    incoming: Map.of_pairs([(recipe, [south_parts])]),
  }

  expect worker.hear(2s, :roll_call, round: 2).envelopes[0].message
    == :heartbeat(Heartbeat { sent_at: 2s, inventory: Frozen.of(inventory) })

  _ = worker.hear(3s, original(recipe), round: 1)
  expect not worker.held.has(recipe)

  _ = worker.hear(99s, original(recipe), round: 2)
  _ = worker.hear(99s, :lease(Lease { until: 200s, is_durable: worker.is_durable }), round: 2)
  worker.wake_at(101s)
  expect not worker.take_outbox().events.has(:started(ann, south_parts))
}

test "a piece from an earlier round is taken from any sender, unless it's counted as missing" {
  var worker = briefed_worker()
  _ = worker.hear(1s, original(recipe), round: 0)
  _ = worker.hear(1s, :piece(south_total, rows_of_size(1)), round: 0)
  stale = Envelope { from: :worker(bob), to: :worker(ann), round: 0, message: original(bath_sales) }
  worker.receive(1s, stale)
  expect worker.held.keys() == [recipe, bath_sales]
}

test "during a roll call, transfers are still asked for, and what arrives waits for the census" {
  var worker = briefed_worker()
  _ = worker.hear(1s, :roll_call, round: 2)
  expect worker.messages_at_tick(5s).has(:fetch([bath_sales, recipe]))

  _ = worker.hear(6s, original(bath_sales))
  _ = worker.hear(6s, :piece(south_parts, rows_of_size(1)))
  census = census_of([Inventory { worker: ann, held: [north_parts] }])
  expect worker.hear(7s, :census(Frozen.of(census)), round: 2).events
    == [:started(ann, south_total)]
  expect worker.held.keys() == [bath_sales]
}

test "a worker that only waits for its first inputs, or for a lease, doesn't ask for other work" {
  var worker = briefed_worker()
  expect worker.load(20s) == :busy
  _ = worker.hear(30s, original(bath_sales))
  expect worker.job is none and worker.load(35s) == :busy

  _ = worker.hear(36s, :lease(Lease { until: 200s, is_durable: worker.is_durable }))
  worker.wake_at(136s)
  expect worker.load(140s) == :idle
}
