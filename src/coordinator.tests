import ./journal { Event }
import ./protocol { Address, Inventory, Load }
import ./samples {
  ann, bob, chairs_project, north_parts, north_total, order, rows_of_size, south_total,
}

const bob_reborn = WorkerId { machine: 2, life: 1 }

// Returns a coordinator that has called round 1, with room for one row.
fn new_coordinator() -> Coordinator {
  project = chairs_project()
  var coordinator = Coordinator.new(Frozen.of(project.lineage), 1, [ann, bob])
  coordinator.publish(project.releases[0])
  _ = coordinator.take_outbox()
  coordinator
}

fn Coordinator.hear(
  edit self,
  now: Duration,
  from: WorkerId,
  round: Size,
  message: Message,
) -> Outbox {
  @receive(now, Envelope { from: :worker(from), to: :coordinator, round, message })
  @take_outbox()
}

fn Coordinator.hear_inventory(edit self, now: Duration, worker: WorkerId, round: Size) -> Outbox {
  inventory = Frozen.of(Inventory { worker, held: [] })
  @hear(now, worker, round, :heartbeat(Heartbeat { sent_at: now, inventory }))
}

fn Coordinator.members(self) -> List<WorkerId> {
  [ann, bob, bob_reborn].filter(worker => @rounds.standing(worker) is :member)
}

fn working_coordinator() -> Coordinator {
  var coordinator = new_coordinator()
  for worker in [ann, bob] { _ = coordinator.hear_inventory(0s, worker, 1) }
  coordinator
}

fn count_censuses(outbox: Outbox) -> Int {
  outbox.envelopes.count(envelope => envelope.message is :census(_))
}

fn offer(id: PieceId) -> Message {
  :offer(id, SavedCopy { rows: rows_of_size(1), rebuild_seconds: 100 })
}

test "the census waits for every member, and is sent again to one that missed it" {
  var coordinator = new_coordinator()
  expect count_censuses(coordinator.hear_inventory(1s, ann, 1)) == 0
  expect coordinator.hear_inventory(1s, bob, 0).envelopes.map(each => each.message) == [:roll_call]
  expect count_censuses(coordinator.hear_inventory(2s, bob, 1)) == 2
  expect count_censuses(coordinator.hear_inventory(6s, ann, 1)) == 1
}

test "a silent worker is written off, and gets twice as long if it turns up" {
  var coordinator = new_coordinator()
  _ = coordinator.hear_inventory(1s, ann, 1)
  coordinator.tick(30s)
  outbox = coordinator.take_outbox()
  expect outbox.events is [:written_off(lost), :round_began(1, _)] and lost == bob
  expect count_censuses(outbox) == 1

  expect coordinator.hear_inventory(40s, bob, 1).events == [:joined(bob)]
  coordinator.tick(99s)
  expect coordinator.members() == [bob]
  coordinator.tick(100s)
  expect coordinator.members() == []
}

test "a lease counts from when the heartbeat was sent" {
  var coordinator = working_coordinator()
  outbox = coordinator.hear(20s, ann, 1, :heartbeat(Heartbeat { sent_at: 5s, inventory: none }))
  expect outbox.envelopes[0].message is :lease(lease) and lease.until == 35s
}

test "a restarted machine replaces its earlier life, which is then ignored" {
  var coordinator = new_coordinator()
  reborn = WorkerId { ..bob, life: 1 }
  expect coordinator.hear_inventory(1s, reborn, 0).events == [:joined(reborn)]
  expect coordinator.hear_inventory(2s, bob, 2) == Outbox {}
  expect coordinator.members() == [ann, reborn]
}

test "a member's result or offer is taken even if it outlasts its round" {
  var coordinator = working_coordinator()
  result = Message.piece(order, rows_of_size(2))
  expect coordinator.hear(1s, ann, 0, offer(north_total)).events == [:saved(north_total, 1)]
  expect coordinator.hear(2s, ann, 0, result).events == [:delivered(order)]
  expect coordinator.hear(3s, ann, 1, result).events == []
}

test "a result or an offer is left unanswered until a census has counted its worker" {
  var coordinator = new_coordinator()
  message = each(offer(north_total), Message.piece(order, rows_of_size(2)))
  expect coordinator.hear(1s, ann, each(0, 1), message) == Outbox {}
}

test "a member's result or offer is taken during a roll call" {
  var coordinator = working_coordinator()
  coordinator.publish(chairs_project().releases[1])
  _ = coordinator.take_outbox()
  expect coordinator.hear(1s, ann, 1, offer(north_total)).events == [:saved(north_total, 1)]
  expect coordinator.finish_first_forecast() == [:delivered(order)]
}

test "a request from an earlier round is served, but starts no round if its copy is gone" {
  var coordinator = working_coordinator()
  served = coordinator.hear(1s, ann, 0, :fetch([samples.recipe])).envelopes
  expect served is [Envelope { message: :piece(id, _), .. }] and id == samples.recipe
  expect coordinator.hear(1s, ann, 0, :fetch([north_total])) == Outbox {}
}

test "asking for an evicted copy starts a new round" {
  var coordinator = working_coordinator()
  _ = coordinator.hear(1s, ann, 1, offer(north_total))
  expect coordinator.hear(2s, ann, 1, offer(north_parts)).events
    == [:evicted(north_total), :saved(north_parts, 1)]
  expect coordinator.hear(3s, bob, 1, :fetch([north_total])).envelopes.map(each => each.round)
    == [2, 2]
}

// Publishes the correction to the south's sales, and returns the events. Round 2 then begins.
fn Coordinator.correct(edit self) -> List<Event> {
  @publish(chairs_project().releases[1])
  events = @take_outbox().events
  for worker in [ann, bob] { _ = @hear_inventory(1s, worker, 2) }
  events
}

fn Coordinator.finish_first_forecast(edit self) -> List<Event> {
  @hear(1s, ann, 1, :piece(order, rows_of_size(2))).events
}

test "a finished forecast's copy is evicted when a correction arrives" {
  var coordinator = working_coordinator()
  _ = coordinator.hear(1s, ann, 1, offer(south_total))
  expect coordinator.finish_first_forecast() == [:delivered(order)]
  expect coordinator.correct() == [:published(1), :evicted(south_total)]
}

test "a corrected piece's copy is evicted when its forecast is finished" {
  var coordinator = working_coordinator()
  _ = coordinator.hear(1s, ann, 1, offer(south_total))
  expect coordinator.correct() == [:published(1)]
  expect coordinator.finish_first_forecast() == [:delivered(order), :evicted(south_total)]
}

test "an outdated piece is declined though it fits, and a late request for it starts no round" {
  var coordinator = working_coordinator()
  _ = coordinator.finish_first_forecast()
  _ = coordinator.correct()
  outbox = coordinator.hear(2s, ann, 2, offer(south_total))
  expect outbox.events == [:declined(south_total)]
  expect outbox.envelopes.map(each => each.message) == [:offer_settled(south_total)]
  expect coordinator.hear(3s, bob, 2, :fetch([south_total])) == Outbox {}
}

test "a new round is called if one member is idle while another is backed up" {
  (load, until, calls) = each((Load.idle, 11s, 2), (Load.idle, 10s, 0), (Load.busy, 11s, 0))
  var coordinator = working_coordinator()
  for (worker, reported) in [(ann, load), (bob, Load.backed_up(until))] {
    heartbeat = Heartbeat { sent_at: 5s, inventory: none, load: reported }
    _ = coordinator.hear(5s, worker, 1, :heartbeat(heartbeat))
  }

  coordinator.tick(10s)
  expect coordinator.take_outbox().envelopes.count(each => each.message is :roll_call) == calls
}

fn called(outbox: Outbox) -> List<Address> {
  outbox.envelopes.filter(each => each.message is :roll_call).map(each => each.to)
}

test "a revision doesn't start a roll call again, and is in its census" {
  var coordinator = new_coordinator()
  _ = coordinator.hear_inventory(0s, ann, 1)
  coordinator.publish(chairs_project().releases[1])
  expect called(coordinator.take_outbox()) == []
  expect coordinator.hear_inventory(1000s, bob, 1).events is [:round_began(1, census)]
    and census.progress.unfinished.size == 2
}

test "the worker that has crashed least is called last, and gets leases until then" {
  var coordinator = working_coordinator()
  expect called(coordinator.hear_inventory(1s, bob_reborn, 0)) == [:worker(bob_reborn)]
  outbox = coordinator.hear(5s, ann, 1, :heartbeat(Heartbeat { sent_at: 5s, inventory: none }))
  expect outbox.envelopes is [Envelope { round: 1, message: :lease(_), .. }]
  expect called(coordinator.hear_inventory(6s, bob_reborn, 2)) == [:worker(ann)]
}

test "a worker that joins during a roll call holds it up only until the next tick" {
  var coordinator = new_coordinator()
  _ = coordinator.hear_inventory(1s, ann, 1)
  expect called(coordinator.hear_inventory(2s, bob_reborn, 0)) == [:worker(bob_reborn)]
  coordinator.tick(5s)
  expect count_censuses(coordinator.take_outbox()) == 1
  expect count_censuses(coordinator.hear_inventory(6s, bob_reborn, 1)) == 0

  coordinator.tick(10s)
  expect called(coordinator.take_outbox()) == [:worker(bob_reborn)]
}
