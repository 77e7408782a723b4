import random
import ./model
import ./network { Outage }
import ./plan { Plan }
import ./journal { Event }
import ./protocol { Progress }
import ./samples {
  ann, bob, chairs, make_faults, north_parts, north_total, south_total, with_some_pins,
}
import ./savings_model
import ./simulation { Faults }
import ./splitting

data Totals { accounts: Map<PieceId, CopyAccount>, computed_seconds: Int }

fn totals(sample: Plan, crashes: List<Outage>) -> Totals {
  project = splitting.split(sample)
  journal = simulation.run(sample, project, Faults { crashes }).journal
  Totals {
    accounts: accounts(project.lineage, journal),
    computed_seconds: samples.computed_seconds(project.lineage, journal),
  }
}

fn roomy_chairs() -> Plan { Plan { ..plan.parse(chairs), budget_rows: 99 } }

fn all_crash(workers: Size, start: u32) -> List<Outage> {
  List.filled_by(workers, at => Outage { machine: at + 1, start, length: 1 })
}

test "a copy that's never read spares nothing" {
  found = totals(roomy_chairs(), []).accounts
  expect found.size == 6 and found.all((_, account) => account.spared_seconds == 0)
}

test "a copy is credited with its ancestors, and not the copy behind it" {
  found = totals(roomy_chairs(), all_crash(2, 500)).accounts
  expect found[north_parts] == CopyAccount { rows: 2, reads: 1, spared_seconds: 110 }
  expect found[north_total] == CopyAccount { rows: 1 }
}

test "a copy earns credit for each crash that it makes up for" {
  crashes = all_crash(2, 105) + all_crash(2, 112)
  expect totals(roomy_chairs(), crashes).accounts[south_total]
    == CopyAccount { rows: 1, is_kept: false, reads: 2, spared_seconds: 200 }
}

// A chain of steps, whose last two are done again when the stock is corrected.
const restocking = `
  { "workers": 2, "budget_rows": 2,
    "inputs": [
      { "name": "sales", "columns": [], "rows": [[9]] },
      { "name": "stock", "columns": [], "rows": [[1]] }],
    "steps": [
      { "name": "trend", "seconds": 100, "op": "scale", "of": "sales" },
      { "name": "demand", "seconds": 10, "op": "scale", "of": "trend" },
      { "name": "shortage", "seconds": 1, "op": "subtract", "left": "demand", "right": "stock" },
      { "name": "order", "seconds": 5, "op": "scale", "of": "shortage" }],
    "revisions": [{ "at_seconds": 1000, "changes": { "stock": [[2]] } }] }
  `

const trend = 2
const demand = 3
const first_shortage = 4
const first_order = 5
const second_shortage = 7
const second_order = 8

// A journal of that plan, written by hand.
data Story { lineage: Lineage, copies: List<PieceId>, events: List<Event>, round: Size = 0 }

fn Story.new(copies: List<PieceId>) -> Story {
  lineage = splitting.split(plan.parse(restocking)).lineage
  Story { lineage, copies, events: copies.map(id => Event.saved(id, 1)) }
}

fn Story.begin_round(edit self, wanted: PieceId, members: List<Inventory>) {
  is_durable =
    List.filled_by(@lineage.pieces.size, id => @lineage.is_original(id) or @copies.has(id))
  progress = Frozen.of(Progress { is_durable, unfinished: [wanted] })
  @round += 1
  @events.push(:round_began(@round, Frozen.of(Census { taken_at: 0s, members, progress })))
}

fn Story.read(edit self, reader: WorkerId, id: PieceId) {
  @events.push(:read_back(reader, id, @round))
}

fn Story.accounts(self) -> Map<PieceId, CopyAccount> {
  accounts(@lineage, @events.map(event => Entry { at: 0s, event }))
}

fn Story.spared(self) -> List<Int> { @accounts().values().map(account => account.spared_seconds) }

test "a reader that was only cut off still has the work that it was spared" {
  var story = Story([first_shortage, second_shortage])
  for reader in [ann, bob] {
    story.begin_round(first_order, [Inventory { worker: reader, held: [] }])
    story.read(reader, first_shortage)
  }

  story.begin_round(second_order, [Inventory { worker: ann, held: [first_shortage] }])
  story.read(ann, second_shortage)
  expect story.spared() == [222, 1]
}

test "a copy earns nothing if it's only read to rebuild what another copy had spared" {
  var story = Story([trend, first_shortage])
  story.begin_round(first_order, [
    Inventory { worker: ann, held: [] },
    Inventory { worker: bob, held: [trend] },
  ])
  story.read(ann, first_shortage)
  expect story.spared() == [0, 11]

  // With no copies, Ann would have built the demand before Bob was lost, and wouldn't need the
  // trend.
  story.begin_round(second_order, [Inventory { worker: ann, held: [first_shortage] }])
  story.read(ann, trend)
  story.events.push(:built(ann, demand))
  expect story.spared() == [0, 1]
}

test "a copy that two workers read spares its work once" {
  var story = Story([demand])
  story.begin_round(first_order, [ann, bob].map(worker => Inventory { worker, held: [] }))
  for reader in [ann, bob] { story.read(reader, demand) }
  expect story.accounts()[demand] == CopyAccount { rows: 1, reads: 2, spared_seconds: 110 }
}

test "a copy that's evicted and saved again is kept, and still has its credit" {
  var story = Story([demand])
  story.begin_round(first_order, [Inventory { worker: ann, held: [] }])
  story.read(ann, demand)
  story.events += [:evicted(demand), :saved(demand, 1)]
  expect story.accounts()[demand] == CopyAccount { rows: 1, reads: 1, spared_seconds: 110 }
}

test "a read doesn't count if the next round has begun without its reader" {
  var story = Story([demand])
  for worker in [ann, bob] {
    story.begin_round(first_order, [Inventory { worker, held: [] }])
  }

  story.events.push(:read_back(ann, demand, 1))
  expect story.accounts()[demand] == CopyAccount { rows: 1 }
}

// Copies change what a crash interrupts, unless it comes while the workers are idle. Then the two
// runs can be compared to the second.
test "the time spared is the extra computing that a run with no copies does" {
  var cases_with_savings = 0
  set_time_limit(120s)
  for seed in 0..800 {
    var sample = plan.parse(model.make_case(seed).source), rng = random.new(seed)
    var crashes = List<Outage>()
    for number in 1..sample.revisions.size {
      sample.revisions[number].at = 3000s * number
      if rng.chance(0.7) {
        crashes += all_crash(sample.workers, u32(3000 * number - 100))
      }
    }

    with_copies = totals(sample, crashes)
    without = totals(Plan { ..sample, budget_rows: 0 }, crashes)
    spared = with_copies.accounts.values().sum(account => account.spared_seconds)
    expect (seed, spared) == (seed, without.computed_seconds - with_copies.computed_seconds)
    if spared > 0 { cases_with_savings += 1 }
  }

  expect cases_with_savings >= 40
}

// Compares each account with the model's, and returns whether the copies spared anything.
fn check_against_model(sample: Plan, faults: Faults) -> Bool {
  project = splitting.split(sample)
  journal = simulation.run(sample, project, faults).journal
  spared = savings_model.spared_work(project.lineage, journal)
  found = accounts(project.lineage, journal)
  expect spared.all(work => found.has(work.saved))
  for id, account in found {
    pieces = spared.filter(work => work.saved == id).map(work => project.lineage.pieces[work.piece])
    expect account.spared_seconds == pieces.sum(piece => Int(piece.seconds))
  }

  found.any((_, account) => account.spared_seconds > 0)
}

fn check_tangled_plan(seed: Int) -> Bool {
  sample = plan.parse(model.make_tangled_plan(seed))
  check_against_model(
    sample,
    make_faults(seed, sample.workers, outage_limit: 24, within_seconds: 900),
  )
}

test "under crashes, cuts and losses at any time, each copy gets the model's credit" {
  set_time_limit(120s)
  var cases_with_savings = 0
  for seed in 0..400 {
    case = model.make_case(seed)
    if check_against_model(plan.parse(case.source), make_faults(seed, case.workers)) {
      cases_with_savings += 1
    }

    if check_tangled_plan(seed) { cases_with_savings += 1 }
  }

  expect cases_with_savings >= 300
}

test "in a tangled plan from any seed, each copy gets the model's credit" (seed: Int) {
  _ = check_tangled_plan(seed)
}

test "with some steps pinned, each copy gets the model's credit" {
  set_time_limit(120s)
  var cases_with_savings = 0
  for seed in 0..200 {
    sample = with_some_pins(plan.parse(model.make_tangled_plan(seed)), seed)
    faults = make_faults(seed, sample.workers, outage_limit: 24, within_seconds: 900)
    if check_against_model(sample, faults) { cases_with_savings += 1 }
  }

  expect cases_with_savings >= 100
}

test "in runs that were once credited too much, each copy gets the model's credit" {
  expect check_tangled_plan(each(3459, 6284, 6389, 8602, 8724, 9557))
}
