// Plans and faults that the tests of several modules use.
import random
import ./calculator { Calculator }
import ./drafts { Draft, Input, Row, row, scale, total }
import ./journal { Entry }
import ./lineage { Lineage }
import ./model
import ./network { Conditions, Outage }
import ./plan { Plan }
import ./protocol { Census, Inventory, Progress, WorkerId }
import ./simulation { Faults }
import ./splitting { Project }
import ./tables { Rows }

// Three stores in two regions, with a correction to the south's sales after 1,000 seconds.
pub const chairs: Str = embed "../examples/chairs.json"

pub const furniture: Str = embed "../examples/furniture.json"

// The parts for the south's chairs are too many to count.
pub fn too_many_chairs() -> Draft {
  var draft = Draft.read(chairs)
  draft.inputs[0].rows[2] = row("south bath chair", 9_000_000_000_000_000_000)
  draft
}

pub fn chairs_project() -> Project { splitting.split(plan.parse(chairs)) }

// The ids of the sample's pieces, in its first revision.
pub const leeds_sales = 0
pub const york_sales = 1
pub const bath_sales = 2
pub const recipe = 3
pub const north_total = 4
pub const south_total = 5
pub const north_parts = 6
pub const south_parts = 7
pub const order = 8

// Returns a flag for each of the sample's pieces, which is set for the first inputs and for these.
pub fn inputs_and(others: [Size]) -> List<Bool> {
  List.filled_by(chairs_project().lineage.pieces.size, id => id <= recipe or others.has(id))
}

pub fn rows_of_size(size: Size) -> Frozen<Rows> {
  var rows = Rows()
  for row in 0..size { rows[["row {row}"]] = 1 }
  Frozen.of(rows)
}

pub const ann = WorkerId { machine: 1, life: 0 }
pub const bob = WorkerId { machine: 2, life: 0 }

// Returns a census in which the sample's first forecast is unfinished.
pub fn census_of(members: List<Inventory>, copies: [Size] = []) -> Census {
  progress = Frozen.of(Progress { is_durable: inputs_and(copies), unfinished: [order] })
  Census { taken_at: 0s, members, progress }
}

pub fn regional_sales() -> Input {
  rows: List<Row> = [row("north chair", 7), row("south chair", 5)]
  Input { name: "sales", columns: ["region", "product"], split_by: ["region"], rows }
}

// Each store sells 1.
pub fn store_sales(store_count: Int, split_by: List<Text> = []) -> Input {
  rows = List.filled_by(store_count, at => row("s{at}", 1))
  Input { name: "sales", columns: ["store"], split_by, rows }
}

// An input that has no columns.
pub fn one_figure(name: Str, quantity: Int) -> Input {
  Input { name, columns: [], rows: [row("", quantity)] }
}

// Returns a plan that takes 100 seconds for each region, 300 for their total and 10 for the order.
// The south sells one more chair at each of the given seconds.
pub fn two_regions(workers: Int, budget_rows: Int, corrected_at: [Int] = []) -> Draft {
  var draft = Draft {
    workers,
    budget_rows,
    inputs: [regional_sales()],
    steps: [
      scale("regional", 100, of: "sales", times: 2),
      total("national", 300, of: "regional", by: ["product"]),
      scale("order", 10, of: "national"),
    ],
  }

  for number, at in corrected_at { draft.correct(at, "sales", row("south chair", 6 + number)) }
  draft
}

// Returns a plan for several workers, with steps so long that waiting for one stands out.
pub fn make_slow_plan(seed: Int, time_per_row: Duration) -> Plan {
  source = if seed % 2 == 0 { model.make_tangled_plan(seed) } else { model.make_case(seed).source }
  var sample = Plan { ..plan.parse(source), workers: u16(2 + seed % 3), time_per_row }
  for edit table in sample.tables {
    if edit table.step is some(step) { step.seconds *= 15 }
  }

  sample
}

// Pins about a third of the steps.
pub fn with_some_pins(take sample: Plan, seed: Int) -> Plan {
  var rng = random.stream(seed, 3)
  for edit table in sample.tables {
    if edit table.step is some(step) { step.is_pinned = rng.chance(0.35) }
  }

  sample
}

// The tests' own reading of a piece's pin, apart from the program's.
pub fn is_pinned(lineage: Lineage, id: Size) -> Bool {
  lineage.tables[lineage.pieces[id].table].step?.is_pinned == true
}

// Every machine may crash or be cut off, even all at once, but the first always comes back.
pub fn make_faults(
  seed: Int,
  workers: Int,
  outage_limit: Int = 8,
  within_seconds: Int = 300,
) -> Faults {
  var rng = random.stream(seed, 1), crashes = List<Outage>(), cuts = List<Outage>()
  for _ in 0..rng.below(outage_limit) {
    machine = 1 + rng.below(workers)
    length: u32? = if machine > 1 and rng.chance(0.2) { none } else { u32(rng.below(70)) }
    outage = Outage { machine, start: u32(rng.below(within_seconds)), length }
    if rng.chance(0.7) { crashes.push(outage) } else { cuts.push(outage) }
  }

  loss_percent = [0, 0, 20, 50][rng.below(4)]
  max_delay_ms = u16([0, 200, 3000, 40_000][rng.below(4)])
  Faults { crashes, network: Conditions { loss_percent, max_delay_ms, cuts, seed } }
}

// Returns the rows of every piece, in all of the revisions.
pub fn all_rows(project: Project) -> Map<Size, Frozen<Rows>> {
  var held = Map<Size, Frozen<Rows>>(), calculator = Calculator.new()
  for release in project.releases {
    for id, rows in release.originals { held[id] = rows }
  }

  for id in 0..project.lineage.pieces.size {
    if not held.has(id) {
      held[id] = Frozen.of(calculator.compute(project.lineage, id, held))
    }
  }

  held
}

// Returns the time that a run spent on the pieces that it finished.
pub fn computed_seconds(lineage: Lineage, journal: [Entry]) -> Int {
  journal.sum(entry => if entry.event is :built(_, id) {
    Int(lineage.pieces[id].seconds)
  } else {
    0
  })
}

// Returns the time that it takes to build the pieces whose flags are set.
pub fn seconds_of(lineage: Lineage, is_built: [Bool]) -> Int {
  List
    .filled_by(is_built.size, id => if is_built[id] { Int(lineage.pieces[id].seconds) } else { 0 })
    .sum()
}
