// Reads the file in which forecasters give their inputs, their steps and a storage budget.
import format
import json { Json }
import ./tables { Divisor, Join, Operation, Quantity, Rows }

pub type Seconds = u32
pub type WorkerCount = u16 where it >= 1
pub type TableId = Size

// A step's operands come before it in `tables`, and the last table is the forecast. The first
// revision holds the inputs as they are at the start.
pub data Plan {
  workers: WorkerCount,
  budget_rows: Size,
  time_per_row: Duration,  // how long a row takes to send
  tables: List<Table>,
  revisions: List<Revision>,
}

// A table has a piece for each combination of values in its `split_by` columns. An input has no
// step.
pub data Table { name: Text, columns: List<Text>, split_by: List<Text>, step: Step? = none }

pub data Step {
  operation: Operation,
  left: TableId,
  right: TableId? = none,
  seconds: Seconds,  // the time that it takes to compute one piece
  is_pinned: Bool,   // its pieces get copies, whatever they cost to rebuild
}

// Each changed row replaces the one with the same key, or is added.
pub data Revision { at: Duration, changes: Map<TableId, Rows> }

pub data Invalid { message: Text }

data PlanFile {
  workers: WorkerCount,
  budget_rows: Size,
  transfer_ms_per_row: u32 = 10,
  inputs: List<InputEntry>,
  steps: List<StepEntry>,
  revisions: List<RevisionEntry> = [],
}

data InputEntry { name: Text, columns: List<Text>, split_by: List<Text> = [], rows: List<Cells> }
data StepEntry { name: Text, seconds: Seconds, pin: Bool = false, formula: format.Flat<Formula> }
data RevisionEntry { at_seconds: Seconds, changes: Map<Text, List<Cells>> }
type Cells = List<json.Tree>

type Formula = total(Total) | scale(Scale) | add(Pair) | subtract(Pair) | multiply(Pair)
data Total { of: Text, by: List<Text> }
data Scale { of: Text, times: Quantity = 1, per: Divisor = 1 }
data Pair { left: Text, right: Text }

PlanFile is Json
Formula is Json { tag = :member("op") }

pub fn parse(source: [u8]) -> Plan {
  file = json.decode_strict<PlanFile>(source) catch e { fail Invalid { message: "{e}" } }
  if file.steps.is_empty() {
    fail Invalid { message: "there has to be at least one step" }
  }

  var plan = Plan {
    workers: file.workers,
    budget_rows: file.budget_rows,
    time_per_row: Duration.from_ms(file.transfer_ms_per_row),
    tables: [],
    revisions: [],
  }

  for input in file.inputs { within("input {input.name}", () => plan.add_input(input)) }
  for step in file.steps { within("step {step.name}", () => plan.add_step(step)) }

  changes = Map.of(file.inputs, input => (input.name, input.rows))
  plan.add_revision(RevisionEntry { at_seconds: 0, changes })
  for revision in file.revisions {
    within("revision {plan.revisions.size + 1}", () => plan.add_revision(revision))
  }

  plan
}

pub fn Plan.forecast(self) -> read Table { @tables[@tables.size - 1] }

// Returns where each of the wanted columns is among `columns`.
pub fn positions(columns: [Text], wanted: [Text]) -> List<Size> {
  wanted.map(name => columns.find(name) else panic("columns are checked as the plan is read"))
}

// Says which part of the file a mistake is in.
fn within(part: Str, read_part: fn() fails Invalid) {
  read_part() catch e { fail Invalid { message: "{part}: {e.message}" } }
}

fn Plan.add_table(edit self, take table: Table) {
  if @tables.any(other => other.name == table.name) {
    fail Invalid { message: "another table has this name" }
  }

  @tables.push(table)
}

fn Plan.find_table(self, name: Str) -> TableId {
  @tables.find_where(table => table.name == name)
    else fail Invalid { message: "no input or earlier step is named {name}" }
}

fn Plan.add_input(edit self, input: InputEntry) {
  check_columns(input.columns, among: input.columns)
  check_columns(input.split_by, among: input.columns)
  @add_table(Table { name: input.name, columns: input.columns, split_by: input.split_by })
}

fn check_columns(names: [Text], among: [Text]) {
  for at, name in names {
    if not among.has(name) { fail Invalid { message: "there's no column {name}" } }
    if names[..at].has(name) { fail Invalid { message: "column {name} is listed twice" } }
  }
}

// A step's table is split as finely as its operands allow, so that each of its rows is in one
// piece.
fn Plan.add_step(edit self, entry: StepEntry) {
  (left_id, right_id) = @operands(entry.formula.value)
  left = @tables[left_id]
  right = @tables[right_id else left_id]

  var columns = left.columns, split_by = left.split_by
  operation: Operation = match entry.formula.value {
    :total(total) => {
      check_columns(total.by, among: left.columns)
      columns = total.by
      split_by.retain(name => total.by.has(name))
      :total(positions(left.columns, total.by))
    }
    :scale(scale) => :scale(scale.times, scale.per)
    :add(_) => {
      check_same_columns(left, right)
      split_by.retain(name => right.split_by.has(name))
      :add
    }
    :subtract(_) => {
      check_same_columns(left, right)
      :subtract
    }
    :multiply(_) => {
      for name in right.columns { columns.push_unique(name) }
      for name in right.split_by { split_by.push_unique(name) }
      :multiply(join_of(left, right))
    }
  }

  step = Step {
    operation,
    left: left_id,
    right: right_id,
    seconds: entry.seconds,
    is_pinned: entry.pin,
  }

  @add_table(Table { name: entry.name, columns, split_by, step })
}

fn Plan.operands(self, formula: Formula) -> (TableId, TableId?) {
  match formula {
    :total(Total { of, .. }) | :scale(Scale { of, .. }) => (@find_table(of), none)
    :add(pair) | :subtract(pair) | :multiply(pair) =>
      (@find_table(pair.left), @find_table(pair.right))
  }
}

fn check_same_columns(left: Table, right: Table) {
  if left.columns != right.columns {
    fail Invalid {
      message: "{left.name} and {right.name} need the same columns, in the same order",
    }
  }
}

fn join_of(left: Table, right: Table) -> Join {
  shared_columns = right.columns.filter(name => left.columns.has(name))
  extra_columns = right.columns.filter(name => not left.columns.has(name))
  Join {
    left_shared: positions(left.columns, shared_columns),
    right_shared: positions(right.columns, shared_columns),
    right_extra: positions(right.columns, extra_columns),
  }
}

fn Plan.add_revision(edit self, entry: RevisionEntry) {
  at = Duration.from_seconds(entry.at_seconds)
  if @revisions.last() is some(previous) and at < previous.at {
    fail Invalid { message: "it's earlier than the revision before it" }
  }

  var changes = Map<TableId, Rows>()
  for name, rows in entry.changes {
    id = @tables.find_where(table => table.name == name and table.step is none)
      else fail Invalid { message: "no input is named {name}" }
    within("input {name}", () => changes[id] = read_rows(rows, @tables[id].columns.size))
  }

  @revisions.push(Revision { at, changes })
}

fn read_rows(entries: [Cells], column_count: Size) -> Rows {
  var rows = Rows()
  for at, cells in entries {
    (key, quantity) = read_row(cells, column_count) else fail Invalid {
      message: "row {at + 1} needs a text for each column, and then a whole number that's 0 or more",
    }

    if rows.has(key) {
      fail Invalid { message: "row {at + 1} has the key of an earlier row" }
    }

    rows[key] = quantity
  }

  rows
}

fn read_row(cells: [json.Tree], column_count: Size) -> (List<Text>, Quantity)? {
  if cells.size != column_count + 1 { return none }

  var key = List<Text>()
  for cell in cells[..column_count] { key.push(try cell.as_text()) }
  (key, try Quantity.of(try cells[column_count].as_int()))
}
