// Plans as their authors write them, for tests to put together and to change by field. These types
// are apart from those that the program reads a plan into.
import json { Json }

pub data Draft {
  workers: Int = 1,
  budget_rows: Int = 0,
  transfer_ms_per_row: Int? = none,
  inputs: List<Input>,
  steps: List<Step>,
  revisions: List<Correction> = [],
}

pub data Input { name: Text, columns: List<Text>, split_by: List<Text> = [], rows: List<Row> }

// A field that's none is left out of the JSON.
pub data Step {
  name: Text,
  seconds: Int,
  op: Text,
  of: Text? = none,
  by: List<Text>? = none,
  times: Int? = none,
  per: Int? = none,
  left: Text? = none,
  right: Text? = none,
  pin: Bool? = none,
}

pub data Correction { at_seconds: Int, changes: Map<Text, List<Row>> = Map() }

pub type Row = List<json.Tree>

pub Draft is Json

pub fn Draft.read(source: Str) -> Draft { json.decode_strict<Draft>(source) }

pub fn Draft.source(self) -> Text { json.encode(self) }

pub fn Draft.step(self, name: Str) -> edit Step {
  @steps[@steps.find_where(step => step.name == name) else panic("no step has this name")]
}

pub fn Draft.with_pin(take self, name: Str, pin: Bool = true) -> Draft {
  @step(name).pin = pin
  self
}

// Adds a revision that changes or adds one row.
pub fn Draft.correct(edit self, at_seconds: Int, input: Str, take changed: Row) {
  var correction = Correction { at_seconds }
  correction.changes[input] = [changed]
  @revisions.push(correction)
}

// The key is written with spaces between its columns.
pub fn row(key: Str, quantity: Int) -> Row {
  key.words().map(word => json.Tree.text("{word}")) + [json.decode<json.Tree>("{quantity}")]
}

pub fn total(name: Str, seconds: Int, of: Str, by: List<Text> = []) -> Step {
  Step { name, seconds, op: "total", of, by }
}

pub fn scale(name: Str, seconds: Int, of: Str, times: Int? = none, per: Int? = none) -> Step {
  Step { name, seconds, op: "scale", of, times, per }
}

pub fn add(name: Str, seconds: Int, left: Str, right: Str) -> Step {
  Step { name, seconds, op: "add", left, right }
}

pub fn subtract(name: Str, seconds: Int, left: Str, right: Str) -> Step {
  Step { name, seconds, op: "subtract", left, right }
}

pub fn multiply(name: Str, seconds: Int, left: Str, right: Str) -> Step {
  Step { name, seconds, op: "multiply", left, right }
}
