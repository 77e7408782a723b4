// Makes up plans, and works out their forecasts in a slow and obvious way: whole tables, one
// revision at a time, with columns found by name. It calls none of the program's code.
import json
import random { Rng }

// `forecasts` has the last table's rows for each revision.
pub data Case { source: Text, workers: Int, forecasts: List<Map<List<Text>, Int>> }

data Row { cells: Map<Text, Text>, quantity: Int }
data Sheet { name: Text, columns: List<Text>, versions: List<List<Row>> }

const all_columns: List<Text> = ["region", "product", "week"]

pub fn make_case(seed: Int) -> Case {
  var rng = random.new(seed), sheets = List<Sheet>(), inputs = List<Text>(), steps = List<Text>()
  var changes = List.filled(1 + rng.below(3), List<Text>())
  for number in 0..2 + rng.below(2) {
    var sheet = Sheet {
      name: "input{number}",
      columns: some_of(edit rng, all_columns),
      versions: [],
    }

    var rows = make_rows(edit rng, sheet.columns, rng.below(12))
    split_by = some_of(edit rng, sheet.columns)
    inputs.push(object([
      ("name", json.quote(sheet.name)),
      ("columns", json.encode(sheet.columns)),
      ("split_by", json.encode(split_by)),
      ("rows", write_rows(sheet.columns, rows)),
    ]))

    sheet.versions.push(rows)
    for revision in 1..changes.size {
      changed = make_rows(edit rng, sheet.columns, rng.below(3))
      changes[revision].push("\"{sheet.name}\": {write_rows(sheet.columns, changed)}")
      rows = rows.filter(row => not changed.any(other => other.cells == row.cells)) + changed
      sheet.versions.push(rows)
    }

    sheets.push(sheet)
  }

  for _ in 0..2 + rng.below(6) { steps.push(add_step(edit rng, edit sheets)) }

  var revisions = List<Text>(), at = 0
  for entries in changes[1..] {
    at += rng.below(200)
    revisions.push(object([("at_seconds", "{at}"), ("changes", "\{{entries.join(",")}}")]))
  }

  workers = 1 + rng.below(4)
  source = object([
    ("workers", "{workers}"),
    ("budget_rows", "{rng.below(16)}"),
    ("transfer_ms_per_row", "{rng.below(2) * 900}"),
    ("inputs", "[{inputs.join(",")}]"),
    ("steps", "[{steps.join(",")}]"),
    ("revisions", "[{revisions.join(",")}]"),
  ])

  last = sheets[sheets.size - 1]
  forecasts =
    last.versions.map(rows => Map.of(rows, row => (key_of(row, last.columns), row.quantity)))
  Case { source, workers, forecasts }
}

// Returns a plan of one-row tables whose steps share many ancestors. It's revised every 100
// seconds.
pub fn make_tangled_plan(seed: Int) -> Text {
  var rng = random.new(seed)
  names = List.filled_by(17, id => json.quote("table{id}"))
  inputs = names[..5].map(name => object([("name", name), ("columns", "[]"), ("rows", "[[1]]")]))

  var steps = List<Text>(), revisions = List<Text>()
  for id in inputs.size..names.size {
    steps.push(object([
      ("name", names[id]),
      ("seconds", "{1 + rng.below(20)}"),
      ("op", json.quote("add")),
      ("left", names[id - 1 - rng.below(3)]),
      ("right", names[rng.below(id)]),
    ]))
  }

  for number in 1..=8 {
    changes = "\{{names[rng.below(inputs.size)]}: [[{number + 1}]]}"
    revisions.push(object([("at_seconds", "{100 * number}"), ("changes", changes)]))
  }

  object([
    ("workers", "{1 + rng.below(4)}"),
    ("budget_rows", "{1 + rng.below(8)}"),
    ("inputs", "[{inputs.join(",")}]"),
    ("steps", "[{steps.join(",")}]"),
    ("revisions", "[{revisions.join(",")}]"),
  ])
}

// Adds a step that reads the latest table, so that the forecast has a long ancestry.
fn add_step(edit rng: Rng, edit sheets: List<Sheet>) -> Text {
  left = sheets[sheets.size - 1]
  op = ["total", "scale", "add", "subtract", "multiply", "multiply"][rng.below(6)]
  operands = sheets.filter(sheet => {
    if op == "multiply" {
      sheet.name.starts_with("input") or sheets.size < 5
    } else {
      sheet.columns == left.columns
    }
  })

  right = operands[rng.below(operands.size)]
  by = some_of(edit rng, left.columns)
  times = rng.below(5)
  columns = match op {
    "total" => by
    "multiply" => left.columns + right.columns.filter(name => not left.columns.has(name))
    else => left.columns
  }

  versions = List.filled_by(left.versions.size, revision => {
    a = left.versions[revision]
    b = right.versions[revision]
    match op {
      "total" =>
        merged(a.map(row => Row { ..row, cells: row.cells.filter((name, _) => by.has(name)) }))
      "scale" => a.map(row => Row { ..row, quantity: (row.quantity * times + 2) / 3 })
      "add" => merged(a + b)
      "subtract" => a.map(row => Row { ..row, quantity: max(row.quantity - amount(b, row), 0) })
      else => a.flat_map(row => b.filter_map(other => product(row, other)))
    }
  })

  name = "step{sheets.size}"
  var fields: List<(Str, Text)> = [
    ("name", json.quote(name)),
    ("seconds", "{rng.below(4) * 13}"),
    ("op", json.quote(op)),
  ]
  fields.append(match op {
    "total" => [("of", json.quote(left.name)), ("by", json.encode(by))]
    "scale" => [("of", json.quote(left.name)), ("times", "{times}"), ("per", "3")]
    else => [("left", json.quote(left.name)), ("right", json.quote(right.name))]
  })

  sheets.push(Sheet { name, columns, versions })
  object(fields)
}

fn amount(rows: [Row], like: Row) -> Int {
  rows.filter(row => row.cells == like.cells).sum(row => row.quantity)
}

fn merged(rows: [Row]) -> List<Row> {
  var totals = List<Row>()
  for row in rows {
    totals.push_unique(Row { ..row, quantity: amount(rows, row) })
  }

  totals
}

fn product(a: Row, b: Row) -> Row? {
  var cells = a.cells
  for name, value in b.cells {
    if cells.get_or_insert(name, value) != value { return none }
  }

  Row { cells, quantity: a.quantity * b.quantity }
}

// Picks most of the names, and sometimes changes their order.
fn some_of(edit rng: Rng, names: [Text]) -> List<Text> {
  var picked = names.filter(_ => rng.chance(0.75))
  if rng.chance(0.3) { rng.shuffle(edit picked) }
  picked
}

fn make_rows(edit rng: Rng, columns: [Text], count: Int) -> List<Row> {
  merged(List.filled_by(count, _ => {
    Row { cells: Map.of(columns, name => (name, "{name}{rng.below(3)}")), quantity: rng.below(6) }
  }))
}

fn key_of(row: Row, columns: [Text]) -> List<Text> { columns.map(name => row.cells[name]) }

fn write_rows(columns: [Text], rows: [Row]) -> Text {
  lines = rows.map(row => key_of(row, columns).map(cell => json.quote(cell)) + ["{row.quantity}"])
  "[{lines.map(cells => "[{cells.join(",")}]").join(",")}]"
}

fn object(fields: [(Str, Text)]) -> Text {
  "\{{fields.map(((name, value)) => "\"{name}\": {value}").join(", ")}}"
}
