import ./samples { chairs }

test "a step gets its columns and its split from its operands" {
  plan = parse(chairs)
  expect plan.tables.map(table => table.columns.join(" "))
    == ["region store product", "product part", "region product", "region product part", "part"]
  expect plan.tables.map(table => table.split_by.join(" "))
    == ["region store", "", "region", "region", ""]
  expect plan.forecast().name == "order"
}

test "the inputs are the first revision" {
  revisions = parse(chairs).revisions
  expect revisions.map(revision => revision.at) == [0s, 1000s]
  expect revisions.map(revision => revision.changes[0].size) == [3, 1]
}

// Returns what's wrong with the sample after one edit.
fn mistake(original: Str, edited: Str) -> Text {
  _ = parse(chairs.replace(original, edited)) catch e { return e.message }
  "nothing"
}

test "a mistake in a table is named" {
  expect mistake(`"name": "parts"`, `"name": "sales"`) == "step sales: another table has this name"
  expect mistake(`"of": "sales"`, `"of": "order"`)
    == "step regional: no input or earlier step is named order"
  expect mistake(`"by": ["part"]`, `"by": ["color"]`) == "step order: there's no column color"
  expect mistake(`["product", "part"]`, `["part", "part"]`)
    == "input recipe: column part is listed twice"
  expect mistake(`["region", "store"]`, `["town"]`) == "input sales: there's no column town"
  expect mistake("multiply", each("add", "subtract"))
    == "step parts: regional and recipe need the same columns, in the same order"
}

test "a mistake in a row is named" {
  row = each(`"seat", -1`, `"seat", 1.5`, `"seat", "1"`, `"seat"`, `7, 1`, `"seat", 1, 1`)
  expect mistake(`"seat", 1`, row).starts_with("input recipe: row 2 needs a text for each column")
  expect mistake(`"seat"`, `"leg"`) == "input recipe: row 2 has the key of an earlier row"
}

test "a mistake in a revision is named" {
  expect mistake(`{ "sales"`, `{ "parts"`) == "revision 2: no input is named parts"
  expect mistake(`"revisions": [`, `"revisions": [{ "at_seconds": 2000, "changes": {} },`)
    == "revision 3: it's earlier than the revision before it"
}

test "a field that's misspelled or out of range is refused" {
  expect mistake("split_by", "split").contains("Did you mean split_by?")
  expect mistake(`"op": "multiply"`, `"op": "multiply", "pre": 2`).contains("steps[1]")
  expect mistake(`"workers": 2`, `"workers": 0`).contains("workers")
  expect mistake(`"seconds": 10,`, `"seconds": -1,`).contains("steps[1].seconds")
  expect parse(`{ "workers": 1, "budget_rows": 0, "inputs": [], "steps": [] }`) fails Invalid {
    message: "there has to be at least one step",
  }
}
