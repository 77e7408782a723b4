import ./model
import ./plan
import ./samples { chairs }

fn ancestry(lineage: Lineage) -> List<Text> {
  List.filled_by(lineage.pieces.size, id => {
    parents = lineage.pieces[id].parents.map(parent => lineage.name(parent))
    "{lineage.name(id)} <- {parents.join(", ")}"
  })
}

test "a revision replaces just the pieces that descend from a changed row" {
  project = split(plan.parse(chairs))
  expect ancestry(project.lineage) == [
    "sales[north,leeds] r1 <- ",
    "sales[north,york] r1 <- ",
    "sales[south,bath] r1 <- ",
    "recipe r1 <- ",
    "regional[north] r1 <- sales[north,leeds] r1, sales[north,york] r1",
    "regional[south] r1 <- sales[south,bath] r1",
    "parts[north] r1 <- regional[north] r1, recipe r1",
    "parts[south] r1 <- regional[south] r1, recipe r1",
    "order r1 <- parts[north] r1, parts[south] r1",
    "sales[south,bath] r2 <- ",
    "regional[south] r2 <- sales[south,bath] r2",
    "parts[south] r2 <- regional[south] r2, recipe r1",
    "order r2 <- parts[north] r1, parts[south] r2",
  ]

  expect project.releases.map(release => release.originals.keys()) == [[0, 1, 2, 3], [9]]
  expect project.releases.map(release => release.results) == [[8], [12]]
}

test "a revision that repeats a figure shares the whole forecast" {
  project = split(plan.parse(chairs.replace(`"chair", 6`, `"chair", 5`)))
  expect project.releases.map(release => release.results) == [[8], [8]]
}

test "a figure that's changed back gets a new piece, since the old one skips a revision" {
  undo = `6]] } }, { "at_seconds": 1000, "changes": { "sales": [["south", "bath", "chair", 5]] } }`
  project = split(plan.parse(chairs.replace(`6]] } }`, undo)))
  expect project.releases.map(release => release.originals.keys()) == [[0, 1, 2, 3], [9], [13]]
  expect ancestry(project.lineage).last() == "order r3 <- parts[north] r1, parts[south] r3"
}

test "a new store changes its region's total" {
  project = split(plan.parse(chairs.replace(`"bath", "chair", 6`, `"hove", "chair", 6`)))
  expect ancestry(project.lineage)
    .has("regional[south] r2 <- sales[south,bath] r1, sales[south,hove] r2")
}

test "a piece is never made anew from the parents that it already had" {
  for seed in 0..500 {
    pieces = split(plan.parse(model.make_case(seed).source)).lineage.pieces
    derived = pieces.filter(piece => not piece.parents.is_empty())
    expect Set.of(
      derived.map(piece => (piece.table, copy piece.label, piece.parents.sorted()))
    ).size == derived.size
  }
}
