import ./samples {
  bath_sales, chairs_project, leeds_sales, north_total, recipe, rows_of_size, south_parts,
  south_total, york_sales,
}

test "a piece is ready once, when it has all of its parents, and the earliest goes first" {
  held = Map.of([leeds_sales, recipe], id => (PieceId(id), rows_of_size(1)))
  var backlog = Backlog.new(chairs_project().lineage, [north_total, south_total, south_parts], held)
  expect backlog.take_ready() is none

  for parent in [bath_sales, york_sales, york_sales] { backlog.supply(parent) }
  expect backlog.take_ready() == north_total
  expect backlog.take_ready() == south_total
  expect backlog.take_ready() is none

  backlog.supply(south_total)
  expect backlog.take_ready() == south_parts
}
