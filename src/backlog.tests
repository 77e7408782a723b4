import ./samples {
  bath_sales, chairs_project, leeds_sales, north_total, recipe, rows_of_size, south_parts,
  south_total, york_sales,
}

fn backlog_of(ids: [PieceId], is_alone: Bool = false) -> Backlog {
  held = Map.of([leeds_sales, recipe], id => (PieceId(id), rows_of_size(1)))
  Backlog.new(
    chairs_project().lineage,
    ids.map(id => Job { piece: id, done_at: 0s }),
    held,
    is_alone,
  )
}

test "a piece is ready once, when it has all of its parents, and the first in turn goes first" {
  var backlog = backlog_of([south_total, north_total, south_parts])
  expect backlog.take_ready() is none

  for parent in [york_sales, york_sales, bath_sales] { backlog.supply(parent) }
  expect backlog.take_ready()?.piece == south_total
  expect backlog.take_ready()?.piece == north_total
  expect backlog.take_ready() is none

  backlog.supply(south_total)
  expect backlog.take_ready()?.piece == south_parts
}

test "a job is out of turn until all of those before it have been taken" {
  var backlog = backlog_of([north_total, south_total, south_parts])
  backlog.supply(bath_sales)
  expect backlog.is_ready_out_of_turn() and backlog.take_ready()?.piece == south_total

  for parent in [south_total, york_sales] { backlog.supply(parent) }
  expect not backlog.is_ready_out_of_turn() and backlog.take_ready()?.piece == north_total
  expect not backlog.is_ready_out_of_turn() and backlog.take_ready()?.piece == south_parts
}

test "a job that's out of turn waits 0.4 seconds, and the next one after it doesn't" {
  var backlog = backlog_of([north_total, south_total, south_parts])
  expect backlog.take_next(0s) == :stay_idle

  backlog.supply(bath_sales)
  expect backlog.take_next(1s) == :wake_at(1400ms)
  expect backlog.take_next(1399ms) == :stay_idle
  expect backlog.take_next(1400ms) is :start(first) and first.piece == south_total

  backlog.supply(south_total)
  expect backlog.take_next(9s) is :start(second) and second.piece == south_parts
}

test "the only worker doesn't wait for a job's turn" {
  var backlog = backlog_of([north_total, south_total], is_alone: true)
  backlog.supply(bath_sales)
  expect backlog.take_next(1s) is :start(job) and job.piece == south_total
}
