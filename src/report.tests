import sim
import tasks
import ./samples { rows_of_size }

fn outcome_with(row_count: Size) -> Outcome {
  Outcome {
    forecasts: [rows_of_size(1).value, rows_of_size(row_count).value],
    journal: [],
    ended_at: 9s,
  }
}

test "figures that differ from the undisturbed run's are never called the same" {
  expect verdict(outcome_with(2), outcome_with(2)).contains("gives the same figures")

  sim.allow_panics(1)
  expect tasks.isolated(() => verdict(outcome_with(2), outcome_with(3))) fails tasks.StopReport {
    reason: :panic,
    ..,
  }
}
