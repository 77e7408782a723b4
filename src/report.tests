import sim
import tasks
import ./samples { ann, order, rows_of_size }

fn outcome_with(row_count: Size) -> Outcome {
  Outcome {
    forecasts: [rows_of_size(1).value, rows_of_size(row_count).value],
    journal: [],
    ended_at: 9s,
  }
}

fn verdict_on(asked_rows: Size, undisturbed_rows: Size) -> Text {
  verdict(Runs.checked(outcome_with(asked_rows), outcome_with(undisturbed_rows), none))
}

test "figures that differ from the undisturbed run's are never called the same" {
  expect verdict_on(2, 2).contains("gives the same figures")

  sim.allow_panics(1)
  expect tasks.isolated(() => verdict_on(2, 3)) fails tasks.StopReport { reason: :panic, .. }
}

fn busy_for(time: Duration) -> Outcome {
  Outcome {
    forecasts: [],
    journal: [Entry { at: 0s, event: :started(ann, order) }],
    ended_at: time,
  }
}

test "each sum is rounded, with a half going up, before the difference is taken" {
  expect computing(busy_for(2499ms), busy_for(2500ms))
    == "Workers computed for 0:00:02 in all.\n"
      + "With no copies, they compute for 0:00:03 and finish at 0:00:02. "
      + "Copies really spared 0:00:01.\n"
}

test "no difference is given if only the run with copies gives up" {
  gave_up = Outcome { ..busy_for(2s), forecasts: [none] }
  expect computing(gave_up, busy_for(3s)).ends_with("and finish at 0:00:03.\n")
}
