import sim
import tasks
import ./network { Outage }
import ./samples { chairs, chairs_project }

test budgets_to_try {
  [0]          => [0]
  [3, 1, 0, 3] => [0, 1, 3]
  [10, 9]      => [0, 9, 10]
}

test "a forecast with the wrong figures stops a drill, even if its trial gave up later" {
  sample = plan.parse(chairs)
  project = chairs_project()
  faults = Faults {
    crashes: [Outage { machine: 1, start: 500 }, Outage { machine: 2, start: 500 }],
  }

  undisturbed = simulation.run(sample, project, Faults {})
  expect measure(sample, project, faults, undisturbed) is none

  other = Outcome { ..undisturbed, forecasts: undisturbed.forecasts.reversed() }
  sim.allow_panics(1)
  expect tasks.isolated(() => measure(sample, project, faults, other)) fails tasks.StopReport {
    reason: :panic,
    ..,
  }
}
