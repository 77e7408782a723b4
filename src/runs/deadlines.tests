// A forecast doesn't wait for crashes or corrections to stop.
import random
import ../drafts { Draft, scale, subtract, total }
import ../model
import ../network { Conditions, Outage }
import ../plan { Plan, Revision }
import ../protocol { heartbeat_interval }
import ../samples { all_rows, chairs, make_faults }
import ../simulation { Faults, Probe, run }
import ../splitting
import ../tables { Rows }

// Returns when the last piece of the first revision's forecast was delivered.
fn first_forecast_at(sample: Plan, faults: Faults) -> Duration {
  project = splitting.split(sample)
  results = project.releases[0].results
  journal = run(sample, project, faults).journal
  journal.last_where(entry => entry.event is :delivered(id) and results.has(id))?.at else 0s
}

test "a forecast doesn't wait for corrections to stop, when they come faster than a transfer" {
  var sample = Plan { ..plan.parse(chairs), time_per_row: 90s }
  correction = sample.revisions.pop() else panic("the sample has one")
  uncorrected = first_forecast_at(sample, Faults {})
  for minute in 1..=120 {
    sample.revisions.push(Revision { ..correction, at: 1m * minute })
  }

  expect first_forecast_at(sample, Faults {}) < uncorrected * 2
}

test "a machine that keeps crashing doesn't hold up the one that stays up" {
  machine = each(1, 2)
  crashes = List.filled_by(60, at => Outage { machine, start: u32(60 * (at + 1)), length: 1 })
  alone = first_forecast_at(Plan { ..plan.parse(chairs), workers: 1 }, Faults {})
  expect first_forecast_at(plan.parse(chairs), Faults { crashes }) < alone * 2
}

// The time that the first forecast takes if nothing is done in parallel, and each transfer waits
// for two heartbeats.
fn one_at_a_time(sample: Plan) -> Duration {
  project = splitting.split(sample)
  rows = all_rows(project)
  var time = 0s
  for id, piece in project.lineage.pieces {
    if piece.first_revision > 0 or project.lineage.is_original(id) { continue }
    time += Duration.from_seconds(piece.seconds)
    for sent in piece.parents + [id] {
      time += sample.time_per_row * rows[sent].value.size + heartbeat_interval * 2
    }
  }

  time
}

test "however often new rounds begin, a forecast is no later than if its work were done in turn" {
  set_time_limit(120s)
  var late_seeds = List<Int>()
  for seed in 0..300 {
    var sample = plan.parse(model.make_case(seed).source), rng = random.stream(seed, 2)
    sample.time_per_row = 1s * rng.below(40)
    sample.revisions.truncate(1)
    limit = one_at_a_time(sample)

    // These change nothing, but each one starts a round.
    gap = 6 + rng.below(60)
    for number in 1..=limit.seconds() / gap + 1 {
      sample.revisions.push(Revision { at: 1s * gap * number, changes: Map() })
    }

    if first_forecast_at(sample, Faults {}) > limit { late_seeds.push(seed) }
  }

  expect late_seeds == []
}

test "while one machine stays up, the forecast comes though all the others keep crashing" {
  set_time_limit(120s)
  var late_seeds = List<Int>()
  for seed in 0..300 {
    var sample = plan.parse(model.make_case(seed).source), rng = random.stream(seed, 2)
    sample.workers += 1
    sample.revisions.truncate(1)

    // The sound machine may have to wait for a crash before it's given each piece.
    gap = 6 + rng.below(30)
    limit = one_at_a_time(sample) + 1s * gap * splitting.split(sample).lineage.pieces.size

    sound = 1 + rng.below(sample.workers)
    var crashes = List<Outage>()
    for machine in 1..=sample.workers {
      if machine == sound { continue }
      for start in rng.below(gap)..limit.seconds() + gap by gap {
        crashes.push(Outage { machine, start: u32(start), length: 1 })
      }
    }

    if first_forecast_at(sample, Faults { crashes }) > limit { late_seeds.push(seed) }
  }

  expect late_seeds == []
}

type Trouble = crashes | corrections | both

// Gives every machine but one a cycle of crashes, or corrects an input again and again, or both, on
// a network that may be bad. The trouble outlasts the deadline.
fn meets_deadline(take sample: Plan, trouble: Trouble, seed: Int, deadline: Duration) -> Bool {
  var rng = random.stream(seed, 2), crashes = List<Outage>()
  sample.workers = u16(3 + rng.below(4))
  sound = 1 + rng.below(sample.workers)
  for machine in 1..=sample.workers {
    if machine == sound or trouble is :corrections { continue }
    down = 1 + rng.below(40)
    period = down + 1 + rng.below(25)
    for start in rng.below(period)..deadline.seconds() + period by period {
      crashes.push(Outage { machine, start: u32(start), length: u32(down) })
    }
  }

  sample.revisions.truncate(1)
  gap = 2 + rng.below(20)
  if trouble is not :crashes {
    for number in 1..=deadline.seconds() / gap + 1 {
      var rows = Rows()
      rows[[]] = number + 1
      sample.revisions.push(Revision {
        at: 1s * gap * number,
        changes: Map.of_pairs([(Size(0), rows)]),
      })
    }
  }

  (loss_percent, delay) = [(0, 0), (0, 200), (30, 200), (0, 10_000)][rng.below(4)]
  faults = Faults { crashes, network: Conditions { loss_percent, max_delay_ms: u16(delay), seed } }
  var probe = Probe.new(sample, faults)
  while probe.now() <= deadline {
    if probe.has_first_forecast() { return true }
    probe.step()
  }

  false
}

test "whatever the trouble, the sound worker builds the pieces that no other could finish" {
  set_time_limit(120s)
  trouble = each(Trouble.all)
  late_seeds = List.filled_by(40, seed => seed).filter(seed => {
    // At most twelve steps of a minute each.
    var sample = plan.parse(model.make_tangled_plan(seed))
    for edit table in sample.tables {
      if edit table.step is some(step) { step.seconds = 60 }
    }

    not meets_deadline(sample, trouble, seed, 30m)
  })

  expect late_seeds == []
}

test "whatever the trouble, the sound worker gets through many short pieces between roll calls" {
  set_time_limit(120s)
  draft = Draft {
    inputs: [samples.one_figure("stock", 1), samples.store_sales(300, split_by: ["store"])],
    steps: [
      scale("next", 1, of: "sales"),
      total("all", 1, of: "next"),
      subtract("order", 1, left: "all", right: "stock"),
    ],
  }

  sample = plan.parse(draft.source())
  trouble = each(Trouble.all)
  expect List
      .filled_by(20, seed => seed)
      .filter(seed => not meets_deadline(sample, trouble, seed, 15m))
    == []
}

test "once the forecasts are delivered and the outages have passed, nothing more happens" {
  var restless_seeds = List<Int>()
  for seed in 0..300 {
    var sample = plan.parse(model.make_tangled_plan(seed))
    sample.revisions.push(Revision { at: 1h, changes: Map() })
    outages = make_faults(seed, sample.workers, outage_limit: 24, within_seconds: 900)
    faults = Faults { ..outages, network: Conditions { cuts: outages.network.cuts, seed } }
    journal = run(sample, splitting.split(sample), faults).journal
    if journal.any(entry => 45m < entry.at < 1h) { restless_seeds.push(seed) }
  }

  expect restless_seeds == []
}
