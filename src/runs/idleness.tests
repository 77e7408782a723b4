// No worker sits idle while a needed piece could start.
import random
import ../network { Conditions, Outage }
import ../plan { Plan }
import ../protocol { heartbeat_interval }
import ../recovery
import ../samples { all_rows, make_slow_plan }
import ../simulation { Faults, Probe }
import ../splitting

// Looks at the live workers and the vault, and not at any census or schedule.
fn Probe.is_idle_with_work_to_do(self) -> Bool {
  if not @has_worker(worker => worker.job is none) { return false }

  exists = List.filled_by(@project.lineage.pieces.size, id => {
    @coordinator().vault.get(id) is not none or @has_worker(worker => worker.held.has(id))
  })

  is_begun =
    List.filled_by(exists.size, id => exists[id] or @has_worker(worker => worker.job?.piece == id))
  for id, is_needed in recovery.trace_back(
    @project.lineage,
    @coordinator().unfinished.keys(),
    is_begun,
  ) {
    if is_needed and @project.lineage.pieces[id].parents.all(parent => exists[parent]) {
      return true
    }
  }

  false
}

// Returns the longest stretch in which a worker was idle, a needed piece had all of its parents,
// and nothing was started.
fn longest_idleness(sample: Plan, faults: Faults) -> Duration {
  var probe = Probe.new(sample, faults)
  var longest = 0s, since: Duration? = none
  while not probe.is_over() {
    first_new = probe.journal().size
    probe.step()
    if since is some(start) { longest = max(longest, probe.now() - start) }
    entries = probe.journal()[first_new..]
    if entries.is_empty() { continue }
    if entries.any(entry => entry.event is :started(_, _)) { since = none }
    since = if probe.is_idle_with_work_to_do() { since else probe.now() } else { none }
  }

  longest
}

fn longest_transfer(sample: Plan) -> Duration {
  sizes = all_rows(splitting.split(sample)).map((_, rows) => rows.value.size)
  sample.time_per_row * (sizes.max() else 0)
}

test "if messages take no time, no worker is ever idle while a needed piece could start" {
  set_time_limit(120s)
  instant = Faults { network: Conditions { max_delay_ms: 0 } }
  for seed in 0..200 {
    expect (seed, longest_idleness(make_slow_plan(seed, 0s), instant)) == (seed, 0s)
  }
}

test "a worker is idle only for as long as messages, transfers and noticing a crash take" {
  set_time_limit(120s)
  var idle_seeds = List<Int>()
  for seed in 0..400 {
    var rng = random.stream(seed, 2)
    sample = make_slow_plan(seed, [10ms, 300ms, 2s][rng.below(3)])
    var faults = Faults {
      network: Conditions { max_delay_ms: u16([0, 200, 2000][rng.below(3)]), seed },
    }

    var limit = heartbeat_interval * 3
      + 1ms * Int(faults.network.max_delay_ms) * 8
      + longest_transfer(sample) * 2
    if rng.chance(0.5) {
      faults.crashes.push(Outage {
        machine: 2,
        start: u32(rng.below(900)),
        length: u32(rng.below(90)),
      })

      limit += 35s
    }

    if longest_idleness(sample, faults) > limit { idle_seeds.push(seed) }
  }

  expect idle_seeds == []
}
