// Follows slow transfers through the runs of generated plans.
import random
import ../journal { Entry }
import ../lineage { PieceId }
import ../network { Conditions, Outage }
import ../plan { Plan }
import ../protocol { Envelope, WorkerId, heartbeat_interval }
import ../samples { make_slow_plan }
import ../simulation { Faults, Probe }

fn Probe.holds(self, worker: WorkerId, id: PieceId) -> Bool {
  @live_worker(worker) is some(live) and live.held.has(id)
}

// Returns the piece and its receiver, if the message takes one to a worker.
fn transfer_in(envelope: Envelope?) -> (PieceId, WorkerId)? {
  some(Envelope { to: :worker(to), message: :piece(id, _), .. }) = envelope else return none
  (id, to)
}

test "by the time that a slow piece arrives, it has been sent again every five seconds" {
  set_time_limit(120s)
  instant = Faults { network: Conditions { max_delay_ms: 0 } }
  var silent_seeds = List<Int>(), to_busy_workers = 0
  for seed in 0..300 {
    var sample = make_slow_plan(seed, 21s)
    sample.revisions.truncate(1)
    var probe = Probe.new(sample, instant)
    while not probe.is_over() {
      transfer = transfer_in(probe.next_arrival())
      is_new = transfer is some((id, to)) and not probe.holds(to, id)
      probe.step()
      (id, to) = transfer else continue
      worker = probe.live_worker(to) else panic("nobody crashes")
      if not is_new or not worker.held.has(id) { continue }
      if worker.job is not none { to_busy_workers += 1 }

      repeats = probe.count_on_the_way(envelope => transfer_in(envelope) == transfer)
      travel_time = sample.time_per_row * worker.held[id].value.size
      if heartbeat_interval * (repeats + 1) < travel_time { silent_seeds.push_unique(seed) }
    }
  }

  expect silent_seeds == []
  expect to_busy_workers >= 100
}

test "a piece that reaches its worker isn't thrown away, whatever happens to bystanders" {
  set_time_limit(120s)
  var wasteful_seeds = List<Int>()
  for seed in 0..200 {
    // Two bystanders are hardly ever up, so each roll call waits for one of them.
    var sample = Plan { ..make_slow_plan(seed, 21s), workers: 3 }, rng = random.stream(seed, 2)
    sample.revisions.truncate(1)
    var crashes = List<Outage>()
    for machine in 2..=3 {
      for start in rng.below(20)..600 by 20 {
        crashes.push(Outage { machine, start: u32(start), length: 18 })
      }
    }

    var probe = Probe.new(sample, Faults { crashes })
    var arrived_at = Map<PieceId, Duration>(), census_at = 0s
    while not probe.is_over() {
      transfer = transfer_in(probe.next_arrival())
      probe.step()
      if transfer is some((id, to))
          and to == samples.ann
          and probe.project.lineage.is_original(id) {
        _ = arrived_at.get_or_insert(id, probe.now())
      }

      if probe.journal().last() is some(Entry { at, event: :round_began(_, _) }) { census_at = at }

      if probe.now() < census_at + 1s { continue }
      if arrived_at.any((id, at) => at < census_at and not probe.holds(samples.ann, id)) {
        wasteful_seeds.push_unique(seed)
      }
    }
  }

  expect wasteful_seeds == []
}
