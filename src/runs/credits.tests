// Compares the copies' credit with the extra computing of a real run that has no copies.
import random
import ../journal { Entry }
import ../model
import ../network { Conditions, Outage }
import ../plan { Plan }
import ../protocol { WorkerId }
import ../samples { computed_seconds }
import ../savings
import ../simulation { Faults, Probe }
import ../splitting

// At one moment, some machines crash, some are cut off for good, and messages begin to get lost.
data Disaster { start: u32, crashes: List<Outage>, network: Conditions }

fn make_disaster(seed: Int, workers: Size, within_seconds: Int) -> Disaster {
  var rng = random.stream(seed, 1), crashes = List<Outage>(), cuts = List<Outage>()
  start = u32(rng.below(within_seconds))
  for machine in 1..=workers {
    match rng.below(if machine == 1 { 3 } else { 5 }) {
      0 => {}
      1 | 2 => crashes.push(Outage { machine, start, length: u32(rng.below(70)) })
      3 => crashes.push(Outage { machine, start })
      else => cuts.push(Outage { machine, start })
    }
  }

  Disaster { start, crashes, network: Conditions { loss_percent: 25 * rng.below(2), cuts, seed } }
}

// The network is perfect until the disaster, so that it interrupts the same work with any budget.
fn journal_of(sample: Plan, disaster: Disaster) -> List<Entry> {
  perfect = Conditions { max_delay_ms: 0, cuts: disaster.network.cuts }
  var probe = Probe.new(sample, Faults { crashes: disaster.crashes, network: perfect })
  while probe.next_at().seconds() < disaster.start { probe.step() }
  probe.change_network(disaster.network)
  while not probe.is_over() { probe.step() }
  copy probe.journal()
}

fn writes_off_a_survivor(journal: [Entry], disaster: Disaster) -> Bool {
  struck = (disaster.crashes + disaster.network.cuts).map(outage => WorkerId {
    machine: outage.machine,
    life: 0,
  })

  journal.any(entry => entry.event is :written_off(worker) and not struck.has(worker))
}

test "after a disaster in mid-work, the time spared is the extra computing of a run with no copies" {
  set_time_limit(120s)
  var with_savings = List<Disaster>()
  for seed in 0..800 {
    is_tangled = seed % 2 == 0
    sample = plan.parse(
      if is_tangled { model.make_tangled_plan(seed) } else { model.make_case(seed).source }
    )
    project = splitting.split(sample)
    disaster = make_disaster(seed, sample.workers, if is_tangled { 800 } else { 150 })
    with_copies = journal_of(sample, disaster)
    without = journal_of(Plan { ..sample, budget_rows: 0 }, disaster)

    // Losses can silence a survivor, which is a second disaster that only one of the runs has.
    if writes_off_a_survivor(with_copies + without, disaster) {
      expect disaster.network.loss_percent > 0
      continue
    }

    spared =
      savings.accounts(project.lineage, with_copies).values().sum(account => account.spared_seconds)
    extra =
      computed_seconds(project.lineage, without) - computed_seconds(project.lineage, with_copies)
    expect "seed {seed}: {spared}" == "seed {seed}: {extra}"
    if spared > 0 { with_savings.push(disaster) }
  }

  expect with_savings.count(disaster => not disaster.crashes.is_empty()) >= 200
  expect with_savings.count(disaster => not disaster.network.cuts.is_empty()) >= 50
  expect with_savings.count(disaster => disaster.network.loss_percent > 0) >= 100
}
