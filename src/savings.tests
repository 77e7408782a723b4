import random
import ./model
import ./network { Outage }
import ./plan { Plan }
import ./samples { chairs, north_parts, north_total, south_total }
import ./simulation { Faults }
import ./splitting

data Totals { accounts: Map<PieceId, CopyAccount>, computed_seconds: Int }

fn totals(sample: Plan, crashes: List<Outage>) -> Totals {
  project = splitting.split(sample)
  journal = simulation.run(sample, project, Faults { crashes }).journal
  computed_seconds = journal.sum(entry => {
    if entry.event is :built(_, id) { Int(project.lineage.pieces[id].seconds) } else { 0 }
  })

  Totals { accounts: accounts(project.lineage, journal), computed_seconds }
}

fn roomy_chairs() -> Plan { Plan { ..plan.parse(chairs), budget_rows: 99 } }

fn all_crash(workers: Size, start: u32) -> List<Outage> {
  List.filled_by(workers, at => Outage { machine: at + 1, start, length: 1 })
}

test "a copy that's never read spares nothing" {
  found = totals(roomy_chairs(), []).accounts
  expect found.size == 6 and found.all((_, account) => account.spared_seconds == 0)
}

test "a copy is credited with its ancestors, and not the copy behind it" {
  found = totals(roomy_chairs(), all_crash(2, 500)).accounts
  expect found[north_parts] == CopyAccount { rows: 2, reads: 1, spared_seconds: 110 }
  expect found[north_total] == CopyAccount { rows: 1 }
}

test "a copy earns credit for each crash that it makes up for" {
  crashes = all_crash(2, 105) + all_crash(2, 112)
  expect totals(roomy_chairs(), crashes).accounts[south_total]
    == CopyAccount { rows: 1, reads: 2, spared_seconds: 200 }
}

// Copies change what a crash interrupts, unless it comes while the workers are idle. Then the two
// runs can be compared to the second.
test "the time spared is the extra computing that a run with no copies does" {
  var cases_with_savings = 0
  set_time_limit(120s)
  for seed in 0..800 {
    var sample = plan.parse(model.make_case(seed).source), rng = random.new(seed)
    var crashes = List<Outage>()
    for number in 1..sample.revisions.size {
      sample.revisions[number].at = 3000s * number
      if rng.chance(0.7) {
        crashes += all_crash(sample.workers, u32(3000 * number - 100))
      }
    }

    with_copies = totals(sample, crashes)
    without = totals(Plan { ..sample, budget_rows: 0 }, crashes)
    spared = with_copies.accounts.values().sum(account => account.spared_seconds)
    expect (seed, spared) == (seed, without.computed_seconds - with_copies.computed_seconds)
    if spared > 0 { cases_with_savings += 1 }
  }

  expect cases_with_savings >= 40
}
