// Tells the story of a run, with a line for each event.
import unicode
import ./journal { Entry, Event }
import ./lineage { Lineage }
import ./protocol { Address, Census }
import ./times { format_time }

pub fn timeline(lineage: Lineage, journal: [Entry]) -> Text {
  lines: List<List<Text>> =
    journal.map(entry => [format_time(entry.at), describe(lineage, entry.event)])
  unicode.format_table(lines, [:right, :left])
}

fn describe(lineage: Lineage, event: Event) -> Text {
  match event {
    :published(revision) => "revision {revision + 1} arrives"
    :crashed(machine) => "worker {machine} crashes"
    :restarted(machine) => "worker {machine} restarts"
    :joined(worker) => "worker {worker.machine} joins"
    :written_off(worker) => "worker {worker.machine} is written off"
    :round_began(round, census) => "round {round} begins with {members(census.value)}"
    :started(worker, id) => "worker {worker.machine} starts {lineage.name(id)}"
    :built(worker, id) => "worker {worker.machine} finishes {lineage.name(id)}"
    :read_back(worker, id, _) => "worker {worker.machine} reads the copy of {lineage.name(id)}"
    :transfer_lost(id, to) => "{lineage.name(id)} is lost on its way to {node(to)}"
    :saved(id, _) => "the vault saves {lineage.name(id)}"
    :declined(id) => "the vault declines {lineage.name(id)}"
    :evicted(id) => "the vault evicts {lineage.name(id)}"
    :delivered(id) => "{lineage.name(id)} is delivered"
  }
}

fn members(census: Census) -> Text {
  numbers = census.members.map(inventory => "{inventory.worker.machine}")
  "{if numbers.size == 1 { "worker" } else { "workers" }} {numbers.join(", ")}"
}

fn node(address: Address) -> Text {
  match address {
    :coordinator => "the coordinator"
    :worker(worker) => "worker {worker.machine}"
  }
}
