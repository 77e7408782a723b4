// Plans that the tests of several modules use.
import ./plan
import ./protocol { Census, Inventory, Progress, WorkerId }
import ./splitting { Project }
import ./tables { Rows }

// Three stores in two regions, with a correction to the south's sales after 1,000 seconds.
pub const chairs: Str = embed "../examples/chairs.json"

pub fn chairs_project() -> Project { splitting.split(plan.parse(chairs)) }

// The ids of the sample's pieces, in its first revision.
pub const leeds_sales = 0
pub const york_sales = 1
pub const bath_sales = 2
pub const recipe = 3
pub const north_total = 4
pub const south_total = 5
pub const north_parts = 6
pub const south_parts = 7
pub const order = 8

// Returns a flag for each of the sample's pieces, which is set for the first inputs and for these.
pub fn inputs_and(others: [Size]) -> List<Bool> {
  List.filled_by(chairs_project().lineage.pieces.size, id => id <= recipe or others.has(id))
}

pub fn rows_of_size(size: Size) -> Frozen<Rows> {
  var rows = Rows()
  for row in 0..size { rows[["row {row}"]] = 1 }
  Frozen.of(rows)
}

pub const ann = WorkerId { machine: 1, life: 0 }
pub const bob = WorkerId { machine: 2, life: 0 }

// Returns a census in which the sample's first forecast is unfinished.
pub fn census_of(members: List<Inventory>, copies: [Size] = []) -> Census {
  progress = Frozen.of(Progress { is_durable: inputs_and(copies), unfinished: [order] })
  Census { taken_at: 0s, members, progress }
}
