// What a run came to, and the facts about it that a report and a drill both need.
import ./journal { Entry }
import ./protocol { WorkerId }
import ./splitting { Release }
import ./tables { Rows }

// There's a forecast for each revision, which is none if the workers were all lost first.
pub data Outcome { forecasts: List<Rows?>, journal: List<Entry>, ended_at: Duration }

pub fn Outcome.is_complete(self) -> Bool { @forecasts.all(forecast => forecast is not none) }

// Panics unless each forecast that was finished has the figures of the undisturbed run.
pub fn Outcome.check_figures(self, undisturbed: Outcome) {
  for revision, rows in @forecasts {
    if rows is not none and rows != undisturbed.forecasts[revision] {
      panic("a recovered forecast differs from the undisturbed one")
    }
  }
}

// Returns when the forecast of this revision was finished.
pub fn Outcome.ready_time(self, release: Release) -> Duration {
  results = Set.of(release.results)
  last = @journal.last_where(entry => entry.event is :delivered(id) and results.has(id))
  max(release.at, last?.at else release.at)
}

// The time that all the workers spent computing. A piece that's cut short counts until its machine
// crashes or the run ends.
pub fn Outcome.computing_time(self) -> Duration {
  var busy_since = Map<Size, Duration>(), total = 0s
  for entry in @journal {
    match entry.event {
      :started(worker, _) => busy_since[worker.machine] = entry.at
      :built(WorkerId { machine, .. }, _) | :crashed(machine) => {
        if busy_since.swap_remove(machine) is some(start) { total += entry.at - start }
      }
      else => {}
    }
  }

  for _, start in busy_since { total += @ended_at - start }
  total
}
