// Lists the crashes that a drill tries.
import ./digits { read_number }
import ./network { Outage }
import ./plan { Seconds, WorkerCount }

const max_runs = 10_000

pub type Interval = Seconds where it >= 1

// Workers crash at each multiple of `interval`, for `down` seconds or else for good.
pub data CrashTimes { interval: Interval, down: Seconds? = none }

CrashTimes is Shown {
  fn text(self) -> Text {
    if @down is some(down) { "{@interval}+{down}" } else { "{@interval}" }
  }
}

pub CrashTimes is FromText {
  misfit = "must be EVERY or EVERY+DOWN, in whole seconds, and EVERY can't be 0"

  fn read(text: Str) -> CrashTimes? {
    (interval, down) = text.cut('+')
    var times = CrashTimes { interval: try Interval.of(try read_number(interval)) }
    if down is some(digits) { times.down = try read_number(digits) }
    times
  }
}

// `crashes` has only the trial's own, and not those on the command line.
pub data Trial { seed: Int, crashes: List<Outage> }

pub table Refusal | message: Str {
  no_trials       | "--drill has no trials, as an undisturbed run is over by its first time"
  too_many_runs   | "--drill would take over 10,000 runs, with each trial run for each budget"
  time_too_late   | "--drill would crash a worker later than --crash can"
  seed_too_large  | "--seed is too large for each trial to have the next one"
}

// Lists the trials before `end_seconds`, which is when an undisturbed run ends.
pub fn CrashTimes.trials(
  self,
  end_seconds: Int,
  workers: WorkerCount,
  first_seed: Int,
  budget_count: Size,
) -> List<Trial> {
  require budget_count >= 1
  claim if succeeds {
    every trial in result {
      every crash in trial.crashes {
        1 <= crash.machine <= workers and 0 < crash.start < end_seconds
      }
    }
  }

  claim if succeeds { 1 <= result.size and result.size * budget_count <= 10_000 }
  claim if succeeds {
    every at, trial in result { trial.seed == first_seed + at }
  }

  if end_seconds <= @interval { fail Refusal.no_trials }
  time_count = (end_seconds - 1) / @interval
  groups = @groups(workers)
  if time_count > max_runs / budget_count / groups.size { fail Refusal.too_many_runs }
  if Seconds.of(time_count * @interval) is none { fail Refusal.time_too_late }

  count = time_count * groups.size
  if first_seed.checked_add(count - 1) is none { fail Refusal.seed_too_large }

  List.filled_by(count, at => {
    start = Seconds((at / groups.size + 1) * @interval)
    crashes = groups[at % groups.size].map(machine => Outage { machine, start, length: @down })
    Trial { seed: first_seed + at, crashes }
  })
}

// Returns the machines that crash together, for each of the trials at one time.
fn CrashTimes.groups(self, workers: WorkerCount) -> List<List<Size>> {
  machines = List.filled_by(workers, at => Size(at + 1))
  var groups: List<List<Size>> = machines.map(machine => [machine])
  if @down is not none and workers > 1 { groups.push(machines) }
  groups
}
