# Save It or Recompute It

Simulated workers compute a furniture maker's demand forecast, piece by piece. They copy the pieces
that would be costly to recreate to durable storage, within a budget. When machines crash or
transfers are lost, they trace backward through each piece's ancestry and rebuild only what's
missing. The report has the forecast, the time that each copy spared, and what was recomputed.

## Running it

    stet build    # writes tmp/main
    tmp/main examples/furniture.json --crash 2@650 --crash 1@900+60 --loss 10
    tmp/main examples/chairs.json --crash 2@105 --timeline

The first run loses worker 2 for good at second 650, worker 1 for a minute at second 900, and a tenth
of all messages. Add `--budget 0` to see the same faults with no copies. The second lists every
event, and its report ends like this:

    Copies, with a budget of 2 rows
    piece               rows  now      reads   spared
    regional[south] r1     1  evicted      1  0:01:40
    regional[north] r1     1  kept         0  0:00:00
    regional[south] r2     1  kept         0  0:00:00
    total                  2  kept            0:01:40

    Recomputed after 1 crash and 0 lost transfers
    piece            worker  started     cost
    parts[south] r1       1  0:02:15  0:00:10
    total                             0:00:10

    Finished at 0:19:20. An undisturbed run gives the same figures at 0:19:20.
    Workers computed for 0:07:15 in all.
    With no copies, they compute for 0:08:55 and finish at 0:19:20. Copies really spared 0:01:40.

`r1` is the revision in which a piece first appears. `--help` lists the other options. The exit code
is 1 if a forecast couldn't be finished, 2 for a mistake in the options or the plan, and 3 if output
was lost.

## Choosing a budget
A drill tries crashes all through the run, with each budget, and chooses one:

    tmp/main examples/furniture.json --drill 60+60 --budgets 6,12,18,24 --deadline 1260

It prints this in place of the report:

    Trials: 116. Finished with every budget: 116.
    budget  gave up  mean computing  mean wait  longest wait  late
         0        0         0:50:16    0:15:14       0:25:01    11
         6        0         0:48:35    0:14:20       0:22:00     3
        12        0         0:45:22    0:13:24       0:18:00     0
        18        0         0:44:53    0:13:19       0:18:00     0
        24        0         0:45:02    0:13:20       0:18:00     0
    Choose --budget 12
    Repeat its longest wait with --seed 40 --crash 1@600+60 --crash 2@600+60 --crash 3@600+60

- **Trials.** `--drill EVERY[+DOWN]` tries each multiple of EVERY seconds before the end of an
  undisturbed run with no copies. At each, there's a trial that crashes each worker, for DOWN seconds
  or else for good. With DOWN and several workers, one more crashes them all. Your own `--workers`,
  `--loss`, `--delay`, `--cut` and `--crash` apply to every trial, and seeds count up from `--seed`.
- **Budgets.** Every trial is run with 0 and with each of `--budgets`, or else `--budget`, or else
  the plan's. A drill with no trials, or over 10,000 runs, is refused.
- **Figures.** A run's wait is the longest that a forecast took from its revision's arrival. With
  `--deadline SECONDS`, a run is late if it gives up or waits longer. The means cover only the trials
  that finished with every budget, and the longest wait all that finished with that one. A time that
  covers no trials is `-`.
- **The choice** is the budget that gave up least. Among those it's the one with fewest late runs, or
  with no deadline the least mean computing, and then the smallest. If no run finished, none is
  chosen and the exit code is 1. If every run is late, it can choose budget 0, so try a longer
  deadline, or none.

To see the longest wait, run the plan with your own faults, then the options from the last two lines,
and `--timeline`, which a drill doesn't take.

**A limit:** a drill's times don't follow your `--delay` or `--seed`. They stop at the end of an
undisturbed run with the default delay and seed. With a long `--delay`, the trials last longer than
that, and no crash is tried in their last part.

## What copies spared
A run's report gives two times spared. **Judge a budget by "Copies really spared",** in its last line.

- The table's `spared` column is a credit. When a copy is read, it's credited in full with the
  rebuilding that would have been needed just then. Use it to see which copies recovery relied on.
- "Copies really spared" is measured. The same command is run again with `--budget 0`, and this
  run's computing time is taken from that one's. It reads "Copies really cost" if this run computed
  for longer. It's left out if either run gives up, and so is its whole line if the budget is 0.

They differ when the rebuilding would have been cut short, by another crash or by a worker that
comes back with the piece. A copy can also let a worker press on with a piece that a cut-off one is
still computing, which only the measured time counts. The furniture plan with `--cut 1@1800+40`
credits its copies with 0:11:50, and they really spare about ten seconds.

The measured time varies with the seed: the two runs send different messages, so one seed doesn't
lose or delay the same ones. That goes for a drill's budgets too, so give it plenty of trials.

## Writing a plan
A plan is JSON, and [examples/chairs.json](examples/chairs.json) is a short one to start from.

| Field | What it gives |
|-|-|
| `workers` | The number of machines |
| `budget_rows` | How many rows the copies may have in all |
| `transfer_ms_per_row` | How long a row takes to send, which is 10 if it's left out |
| `inputs` | Tables, each with a `name`, `columns` and `rows`. A row has a text for each column, and then a whole quantity. The table has a piece for each combination of values in its optional `split_by` columns |
| `steps` | Derived tables, each with a `name`, an `op` and the `seconds` that one piece takes, and optionally a [`pin`](#pinning-a-step). The last one is the forecast |
| `revisions` | Optional corrections, each with `at_seconds` and `changes`, which has new or replaced rows by input name. Each revision gets a forecast of its own |

| `op` | Its fields | Its result |
|-|-|-|
| `total` | `of`, `by` | Sums by the listed columns |
| `scale` | `of`, `times`, `per` | Each quantity × `times` ÷ `per`, rounded up. Both are 1 if they're left out |
| `multiply` | `left`, `right` | The product of each pair of rows that agree on the columns they share |
| `add` | `left`, `right` | The sum of two tables with the same columns |
| `subtract` | `left`, `right` | The left table's rows less the right one's, stopping at 0 |

**Keys match exactly.** With no warning, `multiply` drops a row that has no match, and a correction
with a new key adds a row.

**Every piece costs the step's full `seconds`, even an empty one.** A step is cut into pieces like this:
- `scale` has a piece for each piece of `of`, and `subtract` for each of `left`.
- `total` stays split by the split columns that are in `by`, and `add` by those that both tables are
  split by.
- `multiply` has one for each pair of pieces that agree on the columns that both are split by. So
  1,000 stores times recipes that are split into 1,000 products make a million pieces.

## Pinning a step
If you know which step is worth saving, give it `"pin": true`. In the furniture plan:

    { "name": "next_week", "pin": true, "seconds": 300, "op": "scale", "of": "by_region",
      "times": 55, "per": 100 }

Then lose every worker before the correction to the north:

    tmp/main examples/furniture.json --budget 9 --crash 1@1000+10 --crash 2@1000+10 --crash 3@1000+10

Without the pin, the vault trades `next_week` away, and recomputing costs 0:12:40. With it, the south
and the west are read back, and recomputing costs 0:02:40.

- Each piece of a pinned step gets a copy when it's computed, even if it's quicker to rebuild. In a
  full vault, unpinned copies give way to it, no more than are needed, even if recovery gets longer.
- A pinned copy never gives way to another piece. An unpinned piece is weighed against unpinned
  copies only, and is declined if they can't free enough rows.
- **The budget still holds.** A pinned piece is declined if the other pinned copies leave no room for
  it. Only `--timeline` shows that, and the piece isn't offered again. Allow for two revisions of a
  piece if a correction may arrive before the previous forecast is finished.
- **A run doesn't wait for pinned copies** that are still on their way when it finishes.
- **An outdated copy still goes,** pinned or not, since no forecast can use it.
- A pin computes nothing extra and changes no figures. It does nothing on the last step, or on one
  that the forecast doesn't depend on.
- `pin` is `true` or `false`, which is the same as leaving it out. An input can't have one.

## How it works
Workers ([src/worker.stet](src/worker.stet)) keep pieces in memory. A coordinator
([src/coordinator.stet](src/coordinator.stet)) keeps the durable vault and notices who has gone
silent. After any change it gathers a census of who holds what, from which each worker traces
backward and takes its share ([src/protocol.stet](src/protocol.stet)). The schedule
([src/placing.stet](src/placing.stet)) leaves no worker idle while a needed piece could start, apart
from the time that messages, transfers and noticing a fault take. It isn't always the best possible,
and [NOTES.md](NOTES.md) has one exception, for machines that keep crashing.

A worker offers a copy of a piece that's pinned, or slower to rebuild than to write and read back. A
full vault takes an unpinned one only if the exchange shortens recovery from the loss of every worker
([src/copies.stet](src/copies.stet)). That's a rule of thumb, and a larger budget can even do worse.

A piece is outdated when it belongs neither to the latest revision that has arrived, nor to an
earlier one whose forecast is unfinished ([src/revisions.stet](src/revisions.stet)). Its copy is
evicted at that moment, and an offer of it is declined even if it fits.

**A limit:** pieces aren't offered again after a revision. A piece that the vault evicted or declined
for lack of room gets no copy when room comes free, unless it's recomputed. So a crash after many
corrections can cost as much as with no copies, even for pieces that none of them touched.

A report takes up to three simulated runs: yours, an undisturbed one and one with no copies. A plan
with 4,000 pieces takes under a second in all, one with 80,000 about three, and one with 200,000
about 13. Simulated time costs too: a year takes 35 seconds with 3 workers, and three minutes
with 16.

**These are slow or large:** hundreds of workers, thousands of corrections, and tens of thousands of
stores that have a lasting cut, or are multiplied by their own total.

A drill ([src/drill.stet](src/drill.stet)) shares its runs among the cores. On four, 10,000 runs of
the furniture plan take about two seconds, and 700 runs of a plan with 4,000 pieces take nine.

## How sure it is
**Proved,** for calls that return. That the program never panics is only tested. So are reading the
plan, handing its budget, inputs and pins to the vault and the workers, and printing what happened.
- **Budget.** The vault's copies never have more rows than its budget, and it never drops or changes
  an original input. It's never asked to save a copy that doesn't fit, or to evict one that it lacks.
- **Outdated copies.** The vault never keeps one.
- **Eviction.** Any other copy is evicted only as a new one is saved, and couldn't have stayed
  beside it. The copies chosen to give way free enough rows, and wouldn't if any one of them stayed.
  If the new copy fits already, the choice is to save it and evict nothing. Whether an exchange is
  worth making, and which copies go first, is only tested.
- **Pins.** Once a pinned copy is in the vault, it stays there, unchanged, until it's outdated.
  Whenever a pinned piece is weighed, it's judged worth a copy. The choice is then to save it, unless
  it's outdated or the other pinned copies leave no room. No other piece's copy counts as pinned.

  Those four rules share two gaps. **That a copy gets saved at all is only tested:** that its worker
  offers it, that the offer arrives, and that the vault does what was chosen. And "outdated" goes by
  the coordinator's count of what each forecast still lacks, which is only tested too.
- **Recovery.** Going by the census of who holds what, each missing piece that an unfinished
  forecast needs is given to exactly one worker, once, and no other piece is given to any. This
  rests on a check of each schedule, below. That the census is true, and that workers put what
  they're given in order, fetch its parents and build it, is only tested.
- **Revisions.** A forecast's pieces and all of their ancestors belong to its revision. A piece of an
  input has exactly its rows as of each revision that it belongs to. That a forecast has all of its
  pieces, that a piece has all of its parents, and that their rows are computed and delivered
  correctly, is only tested.
- **Credits.** A copy's time spared is the sum of the times of the pieces that it's credited with.
  It's never negative, and is 0 if the copy wasn't read. A piece is credited only if the census shows
  that it needn't be built, but would have to be with no copies. It's credited at most once for each
  census, and not again while a worker that holds a credit for it is in the census. That a copy gets
  any credit, which copy gets it, and taking it back are only tested.
- **A drill's choice.** Going by the figures in its table, no budget beats the chosen one, and one is
  chosen unless no run finished. Going by each run's result, the table is right about how many gave
  up, and about the longest wait and the first trial that had it. A mean is rounded to the nearest
  second, with a half going up. Measuring each run, which trials the means cover, and counting late
  runs are only tested.
- **A drill's trials.** A drill that isn't refused has at least one trial and at most 10,000 runs.
  Its seeds count up from the first, and it crashes only real workers, before its end time. Finding
  that time, listing every trial, and refusing a drill only when it should be, are only tested.

**Checked on every run**
- Each finished forecast equals the one from an undisturbed run, in each of a drill's runs too.
- A round's schedule places every missing piece on one of its members.
- A worker whose read is credited is a member of that round.

**Only tested,** on hundreds of generated plans
- Under crashes, cuts, losses and delays, the run finishes if one worker comes back, and each
  revision's figures match a separate whole-table model, with or without pins.
- The vault saves, declines and evicts for each offer just what a plain model of its rules does.
- An undisturbed run computes the same pieces with pins as without, and offers each pinned piece
  that isn't part of a forecast.
- Nothing arrives from a worker that has crashed, and each piece that it had on the way counts as lost.
- A forecast doesn't wait for revisions to stop coming, or for the other workers to stop crashing,
  even with both at once on a slow or lossy network.
- A slow transfer is asked for every five seconds, by a busy worker too, and an input that has arrived
  isn't thrown away because other workers crash.
- Whenever a worker starts a piece, an unfinished result needs it, and neither the vault nor any
  worker in the round has it.
- If messages take no time, no worker is idle while a needed piece could start. With delays, slow
  transfers and a crash, some piece starts within the time that those and three heartbeats take.
- "Workers computed for" is the time that workers had a job, and the line about a run with no copies
  agrees with what the same command prints with `--budget 0`.
- A drill prints just what's worked out from the reports of its trials, run one by one with each
  budget. This test has 80 plans.
- The copies' total credit equals the extra computing of a real run with no copies, in two cases. In
  one, all the machines crash together between revisions. In the other, some crash or are cut off
  for good at one moment in mid-work, and messages may be lost from then on, but no survivor is
  written off.
- Under any other faults the two runs part ways, so each copy's time is compared with a plain model
  of the rules in [NOTES.md](NOTES.md). There the credit can be well above the real difference,
  as when a cut-off worker comes back with the pieces.
