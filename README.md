# Save It or Recompute It

This program computes a furniture maker's demand forecast on simulated machines, which you can crash
or cut off. It shows which intermediate results were worth saving, and how much storage to allow for
them.

## A first run
This turns the chair sales of three stores into an order for legs and seats. Two machines share the
work, and the second crashes for good at second 105:

    stet build
    tmp/main examples/chairs.json --crash 2@105

It prints this report:

    Forecast order, revision 1, ready at 0:03:15
    part  quantity
    leg         48
    seat        12

    Forecast order, revision 2, ready at 0:19:20
    part  quantity
    leg         52
    seat        13

    Copies, with a budget of 2 rows
    piece               rows  now      reads   spared
    regional[south] r1     1  evicted      1  0:01:40
    regional[north] r1     1  kept         0  0:00:00
    regional[south] r2     1  kept         0  0:00:00
    total                  2  kept            0:01:40

    Recomputed after 1 crash and 0 lost transfers
    piece            worker  started     cost
    parts[south] r1       1  0:02:15  0:00:10
    total                             0:00:10

    Finished at 0:19:20. An undisturbed run gives the same figures at 0:19:20.
    Workers computed for 0:07:15 in all.
    With no copies, they compute for 0:08:55 and finish at 0:19:20. Copies really spared 0:01:40.

The file [examples/chairs.json](examples/chairs.json) is a **plan**. It gives the input tables, and
the steps that lead from them to the forecast. It also corrects one store's sales at second 1,000.
Each version of the inputs is a **revision**, and gets a forecast of its own, even if the next one
arrives before that's finished.

The machines are called **workers**. Each table is cut into **pieces**, which different workers can
compute. `regional[south] r1` is the south's piece of the step `regional`, and `r1` is the revision
in which it first appears. A piece's **parents** are the pieces that it's computed from.

Workers keep their pieces in memory, so a crash loses them. The **vault** is storage that survives
crashes. It holds the inputs, and **copies** of the pieces that would be costly to recreate, up to a
**budget** of rows. After a fault, the workers trace backward from each unfinished forecast, and
rebuild only what's missing. Here, worker 1 read the copy of `regional[south]`, which spared it 100
seconds, and had to recompute only `parts[south]`.

The last lines compare the run with an **undisturbed** one, which has no faults, and with one that has
the same faults and no copies.

## Trying faults
This run of a larger plan loses worker 2 for good at second 650, worker 1 for a minute at second 900,
and a tenth of all messages:

    tmp/main examples/furniture.json --crash 2@650 --crash 1@900+60 --loss 10

Add `--budget 0` to see the same faults with no copies, or `--timeline` to list every event. `--cut`
is written like `--crash`, but leaves the worker running and cuts it off from the network. `--help`
lists the other options.

The exit code is 1 if a forecast couldn't be finished, 2 for a mistake in the options or the plan,
and 3 if output was lost.

## Writing a plan
A plan is a JSON file with these fields:

| Field | What it gives |
|-|-|
| `workers` | The number of machines |
| `budget_rows` | How many rows the copies may have in all |
| `transfer_ms_per_row` | How long a row takes to send, which is 10 if it's left out |
| `inputs` | Tables, each with a `name`, `columns` and `rows`. A row has a text for each column, and then a whole quantity. The table has a piece for each combination of values in its optional `split_by` columns |
| `steps` | Derived tables, each with a `name`, an `op` and the `seconds` that one piece takes, and optionally a [`pin`](#pinning-a-step). The last one is the forecast |
| `revisions` | Optional corrections, each with `at_seconds` and `changes`, which has new or replaced rows by input name. Each revision gets a forecast of its own |

| `op` | Its fields | Its result |
|-|-|-|
| `total` | `of`, `by` | Sums by the listed columns |
| `scale` | `of`, `times`, `per` | Each quantity × `times` ÷ `per`, rounded up. Both are 1 if they're left out |
| `multiply` | `left`, `right` | The product of each pair of rows that agree on the columns they share |
| `add` | `left`, `right` | The sum of two tables with the same columns |
| `subtract` | `left`, `right` | The left table's rows less the right one's, stopping at 0 |

A step is cut into pieces like this:
- `scale` has a piece for each piece of `of`, and `subtract` for each of `left`.
- `total` stays split by the split columns that are in `by`, and `add` by those that both tables are
  split by.
- `multiply` has one for each pair of pieces that agree on the columns that both are split by.

## Which pieces get copies
A worker offers the vault a copy of a piece that's slower to rebuild than to write and read back. A
full vault gives up other copies for it only if that would shorten recovery from the loss of every
worker.

A piece is **outdated** when it belongs neither to the latest revision that has arrived, nor to an
earlier one whose forecast is unfinished. Its copy is evicted at that moment, and an offer of it is
declined even if it fits.

### Pinning a step
If you know which step is worth saving, give it `"pin": true`. In the furniture plan:

    { "name": "next_week", "pin": true, "seconds": 300, "op": "scale", "of": "by_region",
      "times": 55, "per": 100 }

Then lose every worker before the correction to the north:

    tmp/main examples/furniture.json --budget 9 --crash 1@1000+10 --crash 2@1000+10 --crash 3@1000+10

Without the pin, the vault trades `next_week` away, and recomputing costs 0:12:40. With it, the south
and the west are read back, and recomputing costs 0:02:40.

- Each piece of a pinned step gets a copy when it's computed, even if it's quicker to rebuild. In a
  full vault, unpinned copies give way to it, no more than are needed, even if recovery gets longer.
- A pinned copy never gives way to another piece. An unpinned piece is weighed against unpinned
  copies only, and is declined if they can't free enough rows.
- The budget still holds, so a pinned piece is declined if the other pinned copies leave no room for
  it. Allow for two revisions of a piece if a correction may arrive before the previous forecast is
  finished.
- An outdated copy still goes, pinned or not, since no forecast can use it.
- A pin computes nothing extra and changes no figures. It does nothing on the last step, or on one
  that the forecast doesn't depend on.
- `pin` is `true` or `false`, which is the same as leaving it out. An input can't have one.

## What copies spared
A run's report gives two times spared. **Judge a budget by "Copies really spared",** in its last line.

- The table's `spared` column is a credit. When a copy is read, it's credited in full with the
  rebuilding that would have been needed just then. Use it to see which copies recovery relied on.
- "Copies really spared" is measured. The same command is run again with `--budget 0`, and this
  run's computing time is taken from that one's. It reads "Copies really cost" if this run computed
  for longer. It's left out if either run gives up, and so is its whole line if the budget is 0.

They differ when the rebuilding would have been cut short, by another crash or by a worker that
comes back with the piece. A copy can also let a worker press on with a piece that a cut-off one is
still computing, which only the measured time counts. The furniture plan with `--cut 1@1800+40`
credits its copies with 0:11:50, and they really spare about ten seconds.

## Choosing a budget
A **drill** tries crashes all through the run, with each of several budgets, and chooses one:

    tmp/main examples/furniture.json --drill 60+60 --budgets 6,12,18,24 --deadline 1260

It prints this in place of the report:

    Trials: 116. Finished with every budget: 116.
    budget  gave up  mean computing  mean wait  longest wait  late
         0        0         0:50:16    0:15:14       0:25:01    11
         6        0         0:48:35    0:14:20       0:22:00     3
        12        0         0:45:22    0:13:24       0:18:00     0
        18        0         0:44:53    0:13:19       0:18:00     0
        24        0         0:45:02    0:13:20       0:18:00     0
    Choose --budget 12
    Repeat its longest wait with --seed 40 --crash 1@600+60 --crash 2@600+60 --crash 3@600+60

- **Trials.** `--drill EVERY[+DOWN]` tries each multiple of EVERY seconds before the end of an
  undisturbed run with no copies. At each, there's a trial that crashes each worker, for DOWN seconds
  or else for good. With DOWN and several workers, one more crashes them all. Your own `--workers`,
  `--loss`, `--delay`, `--cut` and `--crash` apply to every trial, and seeds count up from `--seed`.
- **Budgets.** Every trial is run with 0 and with each of `--budgets`, or else `--budget`, or else
  the plan's.
- **Figures.** A run's wait is the longest that a forecast took from its revision's arrival. With
  `--deadline SECONDS`, a run is late if it gives up or waits longer. The means cover only the trials
  that finished with every budget, and the longest wait all that finished with that one. A time that
  covers no trials is `-`.
- **The choice** is the budget that gave up least. Among those it's the one with fewest late runs, or
  with no deadline the least mean computing, and then the smallest. If no run finished, none is
  chosen and the exit code is 1.

To see the longest wait, run the plan with your own faults, then the options from the last two lines,
and `--timeline`, which a drill doesn't take.

## Limits
**Plans**
- Keys match exactly. With no warning, `multiply` drops a row that has no match, and a correction
  with a new key adds a row.
- Every piece costs its step's full `seconds`, even an empty one. Multiplying 1,000 stores by recipes
  that are split into 1,000 products makes a million pieces.

**Sharing out the work**
- No worker is left idle while a needed piece could start, apart from the time that messages,
  transfers and noticing a fault take. But the schedule isn't always the best possible, and
  [NOTES.md](NOTES.md) has one exception, for machines that keep crashing.

**Copies**
- The vault chooses its copies by a rule of thumb, and a larger budget can even do worse.
- Pieces aren't offered again, even after a revision. A piece that the vault evicted or declined for
  lack of room gets no copy when room comes free, unless it's recomputed. That goes for a pinned piece
  too. So a crash after many corrections can cost as much as with no copies, even for pieces that none
  of them touched.
- Only `--timeline` shows that a pinned piece was declined.
- A run doesn't wait for pinned copies that are still on their way when it finishes.
- "Copies really spared" varies with the seed. The two runs send different messages, so one seed
  doesn't lose or delay the same ones.

**Drills**
- A drill's figures vary with the seed in the same way, so give it plenty of trials.
- A drill with no trials, or over 10,000 runs, is refused.
- A drill's times don't follow your `--delay` or `--seed`. They stop at the end of an undisturbed run
  with the default delay and seed. With a long `--delay`, the trials last longer than that, and no
  crash is tried in their last part.
- If every run is late, a drill can choose budget 0, so try a longer deadline, or none.

**Speed**
- A report takes up to three simulated runs: yours, an undisturbed one and one with no copies. A plan
  with 4,000 pieces takes under a second in all, one with 80,000 about three, and one with 200,000
  about 13.
- Simulated time costs too, even when the workers are idle. A year takes 35 seconds with 3 workers,
  and three minutes with 16.
- A run is slow, or takes much memory, if it has hundreds of workers or thousands of corrections. So
  is one with tens of thousands of stores that have a lasting cut, or are multiplied by their own total.
- A drill shares its runs among the cores. On four, 10,000 runs of the furniture plan take about two
  seconds, and 700 runs of a plan with 4,000 pieces take nine.

## How sure it is
### What's proved
`stet prove` proves these rules for every input, provided that the code gives an answer and doesn't
stop with an internal error. Each is about one part of the program. The jobs around it that the
proof leaves out are under [What's only tested](#whats-only-tested).

- **The budget.** The vault's copies never have more rows than its budget, and it never drops or
  changes an input. It's never asked to save a copy that doesn't fit, or to evict one that it lacks.
- **Outdated copies.** Going by the program's count of what each forecast still lacks, the vault
  never keeps one.
- **Eviction.** Any other copy is evicted only as a new one is saved, and couldn't have stayed
  beside it. The copies chosen to give way free enough rows, and wouldn't if any one of them stayed.
  If the new copy fits already, the choice is to save it and evict nothing.
- **Pins.** Once a pinned copy is in the vault, it stays there, unchanged, until it's outdated.
  Whenever a pinned piece is weighed, it's judged worth a copy. The choice is then to save it, unless
  it's outdated or the other pinned copies leave no room. No other piece's copy counts as pinned.
- **Recovery.** After any change, the workers report what they hold, and the work is shared out among
  them. Going by those reports, each missing piece that an unfinished forecast needs is on exactly one
  worker's list of jobs, once, and no other piece is on any. A job comes after any of its parents on
  that list, unless it's due to end more than 36,000 years into the run.
- **Revisions.** A forecast's pieces and all of their ancestors belong to its revision. A piece of an
  input has exactly its rows as of each revision that it belongs to.
- **Credits.** A copy's time spared is the sum of the times of the pieces that it's credited with.
  It's never negative, and is 0 if the copy wasn't read. A piece is credited only if the workers'
  reports show that it needn't be built, but would have to be with no copies. It's credited at most
  once each time that the work is shared out, and not again while a worker that has the credit for it is
  taking part.
- **A drill's choice.** Going by the figures in its table, no budget beats the chosen one, and one is
  chosen unless no run finished. Going by each run's result, the table is right about how many gave
  up, and about the longest wait and the first trial that had it. A mean is rounded to the nearest
  second, with a half going up.
- **A drill's trials.** A drill that isn't refused has at least one trial and at most 10,000 runs.
  Its seeds count up from the first, and it crashes only real workers, before its end time.

### What's checked on every run
The program stops with an internal error if either of these is ever false.
- Each finished forecast equals the one from an undisturbed run. That's checked in each of a drill's
  runs too.
- A copy is credited for a read only if its reader was among the workers that the work was last shared
  out to.

### What's only tested
`stet test --scripts` runs the tests. Everything that isn't listed above is only tested, including
these jobs that the proved rules rely on:
- **The program as a whole** never stops with an internal error. It reads the plan correctly, hands
  its budget, inputs and pins to the vault and the workers, and prints what happened.
- **A copy gets saved at all.** Its worker offers it, the offer arrives, and the vault does what was
  chosen. The vault is right about whether an exchange is worth making, and about which copies go first.
- **The count of what each forecast still lacks** is right. That decides which copies are outdated.
- **The workers' reports** are true, and each worker fetches the parents of its jobs and builds them.
- **A forecast** has all of its pieces, each piece has all of its parents, and their rows are computed
  and delivered correctly.
- **A credit** is given at all, goes to the right copy, and is taken back when it should be.
- **A drill** finds its end time, lists every trial, and is refused only when it should be. It
  measures each run, takes its means over the right trials, and counts the late runs.

These are tested on hundreds of generated plans:
- Under crashes, cuts, losses and delays, the run finishes if one worker comes back, and each
  revision's figures match a separate whole-table model, with or without pins.
- The vault saves, declines and evicts for each offer just what a plain model of its rules does.
- An undisturbed run computes the same pieces with pins as without, and offers each pinned piece
  that isn't part of a forecast.
- Nothing arrives from a worker that has crashed, and each piece that it had on the way counts as lost.
- A forecast doesn't wait for revisions to stop coming, or for the other workers to stop crashing,
  even with both at once on a slow or lossy network.
- A slow transfer is asked for every five seconds, by a busy worker too, and an input that has arrived
  isn't thrown away because other workers crash.
- Whenever a worker starts a piece, an unfinished result needs it, and neither the vault nor any
  worker that's taking part has it.
- If messages take no time, no worker is idle while a needed piece could start. With delays, slow
  transfers and a crash, some piece starts within the time that those take, and 15 seconds more.
- "Workers computed for" is the time that workers had a job, and the line about a run with no copies
  agrees with what the same command prints with `--budget 0`.
- A drill prints just what's worked out from the reports of its trials, run one by one with each
  budget. This test has 80 plans.
- The copies' total credit equals the extra computing of a real run with no copies, in two cases. In
  one, all the machines crash together between revisions. In the other, some crash or are cut off
  for good at one moment in mid-work, and messages may be lost from then on, but no survivor is
  mistaken for a lost worker.
- Under any other faults the two runs part ways, so each copy's time is compared with a plain model
  of the rules in [NOTES.md](NOTES.md). There the credit can be well above the real difference,
  as when a cut-off worker comes back with the pieces.

## Finding your way in the code
| To see | Read |
|-|-|
| What the machines say to each other | [src/protocol.stet](src/protocol.stet) |
| What a worker does | [src/worker.stet](src/worker.stet) |
| How the vault is kept | [src/coordinator.stet](src/coordinator.stet) and [src/copies.stet](src/copies.stet) |
| How a silent worker is noticed, and the others are asked what they hold | [src/rounds.stet](src/rounds.stet) |
| How the missing pieces are found and shared out | [src/orders.stet](src/orders.stet) and [src/placing.stet](src/placing.stet) |
| How a piece's figures are computed | [src/calculator.stet](src/calculator.stet) |
| How the machines and the network are simulated | [src/simulation.stet](src/simulation.stet) |
| How a drill works | [src/drill.stet](src/drill.stet) |

A module's tests are beside it. Those in src/command/ check what the command prints, those in
src/runs/ follow whole runs of generated plans, and the scripts in test/ try the built program on
large inputs. [NOTES.md](NOTES.md) has the rules that must always hold, and the finer ones that this
page leaves out.
