# Notes

## Rules that must always hold
1. Every forecast that's finished, in a run or in a drill's trial, has the figures of an undisturbed
   run, whatever crashed or got lost on the way, and whatever I pinned.
2. A forecast never mixes figures from different revisions of my inputs.
3. As long as one worker stays up and in touch, I get each revision's forecast, and it doesn't wait
   for other workers' crashes, or my corrections, to stop. If no worker does, I'm told so.
4. Recovery recomputes only pieces that are missing, and that an unfinished forecast needs.
5. A crash loses everything in a worker's memory, including the piece in progress, and nothing that
   the worker sent arrives after it.
6. Durable copies never take more than my budget. My original inputs don't count against it, and are
   never dropped to make room.
7. The vault never keeps an outdated copy. It evicts any other copy only to make room, and never a
   pinned one. A piece is outdated when it belongs neither to the latest revision that has arrived,
   nor to an earlier one whose forecast is unfinished.
8. The time that each copy is credited with is work that recovery would have needed with no copies,
   as things stood when it was read.
9. What the report says of a run with no copies is exactly what I get by running it with
   `--budget 0`.
10. Every figure in a drill is what I'd work out from running its trials one by one. Every budget
    faces the same trials, and no listed budget beats the chosen one.

## Other rules
### Plans
- A step that the forecast doesn't depend on is never computed.
- Quantities are never negative. One that passes 2^63 - 1 ends the run with an error and no report.
- A revision can't remove a row, but can set it to 0. Revisions have to be listed in order of time.

### Workers and rounds
- Workers have unlimited memory, and compute one piece at a time. The coordinator and the vault never
  crash.
- A worker that's silent for 30 seconds, even one whose heartbeats were only lost, is written off.
  Its pieces count as missing, and it stops offering copies. If it turns up again it rejoins with
  them, and is given twice as long next time.
- Work is shared out in rounds, each of which begins with a roll call of the workers. A change during
  a roll call goes into that round. A worker that joins then, and doesn't answer within five seconds,
  may have to wait for the next.
- If answers to two roll calls running are slow, the next is put off for twice as long as they took.
  So on a bad network, work on a revision or after a crash may start later.

### Who computes what
- Earlier revisions go first, and then earlier steps. Among free workers, a piece stays with one
  that's already receiving its parents, or else goes to the one with most of them, and then to the
  one that has crashed least. Transfer times aren't counted in this.
- A machine that has crashed three times more than another loses such ties, whatever parents it has.
  If all the steadier workers are busy with later revisions, the earliest missing piece waits for one
  of them, even if that machine is idle (rule 3).
- A worker waits up to 0.4 seconds for the parents of its next piece, before it starts a later one.
  If it's the only worker, it doesn't wait.
- If slow transfers leave one worker idle while a piece waits for another, the heartbeats show it and
  the work is shared out again. That isn't done if sending its parents would take longer than waiting.
- If several workers are computing a piece, it's taken from the first to finish, and the others
  carry on. If the vault has a copy, that's read in place of waiting for another worker to finish.

### Transfers
- A piece is asked for every five seconds until it arrives, whether its receiver is busy or idle, and
  isn't recomputed while its sender has it. So `--loss` hardly delays a large piece. Its transfer
  carries on through a revision or a change of workers, if the receiver still needs the piece and it
  isn't counted as missing.
- The report counts each lost attempt, even a repeat of one that arrives. The transfers that a worker
  had on the way when it crashed are listed as lost at that time, even one that was to arrive just then.

### Copies
- The pieces of a forecast are delivered, and take none of the budget. An empty piece takes one row.
- Of two copies that stand for the same work per row, the older one is evicted first.
- The vault never acts on a revision that hasn't arrived, which is one way for a larger budget to do
  worse. If all of the furniture plan's workers crash at second 1000, with seed 2, recomputing takes
  0:12:40 with a budget of 3, and 0:22:40 with 6 or 0.
- Nothing is evicted for a pinned piece that's declined. A pinned piece has no copy if its worker is
  lost before it reaches the vault.

### The report
- A copy's credit is workers' computing time. It leaves out transfers, and isn't how much sooner the
  forecast came. A read isn't counted or credited if a later round has already begun without its
  reader, though the timeline lists it.
- No work is credited twice. An ancestor that two copies share goes to the one that's read first. A
  copy's reader then counts as having the pieces that it was spared, whenever it's in a round, even
  after being cut off. So no copy is credited with those again, or with what only they would have
  needed. A piece that gets built after all loses its credit, unless its reader has been lost by then.
- Starting a piece again is reported as recomputing it, even if a crash cut the first attempt short.
- "Workers computed for" counts a worker that's cut off, and a piece that's cut short until the
  crash or the end of the run. The sum is rounded to the nearest second, with a half going up. Times
  of events, such as the end of a run, are rounded down.
- The undisturbed run has the same workers and budget, and the default delay and seed.

### Drills
- A drill is refused if one of its times would be too late for `--crash`, which takes up to
  4,294,967,295 seconds, since that trial couldn't be repeated.
- Each of `--budgets` is written as for `--budget`. The limit of 10,000 runs counts them once 0 has
  been added and repeats have been dropped.
- If no trial finished with every budget, the budgets tie on mean computing.
