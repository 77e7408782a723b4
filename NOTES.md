# Notes

## Open questions
None.

## Rules that must always hold
1. My forecast has the same figures whatever crashed or got lost on the way.
2. A forecast never mixes figures from different revisions of my inputs.
3. Recovery recomputes only pieces that are missing, and that an unfinished forecast needs.
4. Durable copies never take more than my budget.
5. My original inputs are never dropped to make room.
6. As long as one worker stays up and in touch, I get my forecast. If none does, I'm told so.
7. The time that each copy is credited with is work that recovery would have needed with no copies,
   as things stood when it was read.
8. What the report says of a run with no copies is exactly what I get by running it with
   `--budget 0`.
9. The vault never keeps an outdated copy, and evicts any other copy only to make room. A piece is
   outdated when it belongs neither to the latest revision that has arrived, nor to an earlier one
   whose forecast is unfinished.
10. Every figure in a drill is what I'd work out from running its trials one by one.
11. In a drill, every budget faces the same trials, and no listed budget beats the chosen one.
12. Every forecast that a trial finishes has the figures of an undisturbed run.
13. A pinned copy is never given up to make room for an unpinned one.
14. Pinning never changes my figures.
15. Nothing that a worker sent arrives after it has crashed.
16. While one worker stays up and in touch, my forecast doesn't wait for other workers' crashes, or
    my corrections, to stop.

## Other rules
- Each revision gets its own forecast. One that's in progress when an input is revised is still
  finished.
- Original inputs don't count against the budget.
- The coordinator and the vault never crash.
- The vault never acts on a revision that hasn't arrived, so a larger budget may do worse. If all of
  the furniture plan's workers crash at second 1000, with seed 2, recomputing takes 0:12:40 with a
  budget of 3, and 0:22:40 with 6 or 0.
- A slow transfer is asked for again every five seconds while it's on its way, whether its receiver
  is busy or idle. So `--loss` hardly delays a large piece, and each lost repeat is counted, even if
  the first attempt arrives.
- Idle time is simulated, with every heartbeat, since lost ones get workers written off.
- "Time spared" is workers' computing time, and not how much sooner the forecast came. Transfers
  aren't counted. An ancestor that two copies share is credited to the one that's read first, and a
  piece that gets built after all loses its credit, unless its reader has been lost by then.
- A copy is credited in full when it's read, even if the rebuilding would have been cut short.
- A copy's reader counts as having the pieces that it was spared, whenever it's a member, even after
  being cut off. So no copy is credited with those again, or with what only they would have needed.
- A read isn't counted or credited if a later round has already begun without its reader, though
  the timeline lists it.
- A worker that's silent for 30 seconds is written off, and its pieces count as missing even if it's
  only cut off. If it turns up again it rejoins with them, and is given twice as long next time.
- A change during a roll call goes into that round. A worker that joins then, and doesn't answer
  within five seconds, may have to wait for the next.
- If answers to two roll calls running are slow, the next is put off for twice as long as they took.
  So on a bad network, work on a revision or after a crash may start later.
 in a worker's memory, including the piece in progress. Starting that
  piece again is reported as recomputing it. The transfers that it had on the way are listed as lost
  at the time of the crash, even one that was to arrive just then.
- A lost transfer is asked for again, and isn't recomputed while its sender has it. Each lost
  attempt is counted in the report. A worker that's out of touch for long enough to be written off
  stops offering copies until it's back.
- A transfer carries on through a revision or a change of members, if its receiver still needs the
  piece, and it isn't counted as missing.
- Whenever a worker is free and a needed piece could start, it's given one. Earlier revisions go
  first, and then earlier steps. Among free workers, a piece stays with one that's already receiving
  its parents, or else goes to the one with most of them, and then to the one that has crashed least.
  Transfer times aren't counted in this.
- A machine that has crashed three times more than another loses such ties, whatever parents it has.
  If all the steadier workers are busy with later revisions, the earliest missing piece waits for one
  of them, even if that machine is idle (rule 16).
- A worker waits up to 0.4 seconds for the parents of its next piece, before it starts a later one.
  If it's the only worker, it doesn't wait.
- If slow transfers leave one worker idle while a piece waits for another, the heartbeats show it and
  the work is shared out again. That isn't done if sending its parents would take longer than waiting.
- If several workers are computing a piece, it's taken from the first to finish, and the others
  carry on. If the vault has a copy, that's read in place of waiting for another worker to finish.
- Workers have unlimited memory, and compute one piece at a time.
- The pieces of a forecast are delivered, and take none of the budget. An empty piece takes one row.
- A step that the forecast doesn't depend on is never computed.
- Quantities are never negative. One that passes 2^63 - 1 ends the run with an error and no report.
- A revision can't remove a row, but can set it to 0. Revisions have to be listed in order of time.
- The undisturbed run has the same workers and budget, and the default delay and seed.
- "Workers computed for" counts a worker that's cut off, and a piece that's cut short until the
  crash or the end of the run. The sum is rounded to the nearest second, with a half going up. Times
  of events, such as the end of a run, are rounded down.
- Of two copies that stand for the same work per row, the older one is evicted first.
- A pinned copy doesn't give way to another pinned piece either. If a pinned piece wouldn't fit even
  with every unpinned copy gone, it's declined, and nothing is evicted for it.
- A pinned piece travels to the vault like any other, and the run doesn't wait for it. So it has no
  copy if its worker is lost, or the last forecast is finished, before it gets there.
- A drill is refused if one of its times would be too late for `--crash`, which takes up to
  4,294,967,295 seconds, since that trial couldn't be repeated.
- Each of `--budgets` is written as for `--budget`. The limit of 10,000 runs counts them once 0 has
  been added and repeats have been dropped.
- If no trial finished with every budget, the budgets tie on mean computing.
