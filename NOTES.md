# Notes

## Open questions
- What should happen to a forecast in progress when an input is revised? SPEC.md doesn't say. Here
  it's still finished, and the revision gets a forecast of its own.
- Do original inputs count against the storage budget? Here they don't, since they can never be
  dropped. The budget is for copies of intermediate pieces.
- Can durable storage disappear too? Here it can't. The coordinator, which keeps it, never crashes.

## Rules that must always hold
1. My forecast has the same figures whatever crashed or got lost on the way.
2. A forecast never mixes figures from different revisions of my inputs.
3. Recovery recomputes only pieces that are missing, and that an unfinished forecast needs.
4. Durable copies never take more than my budget.
5. My original inputs are never dropped to make room.
6. As long as one worker stays up and in touch, I get my forecast. If none does, I'm told so.
7. The time that copies are said to have spared is work that recovery would have needed without them.
