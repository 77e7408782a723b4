# Reviews

## 2027-01-08, after pins (c360d3b)
Three bugs: one in what a crash does, and two in speed. No forecast had a wrong figure.

**Tried**
- About 110,000 random plans with pins, revisions, crashes, cuts, losses, long delays and slow
  transfers. Each forecast matched a separate whole-table model. In their timelines, the budget held,
  pinned copies went only as a revision arrived or a result was delivered, and no saved or delivered
  piece was started again. Every run finished unless all its workers were lost for good.
- Odd values of `pin` and of quantities, repeated fields, control characters, a plan cut short or
  given twice, a link, a pipe, a full disk, `--loss 99` and 5,000 workers.
- README.md's pin and drill, drills with pins and with deadlines that all or no runs meet, and plans
  with 40,000 pieces, 500 corrections or a large unsplit table.

### Bugs, worst first
This Python writes their plans:

    import json
    def plan(name, workers, budget, inputs, *steps):
        json.dump(dict(workers=workers, budget_rows=budget, inputs=inputs, steps=steps), open(name, "w"))
    def table(name, columns, rows, split_by=[]):
        return dict(name=name, columns=columns, rows=rows, split_by=split_by)
    scale = dict(name="next", op="scale", of="sales", times=2)
    total = dict(name="all", op="total", of="next", by=[])
    for name, n in ("big.json", 10000), ("small.json", 2000):
        plan(name, 2, 100000, [table("sales", ["product"], [[f"p{i}", 1] for i in range(n)])],
             dict(scale, seconds=100, pin=True), dict(total, seconds=600))
    plan("stores.json", 3, 100, [table("sales", ["store"], [[f"s{i}", 1] for i in range(20000)], ["store"])],
         dict(scale, seconds=120), dict(total, seconds=10))
    sales = [[f"r{s % 10}", f"s{s}", f"p{(s * 5 + k) % 5000}", 1] for s in range(4000) for k in range(5)]
    recipes = [[f"p{p}", f"x{(p + k) % 200}", 2] for p in range(5000) for k in range(10)]
    for by in "store", "region":
        plan(f"by_{by}.json", 3, 1000,
             [table("sales", ["region", "store", "product"], sales, [by]), table("recipes", ["product", "part"], recipes)],
             dict(name="next", op="multiply", left="sales", right="recipes", seconds=20), dict(total, by=["part"], seconds=60))

**1. A worker that has crashed for good still completes its transfers, and even rejoins.**
- `small.json --crash 1@122 --timeline`. Worker 1 crashes two seconds into sending a pinned piece,
  which takes 20. NOTES.md says that such a piece "has no copy if its worker is lost … before it
  gets there", so it should be recomputed. But the timeline has `0:02:02 worker 1 crashes` and then
  `0:02:20 the vault saves next r1`. The copy is read, and the report says "Copies really spared
  0:01:40", which should be 0:00:00.
- `big.json --crash 1@250 --timeline`. Worker 1 never restarts, so once it's written off at 0:04:40,
  it should stay so. Worker 2 should start at 0:06:20 and finish at 0:18:00, as it does with
  `--cut 1@250`. But the timeline has `0:05:00 worker 1 joins`, and writes it off again at 0:06:50.
  Worker 2 starts at 0:08:30, and the run finishes at 0:20:10. `--budget 0` gives the same end.
- It needs no pin: take that out of `big.json`, give `next` 300 seconds, and use `--crash 1@450`. A
  crashed worker joined in about 2% of the random runs. A drill's figures come from such runs too.

**2. Cutting off one worker for good turns a run of seconds into minutes.**
- `stores.json --cut 1@100`, with 20,000 stores, takes 89 seconds. It should take about two, as it
  does with `--crash 1@100` or `--cut 2@100`, which end at the same simulated time.
- It takes 4 seconds with 4,000 stores, and 25 with 10,000. With 40,000 and `--workers 16` it takes
  112, against 4 for the crash.

**3. Multiplying a finely split table by a large unsplit one takes minutes.**
- `by_store.json`, with no faults, takes 93 seconds. It has 20,000 rows of sales in 4,000 stores, and
  50,000 rows of recipes. The same rows take 0.7 seconds in `by_region.json`, and README.md gives
  about three for a plan with ten times as many pieces.
- `subtract` is slow too. With 4,000 stores of 20 products, less an unsplit table of the same
  80,000 keys, a run takes 26 seconds.

### For the owner to decide
These follow README.md or NOTES.md, but could hurt.
- **Should the report say when a pinned piece was declined?** Pin `next_week` in the furniture plan,
  and run README.md's three crashes with `--budget 2`. Nothing is saved, recomputing costs 0:22:40,
  and only `--timeline` says why.
- **Should a declined pinned piece be offered again when room comes free?** In the chairs plan, pin
  `regional`, use 3 workers, move the correction to second 10, and correct `recipe` at 1000. The new
  `regional[south]` is declined at 0:01:50, and the old one is evicted at 0:02:40. Half the budget
  then stays empty, and losing every worker at 900 for ten seconds recomputes the pinned piece. That
  pieces aren't offered again was settled before there were pins.
- **Should a run wait for its pinned copies?** Give `all` 10 seconds in `small.json`. With no faults
  and ample room, the report lists no copies, though the ticket says that every pinned piece gets one.
- **Should a drill warn when every run misses the deadline?** The furniture plan with
  `--drill 60+60 --budgets 12,18 --deadline 600` has 116 late runs for each budget. So it says "Choose
  --budget 0", which is the worst of the three on every time in its table.
