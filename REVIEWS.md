# Reviews

## 2027-01-08, after pins (c360d3b)
Three bugs: one in what a crash does, and two in speed. No forecast had a wrong figure.

**Tried**
- About 110,000 random plans with pins, revisions, crashes, cuts, losses, long delays and slow
  transfers. Each forecast matched a separate whole-table model. In their timelines, the budget held,
  pinned copies went only as a revision arrived or a result was delivered, and no saved or delivered
  piece was started again. Every run finished unless all its workers were lost for good.
- Odd values of `pin` and of quantities, repeated fields, control characters, a plan cut short or
  given twice, a link, a pipe, a full disk, `--loss 99` and 5,000 workers.
- README.md's pin and drill, drills with pins and with deadlines that all or no runs meet, and plans
  with 40,000 pieces, 500 corrections or a large unsplit table.

### Bugs, worst first
This Python writes their plans:

    import json
    def plan(name, workers, budget, inputs, *steps):
        json.dump(dict(workers=workers, budget_rows=budget, inputs=inputs, steps=steps), open(name, "w"))
    def table(name, columns, rows, split_by=[]):
        return dict(name=name, columns=columns, rows=rows, split_by=split_by)
    scale = dict(name="next", op="scale", of="sales", times=2)
    total = dict(name="all", op="total", of="next", by=[])
    for name, n in ("big.json", 10000), ("small.json", 2000):
        plan(name, 2, 100000, [table("sales", ["product"], [[f"p{i}", 1] for i in range(n)])],
             dict(scale, seconds=100, pin=True), dict(total, seconds=600))
    plan("stores.json", 3, 100, [table("sales", ["store"], [[f"s{i}", 1] for i in range(20000)], ["store"])],
         dict(scale, seconds=120), dict(total, seconds=10))
    sales = [[f"r{s % 10}", f"s{s}", f"p{(s * 5 + k) % 5000}", 1] for s in range(4000) for k in range(5)]
    recipes = [[f"p{p}", f"x{(p + k) % 200}", 2] for p in range(5000) for k in range(10)]
    for by in "store", "region":
        plan(f"by_{by}.json", 3, 1000,
             [table("sales", ["region", "store", "product"], sales, [by]), table("recipes", ["product", "part"], recipes)],
             dict(name="next", op="multiply", left="sales", right="recipes", seconds=20), dict(total, by=["part"], seconds=60))

**1. A worker that has crashed for good still completes its transfers, and even rejoins.**
- `small.json --crash 1@122 --timeline`. Worker 1 crashes two seconds into sending a pinned piece,
  which takes 20. NOTES.md says that such a piece "has no copy if its worker is lost … before it
  gets there", so it should be recomputed. But the timeline has `0:02:02 worker 1 crashes` and then
  `0:02:20 the vault saves next r1`. The copy is read, and the report says "Copies really spared
  0:01:40", which should be 0:00:00.
- `big.json --crash 1@250 --timeline`. Worker 1 never restarts, so once it's written off at 0:04:40,
  it should stay so. Worker 2 should start at 0:06:20 and finish at 0:18:00, as it does with
  `--cut 1@250`. But the timeline has `0:05:00 worker 1 joins`, and writes it off again at 0:06:50.
  Worker 2 starts at 0:08:30, and the run finishes at 0:20:10. `--budget 0` gives the same end.
- It needs no pin: take that out of `big.json`, give `next` 300 seconds, and use `--crash 1@450`. A
  crashed worker joined in about 2% of the random runs. A drill's figures come from such runs too.

**2. Cutting off one worker for good turns a run of seconds into minutes.**
- `stores.json --cut 1@100`, with 20,000 stores, takes 89 seconds. It should take about two, as it
  does with `--crash 1@100` or `--cut 2@100`, which end at the same simulated time.
- It takes 4 seconds with 4,000 stores, and 25 with 10,000. With 40,000 and `--workers 16` it takes
  112, against 4 for the crash.

**3. Multiplying a finely split table by a large unsplit one takes minutes.**
- `by_store.json`, with no faults, takes 93 seconds. It has 20,000 rows of sales in 4,000 stores, and
  50,000 rows of recipes. The same rows take 0.7 seconds in `by_region.json`, and README.md gives
  about three for a plan with ten times as many pieces.
- `subtract` is slow too. With 4,000 stores of 20 products, less an unsplit table of the same
  80,000 keys, a run takes 26 seconds.

### For the owner to decide
These follow README.md or NOTES.md, but could hurt.
- **Should the report say when a pinned piece was declined?** Pin `next_week` in the furniture plan,
  and run README.md's three crashes with `--budget 2`. Nothing is saved, recomputing costs 0:22:40,
  and only `--timeline` says why.
- **Should a declined pinned piece be offered again when room comes free?** In the chairs plan, pin
  `regional`, use 3 workers, move the correction to second 10, and correct `recipe` at 1000. The new
  `regional[south]` is declined at 0:01:50, and the old one is evicted at 0:02:40. Half the budget
  then stays empty, and losing every worker at 900 for ten seconds recomputes the pinned piece. That
  pieces aren't offered again was settled before there were pins.
- **Should a run wait for its pinned copies?** Give `all` 10 seconds in `small.json`. With no faults
  and ample room, the report lists no copies, though the ticket says that every pinned piece gets one.
- **Should a drill warn when every run misses the deadline?** The furniture plan with
  `--drill 60+60 --budgets 12,18 --deadline 600` has 116 late runs for each budget. So it says "Choose
  --budget 0", which is the worst of the three on every time in its table.

## 2027-01-08, a second look (6e50b83)
Five more bugs: three make a forecast late, and two make the program slow. No forecast had a wrong
figure. The code is as it was for the review above, so its three bugs are still open.

**Tried**
- 20,000 random plans, with empty inputs, tables with no columns, steps of 0 seconds, a table added
  to itself, and revisions that tie, change nothing or undo a change. Faults fell on the very second
  of an event, and some had length 0. Each forecast matched a separate model. Each report's copies,
  count of recomputed pieces and computing time agreed with its timeline, and its computing time
  with no copies agreed with a run at `--budget 0`.
- About 900 drills of those plans, with the user's own faults and a negative seed. Each table, choice
  and last line matched the trials, run one by one.
- Outages that overlap, a stream of corrections on a bad network, transfers to a busy worker, and
  the same steps in another order.
- Odd keys, a byte-order mark, extreme options, large plans with many workers or a half-full vault,
  and 4,000 corrections.

### Bugs, worst first
This Python writes their inputs, with `plan` and `table` from the review above:

    def step(name, seconds, op, **fields):
        return dict(name=name, seconds=seconds, op=op, **fields)
    def stores(n):
        return table("sales", ["store"], [[f"s{i}", 1] for i in range(n)], ["store"])
    open("crashes", "w").write(" ".join(f"--crash 2@{t}+25 --crash 3@{t + 20}+25" for t in range(10, 10800, 40)))
    stream = [dict(at_seconds=t, changes=dict(stock=[["leg", t]])) for t in range(5, 7201, 5)]
    json.dump(dict(json.load(open("examples/furniture.json")), revisions=stream), open("stream.json", "w"))
    market, stock = table("market", [], [[2]]), table("stock", ["store"], [["s0", 1]])
    trend, usable = step("trend", 600, "scale", of="market"), step("usable", 600, "scale", of="stock")
    demand = step("demand", 10, "multiply", left="sales", right="trend")
    order = step("order", 10, "subtract", left="demand", right="usable")
    last = step("all", 10, "total", of="demand", by=[])
    plan("idle.json", 2, 10, [stores(2), market, stock], trend, demand, usable, order)
    plan("reordered.json", 2, 10, [stores(2), market, stock], trend, usable, demand, order)
    plan("busy.json", 2, 10, [dict(stores(50000), split_by=[]), market], trend, demand, last)
    plan("wide.json", 3, 100, [stores(2000)], step("demand", 120, "scale", of="sales"), last)
    for source in "next", "market":
        plan(f"from_{source}.json", 3, 100, [stores(40000), market], step("next", 10, "scale", of="sales"),
             step("trend", 10, "total", of=source, by=[]), dict(demand, left="next"), last)
    sales = [[f"s{s}", f"p{(s * 5 + k) % 1000}", 1] for s in range(1000) for k in range(5)]
    recipes = [[f"p{p}", f"x{k}", 2] for p in range(1000) for k in range(3)]
    plan("crossed.json", 3, 100,
         [table("sales", ["store", "product"], sales, ["store"]), table("recipes", ["product", "part"], recipes, ["product"])],
         dict(demand, right="recipes", seconds=1), dict(last, by=["part"]))

**1. A sound worker does nothing for as long as two others keep crashing in turn.**
- `examples/furniture.json $(cat crashes) --timeline`. For three hours, workers 2 and 3 are each down
  for 25 seconds in every 40. Worker 1 has no fault, and the network loses nothing. README.md says
  that "a forecast doesn't wait … for the other workers to stop crashing". So the first one should
  come at about 0:32:40, as it does if both are lost for good, with `--crash 2@10 --crash 3@30`.
  But worker 1 is idle from 0:02:00 to 3:00:15, when the crashes stop, and it comes at 3:13:15.
- README.md says the same of revisions, and that fails on a bad network. `stream.json` corrects the
  stock every five seconds for two hours. With `--workers 16 --loss 30`, the first forecast comes at
  2:11:25, against 0:11:00 in the plain furniture plan. With `--delay 10000` instead, it comes at
  2:12:29, against 0:12:42.

**2. With no faults, a piece waits for a busy worker while another is idle.**
- `idle.json --timeline`. `usable` needs only an input, and worker 2 is idle for the first ten
  minutes. NOTES.md says that "a piece goes to the worker that could start it first", so worker 2
  should start it at once, for a forecast at 0:10:20. But worker 1 starts it at 0:10:10, and the
  forecast comes at 0:20:20.
- `reordered.json` only lists two independent steps the other way round, and gives 0:10:20.
  README.md's list of tests says "taking the pieces in order", but NOTES.md's rule doesn't, and
  nothing warns that the order of steps can double the wait.

**3. A slow transfer to a busy worker starts all over again.** In `busy.json`, `sales` takes 500
seconds to reach worker 1, which computes `trend` meanwhile. Undisturbed, it finishes at 0:10:20.
- `busy.json --workers 3 --crash 2@460 --crash 3@480`. Those two workers have no part in the work, and
  NOTES.md says that "a transfer carries on through a revision or a change of members". So it should
  finish at 0:10:20, as it does with both crashes 30 seconds earlier or later. It finishes at 0:17:10,
  and reports "0 lost transfers". With just `--crash 2@490`, and a revision at 495 that changes
  nothing, it finishes at 0:17:20.
- `busy.json --loss 10 --timeline`. NOTES.md says that a slow transfer is asked for every five
  seconds, "so `--loss` hardly delays a large piece". But `sales` is lost at 0:00:00, isn't sent again
  until `trend` is done, and the run finishes at 0:18:50. Of seeds 1 to 100, 11 lose eight minutes.

**4. Many workers turn a run of a tenth of a second into minutes.**
- `wide.json --workers 2000`, with a worker for each store and no faults, takes 130 seconds to
  simulate 0:02:11. It should take a second or so: it takes 0.1 with 3 workers, and README.md gives
  under one for 4,000 pieces. With 1,000 workers it takes 27.
- With 20,000 stores, 16 workers take 2 seconds, 200 take 14, and 500 take 87.

**5. Multiplying each store by a total of all the stores takes about a minute.**
- `from_next.json`, with 40,000 stores and no faults, takes about 55 seconds. It should take about
  four, like `from_market.json`, which has as many pieces and as much simulated work.

### For the owner to decide
- **Should `multiply` warn when a row has no match?** Spell `desk` as `Desk` in the furniture plan's
  recipes. Every desk drops out of the forecast, which orders 684 legs in place of 908, with exit
  code 0 and no warning. That follows README.md, but a new product with no recipe would do the same.
- **Should a report say when a correction added a row?** Spell `york` as `York` in the furniture
  plan's revision. It becomes a new store, the old figure is still counted, and the second forecast
  orders 1,040 legs in place of 1,028.
- **Should pieces that can have no rows be computed?** `crossed.json` has sales split by store, and
  recipes by product. `demand` gets a million pieces, of which 995,000 are empty, and each costs the
  step's full time. The forecast is ready at 92:35:44, and the program takes nearly four minutes.
  With the recipes unsplit, those are 0:06:14 and under a second. README.md doesn't say how a step is
  cut into pieces.
- **Do thousands of corrections have to fit in little memory?** Correct York every ten minutes in the
  furniture plan. 1,000 corrections take 2 seconds and 144 MB, and 4,000 take 22 seconds and 2 GB.
  README.md gives no such limit.
