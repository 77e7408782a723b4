#!/usr/bin/env python3
"""Runs the built program on sales that are cut into a piece for each row. Each case takes a few
seconds, and would take far longer if every piece, message or read meant looking at all the others."""
from limited_runs import check_all, run_plan

ROWS = 40_000
CPU_SECONDS = 30

sales = [[f"store{row // 20}", f"product{row % 20}", row % 50] for row in range(ROWS)]
doubled = {"name": "doubled", "seconds": 30, "op": "scale", "of": "sales", "times": 2}
summed = {"name": "summed", "seconds": 60, "op": "total", "of": "doubled", "by": ["product"]}
again = {"name": "again", "seconds": 30, "op": "scale", "of": "doubled"}
everything = {**summed, "name": "everything", "by": []}
weighed = {"name": "weighed", "seconds": 30, "op": "multiply", "left": "sales",
           "right": "everything"}
pinned = {**doubled, "pin": True}
summed_again = {**summed, "of": "again"}
sold = sum(count for _, _, count in sales)


def check(name, steps, budget_rows, expected_sum, options=(), revisions=()):
    columns = ["store", "product"]
    plan = {
        "workers": 16,
        "budget_rows": budget_rows,
        "inputs": [{"name": "sales", "columns": columns, "split_by": columns, "rows": sales}],
        "steps": steps,
        "revisions": revisions,
    }
    output = run_plan(name, plan, CPU_SECONDS, options)
    forecast = output.split("\n\nCopies")[0].split("\n\n")[-1].splitlines()[2:]
    assert sum(int(row.split()[-1].replace(",", "")) for row in forecast) == expected_sum, name


all_crash = [f"--crash={worker}@{ROWS * 30 // 16 - 100}+1" for worker in range(1, 17)]
recount = {"at_seconds": ROWS * 3, "changes": {"sales": [[*key, n + 1] for *key, n in sales]}}
cases = [
    ("full_vault", [doubled, summed], ROWS // 10, 2 * sold),
    ("many_copies", [doubled, summed], ROWS // 2, 2 * sold),
    ("many_results", [doubled, again], ROWS // 10, 2 * sold),
    ("many_children", [doubled, everything, weighed], 0, 2 * sold * sold),
    ("many_losses", [doubled, summed], 0, 2 * sold, ["--loss=30"]),
    ("many_reads", [doubled, summed], ROWS * 2, 2 * sold, all_crash),
    ("many_evictions", [doubled, summed], ROWS // 2, 2 * (sold + ROWS), [], [recount]),
    ("too_many_pins", [pinned, summed], ROWS // 2, 2 * (sold + ROWS), [], [recount]),
    ("pins_stay", [pinned, again, summed_again], ROWS + 10, 2 * sold),
    ("pins_evict", [doubled, {**again, "pin": True}, summed_again], ROWS // 2, 2 * sold),
]
check_all(check, cases)
