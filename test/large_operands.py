#!/usr/bin/env python3
"""Runs the built program on steps that combine a finely split table with a large one. Each takes a
second or two, and would take far longer if every piece meant reading all of the large table."""
from limited_runs import check_all, run_plan

STORES = 4000
CPU_SECONDS = 15


def table(columns, rows, split_by=()):
    return {"columns": columns, "rows": rows, "split_by": split_by}


def check(name, op, left, right, expected_sum):
    plan = {
        "workers": 3,
        "budget_rows": 1000,
        "inputs": [{"name": "left", **left}, {"name": "right", **right}],
        "steps": [
            {"name": "both", "seconds": 20, "op": op, "left": "left", "right": "right"},
            {"name": "all", "seconds": 60, "op": "total", "of": "both", "by": []},
        ],
    }
    output = run_plan(name, plan, CPU_SECONDS)
    assert int(output.splitlines()[2].replace(",", "")) == expected_sum, name


keys = ["store", "product"]
sales = [[f"s{s}", f"p{(s * 5 + k) % 5000}", 3] for s in range(STORES) for k in range(5)]
recipes = [[f"p{p}", f"x{(p + k) % 200}", 2] for p in range(5000) for k in range(10)]
demand = [[f"s{s}", f"p{p}", 5] for s in range(STORES) for p in range(20)]
stock = [[*key, 2] for *key, _ in demand]
cases = [
    ("recipes", "multiply", table(keys, sales, ["store"]), table(["product", "part"], recipes),
     len(sales) * 60),
]

# Every operation, with the stores on either side, and the other table whole or in 20 large pieces.
splits = [(["store"], []), ([], ["store"]), (["store"], ["product"]), (["product"], ["store"])]
for op, each in ("add", 7), ("subtract", 3), ("multiply", 10):
    for left, right in splits:
        cases.append(("_".join([*left, op, *right]), op, table(keys, demand, left),
                      table(keys, stock, right), len(demand) * each))

check_all(check, cases)
