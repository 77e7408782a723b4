#!/usr/bin/env python3
"""Runs the built program on a chain with many stores, and checks its figures against plain sums."""
import json
import os
import subprocess
import sys

stores = int(sys.argv[1]) if len(sys.argv) > 1 else 2000
products = 20
sales = [
    [f"region{store % 40}", f"store{store}", f"product{product}", (store * 7 + product) % 50]
    for store in range(stores)
    for product in range(products)
]
recipes = [[f"product{n}", f"part{(n + k) % 30}", k + 1] for n in range(products) for k in range(4)]

plan = {
    "workers": 16,
    "budget_rows": stores * 2,
    "inputs": [
        {"name": "sales", "columns": ["region", "store", "product"],
         "split_by": ["region", "store"], "rows": sales},
        {"name": "recipes", "columns": ["product", "part"], "rows": recipes},
    ],
    "steps": [
        {"name": "doubled", "seconds": 30, "op": "scale", "of": "sales", "times": 2},
        {"name": "regional", "seconds": 120, "op": "total", "of": "doubled",
         "by": ["region", "product"]},
        {"name": "parts", "seconds": 60, "op": "multiply", "left": "regional", "right": "recipes"},
        {"name": "order", "seconds": 60, "op": "total", "of": "parts", "by": ["part"]},
    ],
}
with open("plan.json", "w") as file:
    json.dump(plan, file)

crashes = [f"--crash={n % 16 + 1}@{n * stores // 10}+45" for n in range(1, 25)]
command = [os.environ["PROGRAM"], "plan.json", "--loss=20", *crashes]
output = subprocess.run(command, check=True, capture_output=True, text=True).stdout

sold = {}
for _, _, product, count in sales:
    sold[product] = sold.get(product, 0) + count
expected = {}
for product, part, each in recipes:
    expected[part] = expected.get(part, 0) + sold[product] * 2 * each

rows = [line.split() for line in output.split("\n\n")[0].splitlines()[2:]]
assert {part: int(count.replace(",", "")) for part, count in rows} == expected
