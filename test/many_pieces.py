#!/usr/bin/env python3
"""Runs the built program on sales that are cut into a piece for each row, which has to be quick."""
import json
import os
import subprocess

ROWS = 40_000
CPU_SECONDS = 30

sales = [[f"store{row // 20}", f"product{row % 20}", row % 50] for row in range(ROWS)]
doubled = {"name": "doubled", "seconds": 30, "op": "scale", "of": "sales", "times": 2}
summed = {"name": "summed", "seconds": 60, "op": "total", "of": "doubled", "by": ["product"]}
sold = sum(count for _, _, count in sales)


def check(name, steps, budget_rows, expected_sum):
    columns = ["store", "product"]
    plan = {
        "workers": 16,
        "budget_rows": budget_rows,
        "inputs": [{"name": "sales", "columns": columns, "split_by": columns, "rows": sales}],
        "steps": steps,
    }
    with open(f"{name}.json", "w") as file:
        json.dump(plan, file)

    limited = ["sh", "-c", f'ulimit -t {CPU_SECONDS} && exec "$@"', "sh", os.environ["PROGRAM"]]
    run = subprocess.run([*limited, f"{name}.json"], capture_output=True, text=True)
    assert run.returncode >= 0, f"{name}: killed, with a limit of {CPU_SECONDS} seconds of CPU"
    assert run.returncode == 0, f"{name}: {run.stderr}"

    forecast = run.stdout.split("\n\nCopies")[0].split("\n\n")[-1].splitlines()[2:]
    assert sum(int(row.split()[-1].replace(",", "")) for row in forecast) == expected_sum, name


check("full_vault", [doubled, summed], ROWS // 10, 2 * sold)
