"""Runs the built program on plans under a limit of CPU time, for the scripts beside this file."""
import json
import os
import subprocess
from concurrent.futures import ThreadPoolExecutor


def run_plan(name, plan, cpu_seconds, options=()):
    """Returns what the program prints. It has to succeed within the limit."""
    with open(f"{name}.json", "w") as file:
        json.dump(plan, file)

    limited = ["sh", "-c", f'ulimit -t {cpu_seconds} && exec "$@"', "sh", os.environ["PROGRAM"]]
    run = subprocess.run([*limited, f"{name}.json", *options], capture_output=True, text=True)
    assert run.returncode >= 0, f"{name}: killed, with a limit of {cpu_seconds} seconds of CPU"
    assert run.returncode == 0, f"{name}: {run.stderr}"
    return run.stdout


def check_all(check, cases):
    """Calls `check` with each case's arguments, four at a time, and reports every one that fails."""
    with ThreadPoolExecutor(4) as pool:
        runs = [pool.submit(check, *case) for case in cases]

    failures = [str(run.exception()) for run in runs if run.exception()]
    assert not failures, "\n".join(failures)
