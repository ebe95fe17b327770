#!/usr/bin/env python3
"""Checks that withdrawals take about as long to import as figures in their place."""
import datetime
import os
import subprocess
import sys

RELEASES = 5000

# Each gives, for a release's number, the months that it withdraws and those that it has figures for.
SHAPES = {
    "repeated": lambda n: (range(360), range(360, 600)) if n else ([], range(600)),
    "with no earlier figure": lambda n: (range(60), []),
    "reinstated each time": lambda n: (range(n % 2, 60, 2), range(1 - n % 2, 60, 2)),
    "of periods that start late": lambda n: (range(1, 100) if n > RELEASES // 2 else [], [0]),
    "each with a warning": lambda n: (range(n * 24, n * 24 + 24), []),
}


def write_releases(path, shape, word):
    with open(path, "w") as file:
        file.write("released,series,period,value,base\n")
        for number in range(RELEASES):
            day = str(datetime.date(2000, 1, 1) + datetime.timedelta(number))
            for value, months in zip([word, "1.0"], shape(number)):
                file.writelines(f"{day},A,{i // 12:04}-{i % 12 + 1:02},{value},\n" for i in months)


def seconds_to_import(bank, path):
    """Processor time, which other work on the machine hardly affects."""
    start = os.times()
    subprocess.run([os.environ["PROGRAM"], "import", bank, path], check=True, capture_output=True)
    end = os.times()
    return end.children_user + end.children_system - start.children_user - start.children_system


def timings(shape, word):
    write_releases("in.csv", shape, word)
    seconds = {rows: seconds_to_import("bank", "in.csv") for rows in ["new", "already stored"]}
    os.remove("bank")
    return seconds


too_slow = []
for name, shape in SHAPES.items():
    figures = timings(shape, "2.0")
    for rows, seconds in timings(shape, "withdrawn").items():
        if seconds > 3 * figures[rows] + 0.5:
            too_slow.append(f"{name}, {rows}: {seconds:.1f} s against {figures[rows]:.1f} s")
if too_slow:
    sys.exit("\n".join(too_slow))
