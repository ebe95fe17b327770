#!/usr/bin/env python3
"""Checks that withdrawals take about as long to import as figures in their place."""
import datetime
import os
import subprocess


def write_vintages(path, word):
    """5,000 releases of 600 months. From the second on, each has the word for the first 360."""
    months = [f"{1950 + index // 12}-{index % 12 + 1:02}" for index in range(600)]
    with open(path, "w") as file:
        file.write("released,series,period,value,base\n")
        for release in range(5000):
            day = str(datetime.date(2000, 1, 1) + datetime.timedelta(release))
            for index, month in enumerate(months):
                file.write(f"{day},A,{month},{word if release and index < 360 else '1.0'},\n")


def seconds_to_import(bank, path):
    """Processor time, which other work on the machine hardly affects."""
    start = os.times()
    subprocess.run([os.environ["PROGRAM"], "import", bank, path], check=True, capture_output=True)
    end = os.times()
    return end.children_user + end.children_system - start.children_user - start.children_system


seconds = []
for word in ["2.0", "withdrawn"]:
    write_vintages("in.csv", word)
    seconds.append(seconds_to_import(word, "in.csv"))
figures, withdrawals = seconds
assert withdrawals < 3 * figures + 0.5, f"{withdrawals:.1f} s against {figures:.1f} s"
