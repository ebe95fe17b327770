#!/usr/bin/env python3
"""Runs the built program on an archive of full vintages, and on the widest and deepest series."""
import os
import random
import subprocess

HEADER = "released,series,period,value,base\n"


def vintage(*arguments):
    command = [os.environ["PROGRAM"], *arguments]
    return subprocess.run(command, check=True, capture_output=True, text=True).stdout


def import_rows(bank, rows):
    with open("in.csv", "w") as file:
        file.write(HEADER)
        file.writelines(",".join(row) + "\n" for row in rows)
    vintage("import", bank, "in.csv")


def month(index):
    return f"{index // 12:04}-{index % 12 + 1:02}"


def shown(*arguments):
    """The rows that `show` prints, without their dates."""
    lines = vintage("show", *arguments, "--csv").splitlines()[1:]
    return [tuple(line.split(",")[1:]) for line in lines]


def vintages(name):
    """25 years of monthly releases. Each repeats the series from 1950, and revises its end."""
    values = []
    for number in range(300):
        values += ["0"] * (600 + number - len(values))
        for index in range(0 if number % 60 == 0 else len(values) - 3, len(values)):
            values[index] = f"{random.uniform(50, 150):.2f}"
        released, base = f"{month(2000 * 12 + number)}-15", str(1995 + number // 60 * 5)
        for index, value in enumerate(values):
            yield released, name, month(1950 * 12 + index), value, base


def check_archive():
    rows = [row for name in "ABCD" for row in vintages(name)]

    # The odd months come later, so they're all imported between stored releases.
    import_rows("archive", [row for row in rows if int(row[0][5:7]) % 2 == 0])
    import_rows("archive", [row for row in rows if int(row[0][5:7]) % 2 == 1])
    assert os.path.getsize("archive") < len(rows), "repeated figures should take almost no room"

    for day in ["2000-01-15", "2009-12-15", "2010-01-15", "2024-12-15"]:
        vintage("extract", "archive", "--as-of", day, "-o", day)
        assert shown(day) == [row[1:] for row in rows if row[0] == day], day
    assert len(vintage("revisions", "archive").splitlines()) == 1 + 4 * 5 * 2


def check_every_period():
    """All the months that there are, in as many runs as possible."""
    months = range(10_000 * 12)
    first = [("2024-01-01", "A", month(i), "1.0", "") for i in months]
    second = [("2024-01-02", "A", month(i), "1.5" if i % 2 else "withdrawn", "") for i in months]
    import_rows("wide", first + second)
    assert shown("wide") == [row[1:] for row in second]
    assert "A,,total,60000,0.500," in vintage("revisions", "wide", "--csv")


def check_long_chain():
    days = [f"{month(2000 * 12 + i // 28)}-{i % 28 + 1:02}" for i in range(50_000)]
    import_rows("deep", [(day, "A", "1999-Q4", str(i), "") for i, day in enumerate(days)])
    assert len(vintage("history", "deep", "A", "1999-Q4").splitlines()) == 1 + len(days)
    assert "A,,step,49999,1.00," in vintage("revisions", "deep", "--csv")


random.seed(1)
check_archive()
check_every_period()
check_long_chain()
