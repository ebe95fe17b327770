#!/usr/bin/env python3
"""Runs the built program on an archive of full vintages, and on the widest and deepest series."""
import os
import random
import subprocess
from decimal import Decimal
from fractions import Fraction

HEADER = "released,series,period,value,base\n"
WORDS = {"withdrawn", "break", "undefined"}


def run(*arguments):
    command = [os.environ["PROGRAM"], *arguments]
    return subprocess.run(command, check=True, capture_output=True, text=True)


def vintage(*arguments):
    return run(*arguments).stdout


def import_rows(bank, rows):
    with open("in.csv", "w") as file:
        file.write(HEADER)
        file.writelines(",".join(row) + "\n" for row in rows)
    return run("import", bank, "in.csv").stderr


def month(index):
    return f"{index // 12:04}-{index % 12 + 1:02}"


def shown(*arguments):
    """The rows that `show` prints, without their dates."""
    lines = vintage("show", *arguments, "--csv").splitlines()[1:]
    return [tuple(line.split(",")[1:]) for line in lines]


def rate(earlier, later, power):
    """A growth rate by Python's own exact arithmetic, whose `round` takes a tie to even."""
    hundredths = round(10_000 * ((Fraction(later) / Fraction(earlier)) ** power - 1))
    return f"{'-' if hundredths < 0 else ''}{abs(hundredths) // 100}.{abs(hundredths) % 100:02}"


def check_since(bank, day, *options):
    """Compares --since with two runs of `show`, and Python's own decimal subtraction."""
    earlier = {row[:2]: row for row in shown(bank, "--as-of", day, *options)}
    expected = []
    for row in shown(bank, *options):
        old = earlier.get(row[:2])
        if old != row:
            has_revision = old and old[3:] == row[3:] and not {old[2], row[2]} & WORDS
            expected.append((*row, f"{Decimal(row[2]) - Decimal(old[2]):f}" if has_revision else ""))
    assert expected and shown(bank, "--since", day, *options) == expected, (bank, day, options)


def vintages(name):
    """25 years of monthly releases. Each repeats the series from 1950, and revises its end."""
    values = []
    for number in range(300):
        values += ["0"] * (600 + number - len(values))
        for index in range(0 if number % 60 == 0 else len(values) - 3, len(values)):
            values[index] = f"{random.uniform(50, 150):.2f}"
        released, base = f"{month(2000 * 12 + number)}-15", str(1995 + number // 60 * 5)
        for index, value in enumerate(values):
            yield released, name, month(1950 * 12 + index), value, base


def check_archive():
    rows = [row for name in "ABCD" for row in vintages(name)]

    # The odd months come later, so they're all imported between stored releases.
    import_rows("archive", [row for row in rows if int(row[0][5:7]) % 2 == 0])
    import_rows("archive", [row for row in rows if int(row[0][5:7]) % 2 == 1])
    assert os.path.getsize("archive") < len(rows), "repeated figures should take almost no room"

    for day in ["2000-01-15", "2009-12-15", "2010-01-15", "2024-12-15"]:
        vintage("extract", "archive", "--as-of", day, "-o", day)
        assert shown(day) == [row[1:] for row in rows if row[0] == day], day
    assert len(vintage("revisions", "archive").splitlines()) == 1 + 4 * 5 * 2

    # Each release is a full vintage, so a period's first row is its first release.
    first, latest = {}, {}
    for at, (_, name, period, _, _) in enumerate(rows):
        first.setdefault((name, period), at)
        latest[name, period] = at
    assert shown("archive", "--nth", "1") == [rows[at][1:] for at in first.values()]
    for kind, lag, power in [("period", 1, 1), ("year", 12, 1), ("annualized", 1, 12)]:
        for options, positions in [([], latest), (["--nth", "1"], first)]:
            assert shown("archive", "--growth", kind, *options) == [
                (name, period, rate(rows[at - lag][3], rows[at][3], power))
                for (name, period), at in positions.items()
                if period >= month(1950 * 12 + lag)
            ], (kind, options)
        assert len(vintage("revisions", "archive", "--growth", kind).splitlines()) == 1 + 4 * 2

    # The last rebasing falls between these days.
    for day in ["2019-12-15", "2020-01-15"]:
        check_since("archive", day)
        check_since("archive", day, "--growth", "annualized")


def check_every_period():
    """All the months that there are, in as many runs as possible."""
    months = range(10_000 * 12)
    first = [("2024-01-01", "A", month(i), "1.0", "") for i in months]
    second = [("2024-01-02", "A", month(i), "1.5" if i % 2 else "withdrawn", "") for i in months]
    import_rows("wide", first + second)
    assert shown("wide") == [row[1:] for row in second]
    assert "A,,total,60000,0.500," in vintage("revisions", "wide", "--csv")
    assert shown("wide", "--nth", "1", "--from", "0000-Q1", "--to", "9999-Q4") == [
        row[1:] for row in first
    ]
    assert shown("wide", "--growth", "year") == [
        ("A", month(i), "0.00" if i % 2 else "withdrawn") for i in months[12:]
    ]
    assert "A,,total,59994,0.0000," in vintage("revisions", "wide", "--growth", "year", "--csv")
    check_since("wide", "2024-01-01")
    check_since("wide", "2024-01-01", "--growth", "year")


def check_many_warnings():
    """Warnings are printed 1,000 at a time, so 2,500 make two full writes and a shorter one."""
    months = [month(i) for i in range(2500)]
    messages = import_rows("warned", [("2024-01-01", "A", m, "withdrawn", "") for m in months])
    assert messages.splitlines() == ["vintage: note: started a new databank, warned"] + [
        f"vintage: warning: A: the release of 2024-01-01 withdraws {m}, which has no earlier figure"
        for m in months
    ]


def check_long_chain():
    days = [f"{month(2000 * 12 + i // 28)}-{i % 28 + 1:02}" for i in range(50_000)]
    import_rows("deep", [(day, "A", "1999-Q4", str(i), "") for i, day in enumerate(days)])
    assert len(vintage("history", "deep", "A", "1999-Q4").splitlines()) == 1 + len(days)
    assert "A,,step,49999,1.00," in vintage("revisions", "deep", "--csv")

    # The first figure is 0, so the first row is a word.
    import_rows("deep", [(days[0], "A", "1999-Q3", "1", "")])
    history = vintage("history", "deep", "A", "1999-Q4", "--growth", "annualized")
    assert len(history.splitlines()) == 1 + len(days)
    assert "A,,step,49998,100.0000," in vintage("revisions", "deep", "--growth", "period", "--csv")
    assert shown("deep", "--nth", "50000", "--growth", "period") == [("A", "1999-Q4", "4999800.00")]
    check_since("deep", days[1])
    check_since("deep", days[1], "--growth", "period")


def check_long_figures():
    earlier, later = "7." + "3" * 4000, "9" * 300 + "." + "1" * 3000
    import_rows("long", [("2024-03-01", "A", month(i), v, "") for i, v in enumerate([earlier, later])])
    assert shown("long", "--growth", "annualized") == [("A", month(1), rate(earlier, later, 12))]

    import_rows("long", [("2024-03-02", "A", month(0), earlier + "1", "")])
    assert shown("long", "--since", "2024-03-01") == [
        ("A", month(0), earlier + "1", "", "0." + "0" * 4000 + "1")
    ]


random.seed(1)
check_archive()
check_every_period()
check_many_warnings()
check_long_chain()
check_long_figures()
