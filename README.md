# vintage

`vintage` is a command for testing forecasts against the figures that were known at the time.

Economic figures are revised for years after they're first published, so today's series isn't the
one that a forecaster saw. A *vintage* is a series as it stood on one day. This program keeps every
release of your monthly and quarterly series in one file, called a *databank*. From that it can give
you the vintage of any day, with the digits just as they were published.

## Getting started
Run these commands from the top of the project. The first builds the program.

    stet release -o out/vintage

Import the sample releases into a new databank, and ask what was known of GDP on March 1, 2024:

    $ out/vintage import all.bank examples/releases.csv
    vintage: note: started a new databank, all.bank
    imported 10 rows of 2 series
    $ out/vintage show all.bank GDP --as-of 2024-03-01
    released    series  period   value  base
    2024-01-25  GDP     2023-Q3   4.90
    2024-02-28  GDP     2023-Q4    3.2

`history` prints each change to one figure, and `revisions` measures how large the changes tend to be:

    $ out/vintage history all.bank CPI 2024-03
    released    value  base  revision  event
    2024-04-10  131.0  2015            first
    2024-04-20  131.4  2015       0.4  revised
    2024-05-15  109.5  2020            rebased
    2024-06-12  109.3  2020      -0.2  revised
    $ out/vintage revisions all.bank GDP
    series  base  measure  count   mean  mean_abs  median_abs  largest  largest_in
    GDP           step         2  0.050     0.150       0.150      0.2  2023-Q4
    GDP           total        2  0.050     0.050       0.050      0.1  2023-Q4

`extract` writes a databank that has only what was known on a day, so a forecast that's given it can't
see a later figure. `list` prints the series that a databank has:

    $ out/vintage extract all.bank --as-of 2024-03-01 --out march.bank
    extracted 1 series as of 2024-03-01
    $ out/vintage list march.bank
    series  frequency  from     to       releases  first_release  last_release
    GDP     quarterly  2023-Q3  2023-Q4         2  2024-01-25     2024-02-28
    This databank is as of 2024-03-01.

`list`, `show`, `history` and `revisions` all take `--as-of DATE` and `--csv`, which combine with the
options below. The exit code is 1 if a command is refused or fails, and 2 for a wrong command line.
Giving an option twice is a wrong command line, even with the same value, or as `-o` and `--out`.

## Releases
`import` takes CSV files with these five columns, and creates the databank if it's missing.

| Column | Holds |
|-|-|
| released | The day of the release, as in `2024-04-25` |
| series | The series' name |
| period | A month or a quarter, as in `2024-03` or `2024-Q1` |
| value | A decimal number just as it was published, or the word `withdrawn` |
| base | An index's base year, as in `2015`. It's empty for a series that has none |

**An index needs its `base` filled in.** The program has no other way to tell that it has moved to a
new base year, so otherwise a rebasing is measured as a revision.

A release may list its whole series, as a full vintage, or only what changed. A file may hold many
releases, and they may be imported in any order. Only revised figures take room: 29 million rows (128
series, with 300 full vintages each) made a 5 MB databank in 9 seconds.

An import holds its rows in memory, and takes about 160 to 300 bytes a row. One series with 5,000 full
vintages took about 300. So give it a large archive a part at a time.

Each row has a line of its own. A cell may be quoted, but a file is refused if one spans lines, even
in the heading or in a column that's ignored. So write a ditto mark as `""""`.

If the last column is `value` or `series`, the last row needs a line ending. Without one the file is
refused, since it may have been cut short, as from `101.5` to `10`. **Not every cut can be seen:** a
file that's cut between rows, or just before a last cell that may be empty, such as `base`, can look
whole. So can one that's cut inside a last column that's ignored.

A mistyped name starts a new databank or series, so once an import is saved, it says what it started.
These notes go to standard error, before any warnings. If it made the file, it prints only the first.
Otherwise it prints the second for each series that the databank didn't have, in `list`'s order.

    vintage: note: started a new databank, al.bank
    vintage: note: gdp is a new series

## Typical revisions
`revisions` prints the mean, mean absolute, median absolute and largest revision, in the series' own
units. It has up to two rows for each base of a series.
- `step` covers each change of a figure's value, from the figure just before it.
- `total` covers each period, from its first figure to its latest one on the same base. A period
  that hasn't been revised on that base counts as 0, and one that was ever withdrawn is left out.

## Growth rates
With `--growth KIND`, `show`, `history` and `revisions` are of rates in place of figures. A period's
rate on a day is 100 × (ratio − 1), worked out exactly and rounded once to two places, with ties to
even and no sign on zero. The ratio is of two figures as they both stood that day.

| KIND | Ratio |
|-|-|
| period | The figure over that of the month or quarter just before |
| year | The figure over that of the same month or quarter a year before |
| annualized | `period`'s ratio to the power 12, or 4 for quarters |

There's no row until both periods have been listed, even if only as withdrawn, and a gap is never
bridged. The first of these words that applies replaces the rate: `withdrawn` if either period is,
`break` if their bases differ, and `undefined` if either figure is zero or negative.
- `history` has a row for each day that the printed rate or word first appears or changes, even if
  only the earlier period was revised. A revision is the printed rate less the row before's. Rates
  have no base, so revisions carry across a rebasing. With no rows, it's refused.
- `show` has each period's last row of that history.
- `revisions` has at most one `step` and one `total` row for each series, with no base. `step` covers
  the revisions in those histories. `total` covers each period from its first rate to its last, and
  leaves out any period that ever had a word.

## First and later releases
`show --nth N` prints each period as it stood after its Nth release, and `released` is that release's
day. The first is the one that first gave the period a figure. Every later release of the series
counts, even one that repeats or omits the period. A period whose Nth release hasn't come has no
row. With `--growth`, the row has that day's rate or word, and there's no row if it had neither.
Like `--as-of`, it shows a figure that stood then, even if that was withdrawn later.

    $ out/vintage show all.bank GDP --nth 1 --from 2023-Q4
    released    series  period   value  base
    2024-01-25  GDP     2023-Q4    3.3
    2024-04-25  GDP     2024-Q1    1.6

**Warning: only stored releases are counted.** The oldest stored release counts as first for all its
back history, though those figures may have been revised many times before. Use `--from` to leave
them out. And a release with no rows can't be counted, so if a release changed nothing, import at
least one row that it repeated.

**Every stored release is counted, however small.** A one-row correction counts as a release of every
period that the series already has, so `--nth 2` may not be the publisher's second estimate.

## What has changed since a day
`show --since DATE` compares what stands now, or on the `--as-of` day, with what stood at the end of
DATE.

    $ out/vintage show all.bank --since 2024-04-20
    released    series  period       value  base  revision
    2024-06-12  CPI     2024-03      109.3  2020
    2024-04-25  GDP     2023-Q3  withdrawn
    2024-04-25  GDP     2023-Q4        3.4             0.2
    2024-04-25  GDP     2024-Q1        1.6

It prints only the rows that are new, or that differ in anything but `released`. So a figure that was
revised and then put back has no row, and 4.0 followed by 4.00 has one. A series that was first
released after DATE is all new.

`revision` is the value now less the value on DATE, exact, with the places of the more precise of the
two. It's empty for a period that's new, is withdrawn on either day, or has moved to another base, as
CPI has above. With `--growth`, the printed rates or words are compared, and there's a revision if
both are rates, even across a rebasing.

It combines with named series and a range. A DATE after the `--as-of` day, or `--since` with `--nth`,
is a wrong command line. An extract refuses a DATE after its own day.

## Ranges of periods
`show` and `revisions` take `--from PERIOD` and `--to PERIOD`, together or alone. Each may be a month
or a quarter, whatever the series' frequency. They keep the periods that lie wholly between the start
of the one and the end of the other, so `--from 2023-11` leaves out 2023-Q4. A rate may still use an
earlier period that's outside the range.

A range is how to keep back history and the newest periods out of `total`. Back history had already
been revised when it was first stored, and the newest periods haven't been revised yet, so both pull
the averages toward 0.

## What's proved
Stet's compiler proves the rules below for every input, while a test tries only some. The proofs are
about commands that succeed. Three jobs that these rules share are only tested:
- **Reading the input:** the command line, splitting CSV into cells, reading dates, periods and
  years, and passing the right files, rows and options on to the proved code.
- **Turning digits into numbers,** and back again. The arithmetic in between is proved.
- **Putting a report together:** going through the series and periods that were asked for, filling
  in each row's cells, and printing. So no report is proved to have all of its rows, or only the
  right ones.

These are the rules:
- **Importing.** Each row is stored under its own series, day and period, with its digits and base
  or its withdrawal just as written, whatever the order of the imports. No other figure is added, no
  stored one is altered, and other series are left alone. The databank is saved once, after every
  file has been read, and reads back as it was written.
- **Names.** An import is refused if a name differs from another only by invisible characters,
  spacing or how an accent is encoded. The refusal is proved, and spotting such names is only
  tested. Other lookalikes aren't caught: a Cyrillic А for a Latin A, or a no-break hyphen for a
  plain one, starts another series.
- **An extract** has everything that was released by its day, and nothing later, not even a series'
  name. No later release can be imported into it, and no report on it accepts a later `--as-of` day.
- **`--as-of`.** A report sees no release from after that day, and no name of a later series. Each
  series that it sees has all that was released by then.
- **What stands** for a period is what the newest release that lists it said, so a figure from
  before a withdrawal never stands. A row of `show` has just those digits, or the word `withdrawn`.
- **A figure's history** has only what releases said, in order of day, and leaves out no change.
  That it leaves out mere repeats is only tested.
- **A revision** is the exact difference of two figures on the same base. Figures on different bases
  are never subtracted.
- **A row of `revisions`** covers all the steps or totals that are on its base and in the range, and
  no others. Its count, averages and largest are worked out correctly from them. That none is
  counted twice, and that a tie for largest goes to the earliest period, are only tested.
- **A rate** comes from the two periods that its kind names, as they stood on the same day. Both are
  on the same base and above zero, and neither is withdrawn. It's exact until it's rounded once,
  with ties to even. A word replaces it just when that word is the first that applies.
- **A rate's history** has just the days on which the rate or word first appears or changes. The
  rate or word for a day comes from what stood on that day, so no later release affects it.
- **`--nth`** counts from the release that first gave the period a figure, through every later one.
  It gives the figure, rate or word that stood on the day of the Nth.
- **`--since`** counts a period as changed just when its figure, base, rate or word differs from
  what stood on DATE, and that change was always released after DATE. The row is the usual one plus
  `revision`, which is empty unless both are figures on one base, or both are rates. For figures,
  it's the later less the earlier. The size of a rate's revision relies on tests. So does an
  extract's refusal of a DATE after its own day: the check is proved, but not that `show` makes it.
- **A range** keeps just the periods that lie wholly inside it.

## What's checked at run time
Damage to a databank is checked for on every read, by a CRC-32 of the whole file, and by the layout
of its directory and of each series that's used. That catches accidents, and not forgery. It's
proved that reading a databank never skips the checksum, and that looking up a series that can't be
read fails, so it isn't taken for a missing or an empty one.

## What's only tested
Besides the jobs named above, it's only tested that a valid command succeeds. So are the other
refusals, and the notes, warnings and exit codes. The tests include these:
- Generated files with stray quotes are refused, or else read a row to a line. A file is cut at every
  byte, with each column last, and never gives other digits or another name.
- Each option that a command's help lists, other than `--help`, is refused when it's given twice.
- Imports of withdrawals, in five patterns, are timed against figures in their place.
- Generated imports, into a databank and into an extract, are run through every command. They have
  monthly and quarterly series, with a base and without. The whole of each report's CSV, or its
  refusal, is compared with a plain list of rows.
- So are `--growth`, `--nth`, `--since` and ranges, alone and together, on series with gaps, ties and
  rebasings. And each row of `show` and `history` has to be the same in a databank that has no later
  release.
- `--since` is also compared with two runs of `show`, on generated series and on the large archive.
- Simulations check that an import or an extract happens completely or not at all, despite kills,
  power cuts and other runs.
- Every command is tried on damaged files, and the built program on a large archive, whose rates are
  compared with Python's exact fractions.

## Working on the program
SPEC.md is the brief, and NOTES.md has the rules that must always hold, and the finer ones. A change
has to pass `stet prove --thorough`, and then `stet test --thorough --scripts`.

| To find | Look in |
|-|-|
| The commands and their options | src/command_line.stet, and src/main.stet, which runs them |
| How an import is read and added | src/batch.stet, src/importer.stet and src/series/repacking.stet |
| The databank's layout | The top of src/databank.stet, and then src/series.stet and src/release.stet |
| What the reports print | src/reports.stet and src/reports/show.stet |
| How their answers are worked out | src/series/questions.stet, src/growth.stet and src/revisions.stet |
| The tests of one module | The .tests file beside it |
| The tests of whole commands | src/commands/, by subject |
| The tests on generated databanks, and their models | src/properties/ |
| What those tests share | src/helpers.tests, src/machine.tests and src/samples.tests |
| The tests of the built program, on large inputs too | test/ |
