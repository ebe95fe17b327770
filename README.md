# vintage

Stores every published revision of monthly and quarterly economic series in one binary databank,
and extracts exactly what was known on a chosen day.

Build it with `stet release -o out/vintage`, and then:

    $ out/vintage import all.bank examples/releases.csv
    imported 10 rows of 2 series
    $ out/vintage show all.bank GDP --as-of 2024-03-01
    released    series  period   value  base
    2024-01-25  GDP     2023-Q3   4.90
    2024-02-28  GDP     2023-Q4    3.2
    $ out/vintage history all.bank CPI 2024-03
    released    value  base  revision  event
    2024-04-10  131.0  2015            first
    2024-04-20  131.4  2015       0.4  revised
    2024-05-15  109.5  2020            rebased
    2024-06-12  109.3  2020      -0.2  revised
    $ out/vintage revisions all.bank GDP
    series  base  measure  count   mean  mean_abs  median_abs  largest  largest_in
    GDP           step         2  0.050     0.150       0.150      0.2  2023-Q4
    GDP           total        2  0.050     0.050       0.050      0.1  2023-Q4
    $ out/vintage extract all.bank --as-of 2024-03-01 --out march.bank
    extracted 1 series as of 2024-03-01
    $ out/vintage list march.bank
    series  frequency  from     to       releases  first_release  last_release
    GDP     quarterly  2023-Q3  2023-Q4         2  2024-01-25     2024-02-28
    This databank is as of 2024-03-01.

`list`, `show`, `history` and `revisions` all take `--as-of DATE` and `--csv`. The exit code is 1 if
a command is refused or fails, and 2 for a wrong command line.

## Releases
`import` takes CSV files with these five columns, and creates the databank if it's missing.

| Column | Holds |
|-|-|
| released | The day of the release, as in `2024-04-25` |
| series | The series' name |
| period | A month or a quarter, as in `2024-03` or `2024-Q1` |
| value | A decimal number just as it was published, or the word `withdrawn` |
| base | An index's base year, as in `2015`. It's empty for a series that has none |

A release may list its whole series or only what changed. A file may hold many releases, and they
may be imported in any order. Only revised figures take room: 29 million rows (128 series, with 300
full vintages each) made a 5 MB databank in 9 seconds. An import holds its rows in memory, at about
160 bytes each, so give it an archive of that size a part at a time. The file's layout is at the top
of src/databank.stet.

## Typical revisions
`revisions` has up to two rows for each base of a series, in the series' own units.
- `step` covers each change of a figure's value, from the figure just before it.
- `total` covers each period, from its first figure to its latest one on the same base. A period
  that hasn't been revised on that base counts as 0, and one that was ever withdrawn is left out.

## What's proved
- `extract` writes nothing that was released after its day, not even a series' name, and leaves out
  nothing that was released by then.
- Adding releases to a series, in any order, stores each figure's digits and base and each
  withdrawal just as given, and alters none that was stored. The databank's file reads back as it
  was written.
- What stands for a period is what the newest release that lists it said, so a figure from before a
  withdrawal never stands.
- Two figures are only ever subtracted if they're on the same base.

## What's only tested
Reading the command line and the CSV, which imports are accepted, passing each row to its series,
picking the series and periods to print, printing them, a figure's history, and the arithmetic of
revisions and their averages. Generated imports are run through every command but `list`, and
compared with a plain list of rows. Simulations check that an import or an extract happens
completely or not at all, despite kills, power cuts and other runs.

Damage to a databank is checked for on every read, by a CRC-32 and by the rules of its structure.
That catches accidents, and not forgery.
