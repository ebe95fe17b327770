# Reviews

## 2027-01-08, of 83e2131
I found one bug, of speed. I found no wrong answer, lost data or panic.

### Bug: an import takes minutes when full vintages repeat their withdrawals
**Input.** An archive of full vintages of 50 years of monthly figures. The second release withdraws
the first 30 years, and each later one still lists them as `withdrawn`. This is gen.py:

    import sys, datetime as d
    word, series, releases, gap = sys.argv[1], *map(int, sys.argv[2:])
    print("released,series,period,value,base")
    for s in range(series):
        for r in range(releases):
            day = d.date(2000, 1, 1) + d.timedelta(r * gap)
            for i in range(600):
                print(f"{day},S{s},{1950 + i // 12}-{i % 12 + 1:02},{word if r and i < 360 else '1.0'},")

    $ python3 gen.py withdrawn 32 1300 7 > in.csv
    $ time tmp/main import new.bank in.csv

**Right answer.** It should take seconds, as the same rows do with `2.0` in place of `withdrawn`.
README.md lets a release list its whole series, and gives 9 seconds for 29 million rows.

**What it did.** It succeeded, after two minutes in which it printed nothing. For one series, twice
the releases take four times as long: 4 s for 1,300, 17 s for 2,600 and 61 s for 5,000.

| 25 years of releases | gen.py's numbers | Rows | With `2.0` | With `withdrawn` |
|-|-|-|-|-|
| monthly, 128 series | `128 300 30` | 23 million | 12 s | 31 s |
| weekly, 32 series | `32 1300 7` | 25 million | 12 s | 124 s |
| daily, 1 series | `1 9000 1` | 5.4 million | 2.4 s | 155 s |

### For the owner to decide
These aren't bugs, and NOTES.md gives all but the last two. I saw each of them, and each could hurt a
user. None gives a warning, and no command takes back a wrong import.
1. **A mistyped release date lets later figures into an earlier day.** `2024-01-25,GDP,2024-Q4,3.3,`,
   with the year one too low, is stored, and `show --as-of 2024-02-01` prints it. That's allowed for
   projections. Should a release from before its period begins get a warning?
2. **A name with a lookalike letter or hyphen, or in another case, starts another series.** Import
   `CPI-U`, and then its revision as `CPI‑U` (U+2011) or `cpi-u`. `show CPI-U --since` has no row, and
   the old figure stands. Should an import say which series are new?
3. **Withdrawing the old base withdraws the new one too.** After 100 on base 2015 and then 80 on 2020,
   a row with `withdrawn,2015` hides the 80. Should a withdrawal that names another base get a warning?
4. **An extract may be for a day that hasn't come.** One made with `--as-of 2042-03-01`, a slip for
   2024, has every release, and says that nothing has changed `--since 2030-01-01`.
5. **An index whose base is always left empty is measured across its rebasing.** 100 and then 80 is a
   revision of -20. The program can't tell that it's an index.
6. **A CSV file that's cut short can store the wrong digits.** If `value` is the last column, and 101.5
   is cut to `10`, then 10 is stored. Should a last row with no line ending get a warning?

### What I tried
- About 2,800 generated databanks and 84,000 reports, against a model in Python's fractions that I
  wrote for this review. They covered `show`, `history` and `revisions`, on databanks and extracts,
  with `--as-of`, `--growth`, `--nth`, `--since` and ranges together. They had ties, signs, padded
  digits, gaps, withdrawals, returns to an old base, and the years 0000 and 9999. All agreed, and the
  file was the same whether its rows were imported at once or in four shuffled parts.
- Odd CSV and names: a byte-order mark, CR LF, quotes, a repeated heading, invisible characters, bad
  UTF-8, and bad dates, periods and numbers. Bad and repeated options, and the edge of an extract's day.
- A databank cut at each byte, and with a bit flipped in each. All were refused and left alone.
- 60 imports at once, half of them through a link, and a kill at 60 different times. Nothing was lost.
- Symbolic, dangling and hard links, an extract onto its own databank, and `show` piped into `import`.
- 100,000 series, 5,000 full vintages of one, and figures of 100,000 digits. No report took a second.
