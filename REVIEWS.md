# Reviews

## 2027-01-08, of 83e2131
I found one bug, of speed. I found no wrong answer, lost data or panic.

### Bug: an import takes minutes when full vintages repeat their withdrawals
**Input.** An archive of full vintages of 50 years of monthly figures. The second release withdraws
the first 30 years, and each later one still lists them as `withdrawn`. This is gen.py:

    import sys, datetime as d
    word, series, releases, gap = sys.argv[1], *map(int, sys.argv[2:])
    print("released,series,period,value,base")
    for s in range(series):
        for r in range(releases):
            day = d.date(2000, 1, 1) + d.timedelta(r * gap)
            for i in range(600):
                print(f"{day},S{s},{1950 + i // 12}-{i % 12 + 1:02},{word if r and i < 360 else '1.0'},")

    $ python3 gen.py withdrawn 32 1300 7 > in.csv
    $ time tmp/main import new.bank in.csv

**Right answer.** It should take seconds, as the same rows do with `2.0` in place of `withdrawn`.
README.md lets a release list its whole series, and gives 9 seconds for 29 million rows.

**What it did.** It succeeded, after two minutes in which it printed nothing. For one series, twice
the releases take four times as long: 4 s for 1,300, 17 s for 2,600 and 61 s for 5,000.

| 25 years of releases | gen.py's numbers | Rows | With `2.0` | With `withdrawn` |
|-|-|-|-|-|
| monthly, 128 series | `128 300 30` | 23 million | 12 s | 31 s |
| weekly, 32 series | `32 1300 7` | 25 million | 12 s | 124 s |
| daily, 1 series | `1 9000 1` | 5.4 million | 2.4 s | 155 s |

### For the owner to decide
These aren't bugs, and NOTES.md gives all but the last two. I saw each of them, and each could hurt a
user. None gives a warning, and no command takes back a wrong import.
1. **A mistyped release date lets later figures into an earlier day.** `2024-01-25,GDP,2024-Q4,3.3,`,
   with the year one too low, is stored, and `show --as-of 2024-02-01` prints it. That's allowed for
   projections. Should a release from before its period begins get a warning?
2. **A name with a lookalike letter or hyphen, or in another case, starts another series.** Import
   `CPI-U`, and then its revision as `CPI‑U` (U+2011) or `cpi-u`. `show CPI-U --since` has no row, and
   the old figure stands. Should an import say which series are new?
3. **Withdrawing the old base withdraws the new one too.** After 100 on base 2015 and then 80 on 2020,
   a row with `withdrawn,2015` hides the 80. Should a withdrawal that names another base get a warning?
4. **An extract may be for a day that hasn't come.** One made with `--as-of 2042-03-01`, a slip for
   2024, has every release, and says that nothing has changed `--since 2030-01-01`.
5. **An index whose base is always left empty is measured across its rebasing.** 100 and then 80 is a
   revision of -20. The program can't tell that it's an index.
6. **A CSV file that's cut short can store the wrong digits.** If `value` is the last column, and 101.5
   is cut to `10`, then 10 is stored. Should a last row with no line ending get a warning?

### What I tried
- About 2,800 generated databanks and 84,000 reports, against a model in Python's fractions that I
  wrote for this review. They covered `show`, `history` and `revisions`, on databanks and extracts,
  with `--as-of`, `--growth`, `--nth`, `--since` and ranges together. They had ties, signs, padded
  digits, gaps, withdrawals, returns to an old base, and the years 0000 and 9999. All agreed, and the
  file was the same whether its rows were imported at once or in four shuffled parts.
- Odd CSV and names: a byte-order mark, CR LF, quotes, a repeated heading, invisible characters, bad
  UTF-8, and bad dates, periods and numbers. Bad and repeated options, and the edge of an extract's day.
- A databank cut at each byte, and with a bit flipped in each. All were refused and left alone.
- 60 imports at once, half of them through a link, and a kill at 60 different times. Nothing was lost.
- Symbolic, dangling and hard links, an extract onto its own databank, and `show` piped into `import`.
- 100,000 series, 5,000 full vintages of one, and figures of 100,000 digits. No report took a second.

## 2027-01-08, a second review, of ae72691
I looked where the first review didn't, and found no new bug. The code hasn't changed since, so its
slow import is still open.

### For the owner to decide
I saw each of these. None gives a warning, and each could hurt a user. README.md or NOTES.md gives the
rules behind the first four.
1. **A one-row correction is a release of every period, for `--nth`.** 2023-Q4 is 3.3 on January 25
   and 3.2 on February 28, so `--nth 2` gives 3.2. Import a correction of 1990-Q1 dated January 26, and
   it gives 3.3, which isn't the second estimate. Should README.md's warning say so?
2. **A rebasing pulls `total` toward 0.** 100 on base 2015, and then 80 and 85 on 2020, has a total of
   0 on 2015 and none on 2020. Should a period count if it was rebased before it was ever revised?
3. **A full vintage that drops a period leaves its old figure standing,** and `--since` has no row for
   it. If a publisher withdraws figures by leaving them out, the user has to add the `withdrawn` rows.
4. **A mistyped databank name starts a new databank.** `import al.bank` prints just what
   `import all.bank` would, and all.bank lacks the release. Should an import say that it made a file?
5. **Ditto marks in an ignored column can swallow rows.** This imports 2 rows, and 3.3 still stands:

       released,series,period,value,base,note
       2024-01-25,GDP,2023-Q3,4.9,,provisional
       2024-01-25,GDP,2023-Q4,3.3,,"
       2024-02-28,GDP,2023-Q4,withdrawn,,"

   That's right by CSV's rules, where the two marks enclose one note. Should a cell that spans lines
   get a warning?
6. **An extract of a private databank isn't private.** From a file of mode 600, with the usual umask,
   `extract` writes one of mode 644. `import` keeps a file's mode.
7. **Of two `--as-of` days, the last wins.** So a script that fixes the day, and passes on its caller's
   options, can print later figures. Should a repeated option be a wrong command line?
8. **A few rare blank characters get past the check on names.** `GDP` followed by U+2800 (a blank
   Braille cell) starts another series, as does U+3164 (a Hangul filler) in place of a space. Neither
   is a space to Unicode, so I count them among the lookalikes that NOTES.md says aren't caught.

### What I tried
- 30,000 series with figures at the edges of machine words and of powers of ten, up to 270 digits, and
  rates on and beside ties. 192,000 rows of `--since` and `revisions` agreed with Python's fractions.
- 1,867 databanks with a byte changed and the checksum mended, through seven commands. None panicked.
- A databank replaced, renamed or cut short during an import, and read during one. Writes stopped by a
  limit on file size, and closed standard streams. Nothing was lost, and no partial file was left.
- 13,379 pairs of names, with every character that has a canonical decomposition, and every space,
  control and format character. Names that look like options, formulas or CSV.
- Input from pipes, `--`, options in any order, empty option values, paths through linked folders, and
  file names of 255 bytes or not in UTF-8. README.md's examples, on the build from `stet release`.
- A CSV file of 4.6 GB (9 s), 64,000 files in one import (0.5 s), and 9,000 full vintages that revise
  every figure, in reverse order (4 s), with an older release put before them (1.3 s).
- Releases that list only what's new: 300 series with 9,000 each, and 5,000 with 300. The slowest report
  took 19 s. These imports took 220 to 300 bytes a row, against README.md's 160 for full vintages.
