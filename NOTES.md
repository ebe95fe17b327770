# Notes

## Open questions about the spec
None.

## Rules that must always hold
1. A databank for a given day contains nothing released after it, not even a series' name.
2. What I get for a day is all that was known on that day, whatever order I imported the releases in.
3. Every figure keeps its exact published digits.
4. A withdrawn figure never shows through from an older release.
5. Figures on different bases are never subtracted to measure a revision.
6. An import happens completely or not at all, and never alters a figure that I've already stored.
7. A damaged databank is refused, and is never read as other figures or written over.
8. A rate only ever comes from two figures that stood on the same day, on the same base, neither
   withdrawn.
9. Nothing released after a row's day affects that row of `show` or `history`.
10. With `--since`, every period asked for that stands differently than it did on that day has a
    row, and no other has.
11. Apart from `revision`, each row of `show --since` is just what `show` prints without it.
12. An import that succeeds has taken each line after the heading, other than a blank one, as a row
    of its own.
13. Wherever a file is cut short, importing it never stores digits or a name that the whole file
    didn't have.
14. An import always tells me when it has started a databank, or added a series to one that I had.

## Other rules
These are the ones that neither SPEC.md nor README.md gives.

### Releases
- A release is known on its own day. It has no time of day, so two different figures for one period
  on one day are refused.
- A release may be dated before its period begins, with no warning, so that projections can be
  stored.
- A release that leaves a period out doesn't withdraw it or rebase it. The older figure stands, and
  is printed with its own base, until a release lists the period again.
- A withdrawal with no earlier figure is stored with a warning, since that figure may be imported
  later. A later release that only repeats that withdrawal gets none.
- A series is monthly or quarterly for good, and either all of its figures have a base or none has.
- An index can be on two bases at once only under two names. One period on two bases on one day is
  refused, and a withdrawal covers its period on every base, even if its row names the old one.

### CSV files
- Names are case-sensitive, and can't have space around them or control characters in them.
- A value may have a sign and any number of digits, with a point for its decimal mark. Exponents,
  thousands separators and empty values are refused.
- A base is one four-digit year. For a base such as 1982-84, choose one year and keep to it.
- Columns beyond the five are ignored, but a file with two columns of one name is refused.
- A line ends in LF or CR LF. A CR alone doesn't end one, and is refused unless it's inside quotes.
  A heading with no rows after it needs no line ending, whatever its last column is.

### Imports and extracts
- `import` starts a databank only where there's no file, so an empty file is refused. `extract`
  never replaces a file.
- Importing a row again changes nothing, and more periods can be added to a stored release. No
  command removes a release, so after a wrong import, build a new databank from the corrected files.
- An extract keeps all the revisions up to its day, and remembers that day. It refuses to import a
  later release, or to answer for a later day, whether that's given by `--as-of` or by `--since`.
- No date is compared with the clock, so an extract may be for a day that hasn't come yet.

### Reports
- `show` prints a withdrawn period as `withdrawn`. Without `--nth`, its `released` is the day of the
  last change, and neither it nor `history` shows a release that only repeated a figure.
- 1.5 followed by 1.50 is a change in `history`, but isn't a `step` in `revisions`.
- `history` and `revisions` measure no revision from a withdrawn figure to the one that reinstates
  its period. `--since` looks only at its two days, so it measures from the figure that stood on
  DATE even if the period was withdrawn and reinstated in between.
- `total` counts a figure's period on the base that it was first published on, so its revisions
  after a rebasing are only in `step`.
- Averages have two more places than the most precise revision in them, and ties round to even.
  `largest` keeps its sign, and is the earliest period's if there's a tie.

### Messages and exit codes
- An import prints its notes just after the save, even if it then can't print its summary. Only one
  that's killed in between, or that reports a disk failure, may have saved without them.
- If `import` or `extract` has saved its file but can't print its summary, it gives that on standard
  error, and exits with 1. A closed pipe ends any command quietly, with 141.
- `--help` prints the help and does nothing else, even beside a flag that's given twice.
