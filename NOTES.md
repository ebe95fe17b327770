# Notes

## Open questions about the spec
None.

## Rules that must always hold
1. A databank for a given day contains nothing released after it, not even a series' name.
2. What I get for a day is all that was known on that day, whatever order I imported the releases in.
3. Every figure keeps its exact published digits.
4. A withdrawn figure never shows through from an older release.
5. Figures on different bases are never subtracted to measure a revision.
6. An import happens completely or not at all, and never alters a figure that I've already stored.
7. A damaged databank is refused, and is never read as other figures or written over.
8. A rate only ever comes from two figures that stood on the same day, on the same base, neither
   withdrawn.
9. Nothing released after a row's day affects that row of `show` or `history`.
10. With `--since`, every period asked for that stands differently than it did on that day has a
    row, and no other has.
11. Apart from `revision`, each row of `show --since` is just what `show` prints without it.
12. An import that succeeds has taken each line after the heading, other than a blank one, as a row
    of its own.
13. Wherever a file is cut short, importing it never stores digits or a name that the whole file
    didn't have.
14. An import always tells me when it has started a databank, or added a series to one that I had.

## Other rules
- A release that leaves a period out doesn't withdraw it. The older figure stands until a release
  lists the period as `withdrawn`.
- The periods that a rebasing doesn't restate stand on their old base. Each figure is printed with
  its own base.
- A release is known on its own day. It has no time of day, so two different figures for one period
  on one day are refused.
- A release may be dated before its period begins, with no warning, so that projections can be
  stored.
- An index can be on two bases at once only under two names. One period on two bases on one day is
  refused, and a withdrawal covers its period on every base, even if its row names the old one.
- A base is one four-digit year. For a base such as 1982-84, choose one year and keep to it.
- A series is monthly or quarterly for good, and either all of its figures have a base or none has.
- Names are case-sensitive, and can't have space around them or control characters in them.
- An import is refused if one of its names differs from another, in it or in the databank, only by
  invisible characters, by the kind or number of spaces, or by how an accent is encoded.
- Letters and marks that look alike are different in a name. A Cyrillic А for a Latin A, or a
  no-break hyphen for a plain one, starts another series.
- A value may have a sign and any number of digits, with a point for its decimal mark. Exponents,
  thousands separators and empty values are refused. Columns beyond the five are ignored, but a file
  with two columns of one name is refused.
- A line ends in LF or CR LF. A CR alone doesn't end one, and is refused unless it's inside quotes.
- A heading with no rows after it needs no line ending, whatever its last column is.
- Importing a row again changes nothing, and more periods can be added to a stored release. No
  command removes a release, so after a wrong import, build a new databank from the corrected files.
- A withdrawal with no earlier figure is stored with a warning, since that figure may be imported
  later. A later release that only repeats that withdrawal gets none.
- No date is compared with the clock, so an extract may be for a day that hasn't come yet.
- `show` prints a withdrawn period as `withdrawn`. Without `--nth`, its `released` is the day of the
  last change, and neither it nor `history` shows a release that only repeated a figure.
- A typical revision is the mean, mean absolute and median absolute revision, by the two measures in
  README.md. They are of the figures as published, or with `--growth` of the rates as printed.
- `total` counts a figure's period on the base that it was first published on. One that's too new to
  have been revised counts as 0, and its revisions after a rebasing are only in `step`.
- 1.5 followed by 1.50 is a change in `history`, but isn't a `step` in `revisions`.
- `history` and `revisions` measure no revision from a withdrawn figure to the one that reinstates
  its period.
- `--since` looks only at its two days, so it measures from the figure that stood on DATE even if the
  period was withdrawn and reinstated in between.
- With `--since`, a figure that's on another base than it was on DATE has a row, even if its digits
  are the same, and has no revision.
- Averages have two more places than the most precise revision in them, and ties round to even.
  `largest` keeps its sign, and is the earliest period's if there's a tie.
- A rate is worked out exactly and rounded once, to two places, ties to even. Zero has no sign.
- A period has no rate or word until both it and its earlier period have been listed, and a gap is
  never bridged. A withdrawal lists a period, even if it had no figure.
- In place of a rate comes the first that applies of `withdrawn`, `break` and `undefined`.
- A rate has no base, so its revisions carry across a rebasing. None is measured to or from a word,
  and a period that ever had a word has no `total`.
- `--nth` counts every stored release of the series, from the one that first gave the period a
  figure. Like `--as-of`, it shows a figure that stood then, even if it was withdrawn later.
- A range keeps the periods that lie wholly inside it. A rate may use an earlier one outside it.
- An extract keeps all the revisions up to its day.
- An extract remembers its day. It refuses to import a later release, or to answer for a later day,
  whether that's given by `--as-of` or by `--since`.
- `extract` never replaces a file.
- `import` starts a databank only where there's no file. An empty file is refused.
- An import prints its notes just after the save, even if it then can't print its summary. Only one
  that's killed in between, or that reports a disk failure, may have saved without them.
- If `import` or `extract` has saved its file but can't print its summary, it gives that on standard
  error, and exits with 1. A closed pipe ends any command quietly, with 141.
- `--help` prints the help and does nothing else, even beside a flag that's given twice.
