# Notes

## Open questions about the spec
- **Does a release that leaves a period out withdraw it?** Decided: no. The older figure stands
  until a release lists the period as `withdrawn`.
- **What happens to the periods that a rebasing doesn't restate?** Decided: they stand, on their old
  base, since that is what was known. Each figure is printed with its own base.
- **Is a release known on its own day?** Decided: yes. Releases have a date and no time of day, so
  two different figures for one period on one day are refused.
- **Does a databank for a day keep the revisions before that day?** Decided: yes, all of them.
- **What is a typical revision?** Decided: the mean, mean absolute and median absolute revision, by
  the two measures in README.md. They are of the figures as published, and not of growth rates.
- **Which periods should `total` count?** Decided: each one, on the base that it was first published
  on. So one that's too new to have been revised counts as 0, which pulls the averages toward 0, and
  its revisions after a rebasing are only in `step`. Or it could leave out periods that only one
  release lists, and give a period a total on each of its bases.
- **Can an index be published on two bases at once?** Decided: only under two names. One period on
  two bases on one day is refused, and a withdrawal covers its period on every base, even if its row
  names the old one. Or each base could have its own figure and its own withdrawal.
- **Can a release be dated before its period begins?** Decided: yes, so that projections can be
  stored. But then 2014 typed for 2024 puts a figure in earlier extracts. Or it could get a warning.
- **Should letters and marks that look alike count as one in a name?** Decided: no. A Cyrillic А for
  a Latin A, or a no-break hyphen for a plain one, starts another series. Or names could be only ASCII.

## Rules that must always hold
1. A databank for a given day contains nothing released after it, not even a series' name.
2. What I get for a day is all that was known on that day, whatever order I imported the releases in.
3. Every figure keeps its exact published digits.
4. A withdrawn figure never shows through from an older release.
5. Figures on different bases are never subtracted to measure a revision.
6. An import happens completely or not at all, and never alters a figure that I've already stored.
7. A damaged databank is refused, and is never read as other figures or written over.

## Other rules
- A base is one four-digit year. For a base such as 1982-84, choose one year and keep to it.
- A series is monthly or quarterly for good, and either all of its figures have a base or none has.
- Names are case-sensitive, and can't have space around them or control characters in them.
- An import is refused if one of its names differs from another, in it or in the databank, only by
  invisible characters, by the kind or number of spaces, or by how an accent is encoded.
- A value may have a sign and any number of digits, with a point for its decimal mark. Exponents,
  thousands separators and empty values are refused. Columns beyond the five are ignored, but a file
  with two columns of one name is refused.
- Importing a row again changes nothing, and more periods can be added to a stored release. No
  command removes a release, so after a wrong import, build a new databank from the corrected files.
- A withdrawal with no earlier figure is stored with a warning, since that figure may be imported
  later. A later release that only repeats that withdrawal gets none.
- No date is compared with the clock, so an extract may be for a day that hasn't come yet.
- `show` prints a withdrawn period as `withdrawn`. Its `released` is the day of the last change, and
  neither it nor `history` shows a release that only repeated a figure.
- 1.5 followed by 1.50 is a change in `history`, but isn't a `step` in `revisions`.
- No revision is measured from a withdrawn figure to the one that reinstates its period.
- Averages have two more places than the most precise revision in them, and ties round to even.
  `largest` keeps its sign, and is the earliest period's if there's a tie.
- An extract remembers its day. It refuses to import a later release, or to answer for a later day.
- `extract` never replaces a file.
- `import` starts a databank only where there's no file. An empty file is refused.
- If `import` or `extract` has saved its file but can't print its summary, it gives that on standard
  error, and exits with 1. A closed pipe ends any command quietly, with 141.
