# Notes

## Open questions about the spec
- **Does a release that leaves a period out withdraw it?** Decided: no. The older figure stands
  until a release lists the period as `withdrawn`.
- **What happens to the periods that a rebasing doesn't restate?** Decided: they stand, on their old
  base, since that is what was known. Each figure is printed with its own base.
- **Is a release known on its own day?** Decided: yes. Releases have a date and no time of day, so
  two different figures for one period on one day are refused.
- **Does a databank for a day keep the revisions before that day?** Decided: yes, all of them.

## Rules that must always hold
1. A databank for a given day contains nothing released after it, not even a series' name.
2. What I get for a day is all that was known on that day, whatever order I imported the releases in.
3. Every figure keeps its exact published digits.
4. A withdrawn figure never shows through from an older release.
5. Figures on different bases are never subtracted to measure a revision.
6. An import happens completely or not at all, and never alters a figure that I've already stored.
7. A damaged databank is refused, and is never read as other figures or written over.
