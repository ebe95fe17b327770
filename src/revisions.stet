// How large a series' revisions typically are.
import big { Integer }
import ./amount { Amount }
import ./figure { Base, Entry }
import ./period { Index }
import ./series { Series }

pub type Measure =
  // Each change of a figure's value, from the figure just before it.
  | step
  // For each period, from its first figure to its latest one on the same base, even if that's 0.
  | total

pub data Revision { period: Index, base: Base, amount: Amount }

// The revisions on one base. Those on another are in other units, so they're never averaged in.
pub data Summary {
  measure: Measure,
  base: Base,
  count: Size,
  mean: Amount,
  mean_absolute: Amount,
  median_absolute: Amount,
  largest: Revision,  // In absolute size, and the earliest if there's a tie.
}

// Averages have this many more places than the most precise revision in them.
const extra_places = 2

pub fn summarize(stored: Series) -> List<Summary> {
  var steps = List<Revision>(), totals = List<Revision>()
  for index in stored.periods() {
    entries = stored.history(index).map(event => event.entry)
    steps.append(steps_of(index, entries))
    if total_of(index, entries) is some(total) { totals.push(total) }
  }

  var summaries = summaries_by_base(:step, steps) + summaries_by_base(:total, totals)
  summaries.sort_by(summary => summary.base else -1)
  summaries
}

fn steps_of(index: Index, entries: [Entry]) -> List<Revision> {
  var steps = List<Revision>()
  for i in 1..entries.size {
    step = between(index, entries[i - 1], entries[i]) else continue
    if not step.amount.units.is_zero() { steps.push(step) }
  }

  steps
}

// A period that has ever been withdrawn has no total, since its first figure no longer counts.
fn total_of(index: Index, entries: [Entry]) -> Revision? {
  claim if entries.has(:withdrawn) { result is none }

  if entries.has(:withdrawn) { return none }
  first = try entries.first()
  for _, later in reverse entries {
    if between(index, first, later) is some(total) { return total }
  }

  none
}

fn between(index: Index, earlier: Entry, later: Entry) -> Revision? {
  claim if result is some(found) {
    [earlier, later].all(entry => entry is :published(compared) and compared.base == found.base)
  }

  amount = try figure.revision(earlier, later)
  :published(revised) = later else panic("only figures have a revision")
  Revision { period: index, base: revised.base, amount }
}

fn summaries_by_base(measure: Measure, revisions: [Revision]) -> List<Summary> {
  revisions
    .group_by(revision => revision.base)
    .map((base, group) => summary_of(measure, base, group))
}

fn summary_of(measure: Measure, base: Base, revisions: [Revision]) -> Summary {
  require not revisions.is_empty()

  places = extra_places
    + (revisions.map(revision => revision.amount.places).max() else panic("there's a revision"))
  signed = revisions.map(revision => revision.amount.units_at(places))
  sizes = signed.map(units => units.abs())

  // The sort is stable, so the earliest of the largest comes first.
  order = sizes.sorted_indexes((a, b) => a.compare(b) > 0)
  middle = [sizes[order[(order.size - 1) / 2]], sizes[order[order.size / 2]]]
  Summary {
    measure,
    base,
    count: revisions.size,
    mean: Amount { units: mean(signed), places },
    mean_absolute: Amount { units: mean(sizes), places },
    median_absolute: Amount { units: mean(middle), places },
    largest: revisions[order[0]],
  }
}

fn mean(numbers: [Integer]) -> Integer {
  var sum = Integer.from_int(0)
  for number in numbers { sum = sum.add(number) }
  sum.div_rounded(Integer.from_int(numbers.size), :half_even) else panic("there's a number")
}
