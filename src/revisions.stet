// How large a series' revisions typically are.
import big { Integer }
import ./amount { Amount }
import ./figure { Base, Entry }
import ./growth { Kind }
import ./period { Index, Period, Range }
import ./series { Series }

pub type Measure =
  // Each change of a figure's value, from the figure just before it.
  | step
  // For each period, from its first figure to its latest one on the same base, even if that's 0.
  | total

pub data Revision { period: Index, base: Base, amount: Amount }

// All of a series' revisions, in order of period.
data Revisions { steps: List<Revision>, totals: List<Revision> }

// The revisions on one base. Those on another are in other units, so they're never averaged in.
pub data Summary {
  measure: Measure,
  base: Base,
  count: Size,
  mean: Amount,
  mean_absolute: Amount,
  median_absolute: Amount,
  largest: Revision,  // In absolute size, and the earliest if there's a tie.
}

// Averages have this many more places than the most precise revision in them.
const extra_places = 2

// With a kind of growth, it's of the revisions to those rates, and otherwise to the figures.
pub fn summarize(stored: Series, range: Range, kind: Kind?) -> List<Summary> {
  // A row is of all the revisions of its measure that are on its base, and of no others.
  claim every summary in result {
    own = on_base(revisions_of(stored, range, kind).by(summary.measure), summary.base)
    not own.is_empty() and summary == summary_of(summary.measure, summary.base, own)
  }

  // No revision is left without a row.
  claim every measure: Measure {
    every revision in revisions_of(stored, range, kind).by(measure) {
      any summary in result { summary.measure == measure and summary.base == revision.base }
    }
  }

  Revisions { steps, totals } = revisions_of(stored, range, kind)
  var summaries = summaries_by_base(:step, steps) + summaries_by_base(:total, totals)
  summaries.sort_by(summary => summary.base else -1)
  summaries
}

fn revisions_of(stored: Series, range: Range, kind: Kind?) -> Revisions {
  // They're just the steps and the totals in the history of each period in the range.
  claim every revision: Revision {
    result.steps.has(revision)
      == (range.has(Period { frequency: stored.frequency, index: revision.period })
        and is_step(revision, entries_of(stored, revision.period, kind)))
  }

  claim every revision: Revision {
    result.totals.has(revision)
      == (range.has(Period { frequency: stored.frequency, index: revision.period })
        and is_total(revision, entries_of(stored, revision.period, kind)))
  }

  var steps = List<Revision>(), totals = List<Revision>()
  periods = stored.periods_in(range)
  for at, index in periods {
    invariant every revision: Revision {
      steps.has(revision)
        == (periods[..at].has(revision.period)
          and is_step(revision, entries_of(stored, revision.period, kind)))
    }

    invariant every revision: Revision {
      totals.has(revision)
        == (periods[..at].has(revision.period)
          and is_total(revision, entries_of(stored, revision.period, kind)))
    }

    entries = history_of(stored, index, kind)
    steps.append(steps_of(index, entries))
    if total_of(index, entries) is some(total) { totals.push(total) }
  }

  Revisions { steps, totals }
}

fn history_of(stored: Series, index: Index, kind: Kind?) -> List<Entry> {
  match kind {
    none => stored.history(index).map(event => event.entry)
    some(rates) => growth.history(stored, index, rates).map(event => event.growth.as_entry())
  }
}

fn steps_of(index: Index, entries: [Entry]) -> List<Revision> {
  claim every step: Revision {
    result.has(step) == (step.period == index and is_step(step, entries))
  }

  var steps = List<Revision>()
  for i in 1..entries.size {
    step = between(index, entries[i - 1], entries[i]) else continue
    if not step.amount.units.is_zero() { steps.push(step) }
  }

  steps
}

// A period that has ever been withdrawn has no total, since its first figure no longer counts.
fn total_of(index: Index, entries: [Entry]) -> Revision? {
  claim every total: Revision {
    (result == total) == (total.period == index and is_total(total, entries))
  }

  if entries.has(:withdrawn) { return none }
  first = try entries.first()
  for _, later in reverse entries {
    if between(index, first, later) is some(total) { return total }
  }

  none
}

fn between(index: Index, earlier: Entry, later: Entry) -> Revision? {
  claim every found: Revision {
    (result == found) == (found.period == index and is_between(found, earlier, later))
  }

  amount = try figure.revision(earlier, later)
  :published(revised) = later else panic("only figures have a revision")
  Revision { period: index, base: revised.base, amount }
}

fn summaries_by_base(measure: Measure, revisions: [Revision]) -> List<Summary> {
  // Each summary is of all the revisions on its base, and of no others.
  claim every summary in result {
    own = on_base(revisions, summary.base)
    summary.measure == measure
      and not own.is_empty()
      and summary == summary_of(measure, summary.base, own)
  }

  // Each base that has a revision has a summary.
  claim every revision in revisions {
    any summary in result { summary.base == revision.base }
  }

  revisions
    .group_by(revision => revision.base)
    .map((base, group) => summary_of(measure, base, group))
}

fn summary_of(measure: Measure, base: Base, revisions: [Revision]) -> Summary {
  require not revisions.is_empty()
  proved require every revision in revisions { revision.base == base }

  claim result.measure == measure and result.base == base and result.count == revisions.size

  // The averages have two more places than the most precise revision.
  claim every revision in revisions { revision.amount.places + 2 <= result.mean.places }
  claim any revision in revisions { revision.amount.places + 2 == result.mean.places }
  claim result.mean_absolute.places == result.mean.places
    and result.median_absolute.places == result.mean.places

  claim is_mean(
    result.mean.units.value(),
    revisions.map(revision => revision.amount.value_at(result.mean.places)),
  )
  claim is_mean(result.mean_absolute.units.value(), sizes_at(revisions, result.mean.places))

  claim is_median(result.median_absolute.units.value(), sizes_at(revisions, result.mean.places))

  claim any at in 0..revisions.size {
    revisions[at] == result.largest
      and is_first_largest(at, sizes_at(revisions, result.mean.places))
  }

  places = extra_places
    + (revisions.map(revision => revision.amount.places).max() else panic("there's a revision"))
  signed = revisions.map(revision => revision.amount.units_at(places))
  sizes = signed.map(units => units.abs())
  prove sizes.map(number => number.value()) == sizes_at(revisions, places)
  (median, largest_at) = median_and_largest(sizes)
  Summary {
    measure,
    base,
    count: revisions.size,
    mean: Amount { units: mean(signed), places },
    mean_absolute: Amount { units: mean(sizes), places },
    median_absolute: Amount { units: median, places },
    largest: revisions[largest_at],
  }
}

// Returns the median, and the position of the earliest of the largest.
fn median_and_largest(numbers: [Integer]) -> (Integer, Int) {
  require not numbers.is_empty()

  claim is_median(result.0.value(), numbers.map(number => number.value()))
  claim is_first_largest(result.1, numbers.map(number => number.value()))

  // The sort is stable, so the earliest of the largest comes first.
  order = numbers.sorted_indexes((a, b) => a.compare(b) > 0)
  prove is_descending_order(order, numbers.map(number => number.value()))
  middle = [numbers[order[(order.size - 1) / 2]], numbers[order[order.size / 2]]]
  (mean(middle), order[0])
}

fn mean(numbers: [Integer]) -> Integer {
  claim is_mean(result.value(), numbers.map(number => number.value()))

  var sum = Integer.from_int(0)
  for number in numbers { sum = sum.add(number) }
  sum.div_rounded(Integer.from_int(numbers.size), :half_even) else panic("there's a number")
}

// The rest of this file is only for the proofs.

spec fn Revisions.by(self, measure: Measure) -> [Revision] {
  match measure {
    :step => @steps
    :total => @totals
  }
}

spec fn sizes_at(revisions: [Revision], places: Size) -> [Int] {
  revisions.map(revision => revision.amount.value_at(places).abs())
}

// Whether it's the whole number nearest to their mean, and the even one if two are as near.
spec fn is_mean(rounded: Int, numbers: [Int]) -> Bool {
  twice_off = 2 * (rounded * numbers.size - numbers.sum()).abs()
  twice_off < numbers.size or (twice_off == numbers.size and rounded % 2 == 0)
}

// Whether it's the mean of the middle one or two, when they're put in order of size.
spec fn is_median(rounded: Int, numbers: [Int]) -> Bool {
  not numbers.is_empty() and any order: List<Int> {
    is_descending_order(order, numbers)
      and is_mean(rounded, [numbers[order[(order.size - 1) / 2]], numbers[order[order.size / 2]]])
  }
}

// Whether it has the position of each number once, from the largest number to the smallest.
spec fn is_descending_order(order: [Int], numbers: [Int]) -> Bool {
  order.size == numbers.size
    and (every at in order { 0 <= at < numbers.size })
    and (every at in 0..numbers.size { order.has(at) })
    and every i in 1..order.size { numbers[order[i - 1]] >= numbers[order[i]] }
}

spec fn is_first_largest(at: Int, numbers: [Int]) -> Bool {
  0 <= at < numbers.size
    and every i, number in numbers { number < numbers[at] or (number == numbers[at] and i >= at) }
}

spec fn on_base(revisions: [Revision], base: Base) -> [Revision] {
  revisions.filter(revision => revision.base == base)
}

spec fn entries_of(stored: Series, index: Index, kind: Kind?) -> [Entry] {
  match kind {
    none => stored.events(index).map(event => event.entry)
    some(rates) => growth.history(stored, index, rates).map(event => event.growth.as_entry())
  }
}

// Whether it's a change of value from one entry to the very next.
spec fn is_step(revision: Revision, entries: [Entry]) -> Bool {
  not revision.amount.units.is_zero()
    and any i in 1..entries.size { is_between(revision, entries[i - 1], entries[i]) }
}

// Whether it's from the first entry to the last one on that base, and none is a withdrawal.
spec fn is_total(revision: Revision, entries: [Entry]) -> Bool {
  not entries.has(:withdrawn) and any last in 0..entries.size {
    is_between(revision, entries[0], entries[last])
      and every i in last + 1..entries.size { not is_on(entries[i], revision.base) }
  }
}

// Whether it's the later figure less the earlier one, and both are on its base.
spec fn is_between(revision: Revision, earlier: Entry, later: Entry) -> Bool {
  is_on(earlier, revision.base)
    and is_on(later, revision.base)
    and figure.revision(earlier, later) == revision.amount
}

spec fn is_on(entry: Entry, base: Base) -> Bool {
  entry is :published(found) and found.base == base
}
