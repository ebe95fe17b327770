// One day's release of one series, stored as runs of consecutive periods.
import bytes { Bytes }
import time { Date }
import ./figure { Base, Digits, Entry, Figure }
import ./period { Index, index_limit }

// What a release did to a period that it lists.
//
// Most releases repeat most of their series, so a repeat is stored without its figure. It's still
// stored, since it becomes a revision if a different figure is later imported for an earlier day.
pub type Change = revised(Entry) | repeated

type Count = Int where 1 <= it <= index_limit

type Content = figures(base: Base, digits: List<Digits>) | withdrawals(Count) | repeats(Count)

data Run { first: Index, content: Content }

pub type Release { pub readonly date: Date, runs: List<Run> = [] }
  claim every run in @runs { run.first < run.end() <= index_limit }
  claim every i in 1..@runs.size { @runs[i - 1].end() <= @runs[i].first }

pub Release is Bytes

pub fn Release.new(date: Date) -> Release {
  claim result.date == date and result.end() == 0
  claim every period: Index { result.says(period) is none }

  Release { date }
}

// Returns none if the release doesn't list the period.
pub fn Release.change(self, period: Index) -> Change? {
  claim result == @says(period)

  proof runs_are_apart(@runs)
  spec found = @runs.partition_point(each_run => each_run.first <= period) - 1
  proof only_run_decides(@runs, period, found)
  run = try @runs.get(@runs.partition_point(each_run => each_run.first <= period) - 1)
  if period < run.end() { run.change(period) } else { none }
}

// The periods that the release lists, in order.
pub fn Release.periods(self) -> List<Index> {
  claim every period: Index { result.has(period) == (@says(period) is not none) }

  @periods_in_runs(with_repeats: true)
}

// Those of them that it doesn't merely repeat.
pub fn Release.revised_periods(self) -> List<Index> {
  claim every period: Index { result.has(period) == (@says(period) is some(:revised(_))) }

  @periods_in_runs(with_repeats: false)
}

fn Release.periods_in_runs(self, with_repeats: Bool) -> List<Index> {
  claim every period: Index { result.has(period) == is_wanted(@says(period), with_repeats) }

  var periods = List<Index>()
  for at, run in @runs {
    invariant every other in periods { at > 0 and other < @runs[at - 1].end() }

    if run.content is :repeats(_) and not with_repeats { continue }
    for period in run.first..run.end() {
      invariant every other: Index {
        periods.has(other)
          == (is_wanted(change_in(@runs[..at], other), with_repeats) or run.first <= other < period)
      }

      periods.push(period)
    }
  }

  periods
}

// The base of each run of figures that the release revised.
pub fn Release.bases(self) -> List<Base> {
  var bases = List<Base>()
  for run in @runs {
    if run.content is :figures(base, _) { bases.push(base) }
  }

  bases
}

// One more than the last period that the release lists.
pub fn Release.end(self) -> Int { @runs.last()?.end() else 0 }

// Lists one more period, which has to come after all the others.
pub fn Release.append(edit self, period: Index, change: Change) {
  require period >= @end()

  // A period reads back just as it was listed, and no other period is affected.
  claim @says(period) == change
  claim every other: Index { other == period or @says(other) == (old self).says(other) }
  claim @date == old @date and @end() == period + 1

  if edit @runs.last() is some(last) and last.end() == period and last.content.extend(change) {
    return
  }

  @runs.push(Run { first: period, content: Content.of(change) })
}

fn Run.end(self) -> Int { @first + @content.count() }

fn Run.change(self, period: Index) -> Change {
  require @first <= period < @end()

  match @content {
    :figures(base, digits) => :revised(:published(Figure { digits: digits[period - @first], base }))
    :withdrawals(_) => :revised(:withdrawn)
    :repeats(_) => :repeated
  }
}

fn Content.of(change: Change) -> Content {
  match change {
    :revised(:published(published)) => :figures(published.base, [published.digits])
    :revised(:withdrawn) => :withdrawals(1)
    :repeated => :repeats(1)
  }
}

fn Content.count(self) -> Size {
  match self {
    :figures(_, digits) => digits.size
    :withdrawals(count) | :repeats(count) => count
  }
}

// Returns false if the change is of another kind or on another base, and so needs its own run.
fn Content.extend(edit self, change: Change) -> Bool {
  match edit self {
    :figures(base, digits) => {
      :revised(:published(published)) = change else return false
      if published.base != base { return false }
      digits.push(published.digits)
    }
    :withdrawals(count) => {
      if change is not :revised(:withdrawn) { return false }
      count += 1
    }
    :repeats(count) => {
      if change is not :repeated { return false }
      count += 1
    }
  }

  true
}

// The rest of this file is only for the proofs.

// What `change` returns, found by looking through every run.
pub spec fn Release.says(self, period: Index) -> Change? { change_in(@runs, period) }

spec fn change_in(runs: [Run], period: Index) -> Change? {
  run = runs.last() else return none
  if run.first <= period < run.end() { return run.change(period) }
  change_in(runs[..runs.size - 1], period)
}

spec fn is_wanted(change: Change?, with_repeats: Bool) -> Bool {
  change is some(:revised(_)) or (with_repeats and change is some(:repeated))
}

proof fn runs_are_apart(runs: [Run]) {
  require every i in 1..runs.size { runs[i - 1].end() <= runs[i].first }

  claim every j in 0..runs.size {
    every i in 0..j { runs[i].end() <= runs[j].first }
  }

  if runs.size > 0 { runs_are_apart(runs[..runs.size - 1]) }
}

proof fn only_run_decides(runs: [Run], period: Index, at: Int) {
  require every i in 0..runs.size { i == at or not (runs[i].first <= period < runs[i].end()) }

  claim change_in(runs, period)
    == if 0 <= at < runs.size and runs[at].first <= period < runs[at].end() {
      some(runs[at].change(period))
    } else {
      none
    }

  if runs.size > 0 { only_run_decides(runs[..runs.size - 1], period, at) }
}
