// What each command that reads a databank prints.
import time { Date }
import unicode { Align }
import ./databank { Name }
import ./figure { Base, Entry }
import ./growth { Kind }
import ./known { Known }
import ./period { Index, Period, Range }
import ./revisions
import ./series { Nth, Series }
import ./sheet { Sheet }

pub data NotFound { message: Text }

pub fn directory(known: Known) -> Sheet {
  var report = Sheet([
    ("series", :left),
    ("frequency", :left),
    ("from", :left),
    ("to", :left),
    ("releases", :right),
    ("first_release", :left),
    ("last_release", :left),
  ])
  known.for_each((name, stored) => {
    periods = stored.periods().map(index => period_text(stored, index))
    dates = stored.chain.map(release => "{release.date}")
    report.add([
      name,
      "{stored.frequency}",
      periods.first() else "",
      periods.last() else "",
      "{dates.size}",
      dates.first() else "",
      dates.last() else "",
    ])
  })

  if known.extracted_as_of() is some(as_of) { report.footer = "This databank is as of {as_of}.\n" }
  report
}

// What `show` prints for each period.
pub type Selection =
  // What stood in the end.
  | standing
  // What stood after its Nth release.
  | nth(Nth)
  // What stood in the end and its revision, unless that stood on this day too.
  | changed_since(Date)

// The sheet that `show` fills in. An extract can't be compared with a day after its own.
fn start_show(known: Known, selection: Selection, columns: [(Text, Align)]) -> Sheet {
  claim fails
    == (selection is :changed_since(since)
      and known.extracted_as_of() is some(last)
      and since > last)

  :changed_since(day) = selection else return Sheet(columns)
  known.check_knows(day)
  Sheet(columns + [("revision", :right)])
}

// The selected figures, in the columns that an import has. With no names, it's of every series.
pub fn figures(known: Known, names: [Name], range: Range, selection: Selection) -> Sheet {
  var report = start_show(known, selection, [
    ("released", :left),
    ("series", :left),
    ("period", :left),
    ("value", :right),
    ("base", :left),
  ])
  for_each_series(known, names, (name, stored) => {
    for index in stored.periods_in(range) {
      report.add(match selection {
        :standing => standing_row(name, stored, index)
        :nth(count) => nth_row(name, stored, index, count) else continue
        :changed_since(day) => changed_row(name, stored, index, day) else continue
      })
    }
  })

  report
}

fn standing_row(name: Name, stored: Series, index: Index) -> List<Text> {
  // The value is the digits that stand, byte for byte. A withdrawn period has no digits or base.
  claim result.size == 5 and match stored.standing(index)?.entry {
    some(:published(standing)) => result[3] == standing.digits
    some(:withdrawn) => result[3] == "withdrawn" and result[4] == ""
    none => false
  }

  event = stored.standing(index) else panic("a release revised that period")
  (value, base) = entry_cells(event.entry)
  ["{event.released}", name, period_text(stored, index), value, base]
}

fn nth_row(name: Name, stored: Series, index: Index, nth: Nth) -> List<Text>? {
  // The value is the digits that stood after that release, byte for byte, or else the word.
  claim match stored.nth_release(index, nth) {
    none => result is none
    some(day) => result is some(row) and row.size == 5 and match stored.stood(day, index) {
      some(:published(stood)) => row[3] == stood.digits
      some(:withdrawn) => row[3] == "withdrawn" and row[4] == ""
      none => false
    }
  }

  day = try stored.nth_release(index, nth)
  (value, base) = entry_cells(stored.entry_on(day, index) else panic("it had its first release"))
  ["{day}", name, period_text(stored, index), value, base]
}

fn changed_row(name: Name, stored: Series, index: Index, since: Date) -> List<Text>? {
  // There's a row just when the period stands differently. It's the usual one, with a revision.
  spec stood = stored.stood(since, index)
  claim (result is none) == (stood == stored.standing(index)?.entry)
  claim if result is some(row) and stored.standing(index) is some(event) {
    row == standing_row(name, stored, index) + [revision_text(stood, event.entry)]
  }

  // What was already known on that day is never reported as a change.
  claim if result is not none and stored.standing(index) is some(event) { event.released > since }

  now = stored.standing(index) else panic("a release revised that period")
  previous = stored.entry_on(since, index)
  if previous == now.entry { return none }
  standing_row(name, stored, index) + [revision_text(previous, now.entry)]
}

// The selected rates or words. With no names, it's of every series.
pub fn growth_rates(
  known: Known,
  names: [Name],
  range: Range,
  kind: Kind,
  selection: Selection,
) -> Sheet {
  var report = start_show(known, selection, [
    ("released", :left),
    ("series", :left),
    ("period", :left),
    ("growth", :right),
  ])
  for_each_series(known, names, (name, stored) => {
    for index in stored.periods_in(range) {
      row = match selection {
        :standing => growth_row(name, stored, index, kind, none)
        :nth(count) => growth_row(name, stored, index, kind, count)
        :changed_since(day) => changed_growth_row(name, stored, index, kind, day)
      }

      report.add(row else continue)
    }
  })

  report
}

fn growth_row(name: Name, stored: Series, index: Index, kind: Kind, nth: Nth?) -> List<Text>? {
  growth_cells(name, stored, index, try shown_growth(stored, index, kind, nth))
}

fn changed_growth_row(
  name: Name,
  stored: Series,
  index: Index,
  kind: Kind,
  since: Date,
) -> List<Text>? {
  // There's a row just when the rate or word is another. It's the usual one, with a revision.
  spec stood = growth.on_day(stored, index, kind, since)
  spec latest = growth.history(stored, index, kind).last()
  claim (result is none) == (stood == latest?.growth)
  claim if result is some(row) {
    growth_row(name, stored, index, kind, none) is some(usual)
      and latest is some(event)
      and row == usual + [revision_text(stood?.as_entry(), event.growth.as_entry())]
  }

  // What was already known on that day is never reported as a change.
  claim if result is not none and latest is some(event) { event.released > since }

  // No revision is measured to or from a word.
  claim if result is some(row) and row[4] != "" {
    stood is some(:rate(_)) and latest?.growth is some(:rate(_))
  }

  now = try shown_growth(stored, index, kind, none)
  previous = growth.on_day(stored, index, kind, since)

  // These aren't compared as entries, since that would make all the words alike.
  if previous == now.growth { return none }
  revision = revision_text(previous?.as_entry(), now.growth.as_entry())
  growth_cells(name, stored, index, now) + [revision]
}

fn growth_cells(name: Name, stored: Series, index: Index, event: growth.Event) -> List<Text> {
  ["{event.released}", name, period_text(stored, index), "{event.growth}"]
}

fn shown_growth(stored: Series, index: Index, kind: Kind, nth: Nth?) -> growth.Event? {
  // A row has the growth of its own day, which with an N is the day of that release.
  claim if result is some(event) {
    growth.on_day(stored, index, kind, event.released) == event.growth
      and if nth is some(count) { stored.nth_release(index, count) == event.released } else { true }
  }

  count = nth else return growth.history(stored, index, kind).last()
  day = try stored.nth_release(index, count)
  growth.Event { released: day, growth: try growth.on_day(stored, index, kind, day) }
}

// Each change to one figure, oldest first.
pub fn history(known: Known, name: Name, described: Period) -> Sheet {
  events = find_with_period(known, name, described).history(described.index)
  if events.is_empty() {
    fail NotFound { message: "{name} has no figure for {described}{as_of_text(known.day)}" }
  }

  var report = Sheet([
    ("released", :left),
    ("value", :right),
    ("base", :left),
    ("revision", :right),
    ("event", :left),
  ])
  var previous: Entry? = none
  for event in events {
    (value, base) = entry_cells(event.entry)
    revision = revision_text(previous, event.entry)
    report.add(["{event.released}", value, base, revision, event_name(previous, event.entry)])
    previous = event.entry
  }

  report
}

fn event_name(previous: Entry?, entry: Entry) -> Str {
  match (previous, entry) {
    (_, :withdrawn) => "withdrawn"
    (none, :published(_)) => "first"
    (some(:withdrawn), :published(_)) => "reinstated"
    (some(:published(before)), :published(after)) => if before.base == after.base {
      "revised"
    } else {
      "rebased"
    }
  }
}

// Each change to one period's growth, oldest first.
pub fn growth_history(known: Known, name: Name, described: Period, kind: Kind) -> Sheet {
  events = growth.history(find_with_period(known, name, described), described.index, kind)
  if events.is_empty() {
    fail NotFound { message: "{name} has no growth rate for {described}{as_of_text(known.day)}" }
  }

  var report = Sheet([("released", :left), ("growth", :right), ("revision", :right)])
  var previous: Entry? = none
  for event in events {
    entry = event.growth.as_entry()
    report.add(["{event.released}", "{event.growth}", revision_text(previous, entry)])
    previous = entry
  }

  report
}

fn revision_text(previous: Entry?, entry: Entry) -> Text {
  // It's empty unless both are figures on one base, and then it's the later less the earlier.
  claim if previous is some(:published(from)) and entry is :published(to) and from.base == to.base {
    figure.revision(:published(from), entry) is some(amount) and result == "{amount}"
  } else {
    result == ""
  }

  earlier = previous else return ""
  figure.revision(earlier, entry).map(amount => "{amount}") else ""
}

// With no names, it's of every series. With a kind of growth, it's of those rates.
pub fn typical_revisions(known: Known, names: [Name], range: Range, kind: Kind?) -> Sheet {
  var report = Sheet([
    ("series", :left),
    ("base", :left),
    ("measure", :left),
    ("count", :right),
    ("mean", :right),
    ("mean_abs", :right),
    ("median_abs", :right),
    ("largest", :right),
    ("largest_in", :left),
  ])
  for_each_series(known, names, (name, stored) => {
    for summary in revisions.summarize(stored, range, kind) {
      report.add([
        name,
        base_text(summary.base),
        "{summary.measure}",
        "{summary.count}",
        "{summary.mean}",
        "{summary.mean_absolute}",
        "{summary.median_absolute}",
        "{summary.largest.amount}",
        period_text(stored, summary.largest.period),
      ])
    }
  })

  report
}

// Visits the series that are named, or else all that had been released by that day.
fn for_each_series(known: Known, names: [Name], visit: fn(Name, Series)) {
  if names.is_empty() {
    known.for_each(visit)
  } else {
    for name in names { visit(name, find(known, name)) }
  }
}

fn find(known: Known, name: Name) -> Series {
  known.get(name) else fail NotFound { message: "there's no series {name}{as_of_text(known.day)}" }
}

fn find_with_period(known: Known, name: Name, described: Period) -> Series {
  stored = find(known, name)
  if described.frequency != stored.frequency {
    fail NotFound { message: "{name} is {stored.frequency}, so it has no period {described}" }
  }

  stored
}

fn as_of_text(day: Date?) -> Text { day.map(date => " as of {date}") else "" }

fn entry_cells(entry: Entry) -> (Text, Text) {
  match entry {
    :published(published) => (published.digits, base_text(published.base))
    :withdrawn => ("withdrawn", "")
  }
}

fn base_text(base: Base) -> Text { base.map(year => year.zero_pad(4)) else "" }

fn period_text(stored: Series, index: Index) -> Text {
  "{Period { frequency: stored.frequency, index }}"
}
