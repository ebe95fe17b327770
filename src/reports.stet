// What each command that reads a databank prints.
part reports/show

import time { Date }
import unicode { Align }
import ./databank { Name }
import ./figure { Base, Entry, Figure }
import ./growth { Growth, Kind }
import ./known { Known }
import ./period { Index, Period, Range }
import ./revisions
import ./series { Nth, Series, stood_on }
import ./sheet { Sheet }

pub data NotFound { message: Text }

pub fn directory(known: Known) -> Sheet {
  var report = Sheet([
    ("series", :left),
    ("frequency", :left),
    ("from", :left),
    ("to", :left),
    ("releases", :right),
    ("first_release", :left),
    ("last_release", :left),
  ])
  known.for_each((name, stored) => {
    periods = stored.periods().map(index => period_text(stored, index))
    dates = stored.chain.map(release => "{release.date}")
    report.add([
      name,
      "{stored.frequency}",
      periods.first() else "",
      periods.last() else "",
      "{dates.size}",
      dates.first() else "",
      dates.last() else "",
    ])
  })

  if known.extracted_as_of() is some(as_of) { report.footer = "This databank is as of {as_of}.\n" }
  report
}

// Each change to one figure, oldest first.
pub fn history(known: Known, name: Name, described: Period) -> Sheet {
  events = find_with_period(known, name, described).history(described.index)
  if events.is_empty() {
    fail NotFound { message: "{name} has no figure for {described}{as_of_text(known.day)}" }
  }

  var report = Sheet([
    ("released", :left),
    ("value", :right),
    ("base", :left),
    ("revision", :right),
    ("event", :left),
  ])
  var previous: Entry? = none
  for event in events {
    (value, base) = entry_cells(event.entry)
    revision = revision_text(previous, event.entry)
    report.add(["{event.released}", value, base, revision, event_name(previous, event.entry)])
    previous = event.entry
  }

  report
}

fn event_name(previous: Entry?, entry: Entry) -> Str {
  match (previous, entry) {
    (_, :withdrawn) => "withdrawn"
    (none, :published(_)) => "first"
    (some(:withdrawn), :published(_)) => "reinstated"
    (some(:published(before)), :published(after)) => if before.base == after.base {
      "revised"
    } else {
      "rebased"
    }
  }
}

// Each change to one period's growth, oldest first.
pub fn growth_history(known: Known, name: Name, described: Period, kind: Kind) -> Sheet {
  events = growth.history(find_with_period(known, name, described), described.index, kind)
  if events.is_empty() {
    fail NotFound { message: "{name} has no growth rate for {described}{as_of_text(known.day)}" }
  }

  var report = Sheet([("released", :left), ("growth", :right), ("revision", :right)])
  var previous: Entry? = none
  for event in events {
    entry = event.growth.as_entry()
    report.add(["{event.released}", "{event.growth}", revision_text(previous, entry)])
    previous = entry
  }

  report
}

fn revision_text(previous: Entry?, entry: Entry) -> Text {
  // It's empty unless both are figures on one base, and then it's the later less the earlier.
  claim if previous is some(:published(from)) and entry is :published(to) and from.base == to.base {
    figure.revision(:published(from), entry) is some(amount) and result == "{amount}"
  } else {
    result == ""
  }

  earlier = previous else return ""
  figure.revision(earlier, entry).map(amount => "{amount}") else ""
}

// With no names, it's of every series. With a kind of growth, it's of those rates.
pub fn typical_revisions(known: Known, names: [Name], range: Range, kind: Kind?) -> Sheet {
  var report = Sheet([
    ("series", :left),
    ("base", :left),
    ("measure", :left),
    ("count", :right),
    ("mean", :right),
    ("mean_abs", :right),
    ("median_abs", :right),
    ("largest", :right),
    ("largest_in", :left),
  ])
  for_each_series(known, names, (name, stored) => {
    for summary in revisions.summarize(stored, range, kind) {
      report.add([
        name,
        base_text(summary.base),
        "{summary.measure}",
        "{summary.count}",
        "{summary.mean}",
        "{summary.mean_absolute}",
        "{summary.median_absolute}",
        "{summary.largest.amount}",
        period_text(stored, summary.largest.period),
      ])
    }
  })

  report
}

// Visits the series that are named, or else all that had been released by that day.
fn for_each_series(known: Known, names: [Name], visit: fn(Name, Series)) {
  if names.is_empty() {
    known.for_each(visit)
  } else {
    for name in names { visit(name, find(known, name)) }
  }
}

fn find(known: Known, name: Name) -> Series {
  known.get(name) else fail NotFound { message: "there's no series {name}{as_of_text(known.day)}" }
}

fn find_with_period(known: Known, name: Name, described: Period) -> Series {
  stored = find(known, name)
  if described.frequency != stored.frequency {
    fail NotFound { message: "{name} is {stored.frequency}, so it has no period {described}" }
  }

  stored
}

fn as_of_text(day: Date?) -> Text { day.map(date => " as of {date}") else "" }

fn entry_cells(take entry: Entry) -> (Text, Text) {
  match take entry {
    :published(Figure { digits, base }) => (digits, base_text(base))
    :withdrawn => ("withdrawn", "")
  }
}

fn base_text(base: Base) -> Text { base.map(year => year.zero_pad(4)) else "" }

fn period_text(stored: Series, index: Index) -> Text {
  "{Period { frequency: stored.frequency, index }}"
}
