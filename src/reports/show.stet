// What `show` prints. With a kind of growth it's of those rates, and otherwise of the figures.
part of reports

// What `show` prints for each period.
pub type Selection =
  // What stood in the end.
  | standing
  // What stood after its Nth release.
  | nth(Nth)
  // What stood in the end and its revision, unless that stood on this day too.
  | changed_since(Date)

// What a row says of its period.
type Value = entry(Entry) | growth(Growth)
data Reading { released: Date, value: Value }

// With no names, it's of every series.
pub fn show(known: Known, names: [Name], range: Range, kind: Kind?, selection: Selection) -> Sheet {
  check_since_is_known(known, selection)
  var report = Sheet(show_columns(kind, selection))
  for_each_series(known, names, (name, stored) => {
    for index in stored.periods_in(range) {
      row = match selection {
        :standing => standing_row(name, stored, index, kind)
        :nth(count) => nth_row(name, stored, index, kind, count)
        :changed_since(day) => changed_row(name, stored, index, kind, day)
      }

      report.add(row else continue)
    }
  })

  report
}

// An extract can't be compared with a day after its own.
fn check_since_is_known(known: Known, selection: Selection) {
  claim fails
    == (selection is :changed_since(since)
      and known.extracted_as_of() is some(last)
      and since > last)

  if selection is :changed_since(day) { known.check_knows(day) }
}

// Figures are in the columns that an import has.
fn show_columns(kind: Kind?, selection: Selection) -> List<(Text, Align)> {
  var columns: List<(Text, Align)> = [("released", :left), ("series", :left), ("period", :left)]
  if kind is none {
    columns.push(("value", :right))
    columns.push(("base", :left))
  } else {
    columns.push(("growth", :right))
  }

  if selection is :changed_since(_) { columns.push(("revision", :right)) }
  columns
}

fn standing_row(name: Name, stored: Series, index: Index, kind: Kind?) -> List<Text>? {
  // A figure's row has what stands.
  claim if kind is none { shows_entry(result, stored.standing(index)?.entry) }

  row_of(name, stored, index, try standing_reading(stored, index, kind))
}

fn nth_row(name: Name, stored: Series, index: Index, kind: Kind?, nth: Nth) -> List<Text>? {
  // A figure has a row just when that release has come, with what stood after it.
  claim if kind is none {
    match stored.nth_release(index, nth) {
      none => result is none
      some(day) => shows_entry(result, stood_on(stored.chain, day, index))
    }
  }

  row_of(name, stored, index, try nth_reading(stored, index, kind, nth))
}

fn changed_row(name: Name, stored: Series, index: Index, kind: Kind?, since: Date) -> List<Text>? {
  // There's a row just when the period stands differently. It's the usual one, with a revision.
  spec stood = value_on(stored, index, kind, since)
  spec stands = standing_reading(stored, index, kind)
  claim (result is none) == (stood == stands?.value)
  claim if result is some(row) {
    standing_row(name, stored, index, kind) is some(usual)
      and stands is some(reading)
      and row == usual + [revision_text(stood?.as_entry(), reading.value.as_entry())]
  }

  // What was already known on that day is never reported as a change.
  claim if result is not none and stands is some(reading) { reading.released > since }

  // No revision is measured to or from a word.
  claim if kind is not none and result is some(row) and row[4] != "" {
    stood is some(:growth(:rate(_))) and stands?.value is some(:growth(:rate(_)))
  }

  now = try standing_reading(stored, index, kind)
  previous = value_on(stored, index, kind, since)

  // These aren't compared as entries, since that would make all of a rate's words alike.
  if previous == now.value { return none }
  revision = revision_text(previous?.as_entry(), now.value.as_entry())
  row_of(name, stored, index, now) + [revision]
}

// The last change in the period's history.
fn standing_reading(stored: Series, index: Index, kind: Kind?) -> Reading? {
  claim match kind {
    none => stored.standing(index) is some(last)
      and result == Reading { released: last.released, value: :entry(last.entry) }
    some(rates) => match growth.history(stored, index, rates).last() {
      some(last) => result == Reading { released: last.released, value: :growth(last.growth) }
      none => result is none
    }
  }

  // It has the value of its own day.
  claim if result is some(reading) {
    value_on(stored, index, kind, reading.released) == reading.value
  }

  if kind is some(rates) {
    event = try growth.history(stored, index, rates).last()
    Reading { released: event.released, value: :growth(event.growth) }
  } else {
    event = stored.standing(index) else panic("a release revised that period")
    Reading { released: event.released, value: :entry(event.entry) }
  }
}

fn nth_reading(stored: Series, index: Index, kind: Kind?, nth: Nth) -> Reading? {
  // It's of the day of that release, and has the value of that day.
  claim if result is some(reading) {
    stored.nth_release(index, nth) == reading.released
      and value_on(stored, index, kind, reading.released) == reading.value
  }

  day = try stored.nth_release(index, nth)
  Reading { released: day, value: try value_on(stored, index, kind, day) }
}

// What stood for the period at the end of that day.
fn value_on(stored: Series, index: Index, kind: Kind?, day: Date) -> Value? {
  claim result == match kind {
    none => stood_on(stored.chain, day, index).map(entry => Value.entry(entry))
    some(rates) => growth.on_day(stored, index, rates, day).map(found => Value.growth(found))
  }

  match kind {
    none => :entry(try stored.entry_on(day, index))
    some(rates) => :growth(try growth.on_day(stored, index, rates, day))
  }
}

// What a revision is measured to or from.
fn Value.as_entry(self) -> Entry {
  claim if self is :entry(entry) { result == entry }
  claim if self is :growth(found) { result == found.as_entry() }

  match self {
    :entry(entry) => entry
    :growth(found) => found.as_entry()
  }
}

fn row_of(name: Name, stored: Series, index: Index, take reading: Reading) -> List<Text> {
  (released, described) = ("{reading.released}", period_text(stored, index))
  match take reading.value {
    :entry(entry) => {
      (value, base) = entry_cells(entry)
      [released, name, described, value, base]
    }
    :growth(found) => [released, name, described, "{found}"]
  }
}

// The rest of this file is only for the proofs.

// Whether there's a row, and its value is the entry's digits, byte for byte. A withdrawn period has
// the word, and no digits or base.
spec fn shows_entry(row: List<Text>?, entry: Entry?) -> Bool {
  row is some(cells) and cells.size == 5 and match entry {
    some(:published(found)) => cells[3] == found.digits
    some(:withdrawn) => cells[3] == "withdrawn" and cells[4] == ""
    none => false
  }
}
