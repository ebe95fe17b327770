// What each command that reads a databank prints.
import ./databank { Databank }
import ./period { Index, Period }
import ./series { Series }
import ./sheet { Sheet }

pub fn directory(bank: Databank) -> Sheet {
  var report = Sheet([
    ("series", :left),
    ("frequency", :left),
    ("from", :left),
    ("to", :left),
    ("releases", :right),
    ("first_release", :left),
    ("last_release", :left),
  ])
  for name in bank.names() {
    stored = bank.get(name) else panic("that's one of its names")
    periods = stored.periods().map(index => period_text(stored, index))
    dates = stored.chain.map(release => "{release.date}")
    report.add([
      name,
      "{stored.frequency}",
      periods.first() else "",
      periods.last() else "",
      "{dates.size}",
      dates.first() else "",
      dates.last() else "",
    ])
  }

  report
}

fn period_text(stored: Series, index: Index) -> Text {
  "{Period { frequency: stored.frequency, index }}"
}
