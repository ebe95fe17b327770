// One series, as a chain of releases that each hold only what they revised.
import bytes { Bytes }
import time { Date }
import ./figure { Entry }
import ./period { Frequency, Index, Period }
import ./release { Release }

// All that one release lists, whether or not it's a revision.
pub type Edition = Map<Index, Entry>

// A release that changed what was known about a period.
pub data Event { released: Date, entry: Entry }

// Two different entries for one period on one day.
pub data Conflict { period: Period, released: Date, stored: Entry, offered: Entry }

pub Conflict is Shown {
  fn text(self) -> Text {
    "the release of {@released} already has {@period} as {@stored}, so it can't be {@offered}"
  }
}

// A release repeats an entry that no release before it has. No import writes such a chain.
pub data BrokenChain {}

pub type Series { pub readonly frequency: Frequency, pub readonly chain: List<Release> = [] }
  claim every i in 1..@chain.size { @chain[i - 1].date < @chain[i].date }

pub Series is Bytes { is_saved = true }

pub fn Series.new(frequency: Frequency) -> Series { Series { frequency } }

// The periods that any release lists, in order.
pub fn Series.periods(self) -> List<Index> { known_after(@chain).keys().sorted() }

// Each change to a period, oldest first.
pub fn Series.history(self, period: Index) -> List<Event> {
  @chain.filter_map(release => event_in(release, period))
}

// The newest change to a period, which may be its withdrawal.
pub fn Series.standing(self, period: Index) -> Event? {
  for _, release in reverse @chain {
    if event_in(release, period) is some(event) { return event }
  }

  none
}

// The series as it was at the end of that day, or none if it hadn't been released yet.
pub fn Series.as_of(self, day: Date) -> Series? {
  count = @count_released(day)
  if count == 0 { return none }
  Series { frequency: @frequency, chain: copy @chain[..count] }
}

fn Series.count_released(self, day: Date) -> Size {
  @chain.find_where(release => release.date > day) else @chain.size
}

// Adds releases of any dates. Those that are stored from the earliest of them on are packed again,
// since what each one revised depends on the ones before it.
pub fn Series.add(edit self, offered: Map<Date, Edition>) {
  earliest = offered.keys().min() else return
  kept = @chain.count(release => release.date < earliest)
  var known = known_after(@chain[..kept])
  var editions = unpack(@chain[kept..], known)
  for released, edition in offered {
    edit merged = editions.get_or_insert(released, Map())
    for index, entry in edition {
      stored = merged.get_or_insert(index, entry)
      if stored != entry {
        fail Conflict {
          period: Period { frequency: @frequency, index },
          released,
          stored,
          offered: entry,
        }
      }
    }
  }

  @chain.truncate(kept)
  for released in editions.keys().sorted() {
    edition = editions.get(released) else panic("that's one of its keys")
    @chain.push(pack(released, edition, edit known))
  }
}

fn event_in(release: Release, period: Index) -> Event? {
  :revised(entry) = try release.change(period) else return none
  Event { released: release.date, entry }
}

// The entry that stands for each period, after these releases.
fn known_after(chain: [Release]) -> Map<Index, Entry> {
  var known = Map<Index, Entry>()
  for release in chain {
    for period in release.periods() {
      if release.change(period) is some(:revised(entry)) { known[period] = entry }
    }
  }

  known
}

// Writes the releases out in full, given what was known before the first of them.
fn unpack(chain: [Release], known_before: Map<Index, Entry>) -> Map<Date, Edition> {
  var editions = Map<Date, Edition>(), known = copy known_before
  for release in chain {
    var edition: Edition = Map()
    for period in release.periods() {
      if release.change(period) is some(:revised(entry)) { known[period] = entry }
      edition[period] = known.get(period) else fail BrokenChain {}
    }

    editions[release.date] = edition
  }

  editions
}

// Makes the release that takes `known` to what the edition says, and applies it to `known`.
fn pack(released: Date, edition: Edition, edit known: Map<Index, Entry>) -> Release {
  var packed = Release.new(released)
  for period in edition.keys().sorted() {
    entry = edition.get(period) else panic("that's one of its keys")
    if known.get(period) == entry {
      packed.append(period, :repeated)
    } else {
      packed.append(period, :revised(entry))
      known[period] = entry
    }
  }

  packed
}
