// What the reports, and an import's warnings, ask about a series' periods.
part of series

// A release that changed what was known about a period.
pub data Event { released: Date, entry: Entry }

// A count of releases. It has no upper limit, since one that's too large just hasn't come yet.
pub type Nth = Integer where it.sign() > 0, "must be a whole number from 1 up"

// What stood for two periods at the end of one day.
pub data Pair { released: Date, earlier: Entry, later: Entry }

// The periods that any release lists, in order.
pub fn Series.periods(self) -> List<Index> {
  claim every period: Index {
    result.has(period) == (standing_entry(@chain, period) is not none)
  }

  claim every period: Index { result.has(period) == not @events(period).is_empty() }
  claim every i in 1..result.size { result[i - 1] < result[i] }

  standing_entries(@chain).keys().sorted()
}

// Those of them that lie wholly in the range.
pub fn Series.periods_in(self, range: Range) -> List<Index> {
  claim every index: Index {
    result.has(index)
      == (range.has(Period { frequency: @frequency, index }) and not @events(index).is_empty())
  }

  @periods().filter(index => range.has(Period { frequency: @frequency, index }))
}

// Each change to a period, oldest first.
pub fn Series.history(self, period: Index) -> List<Event> {
  claim result == @events(period)

  // Each event was published just so on its day, and they're in order of day.
  claim every event in result { listed_on(@chain, event.released, period) == event.entry }
  claim every i in 1..result.size { result[i - 1].released < result[i].released }

  // Nothing is left out: whatever a release said is the newest event up to its day.
  claim every day: Date {
    if listed_on(@chain, day, period) is some(entry) { last_event_by(result, day)?.entry == entry }
  }

  // It ends with what stands.
  claim result.last()?.entry == standing_entry(@chain, period)

  proof events_tell_all(@chain, period)
  @chain.filter_map(release => event_in(release, period))
}

// The day on which each period's history begins, found in one pass over the releases.
pub fn Series.first_days(self) -> Map<Index, Date> {
  claim every period: Index { result.get(period) == @events(period).first()?.released }

  var days = Map<Index, Date>()
  for at, release in @chain {
    invariant every period: Index {
      days.get(period) == events_of(@chain[..at], period).first()?.released
    }

    spec before = days
    periods = release.revised_periods()
    for done, period in periods {
      invariant every other: Index {
        days.get(other)
          == (before.get(other)
            else if periods[..done].has(other) { some(release.date) } else { none })
      }

      if not days.has(period) { days[period] = release.date }
    }
  }

  days
}

// Each change to either of two periods once both have been listed, oldest first.
pub fn Series.joint_history(self, earlier: Index, later: Index) -> List<Pair> {
  // The two entries of a pair stood together on its day, and the pairs are in order of day.
  claim every pair in result {
    stood_on(@chain, pair.released, earlier) == pair.earlier
      and stood_on(@chain, pair.released, later) == pair.later
  }

  claim every i in 1..result.size { result[i - 1].released < result[i].released }

  // Nothing is left out: what stood on any day is the newest pair up to that day.
  claim every day: Date {
    is_pair_of(
      last_pair_by(result, day),
      stood_on(@chain, day, earlier),
      stood_on(@chain, day, later),
    )
  }

  var pairs = List<Pair>(), earlier_entry: Entry? = none, later_entry: Entry? = none
  for at, release in @chain {
    invariant earlier_entry == standing_entry(@chain[..at], earlier)
      and later_entry == standing_entry(@chain[..at], later)
    invariant every pair in pairs { at > 0 and pair.released <= @chain[at - 1].date }
    invariant every pair in pairs {
      stood_on(@chain[..at], pair.released, earlier) == pair.earlier
        and stood_on(@chain[..at], pair.released, later) == pair.later
    }

    invariant every day: Date {
      is_pair_of(
        last_pair_by(pairs, day),
        stood_on(@chain[..at], day, earlier),
        stood_on(@chain[..at], day, later),
      )
    }

    (earlier_event, later_event) = (event_in(release, earlier), event_in(release, later))
    if earlier_event is none and later_event is none { continue }
    if earlier_event is some(event) { earlier_entry = event.entry }
    if later_event is some(event) { later_entry = event.entry }
    (some(before), some(after)) = (earlier_entry, later_entry) else continue
    pairs.push(Pair { released: release.date, earlier: before, later: after })
  }

  pairs
}

// The newest change to a period, which may be its withdrawal.
pub fn Series.standing(self, period: Index) -> Event? {
  claim result?.entry == standing_entry(@chain, period)

  // It was published just so on its day, and no later release has said anything else.
  claim if result is some(event) { listed_on(@chain, event.released, period) == event.entry }
  claim every day: Date {
    if listed_on(@chain, day, period) is some(entry) {
      result is some(event) and (day < event.released or entry == event.entry)
    }
  }

  // A figure that stands was released after each withdrawal of its period.
  claim every day: Date {
    if listed_on(@chain, day, period) == :withdrawn and result is some(event) {
      event.entry is :withdrawn or event.released > day
    }
  }

  // It has stood ever since its day.
  claim every day: Date {
    if result is some(event) and event.released <= day {
      stood_on(@chain, day, period) == event.entry
    }
  }

  at = @chain.find_last_where(release => event_in(release, period) is not none)
  proof last_revision_stands(@chain, period, at else -1)
  event_in(@chain[try at], period)
}

// What stood for a period at the end of that day.
pub fn Series.entry_on(self, day: Date, period: Index) -> Entry? {
  claim result == stood_on(@chain, day, period)

  at = @chain.find_last_where(
    release => release.date <= day and event_in(release, period) is not none
  )
  proof last_revision_stood(@chain, day, period, at else -1)
  event_in(@chain[try at], period)?.entry
}

// The day of a period's Nth release. The first is the one that first gave it a figure, and every
// later release of the series counts.
pub fn Series.nth_release(self, period: Index, nth: Nth) -> Date? {
  claim every first in 0..@chain.size {
    if is_first_figure(@chain, first, period) {
      result == @chain.get(first + nth.value() - 1)?.date
    }
  }

  claim result is none or any first in 0..@chain.size { is_first_figure(@chain, first, period) }

  // Something stood for the period on that day.
  claim if result is some(day) { stood_on(@chain, day, period) is not none }

  first = try @chain.find_where(release => release.change(period) is some(:revised(:published(_))))
  proof dates_ascend(@chain)
  proof period_stays_listed(@chain, period, first)
  @chain.get(try nth.add_int(first - 1).to_int())?.date
}

fn event_in(release: Release, period: Index) -> Event? {
  :revised(entry) = try release.change(period) else return none
  Event { released: release.date, entry }
}

// The rest of this file is only for the proofs.

// Whether the release at that position is the first to give the period a figure.
spec fn is_first_figure(chain: [Release], at: Int, period: Index) -> Bool {
  0 <= at < chain.size
    and revised_by(chain[at], period) is some(:published(_))
    and every i in 0..at { revised_by(chain[i], period) is not some(:published(_)) }
}

// The last pair that's not after the day.
pub spec fn last_pair_by(pairs: [Pair], day: Date) -> Pair? {
  last = pairs.last() else return none
  if last.released <= day { last } else { last_pair_by(pairs[..pairs.size - 1], day) }
}

// Whether it has these two entries, or is none if either of them is.
pub spec fn is_pair_of(pair: Pair?, earlier: Entry?, later: Entry?) -> Bool {
  match pair {
    some(both) => earlier == both.earlier and later == both.later
    none => earlier is none or later is none
  }
}

// What `history` returns.
pub spec fn Series.events(self, period: Index) -> [Event] { events_of(@chain, period) }

spec fn events_of(chain: [Release], period: Index) -> [Event] {
  claim result.is_empty() == (standing_entry(chain, period) is none)

  last = chain.last() else return []
  earlier = events_of(chain[..chain.size - 1], period)
  entry = revised_by(last, period) else return earlier
  earlier + [Event { released: last.date, entry }]
}

// The last event that's not after the day.
spec fn last_event_by(events: [Event], day: Date) -> Event? {
  last = events.last() else return none
  if last.released <= day { last } else { last_event_by(events[..events.size - 1], day) }
}

// `at` is the position of the last release that revised the period, or -1.
proof fn last_revision_stands(chain: [Release], period: Index, at: Int) {
  require is_in_order(chain), -1 <= at < chain.size
  require at == -1 or revised_by(chain[at], period) is not none
  require every i in at + 1..chain.size { revised_by(chain[i], period) is none }

  claim standing_entry(chain, period) == if at == -1 { none } else { revised_by(chain[at], period) }
  claim at == -1 or listed_on(chain, chain[at].date, period) == standing_entry(chain, period)
  claim every day: Date {
    if listed_on(chain, day, period) is some(entry) {
      at >= 0 and (day < chain[at].date or standing_entry(chain, period) == entry)
    }
  }

  claim every day: Date {
    if at >= 0 and chain[at].date <= day {
      stood_on(chain, day, period) == standing_entry(chain, period)
    }
  }

  dates_ascend(chain)
  if at < chain.size - 1 { last_revision_stands(chain[..chain.size - 1], period, at) }
}

// `at` is the position of the last release up to that day that revised the period, or -1.
proof fn last_revision_stood(chain: [Release], day: Date, period: Index, at: Int) {
  require is_in_order(chain), -1 <= at < chain.size
  require at == -1 or (chain[at].date <= day and revised_by(chain[at], period) is not none)
  require every i in at + 1..chain.size {
    chain[i].date > day or revised_by(chain[i], period) is none
  }

  claim stood_on(chain, day, period) == if at == -1 { none } else { revised_by(chain[at], period) }

  if chain.last() is some(last) and last.date > day {
    last_revision_stood(chain[..chain.size - 1], day, period, at)
  } else {
    last_revision_stands(chain, period, at)
  }
}

// `at` is the position of any release that revised the period.
proof fn period_stays_listed(chain: [Release], period: Index, at: Int) {
  require 0 <= at < chain.size, revised_by(chain[at], period) is not none

  claim standing_entry(chain, period) is not none
  claim every day: Date {
    if chain[at].date <= day { stood_on(chain, day, period) is not none }
  }

  if at < chain.size - 1 { period_stays_listed(chain[..chain.size - 1], period, at) }
}

proof fn events_tell_all(chain: [Release], period: Index) {
  require is_in_order(chain)

  spec events = events_of(chain, period)
  claim events.last()?.entry == standing_entry(chain, period)
  claim every event in events { event.released <= chain[chain.size - 1].date }
  claim every event in events { listed_on(chain, event.released, period) == event.entry }
  claim every i in 1..events.size { events[i - 1].released < events[i].released }
  claim every day: Date {
    if listed_on(chain, day, period) is some(entry) { last_event_by(events, day)?.entry == entry }
  }

  dates_ascend(chain)
  if chain.size > 0 { events_tell_all(chain[..chain.size - 1], period) }
}
