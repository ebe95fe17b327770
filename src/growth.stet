// Growth rates, each from two figures of one series as they stood on one day.
import time { Date }
import ./amount { Amount }
import ./figure { Entry, Figure }
import ./period { Frequency, Index }
import ./series { Series, stood_on }

pub type Kind = period | year | annualized

// The period that another is compared with, unless that would be before the year 0.
fn Kind.earlier(self, frequency: Frequency, index: Index) -> Index? {
  Index.of(index - if self is :year { frequency.per_year } else { 1 })
}

fn Kind.power(self, frequency: Frequency) -> Size {
  if self is :annualized { frequency.per_year } else { 1 }
}

// A rate in percent, rounded as it's printed, or the reason that there's none.
pub type Growth = rate(Amount) | withdrawn | base_break | undefined

pub Growth is Shown {
  fn text(self) -> Text {
    match self {
      :rate(percent) => "{percent}"
      :withdrawn => "withdrawn"
      :base_break => "break"
      :undefined => "undefined"
    }
  }
}

// A printed rate is revised just as a figure with no base is. Any word is like a withdrawal: no
// revision is measured to or from it, and it leaves its period with no total.
pub fn Growth.as_entry(self) -> Entry {
  claim if self is :rate(_) {
    result is :published(Figure { base: none, .. })
  } else {
    result is :withdrawn
  }

  :rate(percent) = self else return :withdrawn
  :published(Figure { digits: "{percent}", base: none })
}

// A day on which a period's rate or word first appeared, or changed.
pub data Event { released: Date, growth: Growth }

// Each change to a period's growth, oldest first.
pub fn history(stored: Series, index: Index, kind: Kind) -> List<Event> {
  // Each event has the growth of its own day, and is a change from the one before.
  claim every event in result { on_day(stored, index, kind, event.released) == event.growth }
  claim every i in 1..result.size {
    result[i - 1].released < result[i].released and result[i - 1].growth != result[i].growth
  }

  // Nothing is left out: the growth on any day is that of the newest event up to that day.
  claim every day: Date {
    last_growth_by(result, day) == on_day(stored, index, kind, day)
  }

  claim if stored.events(index).is_empty() { result.is_empty() }

  earlier_index = kind.earlier(stored.frequency, index) else return []
  var events = List<Event>()
  pairs = stored.joint_history(earlier_index, index)
  power = kind.power(stored.frequency)
  for at, pair in pairs {
    invariant events.is_empty() == (at == 0)
    invariant if events.last() is some(last) { last.released <= pairs[at - 1].released }

    // The events so far are in order, and each is a change.
    invariant every i in 1..events.size {
      events[i - 1].released < events[i].released and events[i - 1].growth != events[i].growth
    }

    // Each has the growth of its own day.
    invariant every event in events {
      stood_on(stored.chain, event.released, earlier_index) is some(earlier)
        and stood_on(stored.chain, event.released, index) is some(later)
        and event.growth == between(earlier, later, power)
    }

    invariant every day: Date {
      match series.last_pair_by(pairs[..at], day) {
        some(found) => last_growth_by(events, day) == between(found.earlier, found.later, power)
        none => last_growth_by(events, day) is none
      }
    }

    growth = between(pair.earlier, pair.later, power)
    if events.last()?.growth != growth { events.push(Event { released: pair.released, growth }) }
  }

  events
}

// A period's growth at the end of that day, or none if either period hadn't been listed.
pub fn on_day(stored: Series, index: Index, kind: Kind, day: Date) -> Growth? {
  // It depends only on what stood that day, for the period and for the one that its kind names.
  spec per_year = if stored.frequency is :monthly { 12 } else { 4 }
  spec back = if kind is :year { per_year } else { 1 }
  claim if index >= back
      and stood_on(stored.chain, day, index - back) is some(earlier)
      and stood_on(stored.chain, day, index) is some(later) {
    result == between(earlier, later, if kind is :annualized { per_year } else { 1 })
  } else {
    result is none
  }

  earlier = try stored.entry_on(day, try kind.earlier(stored.frequency, index))
  between(earlier, try stored.entry_on(day, index), kind.power(stored.frequency))
}

fn between(earlier: Entry, later: Entry, power: Size) -> Growth {
  // A rate only comes from two figures on one base, and is right for them.
  claim if result is :rate(percent) {
    earlier is :published(from)
      and later is :published(to)
      and from.base == to.base
      and from.is_positive()
      and to.is_positive()
      and percent == figure.percent_change(from, to, power)
  }

  // Each word is given just when it's the first that applies.
  claim (result is :withdrawn) == (earlier is :withdrawn or later is :withdrawn)
  claim if earlier is :published(from) and later is :published(to) {
    (result is :base_break) == (from.base != to.base)
      and (result is :undefined)
        == (from.base == to.base and not (from.is_positive() and to.is_positive()))
  }

  (:published(before), :published(after)) = (earlier, later) else return :withdrawn
  if before.base != after.base { return :base_break }
  if not (before.is_positive() and after.is_positive()) { return :undefined }
  :rate(figure.percent_change(before, after, power))
}

// The rest of this file is only for the proofs.

// The growth of the last event that's not after the day.
spec fn last_growth_by(events: [Event], day: Date) -> Growth? {
  last = events.last() else return none
  if last.released <= day { last.growth } else { last_growth_by(events[..events.size - 1], day) }
}
