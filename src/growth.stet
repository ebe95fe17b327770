// Growth rates, each from two figures of one series as they stood on one day.
import time { Date }
import ./amount { Amount }
import ./figure { Entry, Figure }
import ./period { Frequency, Index }
import ./series { Series }

pub type Kind = period | year | annualized

// The period that another is compared with, unless that would be before the year 0.
fn Kind.earlier(self, frequency: Frequency, index: Index) -> Index? {
  Index.of(index - if self is :year { frequency.per_year } else { 1 })
}

fn Kind.power(self, frequency: Frequency) -> Size {
  if self is :annualized { frequency.per_year } else { 1 }
}

// A rate in percent, rounded as it's printed, or the reason that there's none.
pub type Growth = rate(Amount) | withdrawn | base_break | undefined

pub Growth is Shown {
  fn text(self) -> Text {
    match self {
      :rate(percent) => "{percent}"
      :withdrawn => "withdrawn"
      :base_break => "break"
      :undefined => "undefined"
    }
  }
}

// A printed rate is revised just as a figure with no base is. Any word is like a withdrawal: no
// revision is measured to or from it, and it leaves its period with no total.
pub fn Growth.as_entry(self) -> Entry {
  :rate(percent) = self else return :withdrawn
  :published(Figure { digits: "{percent}", base: none })
}

// A day on which a period's rate or word first appeared, or changed.
pub data Event { released: Date, growth: Growth }

// Each change to a period's growth, oldest first.
pub fn history(stored: Series, index: Index, kind: Kind) -> List<Event> {
  earlier_index = kind.earlier(stored.frequency, index) else return []
  var events = List<Event>()
  for pair in stored.joint_history(earlier_index, index) {
    growth = between(pair.earlier, pair.later, kind.power(stored.frequency))
    if events.last()?.growth != growth { events.push(Event { released: pair.released, growth }) }
  }

  events
}

// A period's growth at the end of that day, or none if either period hadn't been listed.
pub fn on_day(stored: Series, index: Index, kind: Kind, day: Date) -> Growth? {
  earlier = try stored.entry_on(day, try kind.earlier(stored.frequency, index))
  between(earlier, try stored.entry_on(day, index), kind.power(stored.frequency))
}

fn between(earlier: Entry, later: Entry, power: Size) -> Growth {
  (:published(before), :published(after)) = (earlier, later) else return :withdrawn
  if before.base != after.base { return :base_break }
  if not (before.is_positive() and after.is_positive()) { return :undefined }
  :rate(figure.percent_change(before, after, power))
}
