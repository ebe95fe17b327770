// A databank as it was known on one day. A report is given this and not the databank, so what was
// released later is out of its reach.
import time { Date }
import ./databank { Databank, Name }
import ./series { Series }

pub type Known {
  bank: Databank,
  pub readonly day: Date?,  // With no day, all that the databank holds is known.
}
  // An extract is never asked about a day after its own.
  claim if @day is some(day) and @bank.as_of is some(last) { day <= last }

pub fn Known.of(take bank: Databank, day: Date?) -> Known {
  claim fails == (day is some(asked) and bank.as_of is some(last) and asked > last)
  claim if succeeds { result.day == day and identical(result.bank, bank) }

  if day is some(asked) { bank.check_knows(asked) }
  Known { bank, day }
}

// The day that the databank is for, if it was extracted from another.
pub fn Known.extracted_as_of(self) -> Date? { @bank.as_of }

// Fails if the databank is an extract for an earlier day than this one.
pub fn Known.check_knows(self, day: Date) { @bank.check_knows(day) }

// Returns none if the series hadn't been released yet.
pub fn Known.get(self, name: Name) -> Series? {
  // Whatever the file holds, a series that's given out had been released, and has nothing later.
  claim if succeeds and result is some(found) and @day is some(day) {
    not found.chain.is_empty() and every release in found.chain { release.date <= day }
  }

  // It's the stored series of that name, with all that had been released by the day.
  claim if @bank.saved(name) is none { succeeds and result is none }
  claim every stored: Series {
    if succeeds and @bank.holds(name, stored) {
      result == if @day is some(day) { stored.as_of(day) } else { some(stored) }
    }
  }

  @bank.get_as_of(name, @day)
}

// Visits the series that had been released, in order of name.
pub fn Known.for_each(self, visit: fn(Name, Series)) {
  // It visits only what `get` gives, so it never tells the name of a later series.
  claim before call_visit(name, found, _) { @get(name) == found }

  // It leaves none out.
  claim if succeeds {
    every name: Name {
      if @get(name) returns some(_) { call_visit(name: name) called }
    }
  }

  for name in @bank.names() { call_visit(name, @get(name) else continue, visit) }
}

// A claim can't name the calls of a parameter, so they go through here.
fn call_visit(name: Name, found: Series, visit: fn(Name, Series)) { visit(name, found) }
