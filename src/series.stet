// One series, as a chain of releases that each hold only what they revised.
part series/questions, series/repacking

import big { Integer }
import bytes { Bytes }
import time { Date }
import ./figure { Entry }
import ./period { Frequency, Index, Period, Range }
import ./release { Change, Release }

pub type Series { pub readonly frequency: Frequency, pub readonly chain: List<Release> = [] }
  claim every i in 1..@chain.size { @chain[i - 1].date < @chain[i].date }

pub Series is Bytes { is_saved = true }

pub fn Series.new(frequency: Frequency) -> Series { Series { frequency } }

// The series as it was at the end of that day, or none if it hadn't been released yet.
pub fn Series.as_of(self, day: Date) -> Series? {
  claim (result is none) == (every release in @chain { release.date > day })
  claim if result is some(earlier) {
    earlier.frequency == @frequency
      and earlier.chain == @chain[..earlier.chain.size]
      and every i, release in @chain { (i < earlier.chain.size) == (release.date <= day) }
  }

  // It says all that was released up to that day, just as it was released, and nothing later.
  claim if result is some(earlier) {
    every released: Date {
      every period: Index {
        listed_on(earlier.chain, released, period)
          == if released <= day { listed_on(@chain, released, period) } else { none }
      }
    }
  }

  count = @chain.find_where(release => release.date > day) else @chain.size
  proof earlier_days_ignore_the_rest(@chain, count)
  if count == 0 { return none }
  Series { frequency: @frequency, chain: copy @chain[..count] }
}

// The entry that stands for each period, after these releases.
fn standing_entries(chain: [Release]) -> Map<Index, Entry> {
  claim every period: Index { result.get(period) == standing_entry(chain, period) }

  var standing = Map<Index, Entry>()
  for release in chain { apply(edit standing, release) }

  standing
}

// Brings what stood just before the release up to date with it.
fn apply(edit standing: Map<Index, Entry>, release: Release) {
  claim every period: Index {
    standing.get(period) == (revised_by(release, period) else (old standing).get(period))
  }

  periods = release.revised_periods()
  for at, period in periods {
    invariant every other: Index {
      standing.get(other)
        == if periods[..at].has(other) {
          revised_by(release, other)
        } else {
          (old standing).get(other)
        }
    }

    some(:revised(entry)) = release.change(period) else panic("it revised that period")
    standing[period] = entry
  }
}

// The rest of this file is only for the proofs. It has the terms and lemmas that several files use.

// What the release of just that day listed for a period, whether as a revision or as a repeat. It's
// none if there was no such release, or if it left the period out.
pub spec fn listed_on(chain: [Release], day: Date, period: Index) -> Entry? {
  claim if result is not none {
    any release in chain { release.date == day }
  }

  last = chain.last() else return none
  if last.date != day { return listed_on(chain[..chain.size - 1], day, period) }
  if last.says(period) is none { none } else { standing_entry(chain, period) }
}

// What stands for a period after all of these releases, which is what the last one to revise it
// said. It's none if none of them did.
spec fn standing_entry(chain: [Release], period: Index) -> Entry? {
  last = chain.last() else return none
  revised_by(last, period) else standing_entry(chain[..chain.size - 1], period)
}

// What stood for a period at the end of that day. It drops each later release, unread.
pub spec fn stood_on(chain: [Release], day: Date, period: Index) -> Entry? {
  claim result is none or standing_entry(chain, period) is not none

  last = chain.last() else return none
  if last.date <= day {
    standing_entry(chain, period)
  } else {
    stood_on(chain[..chain.size - 1], day, period)
  }
}

// The new entry that a release gave a period, or none if it repeated it or left it out.
spec fn revised_by(release: Release, period: Index) -> Entry? {
  if release.says(period) is some(:revised(entry)) { entry } else { none }
}

spec fn is_in_order(chain: [Release]) -> Bool {
  every i in 1..chain.size { chain[i - 1].date < chain[i].date }
}

proof fn dates_ascend(chain: [Release]) {
  require is_in_order(chain)

  claim every j in 0..chain.size {
    every i in 0..j { chain[i].date < chain[j].date }
  }

  if chain.size > 0 { dates_ascend(chain[..chain.size - 1]) }
}

proof fn earlier_days_ignore_the_rest(chain: [Release], kept: Int) {
  require 0 <= kept <= chain.size

  claim every day: Date {
    every period: Index {
      if every i in kept..chain.size { chain[i].date != day } {
        listed_on(chain, day, period) == listed_on(chain[..kept], day, period)
      }
    }
  }

  if chain.size > kept { earlier_days_ignore_the_rest(chain[..chain.size - 1], kept) }
}
