// Adds a batch of releases to a databank, and words the notes and warnings about that.
import time { Date }
import ./batch { Batch, Offer }
import ./databank { Databank, Name, TooLate, Unreadable }
import ./figure { Entry }
import ./lookalikes { look_alike, spelled_out }
import ./period { Period }
import ./series { BrokenChain, Conflict, Series, agrees, listed_on }

pub data Refused { name: Text, reason: Text }

pub Refused is Shown {
  fn text(self) -> Text { "{@name}: {@reason}" }
}

// Returns warnings. If it fails, some series may have been added, so don't save the databank.
pub fn add_batch(edit bank: Databank, releases: Batch) -> List<Text> {
  claim if succeeds { is_import(bank, old bank, releases) }

  // No row goes to a series that only looks like another, in the databank or in the batch.
  claim if succeeds { has_no_lookalike(old bank, releases) }

  check_names(bank, releases)
  var warnings = List<Text>()
  for name, offer in releases.offers {
    invariant every other: Name {
      if releases.offers.get(other) is some(done) and not _rest.has(other) {
        has_taken(bank, old bank, other, done)
      } else {
        bank.saved(other) == (old bank).saved(other)
      }
    }

    invariant every other, done in releases.offers {
      if bank.as_of is some(day) and not _rest.has(other) { is_released_by(done, day) }
    }

    var stored = bank.get(name) else Series.new(offer.frequency)
    add_offer(edit stored, name, offer)
    warnings.append(stray_withdrawals(stored, name, offer))
    bank.put(name, stored) catch TooLate(late) {
      fail Refused {
        name,
        reason: "the release of {late.released} is too late for a databank as of {late.as_of}",
      }
    }
  }

  warnings
}

// What adding the batch would start, since that may come of a mistyped name.
pub fn notes(bank: Databank, releases: Batch, file_name: Str, is_new: Bool) -> List<Text> {
  if is_new { return ["started a new databank, {file_name}"] }
  new_series(bank, releases).map(name => "{name} is a new series")
}

// The series that the batch would add to the databank, in order of name.
fn new_series(bank: Databank, releases: Batch) -> List<Name> {
  claim every name: Name {
    result.has(name) == (releases.offers.has(name) and bank.saved(name) is none)
  }

  releases.offers.keys().filter(name => not bank.has(name)).sorted()
}

// Under a name that only looks like its series', a revision or a withdrawal would leave the old
// figure standing.
fn check_names(bank: Databank, releases: Batch) {
  claim succeeds == has_no_lookalike(bank, releases)

  offered = releases.offers.keys()
  if lookalikes.find(offered, bank.names() + offered) is some(found) {
    fail Refused {
      name: spelled_out(found.name),
      reason: "it looks just like {spelled_out(found.other)}, but is spelled with other characters",
    }
  }
}

fn add_offer(edit stored: Series, name: Name, offer: Offer) {
  claim if succeeds { is_merged(stored, old stored, offer) }

  if stored.frequency != offer.frequency {
    fail Refused { name, reason: "it's {stored.frequency}, but the import is {offer.frequency}" }
  }

  stored.add(offer.editions) catch e {
    match e {
      BrokenChain(_) => fail Unreadable.damaged
      Conflict(conflict) => fail Refused { name, reason: "{conflict}" }
    }
  }

  // Figures whose base was forgotten would count as being on one base, across any rebasing.
  bases = stored.chain.flat_map(release => release.bases())
  if bases.has(none) and bases.any(base => base is not none) {
    fail Refused { name, reason: "some of its figures would have a base year, and others none" }
  }
}

// A withdrawal of nothing is kept, since the release that it withdraws may be imported later. But
// it may also be a typing mistake, which leaves the figure that was meant standing.
fn stray_withdrawals(stored: Series, name: Name, offer: Offer) -> List<Text> {
  first_days = stored.first_days()
  var warnings = List<Text>()
  for released, edition in offer.editions {
    for index, entry in edition {
      if entry is :withdrawn and first_days.get(index) == released {
        withdrawn = Period { frequency: stored.frequency, index }
        warnings.push(
          "{name}: the release of {released} withdraws {withdrawn}, which has no earlier figure"
        )
      }
    }
  }

  warnings
}

// The rest of this file is only for the proofs.

// Whether `now` is `was` with the batch added:
// - Each series in the batch has its own rows and no others, and keeps all that it had.
// - Every other series is left alone, byte for byte, and none is added or removed.
// - A databank for a day stays for that day, and has taken no row that was released after it.
pub spec fn is_import(now: Databank, was: Databank, releases: Batch) -> Bool {
  (every name, offer in releases.offers { has_taken(now, was, name, offer) })
    and (every name: Name {
      releases.offers.has(name) or now.saved(name) == was.saved(name)
    })
    and now.as_of == was.as_of
    and if was.as_of is some(day) {
      every _, offer in releases.offers { is_released_by(offer, day) }
    }
}

// Whether `now` holds the series that `was` held under that name, if any, with the offer added.
spec fn has_taken(now: Databank, was: Databank, name: Name, offer: Offer) -> Bool {
  every earlier: Series {
    if was.holds(name, earlier)
        or (was.saved(name) is none and earlier == Series.new(offer.frequency)) {
      any later: Series { now.holds(name, later) and is_merged(later, earlier, offer) }
    }
  }
}

// Whether `later` says all that the other two say, just as they say it, and nothing else.
spec fn is_merged(later: Series, earlier: Series, offer: Offer) -> Bool {
  every released: Date {
    every period: Period {
      agrees(
        stored_entry(later, released, period),
        stored_entry(earlier, released, period),
        offer.says(released, period),
      )
    }
  }
}

// What the series' release of that day listed for a period. That's none at the other frequency.
spec fn stored_entry(stored: Series, day: Date, period: Period) -> Entry? {
  claim if result is not none {
    any release in stored.chain { release.date == day }
  }

  if period.frequency == stored.frequency {
    listed_on(stored.chain, day, period.index)
  } else {
    none
  }
}

spec fn is_released_by(offer: Offer, day: Date) -> Bool {
  every released: Date {
    every period: Period { released <= day or offer.says(released, period) is none }
  }
}

spec fn has_no_lookalike(bank: Databank, releases: Batch) -> Bool {
  every name, _ in releases.offers {
    every other: Name {
      if releases.offers.has(other) or bank.saved(other) is not none { not look_alike(name, other) }
    }
  }
}
