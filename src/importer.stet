// Adds a batch of releases to a databank.
import ./batch { Batch, Offer }
import ./databank { Databank, Name, TooLate, Unreadable }
import ./series { BrokenChain, Conflict, Series }

pub data Refused { name: Name, reason: Text }

pub Refused is Shown {
  fn text(self) -> Text { "{@name}: {@reason}" }
}

// If this fails, some of the series may have been added, so the databank mustn't be saved.
pub fn add_batch(edit bank: Databank, releases: Batch) {
  for name, offer in releases.offers {
    var stored = bank.get(name) else Series.new(offer.frequency)
    add_offer(edit stored, name, offer)
    bank.put(name, stored) catch TooLate(late) {
      fail Refused {
        name,
        reason: "the release of {late.released} is too late for a databank as of {late.as_of}",
      }
    }
  }
}

fn add_offer(edit stored: Series, name: Name, offer: Offer) {
  if stored.frequency != offer.frequency {
    fail Refused { name, reason: "it's {stored.frequency}, but the import is {offer.frequency}" }
  }

  stored.add(offer.editions) catch e {
    match e {
      BrokenChain(_) => fail Unreadable.damaged
      Conflict(conflict) => fail Refused { name, reason: "{conflict}" }
    }
  }

  // Figures whose base was forgotten would count as being on one base, across any rebasing.
  bases = stored.chain.flat_map(release => release.bases())
  if bases.has(none) and bases.any(base => base is not none) {
    fail Refused { name, reason: "some of its figures would have a base year, and others none" }
  }
}
