// Adds a batch of releases to a databank.
import ./batch { Batch, Offer }
import ./databank { Databank, Name, TooLate, Unreadable }
import ./period { Period }
import ./series { BrokenChain, Conflict, Series }

pub data Refused { name: Name, reason: Text }

pub Refused is Shown {
  fn text(self) -> Text { "{@name}: {@reason}" }
}

// Returns warnings. If it fails, some series may have been added, so don't save the databank.
pub fn add_batch(edit bank: Databank, releases: Batch) -> List<Text> {
  var warnings = List<Text>()
  for name, offer in releases.offers {
    var stored = bank.get(name) else Series.new(offer.frequency)
    add_offer(edit stored, name, offer)
    warnings.append(stray_withdrawals(stored, name, offer))
    bank.put(name, stored) catch TooLate(late) {
      fail Refused {
        name,
        reason: "the release of {late.released} is too late for a databank as of {late.as_of}",
      }
    }
  }

  warnings
}

fn add_offer(edit stored: Series, name: Name, offer: Offer) {
  if stored.frequency != offer.frequency {
    fail Refused { name, reason: "it's {stored.frequency}, but the import is {offer.frequency}" }
  }

  stored.add(offer.editions) catch e {
    match e {
      BrokenChain(_) => fail Unreadable.damaged
      Conflict(conflict) => fail Refused { name, reason: "{conflict}" }
    }
  }

  // Figures whose base was forgotten would count as being on one base, across any rebasing.
  bases = stored.chain.flat_map(release => release.bases())
  if bases.has(none) and bases.any(base => base is not none) {
    fail Refused { name, reason: "some of its figures would have a base year, and others none" }
  }
}

// A withdrawal of nothing is kept, since the release that it withdraws may be imported later. But
// it may also be a typing mistake, which leaves the figure that was meant standing.
fn stray_withdrawals(stored: Series, name: Name, offer: Offer) -> List<Text> {
  var warnings = List<Text>()
  for released, edition in offer.editions {
    for index, entry in edition {
      if entry is :withdrawn and stored.history(index).first()?.released == released {
        withdrawn = Period { frequency: stored.frequency, index }
        warnings.push(
          "{name}: the release of {released} withdraws {withdrawn}, which has no earlier figure"
        )
      }
    }
  }

  warnings
}
