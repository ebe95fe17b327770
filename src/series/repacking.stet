// How an import adds releases to a series. It unpacks stored releases into editions, merges the new
// ones in, and packs them all again.
part of series

// All that one release lists, whether or not it's a revision.
pub type Edition = Map<Index, Entry>

// Two different entries for one period on one day.
pub data Conflict { period: Period, released: Date, stored: Entry, offered: Entry }

pub Conflict is Shown {
  fn text(self) -> Text {
    "the release of {@released} already has {@period} as {@stored}, so it can't be {@offered}"
  }
}

// A release repeats an entry that no release before it has. No import writes such a chain.
pub data BrokenChain {}

// Adds releases of any dates. Those that are stored from the earliest of them on are packed again,
// since what each one revised depends on the ones before it.
pub fn Series.add(edit self, offered: Map<Date, Edition>) {
  // Each release then says what was offered for it and what it said before, and nothing else.
  claim if succeeds {
    every day: Date {
      every period: Index {
        listed_on(@chain, day, period)
          == (edition_lists(offered, day, period) else listed_on(old @chain, day, period))
      }
    }
  }

  // No stored entry is altered, even by one that's offered in its place.
  claim every day: Date {
    every period: Index {
      if listed_on(old @chain, day, period) is some(entry) {
        listed_on(@chain, day, period) == entry
      }
    }
  }

  claim @frequency == old @frequency

  earliest = offered.keys().min() else return
  proof dates_ascend(@chain)
  kept = @chain.find_where(release => release.date >= earliest) else @chain.size
  var editions = unpack(@chain, kept)
  merge(edit editions, offered, @frequency)
  proof earlier_days_ignore_the_rest(@chain, kept)
  @chain.truncate(kept)
  pack_all(edit @chain, editions)
}

// Writes out in full the releases from the position `start` on.
fn unpack(chain: [Release], start: Size) -> Map<Date, Edition> {
  require start <= chain.size

  claim if succeeds {
    every day: Date {
      result.has(day) == (any i in start..chain.size { chain[i].date == day })
    }
  }

  claim if succeeds {
    every day: Date {
      every period: Index {
        if result.has(day) {
          edition_lists(result, day, period) == listed_on(chain, day, period)
        }
      }
    }
  }

  var editions = Map<Date, Edition>(), standing = standing_entries(chain[..start])
  for at in start..chain.size {
    invariant every period: Index { standing.get(period) == standing_entry(chain[..at], period) }
    invariant every day: Date {
      editions.has(day) == (any i in start..at { chain[i].date == day })
    }

    invariant every day: Date {
      every period: Index {
        if editions.has(day) {
          edition_lists(editions, day, period) == listed_on(chain[..at], day, period)
        }
      }
    }

    apply(edit standing, chain[at])
    editions[chain[at].date] = edition_of(chain[at], standing)
  }

  editions
}

// `standing` is what stood just after the release.
fn edition_of(release: Release, standing: Map<Index, Entry>) -> Edition {
  claim if succeeds {
    every period: Index {
      result.get(period) == if release.says(period) is none { none } else { standing.get(period) }
    }
  }

  var edition: Edition = Map()
  periods = release.periods()
  for at, period in periods {
    invariant every other: Index {
      edition.get(other) == if periods[..at].has(other) { standing.get(other) } else { none }
    }

    edition[period] = standing.get(period) else fail BrokenChain {}
  }

  edition
}

fn merge(edit editions: Map<Date, Edition>, offered: Map<Date, Edition>, frequency: Frequency) {
  claim if succeeds {
    every day: Date {
      editions.has(day) == ((old editions).has(day) or offered.has(day))
    }
  }

  claim if succeeds {
    every day: Date {
      every period: Index {
        agrees(
          edition_lists(editions, day, period),
          edition_lists(old editions, day, period),
          edition_lists(offered, day, period),
        )
      }
    }
  }

  for released, edition in offered {
    invariant every day: Date {
      editions.has(day) == ((old editions).has(day) or (offered.has(day) and not _rest.has(day)))
    }

    invariant every day: Date {
      every period: Index {
        agrees(
          edition_lists(editions, day, period),
          edition_lists(old editions, day, period),
          if _rest.has(day) { none } else { edition_lists(offered, day, period) },
        )
      }
    }

    merge_edition(edit editions.get_or_insert(released, Map()), edition, released, frequency)
  }
}

fn merge_edition(edit merged: Edition, offered: Edition, released: Date, frequency: Frequency) {
  claim if succeeds {
    every period: Index {
      agrees(merged.get(period), (old merged).get(period), offered.get(period))
    }
  }

  for index, entry in offered {
    stored = merged.get_or_insert(index, entry)
    if stored != entry {
      fail Conflict { period: Period { frequency, index }, released, stored, offered: entry }
    }
  }
}

// Appends a release for each edition.
fn pack_all(edit chain: List<Release>, editions: Map<Date, Edition>) {
  proved require is_in_order(chain)
  proved require every day, _ in editions {
    every release in chain { release.date < day }
  }

  claim is_in_order(chain)
  claim every day: Date {
    every period: Index {
      listed_on(chain, day, period)
        == if editions.has(day) {
          edition_lists(editions, day, period)
        } else {
          listed_on(old chain, day, period)
        }
    }
  }

  var standing = standing_entries(chain)
  days = editions.keys().sorted()
  prove every day: Date { days.has(day) == editions.has(day) }
  for at, released in days {
    invariant if at < days.size and chain.size > 0 { chain[chain.size - 1].date < days[at] }
    invariant every period: Index { standing.get(period) == standing_entry(chain, period) }
    invariant every day: Date {
      every period: Index {
        listed_on(chain, day, period)
          == if days[..at].has(day) {
            edition_lists(editions, day, period)
          } else {
            listed_on(old chain, day, period)
          }
      }
    }

    edition = editions.get(released) else panic("that's one of its keys")
    packed = pack(released, edition, standing)
    apply(edit standing, packed)
    chain.push(packed)
  }
}

// Makes the release that says what the edition does, when `standing` is what stood just before it.
fn pack(released: Date, edition: Edition, standing: Map<Index, Entry>) -> Release {
  claim result.date == released
  claim every period: Index {
    result.says(period) == change_to(edition.get(period), standing.get(period))
  }

  var packed = Release.new(released)
  periods = edition.keys().sorted()
  for at, period in periods {
    invariant every other: Index {
      packed.says(other)
        == if periods[..at].has(other) {
          change_to(edition.get(other), standing.get(other))
        } else {
          none
        }
    }

    entry = edition.get(period) else panic("that's one of its keys")
    packed.append(period, if standing.get(period) == entry { :repeated } else { :revised(entry) })
  }

  packed
}

// The rest of this file is only for the proofs.

// What the edition of that day lists for a period.
pub spec fn edition_lists(editions: Map<Date, Edition>, day: Date, period: Index) -> Entry? {
  if editions.get(day) is some(edition) { edition.get(period) } else { none }
}

// Whether `merged` is whichever of the other two there is, and both if there are both.
pub spec fn agrees(merged: Entry?, stored: Entry?, offered: Entry?) -> Bool {
  merged == (offered else stored) and merged == (stored else offered)
}

// How a release stores what it lists, given what stood before it.
spec fn change_to(listed: Entry?, standing: Entry?) -> Change? {
  entry = try listed
  if standing == entry { :repeated } else { :revised(entry) }
}
