// The databank and its file. Numbers in the header are little-endian.
//
//   7 bytes   "VINTAGE"
//   1 byte    the format's version
//   4 bytes   the CRC-32 of all that follows
//   8 bytes   the size of the directory
//   then      the Directory, in the format of std/bytes
//   then      each Series in that format, in the directory's order, with nothing between or after
import bytes { Bytes }
import crc
import time { Date }
import unicode
import ./series { Series }

const signature = "VINTAGE"
const version = u8(1)
const checked_start = 12
const directory_start = 20

// A stray space would otherwise start a second series that looks just like the first.
pub type Name = Text
  where not it.is_empty()
    and it == unicode.trim(it)
    and not it.chars.any(c => c.is_unsafe_to_print())

data Listing { name: Name, size: Size }
data Directory { as_of: Date?, listings: List<Listing> }
Directory is Bytes { is_saved = true }

pub table Unreadable | message: Str {
  foreign            | "it isn't a databank"
  other_version      | "it's a databank of a version that this program can't read"
  damaged            | "the databank is damaged"
}

// A release is dated after the day that the databank is for.
pub data TooLate { released: Date, as_of: Date }

// A databank for a day was asked about a later one, which it can't know.
pub data UnknownDay { day: Date, as_of: Date }

pub UnknownDay is Shown {
  fn text(self) -> Text {
    "the databank is as of {@as_of}, so it can't tell what was known on {@day}"
  }
}

// The chains stay encoded, so that a command only pays for the series that it uses.
pub type Databank {
  pub readonly as_of: Date? = none,  // The day that it's for, if it was extracted from another.
  chains: Map<Name, List<u8>> = Map(),
}

pub fn Databank.new() -> Databank { Databank {} }

pub fn Databank.names(self) -> List<Name> {
  claim every name: Name { result.has(name) == @chains.has(name) }

  @chains.keys().sorted()
}

pub fn Databank.has(self, name: Name) -> Bool { @chains.has(name) }

pub fn Databank.get(self, name: Name) -> Series? {
  // A series that can't be read is never taken for a missing one, which an import would replace.
  claim (succeeds and result is none) == not @chains.has(name)

  // Nor for an empty one, or any other: what's given out is just what its bytes say.
  claim if succeeds and @chains.get(name) is some(saved) {
    result == bytes.try_decode<Series>(saved)
  }

  claim every stored: Series {
    if @holds(name, stored) {
      if @as_of is some(day) and stored.chain.any(release => release.date > day) {
        fails
      } else {
        succeeds and result == stored
      }
    }
  }

  chain = try @chains.get(name)
  stored = bytes.try_decode<Series>(chain) else fail Unreadable.damaged
  if @too_late(stored) is not none { fail Unreadable.damaged }
  stored
}

// The series as it was known on that day, or in full if there's no day.
pub fn Databank.get_as_of(self, name: Name, day: Date?) -> Series? {
  last_day = day else return @get(name)
  (try @get(name)).as_of(last_day)
}

// The databank for that day: every release up to its end, and no trace of any later one.
pub fn Databank.extract(self, day: Date) -> Databank {
  claim if succeeds { result.as_of == day }

  // Each series in it had been released by that day, and has no later release.
  claim if succeeds {
    every _, chain in result.chains {
      any earlier: Series {
        bytes.spells(chain, earlier)
          and not earlier.chain.is_empty()
          and every release in earlier.chain { release.date <= day }
      }
    }
  }

  // It has each series that had been released, as that was on the day, and no other.
  claim if succeeds {
    every name, _ in result.chains { @chains.has(name) }
  }

  claim every name: Name {
    every stored: Series {
      if succeeds and @holds(name, stored) {
        if stored.as_of(day) is some(earlier) {
          result.holds(name, earlier)
        } else {
          not result.chains.has(name)
        }
      }
    }
  }

  @check_knows(day)
  var extracted = Databank { as_of: day }
  for name, _ in @chains {
    invariant every other, _ in extracted.chains { @chains.has(other) and not _rest.has(other) }
    invariant every other: Name {
      every stored: Series {
        if not _rest.has(other) and @holds(other, stored) {
          if stored.as_of(day) is some(earlier) {
            extracted.holds(other, earlier)
          } else {
            not extracted.chains.has(other)
          }
        }
      }
    }

    earlier = @get_as_of(name, day) else continue
    extracted.chains[name] = bytes.encode(earlier)
  }

  extracted
}

// Fails if the databank is for an earlier day than this one.
pub fn Databank.check_knows(self, day: Date) {
  if @as_of is some(as_of) and day > as_of { fail UnknownDay { day, as_of } }
}

pub fn Databank.put(edit self, name: Name, stored: Series) {
  // A databank for a day takes a series exactly when it has no later release.
  claim fails == (@as_of is some(day) and stored.chain.any(release => release.date > day))
  claim if succeeds { @holds(name, stored) }
  claim @as_of == old @as_of
  claim every other: Name {
    (succeeds and other == name) or @chains.get(other) == (old @chains).get(other)
  }

  if @too_late(stored) is some(refusal) { fail refusal }
  @chains[name] = bytes.encode(stored)
}

fn Databank.too_late(self, stored: Series) -> TooLate? {
  as_of = try @as_of
  late = try stored.chain.first_where(release => release.date > as_of)
  TooLate { released: late.date, as_of }
}

// The series are in order of name, so the file doesn't depend on the order of the imports.
pub fn Databank.encode(self) -> List<u8> {
  (listings, chains) = join_chains(@chains)
  with_header(bytes.encode(Directory { as_of: @as_of, listings }), chains)
}

pub fn decode(file: [u8]) -> Databank {
  // No byte goes unchecked: each is in the signature, the version, the checksum or what that
  // covers.
  claim if succeeds {
    file.size >= 20
      and file.starts_with("VINTAGE")
      and file[7] == 1
      and file.load_le32(8) == crc.crc32(0, file[12..])
  }

  (directory_bytes, chains) = without_header(file)
  directory = bytes.try_decode<Directory>(directory_bytes) else fail Unreadable.damaged
  Databank { as_of: directory.as_of, chains: split_chains(directory.listings, chains) }
}

// Only a missing file starts a new databank, so a damaged one is never written over.
pub fn decode_or_new(file: [u8]?) -> Databank {
  claim if succeeds {
    match file {
      some(contents) => identical(result, decode(contents))
      none => result.as_of is none and result.chains.is_empty()
    }
  }

  if file is some(contents) { decode(contents) } else { Databank.new() }
}

// A databank that has been written reads back the same.
pub proof fn reads_back(bank: Databank) { claim decode(bank.encode()) == bank }

fn join_chains(chains: Map<Name, List<u8>>) -> (List<Listing>, List<u8>) {
  claim lays_out(result.0, result.1, chains)

  var listings = List<Listing>(), joined = List<u8>()
  names = chains.keys().sorted()
  prove every name: Name { names.has(name) == chains.has(name) }
  prove every j in 0..names.size {
    every i in 0..j { names[i] != names[j] }
  }

  for at, name in names {
    invariant listings.size == at
      and joined == listings.flat_map(listing => chain_of(chains, listing))
    invariant every i, listing in listings {
      listing.name == names[i] and listing.size == chain_of(chains, listing).size
    }

    chain = chains.get(name) else panic("that's one of its keys")
    listings.push(Listing { name, size: chain.size })
    joined.extend(chain)
  }

  prove every i, name in names { listings[i].name == name }
  (listings, joined)
}

fn split_chains(listings: [Listing], joined: [u8]) -> Map<Name, List<u8>> {
  claim every written: Map<Name, List<u8>> {
    if lays_out(listings, joined, written) { succeeds and result == written }
  }

  var chains = Map<Name, List<u8>>(), rest = joined
  for at, listing in listings {
    invariant every written: Map<Name, List<u8>> {
      if lays_out(listings, joined, written) {
        rest == listings[at..].flat_map(later => chain_of(written, later)) and every name: Name {
          chains.get(name)
            == if any i in 0..at { listings[i].name == name } { written.get(name) } else { none }
        }
      }
    }

    if listing.size > rest.size or chains.has(listing.name) { fail Unreadable.damaged }
    chains[listing.name] = copy rest[..listing.size]
    rest = rest[listing.size..]
  }

  if not rest.is_empty() { fail Unreadable.damaged }
  chains
}

fn with_header(directory: [u8], chains: [u8]) -> List<u8> {
  claim without_header(result) == (directory, chains)

  var file = copy signature.bytes
  file.push(version)
  file.put_le32(0)
  file.put_le64(u64(directory.size))
  file.extend(directory)
  file.extend(chains)
  file.store_le32(checked_start - 4, crc.crc32(0, file[checked_start..]))
  file
}

// Checks the header, and returns the directory and the chains.
fn without_header(file: [u8]) -> ([u8], [u8]) {
  if not file.starts_with(signature) { fail Unreadable.foreign }
  if file.size < directory_start { fail Unreadable.damaged }
  if file[signature.size] != version { fail Unreadable.other_version }
  if file.load_le32(checked_start - 4) != crc.crc32(0, file[checked_start..]) {
    fail Unreadable.damaged
  }

  rest = file[directory_start..]
  directory_size = file.load_le64(checked_start)
  if directory_size > u64(rest.size) { fail Unreadable.damaged }
  (rest[..Int(directory_size)], rest[Int(directory_size)..])
}

// The rest of this file is only for the proofs.

pub spec fn Databank.holds(self, name: Name, stored: Series) -> Bool {
  @chains.get(name) is some(chain) and bytes.spells(chain, stored)
}

// The bytes of a series, or none if there's no series of that name.
pub spec fn Databank.saved(self, name: Name) -> List<u8>? { @chains.get(name) }

// Whether the listings name each chain once with its size, and `joined` has them in that order.
spec fn lays_out(listings: [Listing], joined: [u8], chains: Map<Name, List<u8>>) -> Bool {
  (every name: Name {
    chains.has(name) == any listing in listings { listing.name == name }
  })
    and (every j in 0..listings.size {
      every i in 0..j { listings[i].name != listings[j].name }
    })
    and (every listing in listings { listing.size == chain_of(chains, listing).size })
    and joined == listings.flat_map(listing => chain_of(chains, listing))
}

spec fn chain_of(chains: Map<Name, List<u8>>, listing: Listing) -> List<u8> {
  chains.get(listing.name) else []
}
