import ./figure { Entry }
import ./helpers { day, published }

// It has every kind of run, in releases on the 1st and the 3rd.
fn sample_series() -> Series {
  var prices = Series.new(:monthly)
  prices.add(Map.of_pairs([
    (day(1), Map.of_pairs([(1, published("99.50", 2015)), (2, published("-0.0", 2015))])),
    (day(3), Map.of_pairs([(1, published("99.50", 2015)), (2, Entry.withdrawn)])),
  ]))
  prices
}

fn sample_bank() -> Databank {
  var bank = Databank.new()
  bank.put("PPI", sample_series())
  bank.put("CPI", sample_series())
  bank
}

test "a databank reads back" {
  bank = decode(sample_bank().encode())
  expect bank == sample_bank() and bank.names() == ["CPI", "PPI"]
  expect bank.get("CPI") == sample_series() and bank.get("cpi") is none
}

test "any databank reads back" (bank: Databank) { expect decode(bank.encode()) == bank }

test "a file that's cut short, extended or has any bit flipped is refused" {
  file = sample_bank().encode()
  for size in 0..file.size { expect decode(file[..size]) fails Unreadable(_) }
  expect decode(file + [0]) fails :damaged
  for bit in 0..8 * file.size {
    var flipped = copy file
    flipped[bit / 8] ^= u8(1) << (bit % 8)
    expect decode(flipped) fails Unreadable(_)
  }
}

test "another kind of file and another version are told apart" {
  expect decode("released,series,period,value,base\n") fails :foreign
  var file = sample_bank().encode()
  file[7] = 2
  expect decode(file) fails :other_version
}

test "a directory that doesn't match the chains is refused, even with a right checksum" {
  listings: List<Listing> = each(
    [Listing { name: "A", size: 1 }],
    [Listing { name: "A", size: 3 }],
    [Listing { name: "A", size: 1 }, Listing { name: "A", size: 1 }],
  )
  file = with_header(bytes.encode(Directory { as_of: none, listings }), [0, 0])
  expect decode(file) fails :damaged
}

test "a series that can't be read is refused, and isn't taken for a missing one" {
  var bank = sample_bank()
  chain = bytes.encode(sample_series())
  for size in 0..chain.size {
    bank.chains["CPI"] = copy chain[..size]
    expect bank.get("CPI") fails :damaged
    expect bank.extract(day(2)) fails Unreadable(:damaged)
  }
}

test "a databank for a day neither takes nor gives a later release" {
  var bank = Databank { as_of: day(2) }
  expect bank.put("CPI", sample_series()) fails TooLate { .. }
  expect Databank { ..sample_bank(), as_of: day(2) }.get("CPI") fails :damaged
  expect Databank { ..sample_bank(), as_of: day(3) }.get("CPI") == sample_series()
}

test "a name has no space around it, and nothing unprintable in it" {
  expect Name.of(each("GDP", "Real GDP, chained", "Chômage")) is not none
  expect Name.of(each("", " GDP", "GDP\u{a0}", "G\nDP", "\u{1b}[2J")) is none
}
