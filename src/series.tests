import ./helpers { day, published }

fn event(number: Int, entry: Entry) -> Event { Event { released: day(number), entry } }

fn Series.add_one(edit self, number: Int, period: Index, entry: Entry) {
  @add(Map.of_pairs([(day(number), Map.of_pairs([(period, entry)]))]))
}

test "a history has each change, and no repeats" {
  var gdp = Series.new(:quarterly)
  gdp.add_one(1, 7, published("1.5"))
  gdp.add_one(2, 7, published("1.5"))
  gdp.add_one(3, 7, published("1.50"))
  gdp.add_one(4, 7, published("1.50", 2020))
  expect gdp.history(7)
    == [event(1, published("1.5")), event(3, published("1.50")), event(4, published("1.50", 2020))]
  expect gdp.history(8) == [] and gdp.standing(8) is none
}

test "a withdrawal stands until the period is published again" {
  var gdp = Series.new(:quarterly)
  gdp.add_one(1, 7, published("1.5"))
  gdp.add_one(2, 7, :withdrawn)
  gdp.add_one(3, 6, published("0.1"))
  expect gdp.standing(7) == event(2, :withdrawn)
  gdp.add_one(4, 7, published("1.5"))
  expect gdp.standing(7) == event(4, published("1.5"))
  expect gdp.periods() == [6, 7]
}

test "a repeat becomes a revision when another figure is imported before it" {
  var gdp = Series.new(:quarterly)
  gdp.add_one(1, 7, published("1.0"))
  gdp.add_one(3, 7, published("1.0"))
  gdp.add_one(2, 7, published("1.1"))
  expect gdp.history(7)
    == [event(1, published("1.0")), event(2, published("1.1")), event(3, published("1.0"))]
}

test "a stored entry can't be replaced, even if it's only a repeat" {
  var gdp = Series.new(:quarterly)
  gdp.add_one(1, 7, published("1.0"))
  gdp.add_one(2, 7, published("1.0"))
  before = copy gdp
  expect gdp.add_one(each(1, 2), 7, each(published("1.00"), :withdrawn)) fails Conflict { .. }
  expect gdp == before
}

test "a chain that repeats nothing isn't built on" {
  var dangling = Release.new(day(2))
  dangling.append(7, :repeated)
  var gdp = Series { frequency: :quarterly, chain: [dangling] }
  expect gdp.add_one(1, 6, published("1.0")) fails BrokenChain {}
}
