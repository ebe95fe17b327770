import ./helpers { day, published }

fn revised(digits: Digits, base: Base) -> Change { :revised(published(digits, base)) }

test "neighbors share a run, until a gap or another kind or base" {
  var release = Release.new(day(31))
  release.append(1, :repeated)
  release.append(2, :repeated)
  release.append(3, revised("1.0", 2015))
  release.append(4, revised("1.10", 2015))
  release.append(5, revised("7", 2020))
  release.append(7, revised("8", 2020))
  release.append(8, :revised(:withdrawn))
  release.append(9, :revised(:withdrawn))
  expect release.runs == [
    Run { first: 1, content: :repeats(2) },
    Run { first: 3, content: :figures(2015, ["1.0", "1.10"]) },
    Run { first: 5, content: :figures(2020, ["7"]) },
    Run { first: 7, content: :figures(2020, ["8"]) },
    Run { first: 8, content: :withdrawals(2) },
  ]
}

test "one run can hold every period" {
  var release = Release.new(day(31))
  for period in 0..index_limit { release.append(period, :repeated) }
  expect release.runs == [Run { first: 0, content: :repeats(index_limit) }]
}

type Sample = unlisted | repeated | withdrawn | low | high | rebased

table change_for(sample: Sample) -> Change? {
  :unlisted  => none
  :repeated  => :repeated
  :withdrawn => :revised(:withdrawn)
  :low       => revised("1.0", 2015)
  :high      => revised("2.50", 2015)
  :rebased   => revised("1.0", 2020)
}

test "a release gives back what was appended, and nothing else" (samples: List<Sample>) {
  changes = samples.map(change_for)
  var release = Release.new(day(31)), listed = List<Index>()
  for period, change in changes {
    release.append(period, change else continue)
    listed.push(period)
  }

  expect release.periods() == listed
  for period, change in changes { expect release.change(period) == change }
  expect release.change(changes.size) is none
}
