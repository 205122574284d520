// A count that goes up by one at a time, and remembers when.

pub type Tally { years: List<Int> = [] }

pub fn Tally.new() -> Tally { Tally {} }

pub fn Tally.count(self) -> Size { @years.size }

// The years have to come in order.
pub fn Tally.add_one(edit self, year: Int) { @years.push(year) }

pub fn Tally.as_of(self, year: Int) -> Tally {
  Tally { years: @years[..@years.partition_point(added => added <= year)] }
}

test "a tally counts all of a year's own, and nothing later" {
  var tally = Tally()
  for year in [3, 5, 5, 9] { tally.add_one(year) }
  expect [2, 3, 4, 5, 8, 9].map(year => tally.as_of(year).count()) == [0, 1, 1, 3, 3, 4]
}
