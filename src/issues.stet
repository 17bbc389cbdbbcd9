// Issues, and the list of those that a journal has published.

// A journal that starts its volume numbers again begins a new series.
pub data Volume { series: Int = first_series, number: Int }

pub const first_series = 1

pub fn Volume.precedes(self, other: Volume) -> Bool {
  @series < other.series or (@series == other.series and @number < other.number)
}

// The numbers on one cover. They differ only for a combined issue, such as 7/8.
pub data Numbers { first: Int, last: Int } where first <= last

pub fn Numbers.single(number: Int) -> Numbers { Numbers { first: number, last: number } }

pub fn Numbers.is_combined(self) -> Bool { @first < @last }

pub fn Numbers.contains(self, other: Numbers) -> Bool {
  @first <= other.first and other.last <= @last
}

pub data Issue { volume: Volume, numbers: Numbers, year: Int }

pub fn Issue.precedes(self, other: Issue) -> Bool {
  @volume.precedes(other.volume)
    or (@volume == other.volume and @numbers.last < other.numbers.first)
}

// Every issue of a journal that really appeared. A set of them, such as a library's holdings, is a
// list with a Bool for each.
pub type Published { pub readonly issues: List<Issue> }
  // The issues are in order, and no two of them share a number.
  claim every later in 0..@issues.size {
    every earlier in 0..later { @issues[earlier].precedes(@issues[later]) }
  }

pub data OutOfOrder { issue: Issue, previous: Issue }

pub fn Published.new() -> Published { Published { issues: [] } }

pub fn Published.add(edit self, issue: Issue) {
  claim if succeeds { @issues == old @issues + [issue] }

  if @issues.last() is some(previous) and not previous.precedes(issue) {
    fail OutOfOrder { issue, previous }
  }

  @issues.push(issue)
}
