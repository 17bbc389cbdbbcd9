// Issues, and the list of those that a journal has published.
import ./months { Month }

// A journal that starts its volume numbers again begins a new series.
pub data Volume { series: Int = first_series, number: Int }

pub const first_series = 1

pub fn Volume.precedes(self, other: Volume) -> Bool {
  @series < other.series or (@series == other.series and @number < other.number)
}

// The numbers on one cover. They differ only for a combined issue, such as 7/8.
pub data Numbers { first: Int, last: Int } where first <= last

pub fn Numbers.single(number: Int) -> Numbers { Numbers { first: number, last: number } }

pub fn Numbers.is_combined(self) -> Bool { @first < @last }

pub fn Numbers.contains(self, other: Numbers) -> Bool {
  @first <= other.first and other.last <= @last
}

// `year` is the one that's shown with the issue, which may be before the one that it's due in.
pub data Issue { volume: Volume, numbers: Numbers, year: Int, due: Month }

pub fn Issue.precedes(self, other: Issue) -> Bool {
  @volume.precedes(other.volume)
    or (@volume == other.volume and @numbers.last < other.numbers.first)
}

// Every issue of a journal that really appeared. A set of them, such as a library's holdings, is a
// list with a Bool for each. `never_published` has those that were planned, but didn't appear.
pub type Published { pub readonly issues: List<Issue>, pub readonly never_published: List<Issue> }
  // The issues are in order, and no two of them share a number.
  claim every later in 0..@issues.size {
    every earlier in 0..later { @issues[earlier].precedes(@issues[later]) }
  }

  // So are those that never appeared, and none of them shares a number with one that did.
  claim every later in 0..@never_published.size {
    every earlier in 0..later { @never_published[earlier].precedes(@never_published[later]) }
  }

  claim every issue in @issues {
    every absent in @never_published { issue.precedes(absent) or absent.precedes(issue) }
  }

pub data OutOfOrder { issue: Issue, previous: Issue }

pub fn Published.new() -> Published { Published { issues: [], never_published: [] } }

pub fn Published.add(edit self, issue: Issue) {
  claim if succeeds { @issues == old @issues + [issue] }
  claim @never_published == old @never_published

  @check_is_next(issue)
  @issues.push(issue)
}

pub fn Published.add_never_published(edit self, issue: Issue) {
  claim if succeeds { @never_published == old @never_published + [issue] }
  claim @issues == old @issues

  @check_is_next(issue)
  @never_published.push(issue)
}

fn Published.check_is_next(self, issue: Issue) {
  if @issues.last() is some(previous) and not previous.precedes(issue) {
    fail OutOfOrder { issue, previous }
  }

  if @never_published.last() is some(previous) and not previous.precedes(issue) {
    fail OutOfOrder { issue, previous }
  }
}
