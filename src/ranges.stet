// What a statement means: the published issues that its ranges cover.
import ./issues { Issue, Numbers, Published, Volume }

// One end of a range. With no numbers, it stands for its whole volume. The year is only for the
// reader, and has no say in what's covered.
pub data Endpoint { volume: Volume, numbers: Numbers? = none, year: Int? = none }

// Both ends are included.
pub data Range { from: Endpoint, to: Endpoint }

fn Endpoint.follows(self, issue: Issue) -> Bool {
  if @volume != issue.volume { return issue.volume.precedes(@volume) }
  @numbers is some(numbers) and issue.numbers.last < numbers.first
}

fn Endpoint.precedes(self, issue: Issue) -> Bool {
  if @volume != issue.volume { return @volume.precedes(issue.volume) }
  @numbers is some(numbers) and numbers.last < issue.numbers.first
}

// A combined issue is one piece, so a range that has any of its numbers covers it.
pub fn Range.covers(self, issue: Issue) -> Bool {
  not @from.follows(issue) and not @to.precedes(issue)
}

// Nearly every claim is stated with `covers`, so a slip there would be on both sides of them. This
// says what it means without its helpers: the order is that of (series, volume, number).
pub proof fn covers_what_lies_between(range: Range, issue: Issue) {
  spec (from, to, volume) = (range.from, range.to, issue.volume)
  spec lowest = (from.volume.series, from.volume.number, from.numbers?.first else Int.min_value())
  spec highest = (to.volume.series, to.volume.number, to.numbers?.last else Int.max_value())

  claim range.covers(issue)
    == (lowest <= (volume.series, volume.number, issue.numbers.last)
      and (volume.series, volume.number, issue.numbers.first) <= highest)

  // A volume that's named by itself stands for all of its own issues, and for no other's.
  claim if from == to and from.numbers is none { range.covers(issue) == (volume == from.volume) }
}

// Returns where the issues that this range covers start and end in the published list.
pub fn Range.locate(self, published: Published) -> (Size, Size) {
  claim result.0 <= result.1 <= published.issues.size
  claim every at, issue in published.issues { @covers(issue) == (result.0 <= at < result.1) }

  start = published.issues.partition_point(issue => @from.follows(issue))
  end = published.issues.partition_point(issue => not @to.precedes(issue))
  (start, max(start, end))  // A range that runs backward covers nothing.
}

// Says for each published issue whether the statement lists it.
pub fn expand(statement: [Range], published: Published) -> List<Bool> {
  claim result.size == published.issues.size
  claim every at, issue in published.issues {
    result[at] == statement.any(range => range.covers(issue))
  }

  var listed = List.filled(published.issues.size, false)
  for range in statement {
    (start, end) = range.locate(published)
    listed[start..end].fill(true)
  }

  listed
}

// With `--years`, an end can be a year alone.
pub type PublicEnd = year(Int) | full(Endpoint)

pub data PublicRange { from: PublicEnd, to: PublicEnd }

pub fn PublicRange.in_full(range: Range) -> PublicRange {
  PublicRange { from: :full(range.from), to: :full(range.to) }
}

spec fn PublicEnd.shown_year(self) -> Int? {
  match self {
    :year(year) => year
    :full(endpoint) => endpoint.year
  }
}

// A reader who sees a year alone goes by the years, whatever volumes and series they have. An end
// that gives a volume still stops the range there.
pub spec fn PublicRange.covers(self, issue: Issue) -> Bool {
  is_read_by_year = @from is :year(_) or @to is :year(_)
  is_before = (@from is :full(from) and from.follows(issue))
    or (is_read_by_year and @from.shown_year() is some(first) and issue.year < first)
  is_after = (@to is :full(to) and to.precedes(issue))
    or (is_read_by_year and @to.shown_year() is some(last) and issue.year > last)
  not is_before and not is_after
}
