// Shows whole volumes by their years, for the public list. A year alone stands for all of that
// year's issues, so an end keeps its volume wherever the year would tell a reader something else.
import ./issues { Issue, Published, Volume }
import ./ranges { Endpoint, PublicEnd, PublicRange, Range }

// Issues in order of their years. Within a year they keep the order of their numbering.
type ByYear { issues: List<Issue> }
  claim every later in 0..@issues.size {
    every earlier in 0..later { @issues[earlier].year <= @issues[later].year }
  }

fn ByYear.of(issues: [Issue]) -> ByYear {
  claim every issue: Issue { result.issues.has(issue) == issues.has(issue) }

  var sorted = copy issues
  sorted.sort_by_int(issue => issue.year)
  ByYear { issues: sorted }
}

fn ByYear.between(self, first: Int, last: Int) -> [Issue] {
  require first <= last

  claim every issue: Issue {
    result.has(issue) == (@issues.has(issue) and first <= issue.year <= last)
  }

  start = @issues.partition_point(issue => issue.year < first)
  end = @issues.partition_point(issue => issue.year <= last)
  @issues[start..end]
}

fn has_earlier(issues: [Issue], volume: Volume) -> Bool {
  issues.any(issue => issue.volume.precedes(volume))
}

// This looks from the end, so as not to go through a crowded year for each of its ranges.
fn has_later(issues: [Issue], volume: Volume) -> Bool {
  issues.find_last_where(issue => volume.precedes(issue.volume)) is not none
}

// What a list of ranges is of. A statement runs on across what never appeared, and a gap mustn't.
pub type Kind = held | missing

// A journal's issues by year. `unplanned` is the year of the first volume that an open period has
// yet to plan.
pub type Years { published: ByYear, never_published: ByYear, pub readonly unplanned: Int? }

pub spec fn Years.are_of(self, published: Published) -> Bool {
  every issue: Issue {
    @published.issues.has(issue) == published.issues.has(issue)
      and @never_published.issues.has(issue) == published.never_published.has(issue)
  }
}

pub fn Years.of(published: Published, unplanned: Int?) -> Years {
  claim result.are_of(published) and result.unplanned == unplanned

  Years {
    published: ByYear.of(published.issues),
    never_published: ByYear.of(published.never_published),
    unplanned,
  }
}

pub fn Years.shorten_all(
  self,
  ranges: [Range],
  published: Published,
  kind: Kind,
) -> List<PublicRange> {
  ranges.map(range => @shorten(range, published, kind))
}

fn Years.shorten(self, range: Range, published: Published, kind: Kind) -> PublicRange {
  Range { from, to } = range
  (some(first), some(last)) = (from.year, to.year) else panic("a new range shows its years")

  // If a journal's years go backward, the years of the ends can leave out some of the range.
  (start, end) = range.locate(published)
  if published.issues[start..end].any(issue => issue.year < first or issue.year > last) {
    return PublicRange.in_full(range)
  }

  issues = @published.between(first, last)
  absences: [Issue] = if kind is :missing { @never_published.between(first, last) } else { [] }
  opens_years = from.numbers is none
    and not has_earlier(issues, from.volume)
    and not has_earlier(absences, from.volume)
  closes_years = to.numbers is none
    and not (@unplanned is some(year) and year <= last)
    and not has_later(issues, to.volume)
    and not has_later(absences, to.volume)

  // One volume is written as one end.
  if from == to and opens_years != closes_years { return PublicRange.in_full(range) }

  PublicRange {
    from: if opens_years { :year(first) } else { :full(from) },
    to: if closes_years { :year(last) } else { :full(to) },
  }
}
