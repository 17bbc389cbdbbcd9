// Shows whole volumes by their years, for the public list. A year alone stands for all of that
// year's issues, so an end keeps its volume wherever the year would tell a reader something else.
import ./issues { Issue, Published, Volume }
import ./ranges { Endpoint, PublicEnd, PublicRange, Range }

// Issues in order of their years. Within a year they keep the order of their numbering.
type ByYear { issues: List<Issue> }
  claim every later in 0..@issues.size {
    every earlier in 0..later { @issues[earlier].year <= @issues[later].year }
  }

fn ByYear.of(issues: [Issue]) -> ByYear {
  claim every issue: Issue { result.issues.has(issue) == issues.has(issue) }

  var sorted = copy issues
  sorted.sort_by_int(issue => issue.year)
  ByYear { issues: sorted }
}

fn ByYear.between(self, first: Int, last: Int) -> [Issue] {
  require first <= last

  claim every issue: Issue {
    result.has(issue) == (@issues.has(issue) and first <= issue.year <= last)
  }

  start = @issues.partition_point(issue => issue.year < first)
  end = @issues.partition_point(issue => issue.year <= last)
  @issues[start..end]
}

fn has_earlier(issues: [Issue], volume: Volume) -> Bool {
  issues.any(issue => issue.volume.precedes(volume))
}

// This looks from the end, so as not to go through a crowded year for each of its ranges.
fn has_later(issues: [Issue], volume: Volume) -> Bool {
  issues.find_last_where(issue => volume.precedes(issue.volume)) is not none
}

// What a list of ranges is of. A statement runs on across what never appeared, and a gap mustn't.
pub type Kind = held | missing

// A journal's issues by year. `unplanned` is the year of the first volume that an open period has
// yet to plan.
pub type Years { published: ByYear, never_published: ByYear, pub readonly unplanned: Int? }

pub spec fn Years.are_of(self, published: Published) -> Bool {
  every issue: Issue {
    @published.issues.has(issue) == published.issues.has(issue)
      and @never_published.issues.has(issue) == published.never_published.has(issue)
  }
}

pub fn Years.of(published: Published, unplanned: Int?) -> Years {
  claim result.are_of(published) and result.unplanned == unplanned

  Years {
    published: ByYear.of(published.issues),
    never_published: ByYear.of(published.never_published),
    unplanned,
  }
}

// **No false year.** A reader finds the same issues in the public range as in the full one, and
// finds no more of what never appeared in a gap. No year alone reaches a volume that's yet to be
// planned.
spec fn Years.says_the_same(
  self,
  public: PublicRange,
  range: Range,
  published: Published,
  kind: Kind,
) -> Bool {
  (every issue in published.issues { public.covers(issue) == range.covers(issue) })
    and (kind is :held or every absent in published.never_published {
      range.covers(absent) or not public.covers(absent)
    })
    and not (public.to is :year(last) and @unplanned is some(year) and year <= last)
}

// The shortest way to write an end: a whole volume is its year, and any other end stays.
spec fn by_year(end: Endpoint) -> PublicEnd {
  if end.numbers is none and end.year is some(year) { :year(year) } else { :full(end) }
}

// Each end is written by its year, unless that wouldn't say the same.
pub spec fn Years.is_shortened(
  self,
  public: PublicRange,
  range: Range,
  published: Published,
  kind: Kind,
) -> Bool {
  (from, to) = (by_year(range.from), by_year(range.to))
  @says_the_same(public, range, published, kind)
    and (public.from == from or public.from == :full(range.from))
    and (public.to == to or public.to == :full(range.to))
    and (public == PublicRange { from, to }
      or not @says_the_same(PublicRange { from, to }, range, published, kind))
    and (range.from == range.to
      or public.from == from
      or not @says_the_same(PublicRange { ..public, from }, range, published, kind))
    and (range.from == range.to
      or public.to == to
      or not @says_the_same(PublicRange { ..public, to }, range, published, kind))
}

// There are as many public ranges as full ones, in the same order.
pub spec fn Years.are_shortened(
  self,
  public: [PublicRange],
  ranges: [Range],
  published: Published,
  kind: Kind,
) -> Bool {
  public.size == ranges.size
    and every at, range in ranges { @is_shortened(public[at], range, published, kind) }
}

pub fn Years.shorten_all(
  self,
  ranges: [Range],
  published: Published,
  kind: Kind,
) -> List<PublicRange> {
  proved require @are_of(published)
  proved require every range in ranges { published.issues.any(issue => range.covers(issue)) }

  claim @are_shortened(result, ranges, published, kind)
  claim every issue in published.issues {
    result.any(range => range.covers(issue)) == ranges.any(range => range.covers(issue))
  }

  ranges.map(range => @shorten(range, published, kind))
}

fn Years.shorten(self, range: Range, published: Published, kind: Kind) -> PublicRange {
  proved require @are_of(published)
  proved require published.issues.any(issue => range.covers(issue))

  claim @is_shortened(result, range, published, kind)

  Range { from, to } = range
  (some(first), some(last)) = (from.year, to.year) else panic("a new range shows its years")

  // If a journal's years go backward, the years of the ends can leave out some of the range.
  (start, end) = range.locate(published)
  if published.issues[start..end].any(issue => issue.year < first or issue.year > last) {
    return PublicRange.in_full(range)
  }

  issues = @published.between(first, last)
  absences: [Issue] = if kind is :missing { @never_published.between(first, last) } else { [] }
  opens_years = from.numbers is none
    and not has_earlier(issues, from.volume)
    and not has_earlier(absences, from.volume)
  closes_years = to.numbers is none
    and not (@unplanned is some(year) and year <= last)
    and not has_later(issues, to.volume)
    and not has_later(absences, to.volume)

  // One volume is written as one end.
  if from == to and opens_years != closes_years { return PublicRange.in_full(range) }

  PublicRange {
    from: if opens_years { :year(first) } else { :full(from) },
    to: if closes_years { :year(last) } else { :full(to) },
  }
}
