// Condenses the issues that a library holds into ranges.
import ./issues { Issue, Published, Volume }
import ./ranges { Endpoint, Range, expand }

// A reader takes a volume to be complete if a range names it with no issue number, or passes over
// it.
spec fn shows_complete(range: Range, volume: Volume) -> Bool {
  (range.from.volume == volume and range.from.numbers is none)
    or (range.to.volume == volume and range.to.numbers is none)
    or (range.from.volume.precedes(volume) and volume.precedes(range.to.volume))
}

spec fn joins(statement: [Range], one: Issue, other: Issue) -> Bool {
  statement.any(range => range.covers(one) and range.covers(other))
}

// An end is written with a published issue's own volume, year and, if it has any, numbers.
spec fn is_at(end: Endpoint, issue: Issue) -> Bool {
  end.volume == issue.volume
    and end.year == issue.year
    and (end.numbers is none or end.numbers == issue.numbers)
}

spec fn has_real_ends(range: Range, published: Published) -> Bool {
  published.issues.any(issue => range.covers(issue) and is_at(range.from, issue))
    and published.issues.any(issue => range.covers(issue) and is_at(range.to, issue))
}

// Returns the statement for a library. `held` says for each published issue whether it's there.
pub fn condense(published: Published, held: [Bool]) -> List<Range> {
  require held.size == published.issues.size

  // The ranges cover every issue that's held, and no other.
  claim every at, issue in published.issues { result.any(range => range.covers(issue)) == held[at] }

  // No range starts or ends with what never appeared.
  claim every range in result { has_real_ends(range, published) }

  // **No false gap.** If no issue was published between two that are held, they share a range,
  // however many numbers were skipped.
  claim every at in 1..held.size {
    if held[at - 1] and held[at] {
      joins(result, published.issues[at - 1], published.issues[at])
    }
  }

  // **No false whole.** A volume that's shown as complete lacks none of its published issues.
  claim every range in result {
    every at, issue in published.issues {
      if shows_complete(range, issue.volume) { held[at] }
    }
  }

  var statement = List<Range>(), start = 0
  while start < held.size {
    invariant start == 0 or start > held.size or not held[start - 1]

    end = end_of_run(held, start)
    if start < end { statement.push(range_between(published, start, end - 1)) }
    start = end + 1
  }

  statement
}

// Returns the first position from `start` on that isn't held, or else the end of the list.
fn end_of_run(held: [Bool], start: Size) -> Size {
  require start <= held.size

  claim start <= result <= held.size
  claim every at in start..result { held[at] }
  claim result == held.size or not held[result]

  var end = start
  while end < held.size and held[end] { end += 1 }
  end
}

// Returns the range for the published issues at positions `first` through `last`.
pub fn range_between(published: Published, first: Size, last: Size) -> Range {
  require first <= last < published.issues.size

  claim every at, issue in published.issues { result.covers(issue) == (first <= at <= last) }
  claim every at, issue in published.issues {
    if shows_complete(result, issue.volume) { first <= at <= last }
  }

  claim is_at(result.from, published.issues[first]) and is_at(result.to, published.issues[last])

  all = published.issues
  (from, to) = (all[first], all[last])
  opens_volume = first == 0 or all[first - 1].volume != from.volume
  closes_volume = last == all.size - 1 or all[last + 1].volume != to.volume
  spans_volumes = from.volume != to.volume
  Range {
    from: endpoint(from, is_whole_volume: opens_volume and (spans_volumes or closes_volume)),
    to: endpoint(to, is_whole_volume: closes_volume and (spans_volumes or opens_volume)),
  }
}

fn endpoint(issue: Issue, is_whole_volume: Bool) -> Endpoint {
  numbers = if is_whole_volume { none } else { some(issue.numbers) }
  Endpoint { volume: issue.volume, numbers, year: issue.year }
}

// **Exact.** Expanding a new statement gives exactly the issues that the library holds.
pub proof fn expands_to_what_is_held(published: Published, held: [Bool]) {
  require held.size == published.issues.size

  claim expand(condense(published, held), published) == held
}

// Says whether a volume has published issues, and the range covers them all.
spec fn has_whole_volume(range: Range, volume: Volume, published: Published) -> Bool {
  published.issues.any(issue => issue.volume == volume)
    and every issue in published.issues { issue.volume != volume or range.covers(issue) }
}

// **No wasted search.** Someone who looks for all that's in a range of missing issues won't look
// for what never appeared, except as part of a whole volume.
pub spec fn can_be_found(range: Range, published: Published) -> Bool {
  every absent in published.never_published {
    if range.covers(absent) { has_whole_volume(range, absent.volume, published) }
  }
}

// Returns the ranges that a library lacks, between the first issue that it holds and the last.
pub fn gaps(published: Published, held: [Bool]) -> List<Range> {
  require held.size == published.issues.size

  claim every at, issue in published.issues {
    result.any(range => range.covers(issue))
      == (not held[at] and held[..at].has(true) and held[at..].has(true))
  }

  claim every range in result { has_real_ends(range, published) }
  claim every range in result { can_be_found(range, published) }

  first = held.find(true) else return []
  last = held.find_last_where(is_held => is_held) else panic("an issue is held")
  missing = List.filled_by(held.size, at => first < at < last and not held[at])
  var ranges = List<Range>(), start = 0
  while start < missing.size {
    invariant every at, issue in published.issues {
      ranges.any(range => range.covers(issue)) == (at < start and missing[at])
    }

    run_end = end_of_run(missing, start)
    while start < run_end {
      invariant every at, issue in published.issues {
        ranges.any(range => range.covers(issue)) == (at < start and missing[at])
      }

      end = end_of_gap(published, start, run_end)
      ranges.push(range_between(published, start, end - 1))
      start = end
    }

    start = run_end + 1
  }

  ranges
}

// The published issues at positions `start..end` are all missing. Returns where their first range
// has to end, so as not to pass over what never appeared.
pub fn end_of_gap(published: Published, start: Size, end: Size) -> Size {
  require start < end <= published.issues.size

  claim start < result <= end
  claim can_be_found(range_between(published, start, result - 1), published)

  (all, absences) = (published.issues, published.never_published)
  var at = absences.partition_point(absent => absent.precedes(all[start]))
  while at < absences.size and absences[at].precedes(all[end - 1]) {
    invariant every passed in absences[..at] {
      passed.precedes(all[start]) or is_volume_within(passed.volume, published, start, end)
    }

    invariant every later in absences[at..] { all[start].precedes(later) }

    absent = absences[at]
    volume = Endpoint { volume: absent.volume }
    (volume_start, volume_end) = Range { from: volume, to: volume }.locate(published)
    is_wholly_missing = start <= volume_start < volume_end <= end
    if not is_wholly_missing { return all.partition_point(issue => issue.precedes(absent)) }

    // The rest of this volume is passed over too, however much of it never appeared.
    at = absences.partition_point(later => not absent.volume.precedes(later.volume))
  }

  end
}

spec fn is_volume_within(volume: Volume, published: Published, start: Int, end: Int) -> Bool {
  published.issues.any(issue => issue.volume == volume)
    and every at, issue in published.issues { issue.volume != volume or start <= at < end }
}
