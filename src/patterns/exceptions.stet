// Applies a pattern's `combined` and `never_published` to the issues that its periods plan.
part of patterns

// Merges the planned issues that each entry, such as "v.2:no.11/12", names.
fn merge_combined(planned: Published, entries: [Text], edit given: List<GivenYear>) -> Published {
  claim if succeeds { entries.all(entry => has_years_of(given, entry)) }
  claim if succeeds {
    every issue: Issue {
      result.issues.has(issue)
        == ((planned.issues.has(issue) and not is_named_in(entries, issue))
          or (entries.any(entry => is_entry_for(entry, issue))
            and planned.issues.any(part => starts_with(issue, part))
            and planned.issues.any(part => ends_with(issue, part))))
    }
  }

  claim if succeeds {
    every part in planned.issues {
      result.issues.any(
        issue => issue.volume == part.volume and issue.numbers.contains(part.numbers)
      )
    }
  }

  var merged = copy planned.issues, is_merged = List.filled(planned.issues.size, false)
  for done, entry in entries {
    invariant every at, part in planned.issues {
      at < merged.size
        and merged[at].volume == part.volume
        and merged[at].numbers.contains(part.numbers)
    }

    invariant every at, part in planned.issues {
      is_merged[at] == is_named_in(entries[..done], part)
    }

    invariant every at, part in planned.issues { is_merged[at] or merged[at] == part }
    invariant every at, issue in merged {
      if is_merged[at] {
        entries[..done].any(earlier => is_entry_for(earlier, issue))
          and planned.issues.any(part => starts_with(issue, part))
          and planned.issues.any(part => ends_with(issue, part))
      }
    }

    invariant every issue: Issue {
      every at, part in planned.issues {
        if starts_with(issue, part)
            and planned.issues.any(last => ends_with(issue, last))
            and entries[..done].any(earlier => is_entry_for(earlier, issue)) {
          is_merged[at] and merged[at] == issue
        }
      }
    }

    [range] = read_entry(entry, edit given) else fail PatternError.not_combined(entry)
    numbers = range.from.numbers else fail PatternError.not_combined(entry)
    if range.from != range.to or not numbers.is_combined() { fail PatternError.not_combined(entry) }

    (start, end) = locate_exactly(range, planned) else fail PatternError.not_planned(entry)
    if is_merged[start..end].has(true) { fail PatternError.combined_twice(entry) }
    is_merged[start..end].fill(true)
    due = planned.issues[end - 1].due
    merged[start..end].fill(Issue { ..planned.issues[start], numbers, due })
  }

  merged.dedup()
  still_in_order(merged)
}

fn still_in_order(remaining: [Issue]) -> Published {
  claim result.issues == remaining

  var published = Published()
  for issue in remaining {
    published.add(issue) catch _ { panic("merging issues keeps them in order") }
  }

  published
}

// Returns the ranges of all the entries. Each has to start and end with a whole planned issue.
fn read_never_published(
  entries: [Text],
  planned: Published,
  edit given: List<GivenYear>,
) -> List<Range> {
  claim if succeeds {
    every issue: Issue {
      result.any(range => range.covers(issue)) == is_named_in(entries, issue)
    }
  }

  claim if succeeds {
    every range in result { splits_nothing(range, planned) }
  }

  claim if succeeds { entries.all(entry => has_years_of(given, entry)) }
  claim every earlier in old given { given.has(earlier) }

  var all = List<Range>()
  for done, entry in entries {
    invariant every earlier in entries[..done] { has_years_of(given, earlier) }
    invariant every issue: Issue {
      all.any(range => range.covers(issue)) == is_named_in(entries[..done], issue)
    }

    ranges = read_entry(entry, edit given)
    if ranges.any(range => locate_exactly(range, planned) is none) {
      fail PatternError.not_planned(entry)
    }

    all.append(ranges)
  }

  all
}

// Sets aside the planned issues in ranges such as v.3:no.5 or v.6-v.8.
fn set_aside_never_published(planned: Published, never_published: [Range]) -> Published {
  // An issue that never appeared isn't published, so it can't be a gap. All the others are.
  claim every issue: Issue {
    result.issues.has(issue)
      == (planned.issues.has(issue) and not never_published.any(range => range.covers(issue)))
  }

  claim every issue: Issue {
    result.never_published.has(issue)
      == (planned.issues.has(issue) and never_published.any(range => range.covers(issue)))
  }

  is_dropped = expand(never_published, planned)
  var published = Published()
  for at, issue in planned.issues {
    (if is_dropped[at] {
      published.add_never_published(issue)
    } else {
      published.add(issue)
    }) catch _ {
      panic("the planned issues are in order")
    }
  }

  published
}

// A year that an entry gives to one of its volumes.
data GivenYear { entry: Text, volume: Volume, year: Int }

// Returns an entry's ranges, and adds its years to `given`.
fn read_entry(entry: Str, edit given: List<GivenYear>) -> List<Range> {
  claim if succeeds { result == ranges_in(entry) and has_years_of(given, entry) }
  claim every earlier in old given { given.has(earlier) }

  ranges = notation.parse_statement(entry) catch e {
    fail PatternError.unreadable(entry, e.message)
  }

  for range in ranges {
    note_year(entry, range.from, edit given)
    if range.to != range.from { note_year(entry, range.to, edit given) }
  }

  ranges
}

fn note_year(entry: Str, end: Endpoint, edit given: List<GivenYear>) {
  if end.year is some(year) { given.push(GivenYear { entry, volume: end.volume, year }) }
}

spec fn has_years_of(given: [GivenYear], entry: Str) -> Bool {
  every range in ranges_in(entry) {
    has_year_of(given, range.from) and has_year_of(given, range.to)
  }
}

spec fn has_year_of(given: [GivenYear], end: Endpoint) -> Bool {
  year = end.year else return true
  given.any(one => one.volume == end.volume and one.year == year)
}

spec fn splits_nothing(range: Range, planned: Published) -> Bool {
  every issue in planned.issues {
    every cited: Citation {
      if cited.is_on(issue) { range.covers(cited.alone()) == range.covers(issue) }
    }
  }
}

// Like `Range.locate`, but it's none if an end isn't planned or splits a combined issue. An
// exception like that is a slip, and to guess at it could hide a real gap.
fn locate_exactly(range: Range, planned: Published) -> (Size, Size)? {
  claim if result is not none { splits_nothing(range, planned) }

  (start, end) = range.locate(planned)
  if start == end { return none }

  (first, last) = (planned.issues[start], planned.issues[end - 1])
  if first.volume != range.from.volume or last.volume != range.to.volume { return none }
  if range.from.numbers is some(from) and from.first != first.numbers.first { return none }
  if range.to.numbers is some(to) and to.last != last.numbers.last { return none }
  (start, end)
}

// A wrong year may be that of the volume that was meant. This goes by the periods, since an issue
// that's combined across two of them keeps only its first part's year.
fn Pattern.check_years(self, given: [GivenYear], as_of: Month?) {
  proved require every entry in @combined + @never_published { has_years_of(given, entry) }

  claim if succeeds { @has_only_planned_years(as_of) }

  if given.is_empty() { return }  // This saves listing up to a million volumes.

  dated = @dated_volumes(as_of)
  wrong = given.first_where(one => not dated.has((one.volume, one.year))) else return
  planned = dated.keys().filter(pair => pair.0 == wrong.volume).map(pair => pair.1)
  fail PatternError.wrong_year(wrong.entry, wrong.volume, wrong.year, planned)
}

spec fn Pattern.dates_all(self, dated: Set<(Volume, Int)>, as_of: Month?) -> Bool {
  every pair in dated { @periods.any(period => period.dates(pair.0, pair.1, as_of)) }
}

// Returns each planned volume with each year that a period gives it.
fn Pattern.dated_volumes(self, as_of: Month?) -> Set<(Volume, Int)> {
  claim if succeeds { @dates_all(result, as_of) }

  var dated = Set<(Volume, Int)>()
  for period in @periods {
    invariant @dates_all(dated, as_of)

    for number in period.first_volume..=Int(period.last_planned(as_of)) {
      dated.add((period.volume(number), period.year_of(number)))
    }
  }

  dated
}
