// A journal's declared publishing pattern, and the issues that it stands for.
import json { Json }
import ./issues { Issue, Numbers, OutOfOrder, Published, Volume, first_series }
import ./notation
import ./ranges { Range, expand }

pub type Name = Text where not it.is_blank(), "can't be blank"
pub type Count = Size where it >= 1

// `combined` and `never_published` are the exceptions to the periods, written as in a statement.
pub data Pattern is Json {
  id: Name,
  title: Name,
  periods: List<Period>,
  combined: List<Text> = [],
  never_published: List<Text> = [],
}

// A run of volumes that were all planned alike. Any change of frequency or numbering starts a new
// period. `combined` counts places within each volume from 1, whatever their numbers are.
pub data Period {
  series: Count = first_series,
  first_volume: Size,
  last_volume: Size,
  first_year: Size,
  volumes_per_year: Count = 1,
  issues_per_volume: Count,
  numbering: Numbering = :restarts,
  first_number: Size = 1,
  combined: List<Text> = [],
} where first_volume <= last_volume, "last_volume is before first_volume"

pub type Numbering = restarts | continuous

// What a pattern declares, stated of one issue at a time. The claims below hold the code to this.

// A cover has the places that an entry combines, or else one place that no entry has.
spec fn is_cover(combined: [Text], first: Int, last: Int) -> Bool {
  combined.any(
    entry => places_in(entry) is some(places) and places.first == first and places.last == last
  )
    or (first == last
      and not combined.any(
        entry => places_in(entry) is some(places) and places.first <= first <= places.last
      ))
}

spec fn places_in(entry: Str) -> Numbers? {
  notation.parse_numbers(entry) catch _ { none }
}

spec fn Period.has_cover(self, first: Int, last: Int) -> Bool {
  1 <= first <= last <= @issues_per_volume and is_cover(@combined, first, last)
}

// The number that comes just before the first one in a volume.
spec fn Period.number_before(self, volume: Int) -> Int {
  match @numbering {
    :restarts => @first_number - 1
    :continuous => @first_number - 1 + (volume - @first_volume) * @issues_per_volume
  }
}

spec fn Period.plans(self, issue: Issue) -> Bool {
  before = @number_before(issue.volume.number)
  issue.volume.series == @series
    and @first_volume <= issue.volume.number <= @last_volume
    and issue.year == @first_year + (issue.volume.number - @first_volume) / @volumes_per_year
    and @has_cover(issue.numbers.first - before, issue.numbers.last - before)
}

spec fn Pattern.plans(self, issue: Issue) -> Bool { @periods.any(period => period.plans(issue)) }

spec fn ranges_in(entry: Str) -> List<Range> {
  notation.parse_statement(entry) catch _ { [] }
}

spec fn is_named_in(entries: [Text], issue: Issue) -> Bool {
  entries.any(entry => ranges_in(entry).any(range => range.covers(issue)))
}

spec fn is_entry_for(entry: Str, issue: Issue) -> Bool {
  ranges_in(entry) is [range]
    and range.from.volume == issue.volume
    and range.from.numbers == issue.numbers
}

// An issue that was combined just once takes its year from its first part.
spec fn starts_with(issue: Issue, part: Issue) -> Bool {
  part.volume == issue.volume
    and part.numbers.first == issue.numbers.first
    and part.year == issue.year
}

pub spec fn Pattern.declares(self, issue: Issue) -> Bool {
  is_as_planned = @plans(issue) and not is_named_in(@combined, issue)
  is_merged = @combined.any(entry => is_entry_for(entry, issue))
    and any part: Issue { @plans(part) and starts_with(issue, part) }
  (is_as_planned or is_merged) and not is_named_in(@never_published, issue)
}

pub type PatternError =
  | unreadable(entry: Text, reason: Text)
  | not_combined(entry: Text)
  | not_planned(entry: Text)
  | combined_twice(entry: Text)
  | out_of_order(OutOfOrder)

pub fn PatternError.message(self) -> Text {
  match self {
    :unreadable(entry, reason) => "can't read \"{entry}\": {reason}"
    :not_combined(entry) => "\"{entry}\" isn't one combined issue"
    :not_planned(entry) => "\"{entry}\" doesn't match whole issues of the periods"
    :combined_twice(entry) => "\"{entry}\" overlaps another combined issue"
    :out_of_order(OutOfOrder { issue, previous }) =>
      "{notation.issue_text(issue)} can't follow {notation.issue_text(previous)}; "
        + "list the periods in order, with a new series where the volumes start again"
  }
}

pub fn Pattern.published(self) -> Published {
  claim if succeeds {
    every issue: Issue { result.issues.has(issue) == @declares(issue) }
  }

  var planned = Published()
  for done, period in @periods {
    invariant every issue: Issue {
      planned.issues.has(issue) == @periods[..done].any(earlier => earlier.plans(issue))
    }

    period.add_issues(edit planned)
  }

  prove every issue: Issue { planned.issues.has(issue) == @plans(issue) }
  merged = with_combined(planned, @combined)
  never_published = @never_published.flat_map(entry => planned_ranges(entry, merged))
  prove never_published == @never_published.flat_map(entry => ranges_in(entry))
  prove every issue: Issue {
    never_published.any(range => range.covers(issue)) == is_named_in(@never_published, issue)
  }

  without(merged, never_published)
}

fn Period.add_issues(self, edit planned: Published) {
  claim if succeeds {
    every issue: Issue {
      planned.issues.has(issue) == ((old planned).issues.has(issue) or @plans(issue))
    }
  }

  places = @places()
  var first_number: Int = @first_number
  for number in @first_volume..=@last_volume {
    invariant first_number == @number_before(number) + 1
    invariant every issue: Issue {
      planned.issues.has(issue)
        == ((old planned).issues.has(issue) or (@plans(issue) and issue.volume.number < number))
    }

    volume = Volume { series: @series, number }
    year = @first_year + (number - @first_volume) / @volumes_per_year
    spec earlier = planned.issues
    for done, place in places {
      invariant every issue: Issue {
        planned.issues.has(issue)
          == (earlier.has(issue)
            or (issue.volume == volume
              and issue.year == year
              and places[..done].any(
                cover => issue.numbers.first == first_number + cover.first - 1
                  and issue.numbers.last == first_number + cover.last - 1
              )))
      }

      numbers = Numbers {
        first: first_number + place.first - 1,
        last: first_number + place.last - 1,
      }

      planned.add(Issue { volume, numbers, year }) catch e { fail PatternError.out_of_order(e) }
    }

    prove every issue: Issue {
      if @plans(issue) and issue.volume.number == number {
        places.has(Numbers {
          first: issue.numbers.first - first_number + 1,
          last: issue.numbers.last - first_number + 1,
        })
      }
    }

    prove every issue: Issue {
      planned.issues.has(issue)
        == (earlier.has(issue) or (@plans(issue) and issue.volume.number == number))
    }

    if @numbering is :continuous { first_number += @issues_per_volume }
  }
}

// Returns the places that each issue of a volume takes, such as 1, 2/3 and 4.
fn Period.places(self) -> List<Numbers> {
  claim if succeeds {
    every places: Numbers { result.has(places) == @has_cover(places.first, places.last) }
  }

  var places = List.filled_by(@issues_per_volume, at => Numbers.single(at + 1))
  for done, entry in @combined {
    invariant places.size == @issues_per_volume
    invariant every at, cover in places {
      cover.first <= at + 1 <= cover.last and is_cover(@combined[..done], cover.first, cover.last)
    }

    invariant every earlier in @combined[..done] {
      places_in(earlier) is some(cover)
        and 1 <= cover.first < cover.last <= places.size
        and every at in cover.first - 1..cover.last { places[at] == cover }
    }

    combined = notation.parse_numbers(entry) catch e {
      fail PatternError.unreadable(entry, e.message)
    }

    if not combined.is_combined() { fail PatternError.not_combined(entry) }
    if combined.first < 1 or combined.last > places.size { fail PatternError.not_planned(entry) }

    edit parts = places[combined.first - 1..combined.last]
    if parts.any(part => part.is_combined()) { fail PatternError.combined_twice(entry) }
    parts.fill(combined)
  }

  prove every cover: Numbers {
    if @has_cover(cover.first, cover.last) { places[cover.first - 1] == cover }
  }

  prove every cover: Numbers { places.has(cover) == @has_cover(cover.first, cover.last) }
  places.dedup()
  places
}

// Merges the planned issues that each entry, such as "v.2:no.11/12", names.
fn with_combined(planned: Published, entries: [Text]) -> Published {
  claim if succeeds {
    every issue: Issue {
      result.issues.has(issue)
        == ((planned.issues.has(issue) and not is_named_in(entries, issue))
          or (entries.any(entry => is_entry_for(entry, issue))
            and planned.issues.any(part => starts_with(issue, part))))
    }
  }

  var merged = copy planned.issues, is_merged = List.filled(planned.issues.size, false)
  for done, entry in entries {
    invariant merged.size == planned.issues.size and is_merged.size == planned.issues.size
    invariant every at, part in planned.issues {
      is_merged[at] == is_named_in(entries[..done], part)
    }

    invariant every at, part in planned.issues { is_merged[at] or merged[at] == part }
    invariant every at, issue in merged {
      if is_merged[at] {
        entries[..done].any(earlier => is_entry_for(earlier, issue))
          and planned.issues.any(part => starts_with(issue, part))
      }
    }

    invariant every issue: Issue {
      every at, part in planned.issues {
        if starts_with(issue, part)
            and entries[..done].any(earlier => is_entry_for(earlier, issue)) {
          is_merged[at] and merged[at] == issue
        }
      }
    }

    [range] = parse_entry(entry) else fail PatternError.not_combined(entry)
    numbers = range.from.numbers else fail PatternError.not_combined(entry)
    if range.from != range.to or not numbers.is_combined() { fail PatternError.not_combined(entry) }

    (start, end) = locate_exactly(range, planned) else fail PatternError.not_planned(entry)
    if is_merged[start..end].has(true) { fail PatternError.combined_twice(entry) }
    is_merged[start..end].fill(true)
    merged[start..end].fill(Issue { ..planned.issues[start], numbers })
  }

  merged.dedup()
  still_in_order(merged)
}

// Drops the planned issues in ranges such as v.3:no.5 or v.6-v.8.
fn without(planned: Published, never_published: [Range]) -> Published {
  // An issue that never appeared isn't published, so it can't be a gap. All the others are.
  claim every issue: Issue {
    result.issues.has(issue)
      == (planned.issues.has(issue) and not never_published.any(range => range.covers(issue)))
  }

  is_dropped = expand(never_published, planned)
  var kept = List<Issue>()
  for at, issue in planned.issues {
    if not is_dropped[at] { kept.push(issue) }
  }

  still_in_order(kept)
}

fn planned_ranges(entry: Str, planned: Published) -> List<Range> {
  claim if succeeds { result == ranges_in(entry) }

  named = parse_entry(entry)
  if named.any(range => locate_exactly(range, planned) is none) {
    fail PatternError.not_planned(entry)
  }

  named
}

fn parse_entry(entry: Str) -> List<Range> {
  notation.parse_statement(entry) catch e { fail PatternError.unreadable(entry, e.message) }
}

// Like `Range.locate`, but it's none if an end isn't planned or splits a combined issue. An
// exception like that is a slip, and to guess at it could hide a real gap.
fn locate_exactly(range: Range, planned: Published) -> (Size, Size)? {
  (start, end) = range.locate(planned)
  if start == end { return none }

  (first, last) = (planned.issues[start], planned.issues[end - 1])
  if first.volume != range.from.volume or last.volume != range.to.volume { return none }
  if range.from.numbers is some(from) and from.first != first.numbers.first { return none }
  if range.to.numbers is some(to) and to.last != last.numbers.last { return none }
  (start, end)
}

fn still_in_order(remaining: [Issue]) -> Published {
  claim result.issues == remaining

  var published = Published()
  for issue in remaining {
    published.add(issue) catch _ { panic("merging or dropping issues keeps them in order") }
  }

  published
}
