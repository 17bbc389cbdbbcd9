// A journal's declared publishing pattern, and the issues that it stands for.
part declared

import json { Json }
import ./issues { Issue, Numbers, OutOfOrder, Published, Volume, first_series }
import ./months { Month }
import ./notation
import ./ranges { Endpoint, Range, expand }

const max_planned_numbers = 1_000_000

pub type Name = Text where not it.is_blank(), "can't be blank"
pub type Count = Size where it >= 1
pub type Wait = Int where it >= 0

// `combined` and `never_published` are the exceptions to the periods, written as in a statement.
// `claim_after` is how many months it takes for an issue to be overdue.
pub data Pattern is Json {
  id: Name,
  title: Name,
  periods: List<Period>,
  combined: List<Text> = [],
  never_published: List<Text> = [],
  claim_after: Wait = 2,
}

// A run of volumes that were all planned alike. Any change of frequency or numbering starts a new
// period. `combined` counts places within each volume from 1, whatever their numbers are.
// `months` has the month that each of a year's numbers is due in. A period with no `last_volume` is
// open: the journal is still coming out.
pub data Period {
  series: Count = first_series,
  first_volume: Size,
  last_volume: Size? = none,
  first_year: Size,
  volumes_per_year: Count = 1,
  issues_per_volume: Count,
  numbering: Numbering = :restarts,
  first_number: Size? = none,
  combined: List<Text> = [],
  months: List<Int>? = none,
} where first_volume <= (last_volume else first_volume), "last_volume is before first_volume"

Period is Json { null_is_none = false }

pub type Numbering = restarts | continuous

pub type PatternError =
  | unreadable(entry: Text, reason: Text)
  | not_combined(entry: Text)
  | not_planned(entry: Text)
  | combined_twice(entry: Text)
  | wrong_year(entry: Text, volume: Volume, year: Int, planned: List<Int>)
  | out_of_order(OutOfOrder)
  | skipped(volumes: Range)
  | skipped_series(first: Int, last: Int)
  | no_first_number(from: Volume)
  | bad_months(from: Volume, rule: Text)
  | open_before_last(from: Volume)
  | no_month
  | too_large(is_open: Bool)

pub fn PatternError.message(self) -> Text {
  match self {
    :unreadable(entry, reason) => "can't read \"{entry}\": {reason}"
    :not_combined(entry) => "\"{entry}\" isn't one combined issue"
    :not_planned(entry) => "\"{entry}\" doesn't match whole issues of the periods"
    :combined_twice(entry) => "\"{entry}\" overlaps another combined issue"
    :wrong_year(entry, volume, year, planned) =>
      "\"{entry}\" has {notation.volume_text(volume)} in {year}, "
        + "but the periods put it in {planned.map(one => "{one}").join(" or ")}; "
        + "mend the volume or the year"
    :out_of_order(OutOfOrder { issue, previous }) =>
      "{notation.issue_text(issue)} can't follow {notation.issue_text(previous)}; "
        + "list the periods in order, with a new series where the volumes start again"
    :skipped(volumes) => skip_message(notation.statement_text([volumes]))
    :skipped_series(first, last) =>
      skip_message(if first == last { "series {first}" } else { "series {first} to {last}" })
    :no_first_number(from) => "the period from {notation.volume_text(from)} needs a first_number, "
      + "since it's continuous and isn't the first of its series"
    :bad_months(from, rule) => "the months of the period from {notation.volume_text(from)} {rule}"
    :open_before_last(from) => "the period from {notation.volume_text(from)} needs a last_volume, "
      + "since it isn't the journal's last"
    :no_month => "its last period has no last_volume, so --as-of is needed"
    :too_large(is_open) =>
      "the periods plan more than {max_planned_numbers.with_commas()} numbers; "
        + "look for a slip in "
        + (if is_open { "--as-of, first_year, volumes_per_year" } else { "last_volume" })
        + " or issues_per_volume"
  }
}

fn skip_message(skipped: Str) -> Text {
  "the periods skip {skipped}; "
    + "add a period for what's skipped, and list it under never_published if it never appeared"
}

// `as_of` only says how far an open period goes.
pub fn Pattern.published(self, as_of: Month? = none) -> Published {
  claim if succeeds {
    every issue: Issue { result.issues.has(issue) == @declares(issue, as_of) }
  }

  // A lost number would make its volume look complete, and one that never appeared would be a
  // false gap. So a period's number is on a cover unless `never_published` has that very number.
  claim if succeeds {
    every cited: Citation {
      if @periods.any(period => period.has(cited, as_of)) {
        result.issues.any(issue => cited.is_on(issue))
          != is_named_in(@never_published, cited.alone())
      }
    }
  }

  // What never appeared is remembered, so that no list of missing issues will ask for it.
  claim if succeeds {
    every issue: Issue { result.never_published.has(issue) == @cancels(issue, as_of) }
  }

  claim if succeeds { @is_acceptable(as_of) and @has_only_planned_years(as_of) }

  // No issue is laid out for a pattern that's too large.
  claim before Period.add_issues(_, _, _) { @planned_count(as_of) <= 1_000_000 }

  planned = @planned(as_of)
  merged = with_combined(planned, @combined)
  never_published = named_ranges(@never_published, merged)
  @check_years(as_of)
  prove every cited: Citation {
    if @periods.any(period => period.has(cited, as_of)) {
      merged.issues.any(issue => cited.is_on(issue))
    }
  }

  prove every issue in merged.issues {
    every cited: Citation {
      if cited.is_on(issue) {
        is_named_in(@never_published, cited.alone()) == is_named_in(@never_published, issue)
      }
    }
  }

  without(merged, never_published)
}

// Returns the year of the first volume that an open period has yet to plan, or none if none is
// open.
pub fn Pattern.unplanned_year(self, as_of: Month?) -> Int? {
  claim @stops_before(result, as_of)

  period = try @periods.last()
  if period.last_volume is not none { return none }

  last = period.last_planned(as_of) catch _ {
    panic("an open period is only accepted with a month")
  }

  period.first_year + Int((last + 1 - period.first_volume) / period.volumes_per_year)
}

// Returns the issues of the periods, before any exception.
fn Pattern.planned(self, as_of: Month?) -> Published {
  claim if succeeds {
    every issue: Issue { result.issues.has(issue) == @plans(issue, as_of) }
  }

  claim if succeeds {
    every cited: Citation {
      if @periods.any(period => period.has(cited, as_of)) {
        result.issues.any(issue => cited.is_on(issue))
      }
    }
  }

  claim if succeeds { @is_acceptable(as_of) }
  claim before Period.add_issues(_, _, _) { @planned_count(as_of) <= 1_000_000 }

  @check_only_the_last_is_open()
  @check_size(as_of)
  @check_first_numbers()

  var planned = Published()
  for done, period in @periods {
    // Issues can only be added in order, so the periods that were laid out are in order too.
    invariant are_in_order(@periods[..done], as_of)
    invariant done == 0
      or planned.issues.any(issue => @periods[done - 1].ends_with(issue.volume, as_of))

    period.add_issues(edit planned, as_of)
  }

  // These come last, so that a period that's out of place isn't reported as forgotten.
  @check_no_volume_is_skipped(as_of)
  @check_no_series_is_skipped()
  planned
}

fn Pattern.check_only_the_last_is_open(self) {
  claim succeeds == @is_open_only_at_the_end()

  for at, period in @periods {
    if period.last_volume is none and at < @periods.size - 1 {
      fail PatternError.open_before_last(period.volume(period.first_volume))
    }
  }
}

// An open period goes on to the end of the year after `as_of`, and has its first volume whatever
// the year. Until the size is checked, that may be too far for an Int.
fn Period.last_planned(self, as_of: Month?) -> i128 {
  claim succeeds == @has_an_end(as_of)
  claim if succeeds { result == @end(as_of) and result >= @first_volume }

  if @last_volume is some(last) { return last }

  month = as_of else fail PatternError.no_month
  years = month.year() + 2 - @first_year
  if years <= 0 { @first_volume } else { i128(years) * @volumes_per_year + @first_volume - 1 }
}

fn Pattern.check_size(self, as_of: Month?) {
  claim succeeds
    == (@periods.all(period => period.has_an_end(as_of)) and @planned_count(as_of) <= 1_000_000)

  var count: i128 = 0
  for done, period in @periods {
    invariant count == @periods[..done].sum(earlier => earlier.planned_count(as_of))

    count += (period.last_planned(as_of) - period.first_volume + 1) * period.issues_per_volume
    if count > max_planned_numbers { fail PatternError.too_large(period.last_volume is none) }
  }
}

// A continuous period that started again from 1 by default would plan numbers that never existed.
fn Pattern.check_first_numbers(self) {
  claim succeeds == @has_first_number_after_same_series()

  for at in 1..@periods.size {
    period = @periods[at]
    carries_on = period.numbering is :continuous and period.series == @periods[at - 1].series
    if carries_on and period.first_number is none {
      fail PatternError.no_first_number(period.volume(period.first_volume))
    }
  }
}

spec fn Pattern.has_first_number_after_same_series(self) -> Bool {
  every at in 1..@periods.size {
    if @periods[at].numbering is :continuous and @periods[at].first_number is none {
      @periods[at].series != @periods[at - 1].series
    }
  }
}

spec fn Period.ends_with(self, volume: Volume, as_of: Month?) -> Bool {
  volume.series == @series and volume.number == @end(as_of)
}

spec fn are_in_order(periods: [Period], as_of: Month?) -> Bool {
  every later in 0..periods.size {
    every earlier in 0..later {
      (periods[earlier].series, periods[earlier].end(as_of))
        <= (periods[later].series, periods[later].first_volume)
    }
  }
}

fn Pattern.check_no_volume_is_skipped(self, as_of: Month?) {
  proved require @is_open_only_at_the_end()
  proved require are_in_order(@periods, as_of)

  claim succeeds == @has_no_forgotten_volume(as_of)

  for at in 1..@periods.size {
    (previous, period) = (@periods[at - 1], @periods[at])
    next = (previous.last_volume else panic("only the last period is open")) + 1
    if period.series == previous.series and period.first_volume > next {
      prove not @periods.any(
        other => other.series == period.series and other.first_volume <= next <= other.end(as_of)
      )
      fail PatternError.skipped(Range {
        from: Endpoint { volume: period.volume(next) },
        to: Endpoint { volume: period.volume(period.first_volume - 1) },
      })
    }
  }
}

fn Pattern.check_no_series_is_skipped(self) {
  proved require every later in 0..@periods.size {
    every earlier in 0..later { @periods[earlier].series <= @periods[later].series }
  }

  claim succeeds == @has_no_forgotten_series()

  for at in 1..@periods.size {
    (next, series) = (@periods[at - 1].series + 1, @periods[at].series)
    if series > next { fail PatternError.skipped_series(next, series - 1) }
  }
}

// A wrong year may be that of the volume that was meant. This goes by the periods, since an issue
// that's combined across two of them keeps only its first part's year.
fn Pattern.check_years(self, as_of: Month?) {
  claim if succeeds { @has_only_planned_years(as_of) }

  var dated = Set<(Volume, Int)>()  // This is only filled in if some entry has a year.
  entries = @combined + @never_published
  for done, entry in entries {
    invariant @dates_all(dated, as_of)
    invariant every earlier in entries[..done] { @agrees_with_entry(earlier, as_of) }

    ends = dated_ends(entry)
    if dated.is_empty() and not ends.is_empty() { dated = @dated_volumes(as_of) }
    if ends.first_where(end => not dated.has(end)) is some((volume, year)) {
      planned = dated.keys().filter(pair => pair.0 == volume).map(pair => pair.1)
      fail PatternError.wrong_year(entry, volume, year, planned)
    }
  }
}

spec fn Pattern.dates_all(self, dated: Set<(Volume, Int)>, as_of: Month?) -> Bool {
  every pair in dated { @periods.any(period => period.dates(pair.0, pair.1, as_of)) }
}

// Returns the volume and the year of each end that has a year.
fn dated_ends(entry: Str) -> List<(Volume, Int)> {
  claim if succeeds {
    every range in ranges_in(entry) {
      (if range.from.year is some(year) { result.has((range.from.volume, year)) })
        and (if range.to.year is some(year) { result.has((range.to.volume, year)) })
    }
  }

  var ends = List<(Volume, Int)>()
  for range in parse_entry(entry) {
    if range.from.year is some(year) { ends.push((range.from.volume, year)) }
    if range.to.year is some(year) { ends.push((range.to.volume, year)) }
  }

  ends
}

// Returns each planned volume with each year that a period gives it.
fn Pattern.dated_volumes(self, as_of: Month?) -> Set<(Volume, Int)> {
  claim if succeeds { @dates_all(result, as_of) }

  var dated = Set<(Volume, Int)>()
  for period in @periods {
    invariant @dates_all(dated, as_of)

    for number in period.first_volume..=Int(period.last_planned(as_of)) {
      dated.add((period.volume(number), period.year_of(number)))
    }
  }

  dated
}

fn Period.volume(self, number: Int) -> Volume { Volume { series: @series, number } }

fn Period.year_of(self, volume: Int) -> Int {
  @first_year + (volume - @first_volume) / @volumes_per_year
}

fn Period.add_issues(self, edit planned: Published, as_of: Month?) {
  claim if succeeds {
    every issue: Issue {
      planned.issues.has(issue) == ((old planned).issues.has(issue) or @plans(issue, as_of))
    }
  }

  claim if succeeds {
    every cited: Citation {
      if @has(cited, as_of) { planned.issues.any(issue => cited.is_on(issue)) }
    }
  }

  claim if succeeds {
    planned.issues.any(issue => @ends_with(issue.volume, as_of))
      and every issue in (old planned).issues { not @volume(@first_volume).precedes(issue.volume) }
  }

  claim if succeeds { @has_good_months() }

  places = @places()
  turn = @turn_of_year()
  var first_number: Int = @first_number else 1
  last_volume = Int(@last_planned(as_of))
  for number in @first_volume..=last_volume {
    invariant first_number == @number_before(number) + 1
    invariant number == @first_volume
      or every issue in (old planned).issues { not @volume(@first_volume).precedes(issue.volume) }
    invariant every cited: Citation {
      if @has(cited, as_of) and cited.volume.number < number {
        planned.issues.any(issue => cited.is_on(issue))
      }
    }

    invariant every issue: Issue {
      planned.issues.has(issue)
        == ((old planned).issues.has(issue)
          or (@plans(issue, as_of) and issue.volume.number < number))
    }

    volume = @volume(number)
    year = @year_of(number)
    spec earlier = planned.issues
    prove not places.is_empty()
    for done, place in places {
      invariant done == 0 or every issue in earlier { not volume.precedes(issue.volume) }

      invariant every issue: Issue {
        planned.issues.has(issue)
          == (earlier.has(issue)
            or (issue.volume == volume
              and issue.year == year
              and places[..done].any(
                cover => issue.numbers.first == first_number + cover.first - 1
                  and issue.numbers.last == first_number + cover.last - 1
                  and issue.due.index == @due_index(number, cover.last)
              )))
      }

      numbers = Numbers {
        first: first_number + place.first - 1,
        last: first_number + place.last - 1,
      }

      due = @due(number, place.last, turn)
      planned.add(Issue { volume, numbers, year, due }) catch e {
        fail PatternError.out_of_order(e)
      }
    }

    prove every cover in places {
      planned.issues.any(
        issue => issue.volume == volume
          and issue.numbers.first == first_number + cover.first - 1
          and issue.numbers.last == first_number + cover.last - 1
      )
    }

    prove every cited: Citation {
      if @has(cited, as_of) and cited.volume.number == number {
        places.any(cover => cover.first <= cited.number - first_number + 1 <= cover.last)
      }
    }

    prove every cited: Citation {
      if @has(cited, as_of) and cited.volume.number == number {
        planned.issues.any(issue => cited.is_on(issue))
      }
    }

    prove every issue in earlier { planned.issues.has(issue) }
    prove every issue in earlier { not volume.precedes(issue.volume) }
    prove every issue: Issue {
      if @plans(issue, as_of) and issue.volume.number == number {
        places.has(Numbers {
          first: issue.numbers.first - first_number + 1,
          last: issue.numbers.last - first_number + 1,
        })
      }
    }

    prove every issue: Issue {
      planned.issues.has(issue)
        == (earlier.has(issue) or (@plans(issue, as_of) and issue.volume.number == number))
    }

    if @numbering is :continuous { first_number += @issues_per_volume }
  }
}

fn Period.numbers_a_year(self) -> i128 { i128(@issues_per_volume) * @volumes_per_year }

// Returns the position in `months` where they go down, or none if they don't.
fn Period.turn_of_year(self) -> Size? {
  claim succeeds == @has_good_months()
  claim if succeeds { @turns_at(result) }

  months = try @months
  from = @volume(@first_volume)
  if months.size != @numbers_a_year() {
    fail PatternError.bad_months(
      from,
      "have to be a list of {@numbers_a_year()}, one for each number of a year",
    )
  }

  if not months.all(month => 1 <= month <= 12) {
    fail PatternError.bad_months(from, "have to be from 1 to 12")
  }

  var turn: Size? = none
  for at in 1..months.size {
    invariant every done in 1..at { goes_down_at(months, done) == (turn == done) }
    invariant if turn is some(found) { 1 <= found < at }

    if months[at] >= months[at - 1] { continue }
    if turn is not none { fail PatternError.bad_months(from, "can only go down once") }
    turn = at
  }

  turn
}

spec fn Period.turns_at(self, turn: Size?) -> Bool {
  months = @months else return true
  (every at in 1..months.size { goes_down_at(months, at) == (turn == at) })
    and if turn is some(at) { 1 <= at < months.size }
}

// Returns when the number at one place of a volume is due, counting those places from 1.
fn Period.due(self, volume: Int, place: Int, turn: Size?) -> Month {
  proved require volume >= @first_volume and 1 <= place <= @issues_per_volume
  proved require @has_good_months() and @turns_at(turn)

  claim result.index == @due_index(volume, place)

  year = @year_of(volume)
  place_in_year = (volume - @first_volume) % @volumes_per_year * @issues_per_volume + place - 1
  months = @months else return Month.of(year, 1 + Int(12 * i128(place_in_year) / @numbers_a_year()))
  is_next_year = turn is some(at) and place_in_year >= at
  prove is_next_year == has_gone_down(months, place_in_year)
  Month.of(if is_next_year { year + 1 } else { year }, months[place_in_year])
}

// Returns the places that each issue of a volume takes, such as 1, 2/3 and 4.
fn Period.places(self) -> List<Numbers> {
  claim if succeeds {
    every places: Numbers { result.has(places) == @has_cover(places.first, places.last) }
  }

  claim if succeeds {
    every place in 1..=@issues_per_volume {
      result.any(cover => cover.first <= place <= cover.last)
    }
  }

  var places = List.filled_by(@issues_per_volume, at => Numbers.single(at + 1))
  for done, entry in @combined {
    invariant places.size == @issues_per_volume
    invariant every at, cover in places {
      cover.first <= at + 1 <= cover.last and is_cover(@combined[..done], cover.first, cover.last)
    }

    invariant every earlier in @combined[..done] {
      places_in(earlier) is some(cover)
        and 1 <= cover.first < cover.last <= places.size
        and every at in cover.first - 1..cover.last { places[at] == cover }
    }

    combined = notation.parse_numbers(entry) catch e {
      fail PatternError.unreadable(entry, e.message)
    }

    if not combined.is_combined() { fail PatternError.not_combined(entry) }
    if combined.first < 1 or combined.last > places.size { fail PatternError.not_planned(entry) }

    edit parts = places[combined.first - 1..combined.last]
    if parts.any(part => part.is_combined()) { fail PatternError.combined_twice(entry) }
    parts.fill(combined)
  }

  prove every cover: Numbers {
    if @has_cover(cover.first, cover.last) { places[cover.first - 1] == cover }
  }

  prove every cover: Numbers { places.has(cover) == @has_cover(cover.first, cover.last) }
  spec by_place = places
  places.dedup()

  // This names the cover that has each place, which saves a long search.
  prove every at, cover in by_place { places.has(cover) and cover.first <= at + 1 <= cover.last }
  prove every place in 1..=@issues_per_volume { places.has(by_place[place - 1]) }
  places
}

// Merges the planned issues that each entry, such as "v.2:no.11/12", names.
fn with_combined(planned: Published, entries: [Text]) -> Published {
  claim if succeeds {
    every issue: Issue {
      result.issues.has(issue)
        == ((planned.issues.has(issue) and not is_named_in(entries, issue))
          or (entries.any(entry => is_entry_for(entry, issue))
            and planned.issues.any(part => starts_with(issue, part))
            and planned.issues.any(part => ends_with(issue, part))))
    }
  }

  claim if succeeds {
    every part in planned.issues {
      result.issues.any(
        issue => issue.volume == part.volume and issue.numbers.contains(part.numbers)
      )
    }
  }

  var merged = copy planned.issues, is_merged = List.filled(planned.issues.size, false)
  for done, entry in entries {
    invariant every at, part in planned.issues {
      at < merged.size
        and merged[at].volume == part.volume
        and merged[at].numbers.contains(part.numbers)
    }

    invariant merged.size == planned.issues.size and is_merged.size == planned.issues.size
    invariant every at, part in planned.issues {
      is_merged[at] == is_named_in(entries[..done], part)
    }

    invariant every at, part in planned.issues { is_merged[at] or merged[at] == part }
    invariant every at, issue in merged {
      if is_merged[at] {
        entries[..done].any(earlier => is_entry_for(earlier, issue))
          and planned.issues.any(part => starts_with(issue, part))
          and planned.issues.any(part => ends_with(issue, part))
      }
    }

    invariant every issue: Issue {
      every at, part in planned.issues {
        if starts_with(issue, part)
            and planned.issues.any(last => ends_with(issue, last))
            and entries[..done].any(earlier => is_entry_for(earlier, issue)) {
          is_merged[at] and merged[at] == issue
        }
      }
    }

    [range] = parse_entry(entry) else fail PatternError.not_combined(entry)
    numbers = range.from.numbers else fail PatternError.not_combined(entry)
    if range.from != range.to or not numbers.is_combined() { fail PatternError.not_combined(entry) }

    (start, end) = locate_exactly(range, planned) else fail PatternError.not_planned(entry)
    if is_merged[start..end].has(true) { fail PatternError.combined_twice(entry) }
    is_merged[start..end].fill(true)
    due = planned.issues[end - 1].due
    merged[start..end].fill(Issue { ..planned.issues[start], numbers, due })
  }

  merged.dedup()
  still_in_order(merged)
}

// Sets aside the planned issues in ranges such as v.3:no.5 or v.6-v.8.
fn without(planned: Published, never_published: [Range]) -> Published {
  // An issue that never appeared isn't published, so it can't be a gap. All the others are.
  claim every issue: Issue {
    result.issues.has(issue)
      == (planned.issues.has(issue) and not never_published.any(range => range.covers(issue)))
  }

  claim every issue: Issue {
    result.never_published.has(issue)
      == (planned.issues.has(issue) and never_published.any(range => range.covers(issue)))
  }

  is_dropped = expand(never_published, planned)
  var published = Published()
  for at, issue in planned.issues {
    (if is_dropped[at] {
      published.add_never_published(issue)
    } else {
      published.add(issue)
    }) catch _ {
      panic("the planned issues are in order")
    }
  }

  published
}

fn named_ranges(entries: [Text], planned: Published) -> List<Range> {
  claim if succeeds {
    every issue: Issue {
      result.any(range => range.covers(issue)) == is_named_in(entries, issue)
    }
  }

  claim if succeeds {
    every range in result { splits_nothing(range, planned) }
  }

  entries.flat_map(entry => planned_ranges(entry, planned))
}

fn planned_ranges(entry: Str, planned: Published) -> List<Range> {
  claim if succeeds { result == ranges_in(entry) }
  claim if succeeds {
    every range in result { splits_nothing(range, planned) }
  }

  named = parse_entry(entry)
  if named.any(range => locate_exactly(range, planned) is none) {
    fail PatternError.not_planned(entry)
  }

  named
}

fn parse_entry(entry: Str) -> List<Range> {
  notation.parse_statement(entry) catch e { fail PatternError.unreadable(entry, e.message) }
}

spec fn splits_nothing(range: Range, planned: Published) -> Bool {
  every issue in planned.issues {
    every cited: Citation {
      if cited.is_on(issue) { range.covers(cited.alone()) == range.covers(issue) }
    }
  }
}

// Like `Range.locate`, but it's none if an end isn't planned or splits a combined issue. An
// exception like that is a slip, and to guess at it could hide a real gap.
fn locate_exactly(range: Range, planned: Published) -> (Size, Size)? {
  claim if result is not none { splits_nothing(range, planned) }

  (start, end) = range.locate(planned)
  if start == end { return none }

  (first, last) = (planned.issues[start], planned.issues[end - 1])
  if first.volume != range.from.volume or last.volume != range.to.volume { return none }
  if range.from.numbers is some(from) and from.first != first.numbers.first { return none }
  if range.to.numbers is some(to) and to.last != last.numbers.last { return none }
  (start, end)
}

fn still_in_order(remaining: [Issue]) -> Published {
  claim result.issues == remaining

  var published = Published()
  for issue in remaining {
    published.add(issue) catch _ { panic("merging issues keeps them in order") }
  }

  published
}
