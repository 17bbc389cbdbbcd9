// What a pattern declares, stated of one issue at a time. The claims in the other parts hold the
// code to this, so keep the two apart. The spec functions among the code only serve its proofs.
part of patterns

spec fn places_in(entry: Str) -> Numbers? {
  notation.parse_numbers(entry) catch _ { none }
}

// A cover has the places that an entry combines, or else one place that no entry has.
spec fn is_cover(combined: [Text], first: Int, last: Int) -> Bool {
  is_entry = any entry in combined {
    places_in(entry) is some(places) and places.first == first and places.last == last
  }

  is_in_entry = any entry in combined {
    places_in(entry) is some(places) and places.first <= first <= places.last
  }

  is_entry or (first == last and not is_in_entry)
}

spec fn Period.has_cover(self, first: Int, last: Int) -> Bool {
  1 <= first <= last <= @issues_per_volume and is_cover(@combined, first, last)
}

// The number that comes just before the first one in a volume.
spec fn Period.number_before(self, volume: Int) -> Int {
  first_number = @first_number else 1
  match @numbering {
    :restarts => first_number - 1
    :continuous => first_number - 1 + (volume - @first_volume) * @issues_per_volume
  }
}

spec fn goes_down_at(months: [Int], at: Int) -> Bool {
  1 <= at < months.size and months[at] < months[at - 1]
}

spec fn has_gone_down(months: [Int], place: Int) -> Bool {
  any at in 0..=place { goes_down_at(months, at) }
}

// There's a month for each number of a year, and they go down at most once.
spec fn Period.has_good_months(self) -> Bool {
  months = @months else return true
  months.size == @issues_per_volume * @volumes_per_year
    and months.all(month => 1 <= month <= 12)
    and every later in 0..months.size {
      every earlier in 0..later {
        not (goes_down_at(months, earlier) and goes_down_at(months, later))
      }
    }
}

// The index of the month when a number is due, given its volume and its place there, from 1.
spec fn Period.due_index(self, volume: Int, place: Int) -> Int {
  opaque
  january = 12 * (@first_year + (volume - @first_volume) / @volumes_per_year)
  k = (volume - @first_volume) % @volumes_per_year * @issues_per_volume + place - 1
  months = @months else return january + 12 * k / (@issues_per_volume * @volumes_per_year)
  january + (if has_gone_down(months, k) { 12 } else { 0 }) + (months.get(k) else 1) - 1
}

spec fn Period.has_an_end(self, as_of: Month?) -> Bool {
  @last_volume is not none or as_of is not none
}

// The last volume that's planned. `plans_through_next_year` says what this is for an open period.
spec fn Period.end(self, as_of: Month?) -> Int {
  opaque

  claim result >= @first_volume

  if @last_volume is some(last) { return last }
  month = as_of else return @first_volume
  @first_volume + max(0, (month.index / 12 + 2 - @first_year) * @volumes_per_year - 1)
}

// An open period plans its first volume, and each whose year is at most one after that of `as_of`.
pub proof fn plans_through_next_year(period: Period, as_of: Month, volume: Int) {
  require period.last_volume is none and volume >= period.first_volume

  spec year = period.first_year + (volume - period.first_volume) / period.volumes_per_year
  claim (volume <= period.end(as_of)) == (volume == period.first_volume or year <= as_of.year() + 1)
}

// `year` is that of the volume after the last that's planned, or none unless the last period is
// open.
pub spec fn Pattern.stops_before(self, year: Int?, as_of: Month?) -> Bool {
  period = @periods.last() else return year is none
  if period.last_volume is not none { return year is none }
  year is some(next)
    and next
      == period.first_year + (period.end(as_of) + 1 - period.first_volume) / period.volumes_per_year
}

spec fn Period.plans(self, issue: Issue, as_of: Month?) -> Bool {
  before = @number_before(issue.volume.number)
  issue.volume.series == @series
    and @first_volume <= issue.volume.number <= @end(as_of)
    and issue.year == @first_year + (issue.volume.number - @first_volume) / @volumes_per_year
    and @has_cover(issue.numbers.first - before, issue.numbers.last - before)
    and issue.due.index == @due_index(issue.volume.number, issue.numbers.last - before)
}

spec fn Pattern.plans(self, issue: Issue, as_of: Month?) -> Bool {
  @periods.any(period => period.plans(issue, as_of))
}

// Counts the periods' numbers, before `combined` and `never_published`.
spec fn Pattern.planned_count(self, as_of: Month?) -> Int {
  @periods.sum(period => period.planned_count(as_of))
}

spec fn Period.planned_count(self, as_of: Month?) -> Int {
  (@end(as_of) - @first_volume + 1) * @issues_per_volume
}

spec fn are_in_order(periods: [Period], as_of: Month?) -> Bool {
  every later in 0..periods.size {
    every earlier in 0..later {
      (periods[earlier].series, periods[earlier].end(as_of))
        <= (periods[later].series, periods[later].first_volume)
    }
  }
}

// Every volume between a series' first and last belongs to a period. A statement would pass over
// one that didn't, as though it had never appeared.
spec fn Pattern.skips_no_volume(self, as_of: Month?) -> Bool {
  every low in @periods {
    every high in @periods {
      every volume in low.first_volume..=high.end(as_of) {
        low.series != high.series
          or @periods.any(
            period => period.series == low.series
              and period.first_volume <= volume <= period.end(as_of)
          )
      }
    }
  }
}

// Every series between the first and the last has a period, for the same reason.
spec fn Pattern.skips_no_series(self) -> Bool {
  every low in @periods {
    every high in @periods {
      every series in low.series..=high.series { @periods.any(period => period.series == series) }
    }
  }
}

// Only the first period of a series can be continuous and leave its first number unsaid.
spec fn Pattern.has_needed_first_numbers(self) -> Bool {
  every at, period in @periods {
    if period.numbering is :continuous and period.first_number is none {
      every earlier in @periods[..at] { earlier.series != period.series }
    }
  }
}

spec fn Pattern.is_open_only_at_the_end(self) -> Bool {
  every at, period in @periods { period.last_volume is not none or at == @periods.size - 1 }
}

pub spec fn Pattern.is_acceptable(self, as_of: Month?) -> Bool {
  are_in_order(@periods, as_of)
    and @skips_no_volume(as_of)
    and @skips_no_series()
    and @has_needed_first_numbers()
    and @planned_count(as_of) <= 1_000_000
    and @is_open_only_at_the_end()
    and every period in @periods { period.has_good_months() and period.has_an_end(as_of) }
}

spec fn ranges_in(entry: Str) -> List<Range> {
  notation.parse_statement(entry) catch _ { [] }
}

// The year is the one that's shown with the volume, whatever months its issues are due in.
spec fn Period.dates(self, volume: Volume, year: Int, as_of: Month?) -> Bool {
  volume.series == @series
    and @first_volume <= volume.number <= @end(as_of)
    and year == @first_year + (volume.number - @first_volume) / @volumes_per_year
}

spec fn Pattern.agrees_with(self, end: Endpoint, as_of: Month?) -> Bool {
  year = end.year else return true
  @periods.any(period => period.dates(end.volume, year, as_of))
}

spec fn Pattern.agrees_with_entry(self, entry: Str, as_of: Month?) -> Bool {
  every range in ranges_in(entry) {
    @agrees_with(range.from, as_of) and @agrees_with(range.to, as_of)
  }
}

// Each year in `combined` and `never_published` is one that a period gives to its volume. Any other
// could be the right year of the wrong volume.
pub spec fn Pattern.has_only_planned_years(self, as_of: Month?) -> Bool {
  every entry in @combined + @never_published { @agrees_with_entry(entry, as_of) }
}

spec fn is_named_in(entries: [Text], issue: Issue) -> Bool {
  entries.any(entry => ranges_in(entry).any(range => range.covers(issue)))
}

spec fn is_entry_for(entry: Str, issue: Issue) -> Bool {
  ranges_in(entry) is [range]
    and range.from.volume == issue.volume
    and range.from.numbers == issue.numbers
}

// An issue that was combined just once takes its year from its first part.
spec fn starts_with(issue: Issue, part: Issue) -> Bool {
  part.volume == issue.volume
    and part.numbers.first == issue.numbers.first
    and part.year == issue.year
}

// It's due with its last part.
spec fn ends_with(issue: Issue, part: Issue) -> Bool {
  part.volume == issue.volume and part.numbers.last == issue.numbers.last and part.due == issue.due
}

// An expected issue is a planned one that `combined` doesn't touch, or one that it makes of
// several.
spec fn Pattern.expects(self, issue: Issue, as_of: Month?) -> Bool {
  is_as_planned = @plans(issue, as_of) and not is_named_in(@combined, issue)
  is_merged = @combined.any(entry => is_entry_for(entry, issue))
    and any part: Issue { @plans(part, as_of) and starts_with(issue, part) }
    and any part: Issue { @plans(part, as_of) and ends_with(issue, part) }
  is_as_planned or is_merged
}

// An expected issue was published, unless `never_published` names it.
pub spec fn Pattern.declares(self, issue: Issue, as_of: Month?) -> Bool {
  @expects(issue, as_of) and not is_named_in(@never_published, issue)
}

pub spec fn Pattern.cancels(self, issue: Issue, as_of: Month?) -> Bool {
  @expects(issue, as_of) and is_named_in(@never_published, issue)
}

// **Whole volumes.** If one month has any issue of a volume, no other month adds to that volume. So
// a volume can't look complete for want of the issues that are still to come.
pub proof fn plans_whole_volumes(
  pattern: Pattern,
  one: Month?,
  other: Month?,
  known: Issue,
  issue: Issue,
) {
  require pattern.is_acceptable(one) and pattern.is_acceptable(other)
  require pattern.declares(known, one) and issue.volume == known.volume

  claim if pattern.declares(issue, other) { pattern.declares(issue, one) }

  prove every part: Issue {
    if part.volume == issue.volume and pattern.plans(part, other) { pattern.plans(part, one) }
  }
}

// One number of one volume, as a borrower would ask for it, whichever cover it's on.
data Citation { volume: Volume, number: Int }

spec fn Citation.is_on(self, issue: Issue) -> Bool {
  issue.volume == @volume and issue.numbers.first <= @number <= issue.numbers.last
}

spec fn Citation.alone(self) -> Issue {
  Issue { volume: @volume, numbers: Numbers.single(@number), year: 0, due: Month { index: 0 } }
}

spec fn Period.has(self, cited: Citation, as_of: Month?) -> Bool {
  cited.volume.series == @series
    and @first_volume <= cited.volume.number <= @end(as_of)
    and 1 <= cited.number - @number_before(cited.volume.number) <= @issues_per_volume
}
