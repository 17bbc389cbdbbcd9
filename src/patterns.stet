// A journal's declared publishing pattern, and the issues that it stands for.
part patterns/checks, patterns/declared, patterns/errors, patterns/exceptions, patterns/layout

import json { Json }
import ./issues { Issue, Numbers, OutOfOrder, Published, Volume, first_series }
import ./months { Month }
import ./notation
import ./ranges { Endpoint, Range, expand }

const max_planned_numbers = 1_000_000

pub type Name = Text where not it.is_blank(), "can't be blank"
pub type Count = Size where it >= 1
pub type Wait = Int where it >= 0

// `combined` and `never_published` are the exceptions to the periods, written as in a statement.
// `claim_after` is how many months it takes for an issue to be overdue.
pub data Pattern is Json {
  id: Name,
  title: Name,
  periods: List<Period>,
  combined: List<Text> = [],
  never_published: List<Text> = [],
  claim_after: Wait = 2,
}

// A run of volumes that were all planned alike. Any change of frequency or numbering starts a new
// period. `combined` counts places within each volume from 1, whatever their numbers are.
// `months` has the month that each of a year's numbers is due in. A period with no `last_volume` is
// open: the journal is still coming out.
pub data Period {
  series: Count = first_series,
  first_volume: Size,
  last_volume: Size? = none,
  first_year: Size,
  volumes_per_year: Count = 1,
  issues_per_volume: Count,
  numbering: Numbering = :restarts,
  first_number: Size? = none,
  combined: List<Text> = [],
  months: List<Int>? = none,
} where first_volume <= (last_volume else first_volume), "last_volume is before first_volume"

Period is Json { null_is_none = false }

pub type Numbering = restarts | continuous

// `as_of` only says how far an open period goes.
pub fn Pattern.published(self, as_of: Month? = none) -> Published {
  claim if succeeds {
    every issue: Issue { result.issues.has(issue) == @declares(issue, as_of) }
  }

  // A lost number would make its volume look complete, and one that never appeared would be a
  // false gap. So a period's number is on a cover unless `never_published` has that very number.
  claim if succeeds {
    every cited: Citation {
      if @periods.any(period => period.has(cited, as_of)) {
        result.issues.any(issue => cited.is_on(issue))
          != is_named_in(@never_published, cited.alone())
      }
    }
  }

  // What never appeared is remembered, so that no list of missing issues will ask for it.
  claim if succeeds {
    every issue: Issue { result.never_published.has(issue) == @cancels(issue, as_of) }
  }

  claim if succeeds { @is_acceptable(as_of) and @has_only_planned_years(as_of) }

  // No issue is laid out for a pattern that's too large.
  claim before Period.add_issues(_, _, _) { @planned_count(as_of) <= 1_000_000 }

  planned = @planned(as_of)
  var given_years = List<GivenYear>()
  merged = merge_combined(planned, @combined, edit given_years)
  never_published = read_never_published(@never_published, merged, edit given_years)
  @check_years(given_years, as_of)
  prove every cited: Citation {
    if @periods.any(period => period.has(cited, as_of)) {
      merged.issues.any(issue => cited.is_on(issue))
    }
  }

  prove every issue in merged.issues {
    every cited: Citation {
      if cited.is_on(issue) {
        is_named_in(@never_published, cited.alone()) == is_named_in(@never_published, issue)
      }
    }
  }

  set_aside_never_published(merged, never_published)
}

// Returns the year of the first volume that an open period has yet to plan, or none if none is
// open.
pub fn Pattern.unplanned_year(self, as_of: Month?) -> Int? {
  claim @stops_before(result, as_of)

  period = try @periods.last()
  if period.last_volume is not none { return none }

  last = period.last_planned(as_of) catch _ {
    panic("an open period is only accepted with a month")
  }

  period.first_year + Int((last + 1 - period.first_volume) / period.volumes_per_year)
}

// Returns the issues of the periods, before any exception.
fn Pattern.planned(self, as_of: Month?) -> Published {
  claim if succeeds {
    every issue: Issue { result.issues.has(issue) == @plans(issue, as_of) }
  }

  claim if succeeds {
    every cited: Citation {
      if @periods.any(period => period.has(cited, as_of)) {
        result.issues.any(issue => cited.is_on(issue))
      }
    }
  }

  claim if succeeds { @is_acceptable(as_of) }
  claim before Period.add_issues(_, _, _) { @planned_count(as_of) <= 1_000_000 }

  @check_only_the_last_is_open()
  @check_size(as_of)
  @check_first_numbers()

  var planned = Published()
  for done, period in @periods {
    // Issues can only be added in order, so the periods that were laid out are in order too.
    invariant are_in_order(@periods[..done], as_of)
    invariant done == 0
      or planned.issues.any(issue => @periods[done - 1].ends_with(issue.volume, as_of))

    period.add_issues(edit planned, as_of)
  }

  // These come last, so that a period that's out of place isn't reported as skipped.
  @check_no_volume_is_skipped(as_of)
  @check_no_series_is_skipped()
  planned
}
