// What can be wrong with a pattern, and how to say so.
part of patterns

pub type PatternError =
  | unreadable(entry: Text, reason: Text)
  | not_combined(entry: Text)
  | not_planned(entry: Text)
  | combined_twice(entry: Text)
  | wrong_year(entry: Text, volume: Volume, year: Int, planned: List<Int>)
  | out_of_order(OutOfOrder)
  | skipped_volumes(volumes: Range)
  | skipped_series(first: Int, last: Int)
  | no_first_number(from: Volume)
  | bad_months(from: Volume, rule: Text)
  | open_before_last(from: Volume)
  | no_month
  | too_large(is_open: Bool)

pub fn PatternError.message(self) -> Text {
  match self {
    :unreadable(entry, reason) => "can't read \"{entry}\": {reason}"
    :not_combined(entry) => "\"{entry}\" isn't one combined issue"
    :not_planned(entry) => "\"{entry}\" doesn't match whole issues of the periods"
    :combined_twice(entry) => "\"{entry}\" overlaps another combined issue"
    :wrong_year(entry, volume, year, planned) =>
      "\"{entry}\" has {notation.volume_text(volume)} in {year}, "
        + "but the periods put it in {planned.map(one => "{one}").join(" or ")}; "
        + "mend the volume or the year"
    :out_of_order(OutOfOrder { issue, previous }) =>
      "{notation.issue_text(issue)} can't follow {notation.issue_text(previous)}; "
        + "list the periods in order, with a new series where the volumes start again"
    :skipped_volumes(volumes) => skip_message(notation.statement_text([volumes]))
    :skipped_series(first, last) =>
      skip_message(if first == last { "series {first}" } else { "series {first} to {last}" })
    :no_first_number(from) => "the period from {notation.volume_text(from)} needs a first_number, "
      + "since it's continuous and isn't the first of its series"
    :bad_months(from, rule) => "the months of the period from {notation.volume_text(from)} {rule}"
    :open_before_last(from) => "the period from {notation.volume_text(from)} needs a last_volume, "
      + "since it isn't the journal's last"
    :no_month => "its last period has no last_volume, so --as-of is needed"
    :too_large(is_open) =>
      "the periods plan more than {max_planned_numbers.with_commas()} numbers; "
        + "look for a slip in "
        + (if is_open { "--as-of, first_year, volumes_per_year" } else { "last_volume" })
        + " or issues_per_volume"
  }
}

fn skip_message(skipped: Str) -> Text {
  "the periods skip {skipped}; "
    + "add a period for what's skipped, and list it under never_published if it never appeared"
}
