fn quarterly(first_volume: Size, last_volume: Size) -> Period {
  Period { first_volume, last_volume, first_year: 1990, issues_per_volume: 4 }
}

fn pattern(periods: [Period], combined: [Text] = [], never_published: [Text] = []) -> Pattern {
  Pattern { id: "j", title: "J", periods, combined, never_published }
}

// Lists the published numbers, with a bar between volumes.
fn numbers(declared: Pattern) -> Text {
  published = declared.published()
  published.issues
    .chunks_by(issue => issue.volume)
    .map(volume => volume.map(issue => notation.numbers_text(issue.numbers)).join(" "))
    .join(" | ")
}

test "numbers restart in each volume, or carry on" {
  expect numbers(pattern([quarterly(1, 2)])) == "1 2 3 4 | 1 2 3 4"

  continuous = Period { ..quarterly(2, 3), numbering: :continuous, first_number: 5 }
  expect numbers(pattern([quarterly(1, 1), continuous])) == "1 2 3 4 | 5 6 7 8 | 9 10 11 12"
}

test "the numbering can change partway through a volume" {
  later = Period { ..quarterly(1, 1), first_number: 101 }
  expect numbers(pattern([quarterly(1, 1), later])) == "1 2 3 4 101 102 103 104"
}

test "a continuous period that starts partway through a volume is asked for its first number" {
  later = Period { ..quarterly(1, 1), numbering: :continuous }
  expect numbers(pattern([quarterly(1, 1), later])) fails :no_first_number(_)
}

test "volumes start again only in a new series" {
  expect numbers(pattern([quarterly(1, 2), quarterly(1, 1)])) fails :out_of_order(_)
  expect numbers(pattern([quarterly(2, 2), Period { ..quarterly(1, 1), series: 2 }]))
    == "1 2 3 4 | 1 2 3 4"
}

test "a period can't skip volumes of its series" {
  periods = [quarterly(1, 1), quarterly(2, 3), quarterly(5, 5)]
  expect numbers(pattern(periods)) fails :skipped_volumes(volumes)
    and notation.statement_text([volumes]) == "v.4"

  second_series = [quarterly(1, 2), quarterly(6, 6)].map(period => Period { ..period, series: 2 })
  expect numbers(pattern(second_series)) fails :skipped_volumes(volumes)
    and notation.statement_text([volumes]) == "ser.2:v.3-ser.2:v.5"
}

test "a period that's out of place isn't taken for a skipped one" {
  expect numbers(pattern([quarterly(1, 1), quarterly(3, 3), quarterly(2, 2)])) fails :out_of_order(
    _
  )
}

fn in_series(series: [Count]) -> Pattern {
  pattern(series.map(one => Period { ..quarterly(1, 1), series: one }))
}

test "the periods can start at any series, but can't skip one" {
  expect numbers(in_series([7, 8])) == "1 2 3 4 | 1 2 3 4"
  expect numbers(in_series([1, 3, 2])) fails :out_of_order(_)
  expect numbers(in_series([2, 3, 1 << 56])) fails error
    and error.message().starts_with("the periods skip series 4 to {(1 << 56) - 1}; ")
}

test "a jump can be declared, and a series may start at any volume" {
  periods = [
    quarterly(3, 3),
    quarterly(4, 6),
    quarterly(7, 7),
    Period { ..quarterly(9, 9), series: 2 },
  ]
  expect numbers(pattern(periods, never_published: ["v.4-v.6"])) == "1 2 3 4 | 1 2 3 4 | 1 2 3 4"
}

test "a year can have several volumes" {
  period = Period { ..quarterly(7, 9), issues_per_volume: 1, volumes_per_year: 2 }
  expect pattern([period]).published().issues.map(issue => issue.year) == [1990, 1990, 1991]
}

test "a period combines the same places in each volume" {
  period = Period { ..quarterly(1, 2), numbering: :continuous, combined: ["2/3"] }
  expect numbers(pattern([period])) == "1 2/3 4 | 5 6/7 8"
}

test "a period's combined issues have to fit" {
  with_entries = [Period { ..quarterly(1, 1), combined: [each("0/1", "4/5")] }]
  expect numbers(pattern(with_entries)) fails :not_planned(_)
  expect numbers(pattern([Period { ..quarterly(1, 1), combined: ["2"] }])) fails :not_combined(_)
  expect numbers(pattern([
    Period { ..quarterly(1, 1), combined: ["1/2", "2/3"] },
  ])) fails :combined_twice(_)
}

fn with_double_issues(combined: [Text] = [], never_published: [Text] = []) -> Text {
  numbers(pattern([Period { ..quarterly(1, 2), combined: ["2/3"] }], combined, never_published))
}

test "one volume can combine more than the others" {
  expect with_double_issues(combined: ["v.2:no.2/4"]) == "1 2/3 4 | 1 2/4"
}

test "what was never published is left out" {
  expect with_double_issues(never_published: ["v.1:no.2/3"]) == "1 4 | 1 2/3 4"
  expect with_double_issues(never_published: ["v.1:no.4-v.2:no.1"]) == "1 2/3 | 2/3 4"
  expect with_double_issues(never_published: ["v.1", "v.1:no.1"]) == "1 2/3 4"
}

test "what was never published is remembered" {
  published = pattern([quarterly(1, 2)], ["v.2:no.1/2"], ["v.1:no.4-v.2:no.1/2"]).published()
  expect published.never_published.map(notation.issue_text) == ["v.1:no.4", "v.2:no.1/2"]
}

test "an exception that doesn't match the periods is refused" {
  entry = each("v.3", "v.2-v.3", "v.2-v.1", "v.1:no.2", "v.1:no.3", "v.1:no.4-5", "ser.2:v.1")
  expect with_double_issues(never_published: [entry]) fails :not_planned(_)
}

test "a combined issue is one run of whole issues" {
  expect with_double_issues(combined: [
    each("", "v.1", "v.1:no.1", "v.1:no.1/3-4"),
  ]) fails :not_combined(_)
  expect with_double_issues(combined: ["v.1:no.3/4"]) fails :not_planned(_)
  expect with_double_issues(combined: ["v.1:no.1/3", "v.1:no.2/4"]) fails :combined_twice(_)
  expect with_double_issues(combined: ["1/2"]) fails :unreadable(_, _)
}

// v.1 and v.2 are for 1990, though v.2 is due in 1991. v.3 begins in 1991 and ends in 1993.
const uneven: List<Period> = [
  Period { ..quarterly(1, 3), issues_per_volume: 2, volumes_per_year: 2, months: [9, 12, 3, 6] },
  Period { ..quarterly(3, 3), issues_per_volume: 1, first_number: 3, first_year: 1993 },
  Period { ..quarterly(1, 1), series: 2, first_year: 1992 },
]

test "a year is accepted just if the periods give it to its volume, wherever it's written" {
  (volume, years) =
    each(("v.1", "1990"), ("v.2", "1990"), ("v.3", "1991 1993"), ("ser.2:v.1", "1992"))
  year = "{each(1989..=1994)}"
  (combined, never_published) = each(
    ("V:no.1/2(Y)", ""),
    ("", "V(Y)"),
    ("", "V:no.1(Y)"),
    ("", "V:no.1-2(Y)"),
    ("", "V(Y)-ser.2:v.1(1992)"),
    ("", "v.1(1990)-V(Y)"),
    ("", "v.1:no.1, V(Y)"),
    ("v.3:no.1/3", "V(Y)"),
  )

  entries = [combined, never_published].map(entry => entry.replace("V", volume).replace("Y", year))
  declared = pattern(uneven, entries[..1].filter(entry => entry != ""), entries[1..])
  if years.contains(year) {
    _ = declared.published()
  } else {
    expect declared.published() fails error
      and error.message()
        .contains("has {volume} in {year}, but the periods put it in {years.replace(" ", " or ")};")
  }
}

test "the entries are checked in order, and their years last" {
  expect with_double_issues(["v.3:no.1/2", "?"], ["?"]) fails :not_planned("v.3:no.1/2")
  expect with_double_issues(["v.1:no.1/3(1066)"], ["v.1(1066)", "?"]) fails :unreadable("?", _)
  expect with_double_issues(["v.1:no.1/3(1066)"], ["v.1(1066)"]) fails :wrong_year(entry, _, _, _)
    and entry == "v.1:no.1/3(1066)"
}

fn due_months(declared: Pattern) -> Text {
  declared.published().issues.map(issue => "{issue.due}").join(" ")
}

test "a year's numbers are spread over its months, from January" {
  expect due_months(pattern([quarterly(1, 1)])) == "1990-01 1990-04 1990-07 1990-10"

  five_a_year = Period { ..quarterly(1, 1), issues_per_volume: 5 }
  expect due_months(pattern([five_a_year])) == "1990-01 1990-03 1990-05 1990-08 1990-10"

  two_volumes = Period { ..quarterly(7, 9), issues_per_volume: 2, volumes_per_year: 2 }
  expect due_months(pattern([two_volumes])) == "1990-01 1990-04 1990-07 1990-10 1991-01 1991-04"

  countless = Period { ..quarterly(1, 1), issues_per_volume: 1000, volumes_per_year: 1 << 56 }
  expect due_months(pattern([countless])).ends_with(" 1990-01")
}

test "once the months go down they're in the next year, though the year that's shown isn't" {
  terms = pattern([
    Period { ..quarterly(1, 3), issues_per_volume: 2, volumes_per_year: 2, months: [9, 12, 3, 3] },
  ])
  expect due_months(terms) == "1990-09 1990-12 1991-03 1991-03 1991-09 1991-12"
  expect terms.published().issues.map(issue => issue.year) == [1990, 1990, 1990, 1990, 1991, 1991]
}

test "any other list of months is refused" {
  listed = each("", "1 4 7", "1 4 7 10 12", "0 4 7 10", "1 4 7 13", "9 3 12 6", "4 3 2 2")
  months = listed.words().filter_map(word => word.to_int())
  expect due_months(pattern([Period { ..quarterly(1, 1), months }])) fails :bad_months(_, _)
}

test "a combined issue is due with its last number" {
  expect due_months(pattern([Period { ..quarterly(1, 1), combined: ["2/3"] }]))
    == "1990-01 1990-07 1990-10"

  later = Period { ..quarterly(1, 1), first_number: 5, first_year: 1991 }
  across_periods = pattern([quarterly(1, 1), later], combined: ["v.1:no.2/7"])
  expect due_months(across_periods) == "1990-01 1991-07 1991-10"
  expect across_periods.published().issues[1].year == 1990
}

fn open_from(first_volume: Size, volumes_per_year: Count = 1) -> Period {
  Period { first_volume, first_year: 1990, issues_per_volume: 4, volumes_per_year }
}

fn last_issue(declared: Pattern, year: Int) -> Text {
  issues = declared.published(Month.of(year, each(1, 12))).issues
  notation.issue_text(issues[issues.size - 1])
}

test "an open period plans the volumes of the year after --as-of" {
  expect last_issue(pattern([open_from(5)]), 1991) == "v.7:no.4"
  expect last_issue(pattern([open_from(5, volumes_per_year: 3)]), 1989) == "v.7:no.4"
}

test "an open period plans its first volume, however far off that is" {
  expect last_issue(pattern([open_from(5, volumes_per_year: 3)]), each(0, 1988)) == "v.5:no.4"
}

test "only the last period can be open" {
  expect last_issue(pattern([quarterly(1, 4), open_from(5)]), 1990) == "v.6:no.4"

  next = Period { ..each(quarterly(1, 1), open_from(1)), series: 2 }
  expect last_issue(pattern([open_from(1), next]), 1990) fails :open_before_last(_)
}

test "an open period can't skip volumes either" {
  expect last_issue(pattern([quarterly(1, 3), open_from(5)]), 1990) fails :skipped_volumes(_)
}

test "an exception beyond an open period's volumes is refused" {
  expect last_issue(pattern([open_from(1)], never_published: ["v.2"]), 1990) == "v.1:no.4"

  beyond = each(
    pattern([open_from(1)], never_published: ["v.2-v.3"]),
    pattern([open_from(1)], combined: ["v.3:no.1/2"]),
  )
  expect last_issue(beyond, 1990) fails :not_planned(_)
}

test "an open period's volumes count toward the million numbers" {
  period = open_from(1, volumes_per_year: each(125_001, 1 << 56))
  expect last_issue(pattern([period]), each(1990, 9999)) fails :too_large(true)
}
