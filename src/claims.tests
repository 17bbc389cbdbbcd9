import ./bad_input { BadInput }
import ./consortium { Consortium }

// Lists one library's claims for the first volume of a monthly of 1990, whose no.4 never appeared.
// Each term is the two last cells of a subscription. Another library holds no.12.
fn claimed(held: Str, terms: [Text], as_of: Str, fields: Str = "") -> Text {
  month = Month.read(as_of) else panic("it's a month")
  period = `{"first_volume": 1, "last_volume": 1, "first_year": 1990, "issues_per_volume": 12}`
  var libraries = Consortium.from_patterns(
    `[{"id": "j", "title": "J", "never_published": ["v.1:no.4"], "periods": [`
      + period
      + "]{fields}}]",
    month,
  )
  rows = held.words().map(number => "A,j,,1,{number}\n").join("")
  libraries.add_holdings("library,journal,series,volume,number\nB,j,,1,12\n{rows}")
  libraries.add_subscriptions(
    "library,journal,from,to\n" + terms.map(term => "A,j,{term}\n").join("")
  )

  journal = libraries.journals.get("j") else panic("it's declared")
  claims_for(journal, month)
    .map(one => "{journal.published.issues[one.at].numbers.first} {one.reason.name}")
    .join(", ")
}

test "an issue is overdue two months after it's due, whoever else has a later one" {
  expect claimed("", ["1990-01,"], "1990-02") == ""
  expect claimed("", ["1990-01,"], "1990-03") == "1 overdue"
}

test "a journal can say how long to wait" {
  expect claimed("", ["1990-01,"], "1990-02", `, "claim_after": 0`) == "1 overdue, 2 overdue"
  expect claimed("", ["1990-01,"], "1991-01", `, "claim_after": 12`) == "1 overdue"
  expect claimed("2", ["1990-01,"], "9999-12", ", \"claim_after\": {Int.max_value()}")
    == "1 skipped"
}

test "claim_after has to be a whole number, 0 or more" {
  value = each("-1", "1.5", `"2"`, "null")
  expect claimed("", [], "1990-01", ", \"claim_after\": {value}") fails BadInput {
    problems: [problem],
  }
    and problem.starts_with("journal j: ")
    and problem.contains("claim_after")
}

test "a skipped issue is claimed even before it's due, unless it never appeared" {
  expect claimed("1 2 6", ["1990-01,"], each("1989-01", "1990-08")) == "3 skipped, 5 skipped"
}

test "only the months of a subscription are claimed, even after it has ended" {
  expect claimed("11", ["1990-02,1990-03", "1990-09,1990-09"], "2000-01")
    == "2 skipped, 3 skipped, 9 skipped"
  expect claimed("11", [], "2000-01") == ""
}

test "overlapping subscriptions claim an issue once" {
  terms: List<Text> = [
    "1990-11,", "1990-06,1990-06", "1990-05,1990-07", "1990-11,", "1990-12,1990-12",
  ]
  expect claimed("", terms, "2000-01") == "5 overdue, 6 overdue, 7 overdue, 11 overdue, 12 overdue"
}
