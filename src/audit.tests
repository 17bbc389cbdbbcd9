import ./consortium { Consortium }

const monthly = `[{"id": "j", "title": "J", "never_published": ["v.1:no.11"], "periods": [`
  + `{"first_volume": 1, "last_volume": 1, "first_year": 1990, "issues_per_volume": 12}]}]`

// Audits the first of the libraries, each of which is given with the numbers that it holds.
fn audit_first(shelves: [(Str, Str)], as_of: Month? = none) -> List<(Text, Size, Fault)> {
  var rows = "library,journal,series,volume,number\n"
  for (library, numbers) in shelves {
    for number in numbers.words() { rows.add("{library},j,,1,{number}\n") }
  }

  var libraries = Consortium.from_patterns(monthly)
  libraries.add_holdings(rows)
  journal = libraries.journals.get("j") else panic("it's declared")
  findings(journal.published, listings_of(journal, as_of)[0], Holders.of(journal))
    .map(finding => (notation.statement_text([finding.range]), finding.issue_count, finding.fault))
}

test "a gap that was glossed over is reported with its holders" {
  expect audit_first([("A", "1 4"), ("B", "2 3"), ("C", "1 2 3")])
    == [("v.1:no.2-3(1990)", 2, :not_on_shelf(["B", "C"]))]
}

test "a gap is split where its holders change" {
  expect audit_first([("A", "1 4"), ("B", "2")])
    == [("v.1:no.2(1990)", 1, :not_on_shelf(["B"])), ("v.1:no.3(1990)", 1, :not_on_shelf([]))]
}

test "a library whose old statement has the same fault isn't a holder" {
  expect audit_first([("A", "1 3"), ("B", "1 3")]) == [("v.1:no.2(1990)", 1, :not_on_shelf([]))]
}

test "a gap that the old statement showed isn't a fault" {
  expect audit_first([("A", "1 5")]) == []
}

test "glossing over an issue that never appeared isn't a fault" {
  expect audit_first([("A", "10 12")]) == []
}

test "a gap is split where an issue never appeared" {
  OldSummarizer.summarize.answer_next("v.1:no.8-12")
  expect audit_first([("A", "8")])
    == [("v.1:no.9-10(1990)", 2, :not_on_shelf([])), ("v.1:no.12(1990)", 1, :not_on_shelf([]))]
}

test "issues that the old statement left out are reported" {
  OldSummarizer.summarize.answer_next("v.1:no.9")
  expect audit_first([("A", "9 10 12")]) == [("v.1:no.10-12(1990)", 2, :not_listed)]
}

test "an issue is out once it's due" {
  OldSummarizer.summarize.answer_next("v.1")
  expect audit_first([("A", "1")], as_of: Month.of(1990, 3))
    == [("v.1:no.2-3(1990)", 2, :not_on_shelf([]))]
}

test "an issue is out before it's due if any library has it or a later one" {
  OldSummarizer.summarize.answer_next("v.1")
  expect audit_first([("A", "1"), ("B", "3")], as_of: Month.of(1989, 1))
    == [("v.1:no.2(1990)", 1, :not_on_shelf([])), ("v.1:no.3(1990)", 1, :not_on_shelf(["B"]))]
}

test "an issue that came early is still reported if it isn't listed" {
  OldSummarizer.summarize.answer_next("v.1:no.1")
  expect audit_first([("A", "1 2")], as_of: Month.of(1989, 1))
    == [("v.1:no.2(1990)", 1, :not_listed)]
}

test "an old statement's years are ignored" {
  OldSummarizer.summarize.answer_next("v.1:no.1-2(1066)")
  expect audit_first([("A", "1 2")]) == []
}

test "an old statement that can't be read isn't passed over" {
  OldSummarizer.summarize.answer_next("most of 1990")
  expect audit_first([("A", "1")]) fails NoOldStatement { journal: "j", library: "A", .. }
}
