import ./journals { Shelf, Subscriber }

const period = `{"first_volume": 1, "last_volume": 1, "first_year": 1990, "issues_per_volume": 6, "combined": ["2/3"]}`

// Its issues are no.1, no.2/3, no.4 and no.5.
const tides = "\{\"id\": \"tides\", \"title\": \"Tides\", \"periods\": [{period}], \"never_published\": [\"v.1:no.6\"]}"

const header = "library,journal,series,volume,number\n"

fn shelves(holdings_csv: Str) -> List<Shelf> {
  var consortium = Consortium.from_patterns("[{tides}]")
  consortium.add_holdings(holdings_csv)
  consortium.journals.values().flat_map(journal => journal.shelves())
}

fn problems(holdings_csv: Str) -> List<Text> {
  _ = shelves(holdings_csv) catch e { return e.problems }
  []
}

test "rows can come in any order, and more than once" {
  expect shelves("{header}West,tides,,1,5\n East , tides,1,1,1\nWest,tides,,1,4\nWest,tides,,1,5")
    == [
      Shelf { library: "East", held: [true, false, false, false] },
      Shelf { library: "West", held: [false, false, true, true] },
    ]
}

test "a combined issue is held under any of its numbers" {
  number = each("2", "3", "2/3")
  expect shelves("{header}East,tides,,1,{number}")[0].held == [false, true, false, false]
}

test "a row has to be one published issue" {
  number = each("0", "6", "7", "4/5", "1/3", "5/6")
  expect problems("{header}East,tides,,1,{number}")
    == ["line 2: v.1:no.{number} isn't a published issue of tides"]
}

test "every bad row is reported" {
  rows = """
    East,tydes,,1,1
    East,tides,2,1,1
    East,tides,,1,May
    East,tides,,-1,1
    ,tides,,1,1
    East,tides
    """
  expect problems(header + rows) == [
    `line 2: journal "tydes" has no pattern`,
    "line 3: ser.2:v.1:no.1 isn't a published issue of tides",
    `line 4: "May" isn't an issue number such as 3 or 7/8`,
    "line 5: volume must be at least 0, and not too large",
    "line 6: library can't be blank",
    "line 7: {csv.ErrorKind.wrong_cell_count.message()}",
  ]
}

test "a stray quote doesn't hide the bad rows after it" {
  expect problems("{header}East,tides,,1,1\"\nEast,tides,,1,6\n") == [
    "line 2: {csv.ErrorKind.bare_quote.message()}",
    "line 3: v.1:no.6 isn't a published issue of tides",
  ]
}

table Sample       | text: Str                    | is_bad: Bool {
  good             | "East,tides,,1,1"            | false
  quoted           | `"East, ""E""",tides,,1,"4"` | false
  blank            | ""                           | false
  unpublished      | "East,tides,,1,6"            | true
  undeclared       | "East,tydes,,1,1"            | true
  bad_cell         | "East,tides,,one,1"          | true
  short            | "East,tides"                 | true
  long             | "East,tides,,1,1,1"          | true
  stray_quote      | `East",tides,,1,1`           | true
  text_after_quote | `"East"ern,tides,,1,1`       | true
  stray_return     | "Ea\rst,tides,,1,1"          | true
  quoted_return    | "\"Ea\rst\",tides,,1,1"      | true
  ditto_first      | `",tides,,1,1`               | true
  ditto_last       | `East,tides,,1,"`            | true
  on_two_lines     | "\"Far\nEast\",tides,,1,1"   | true
}

test "exactly the bad rows are listed, whatever comes before them" (
  samples: List<Sample>,
  has_returns: Bool,
  has_open_quote: Bool,
) {
  var file = copy header, expected = List<Text>()
  for sample in samples {
    for line in sample.text.split('\n') {
      if sample.is_bad { expected.push("line {file.count("\n") + 1}") }
      file.add("{line}\n")
    }
  }

  if has_open_quote {
    expected.push("line {file.count("\n") + 1}")
    file.add(`East,tides,,1,"1`)
  }

  if has_returns { file = file.replace("\n", "\r\n") }
  expect problems(file).map(problem => Text(problem.cut(':').0)) == expected
}

test "every line of an accepted file puts its issue on a shelf, whatever the notes are" {
  var file = "library,journal,series,volume,number,note"
  for library in ["A", "B", "C"] {
    file.add(each("", `"`, `"torn`, `12"`))
    file.add("{each("\n", "\r\n", "\r")}{library},tides,,1,1,")
  }

  file.add(each("", `"`))
  shelved = shelves(file) catch _ { return }
  expect shelved.map(shelf => shelf.library) == ["A", "B", "C"]
}

test "a quote in the header has to close on its line too" {
  (blank, later) = (each("", "\n", "\u{feff}\r\n"), each("", `"`, `"torn"`))
  file = "{blank}library,journal,series,volume,number,\"note\nEast,tides,,1,1,{later}\n"
  expect problems(file) == ["line {blank.count("\n") + 1}: a quote isn't closed on this line"]
}

test "a malformed header is all that's reported, for its first fault" {
  (first, kind) = each((`a"b`, csv.ErrorKind.bare_quote), ("a\rb", :bare_cr))
  note = first + each("", "\rc", `,"open`)
  expect problems("\n{header.trim()},{note}\nEast,tides,,1,6,\n") == ["line 2: {kind.message()}"]
}

test "a header's columns can be read past a quoted line break, so the bad rows are listed too" {
  expect problems("{header.trim()},\"a\rb\"\nEast,tides,,1,6,\n") == [
    "line 1: {csv.ErrorKind.bare_cr.message()}",
    "line 2: v.1:no.6 isn't a published issue of tides",
  ]
}

test "a row's open quote is reported before a line break, and that before a stray quote" {
  expect problems("{header}\"Ea\rst,tides,,1,1\nEa\"s\rt,tides,,1,1\n")
    == ["line 2: a quote isn't closed on this line", "line 3: {csv.ErrorKind.bare_cr.message()}"]
}

test "a quoted name is kept exactly" {
  expect shelves("{header}\"East, Far\",tides,,1,1\r\n")[0].library == "East, Far"
}

test "a cell can't have a line break" {
  name = each("Far\nEast", "Far\r\nEast", "Far\rEast")
  expect shelves("{header}\"{name}\",tides,,1,1\r\n") fails BadInput { .. }
  expect shelves("\"{name}\",{header},East,tides,,1,1\r\n") fails BadInput { .. }
}

// Cells with the same `library` differ only in capitals or white space. Those with the same
// `spelling` differ only in the spaces around them.
table Cell       | text: Str           | library: Int | spelling: Int {
  plain          | "Öst Annex"         | 1            | 1
  padded         | " Öst Annex\t"      | 1            | 1
  lower          | "Öst annex"         | 1            | 2
  lower_accent   | "öst Annex"         | 1            | 3
  two_spaces     | "Öst  Annex"        | 1            | 4
  no_space       | "ÖstAnnex"          | 1            | 5
  tab            | "Öst\tAnnex"        | 1            | 6
  no_break       | "Öst\u{a0}Annex"    | 1            | 7
  no_break_after | "Öst Annex\u{a0}"   | 1            | 8
  narrow_upper   | "\u{202f}ÖST ANNEX" | 1            | 9
  zero_width     | "\u{feff}Öst Annex" | 1            | 10
  accent_apart   | "o\u{308}st annex"  | 1            | 11
  no_accent      | "Ost Annex"         | 2            | 12
  hyphen         | "Öst-Annex"         | 3            | 13
  street         | "Straße"            | 4            | 14
  upper_street   | "STRASSE"           | 4            | 15
}

test "each further spelling of a library is listed once, whatever the journals" (
  rows: List<(Cell, Bool)>,
) {
  var file = copy header, expected = List<Text>()
  for at, (cell, is_waves) in rows {
    file.add("{cell.text},{if is_waves { "waves" } else { "tides" }},,1,1\n")
    earlier = rows[..at].map(row => row.0)
    if earlier.any(other => other.spelling == cell.spelling) { continue }
    first = earlier.find_where(other => other.library == cell.library) else continue
    expected.push(
      "line {at + 2}: library \"{cell.text.trim()}\" is spelled \"{earlier[first].text.trim()}\" on line {first + 2}"
    )
  }

  var consortium = Consortium.from_patterns("[{tides}, {tides.replace("tides", "waves")}]")
  var listed = List<Text>()
  consortium.add_holdings(file) catch e {
    listed = e.problems.map(problem => Text(problem.cut(';').0))
  }

  expect listed == expected
}

test "a row's spelling is checked even if it names no issue" {
  expect problems("{header}East,tides,,1,6\neast,tides,,1,1\n")
      .map(problem => Text(problem.cut(';').0))
    == [
      "line 2: v.1:no.6 isn't a published issue of tides",
      `line 3: library "east" is spelled "East" on line 2`,
    ]
}

test "two columns of notes are ignored" {
  expect shelves("library,journal,series,volume,number,note,note\nEast,tides,,1,1,worn,torn\n")
    == [Shelf { library: "East", held: [true, false, false, false] }]
}

table Extra   | heading: Str {
  note        | "note"
  spaced      | " note "
  unnamed     | ""
  capitalized | "Number"
  longer      | "volume title"
  with_comma  | "library,journal"
  series      | "series"
  number      | " number"
}

test "other columns change nothing, but one that's read can't be repeated" (
  extras: List<(Extra, u8, Text)>,
) {
  var headings: List<Text> = ["library", "journal", "series", "volume", "number"]
  var cells: List<Text> = ["East", "tides", "", "1", "4"]
  for (extra, position, cell) in extras {
    at = Int(position) % (cells.size + 1)
    headings.insert(at, extra.heading)
    cells.insert(at, cell)
  }

  var writer = csv.Writer.for_programs(',')
  writer.write_row(headings)
  writer.write_row(cells)
  file = writer.take_text()
  has_line_break = cells.any(cell => cell.has('\n') or cell.has('\r'))
  if has_line_break or extras.any(((extra, _, _)) => extra is :series | :number) {
    expect shelves(file) fails BadInput { .. }
  } else {
    expect shelves(file) == [Shelf { library: "East", held: [false, false, true, false] }]
  }
}

test "a misspelled series column isn't taken for the first series" {
  expect problems("library,journal,Series,volume,number\n") == [`the header has no column "series"`]
}

test "an empty file isn't taken for empty shelves" { expect shelves("") fails BadInput { .. } }

test "a journal has one pattern" {
  expect Consortium.from_patterns("[{tides}, {tides}]") fails BadInput {
    problems: ["journal tides: it's declared twice"],
  }
}

test "only a series' first period can be continuous without a first_number" {
  var periods = List<Text>(), series = 0, is_number_lacking = false
  for volume in 1..=3 {
    opens_series = volume == 1 or each(true, false)
    (numbering, first_number) = (each("restarts", "continuous"), each("", `, "first_number": 1`))
    if opens_series { series += 1 }
    if numbering == "continuous" and first_number == "" and not opens_series {
      is_number_lacking = true
    }

    fields =
      `"series": S, "first_volume": V, "last_volume": V, "first_year": 1990, "issues_per_volume": 2`
        .replace("S", "{series}")
        .replace("V", "{volume}")
    periods.push("\{{fields}, \"numbering\": \"{numbering}\"{first_number}}")
  }

  file = `[{"id": "j", "title": "J", "periods": [` + periods.join(", ") + "]}]"
  if is_number_lacking {
    expect Consortium.from_patterns(file) fails BadInput { problems: [problem] }
      and problem.contains("needs a first_number")
  } else {
    journal = Consortium.from_patterns(file).journals.values()[0]
    expect journal.published.issues.map(issue => issue.numbers.first) == [1, 2, 1, 2, 1, 2]
  }
}

test "a null first_number isn't taken for one that's left out" {
  with_null = tides.replace(`"first_year"`, `"first_number": null, "first_year"`)
  expect Consortium.from_patterns("[{with_null}]") fails BadInput { .. }
}

test "a misspelled field in a pattern is refused" {
  misspelled = tides.replace("never_published", "unpublished")
  expect Consortium.from_patterns("[{misspelled}]") fails BadInput { .. }
}

test "a field that can't be read names its journal" {
  (right, wrong) = each(("1990", "-1"), (`"first_volume": 1`, `"first_volume": 2`), ("title", "x"))
  waves = tides.replace("tides", "waves").replace(right, wrong)
  expect Consortium.from_patterns("[{tides}, {waves}]") fails BadInput { problems: [problem] }
    and problem.starts_with("journal waves: ")
}

// Each slip is a field that's typed in just before another.
table Slip              | before: Str    | typed: Text {
  mistyped              | `"periods"`    | `"claim_after": "x"`
  unknown               | `"periods"`    | `"notes": ""`
  nested_deeply         | `"periods"`    | `"combined": ` + "[".repeat(200) + "]".repeat(200)
  title_twice           | `"periods"`    | `"title": "Again"`
  id_twice              | `"periods"`    | `"id": "other"`
  id_twice_and_mistyped | `"periods"`    | `"id": 7`
  unknown_twice         | `"periods"`    | `"notes": "", "notes": ""`
  twice_in_a_value      | `"periods"`    | `"claim_after": {"a": 1, "a": 2}`
  twice_in_a_period     | `"first_year"` | `"first_volume": 1`
  twice_before_the_id   | `"id"`         | `"claim_after": 1, "claim_after": 1`
}

test "the first journal that can't be read is named, whatever the later ones have" (
  slips: List<Slip?>,
) {
  var patterns = List<Text>()
  for at, slip in slips {
    pattern = tides.replace("tides", "j{at}")
    patterns.push(
      if slip is some(one) {
        pattern.replace(one.before, "{one.typed}, {one.before}")
      } else {
        pattern
      }
    )
  }

  first = slips.find_where(slip => slip is not none) else return
  expect Consortium.from_patterns("[{patterns.join(", ")}]") fails BadInput { problems: [problem] }
    and problem.starts_with("journal j{first}: ")
}

const subscriptions_header = "library,journal,from,to\n"

// East holds an issue, on line 2 of the holdings.
fn subscribers(subscriptions_csv: Str) -> List<Subscriber> {
  var consortium = Consortium.from_patterns("[{tides}]")
  consortium.add_holdings("{header}East,tides,,1,1\n")
  consortium.add_subscriptions(subscriptions_csv)
  consortium.journals.values().flat_map(journal => journal.subscribers())
}

fn subscription_problems(subscriptions_csv: Str) -> List<Text> {
  _ = subscribers(subscriptions_csv) catch e {
    return e.problems.map(problem => Text(problem.cut(';').0))
  }

  []
}

test "a library may have several subscriptions, and needn't hold anything" {
  file = "to,note,from,journal,library\r\n , ,1990-02, tides ,West\r\n\r\n"
    + "1990-03,,1990-03,tides,West\r\n,,1989-12,tides,East"
  (december, february, march) = (Month.of(1989, 12), Month.of(1990, 2), Month.of(1990, 3))
  expect subscribers(file) == [
    Subscriber { library: "East", terms: [Term { from: december, to: none }] },
    Subscriber {
      library: "West",
      terms: [Term { from: february, to: none }, Term { from: march, to: march }],
    },
  ]
}

test "every bad subscription is reported" {
  rows = """
    East,tydes,1990-01,
    East,tides,1990-02,1990-01
    East,tides,1990-1,
    East,tides,1990-01,1990-13
    East,tides,,1990-01
    ,tides,1990-01,
    East,tides,1990-01
    East,tides,1990-01,"
    East,tides,1990-01,"
    east,tides,1990-01,
    West,tides,1990-01,
    We st,tides,1990-01,
    """
  expect subscription_problems(subscriptions_header + rows) == [
    `line 2: journal "tydes" has no pattern`,
    "line 3: to is 1990-01, which is before from",
    "line 4: from must be a month, as YYYY-MM",
    "line 5: to must be a month, as YYYY-MM",
    "line 6: from must be a month, as YYYY-MM",
    "line 7: library can't be blank",
    "line 8: {csv.ErrorKind.wrong_cell_count.message()}",
    "line 9: a quote isn't closed on this line",
    "line 10: a quote isn't closed on this line",
    `line 11: library "east" is spelled "East" on line 2 of the holdings`,
    `line 13: library "We st" is spelled "West" on line 12`,
  ]
}

test "a misspelled or repeated column isn't taken for a subscription that's still running" {
  expect subscription_problems("library,journal,from,To\n") == [`the header has no column "to"`]
  expect subscription_problems("library,journal,from,to,to\n")
    == [`the header has more than one column "to"`]
  expect subscribers("") fails BadInput { .. }
}
