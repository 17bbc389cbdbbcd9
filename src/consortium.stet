// Reads the two inputs: the journals' patterns, and the issues on each library's shelves.
import csv
import json
import ./issues { Published, Volume, first_series }
import ./notation
import ./patterns { Count, Name, Pattern }
import ./ranges { Endpoint, Range }

// `held` says for each published issue whether the library has it.
pub data Shelf { library: Text, held: List<Bool> }

pub type Journal {
  pub readonly id: Text,
  pub readonly title: Text,
  pub readonly published: Published,
  held_by_library: Map<Text, List<Bool>> = Map(),
}

pub type Consortium { pub readonly journals: Map<Text, Journal> }

// Every mistake that was found in a file, so that they can all be mended at once.
pub data BadInput { problems: List<Text> }

pub fn Consortium.from_patterns(patterns_json: Str) -> Consortium {
  declared = json.decode_strict<List<Pattern>>(patterns_json) catch e {
    fail BadInput { problems: ["{e}"] }
  }

  var journals = Map<Text, Journal>(), problems = List<Text>()
  for pattern in declared {
    if journals.has(pattern.id) { problems.push("journal {pattern.id}: it's declared twice") }
    published = pattern.published() catch e {
      problems.push("journal {pattern.id}: {e.message()}")
      continue
    }

    journals[pattern.id] = Journal { id: pattern.id, title: pattern.title, published }
  }

  if not problems.is_empty() { fail BadInput { problems } }
  Consortium { journals }
}

data Row is csv.Csv { library: Name, journal: Text, series: Count?, volume: Size, number: Text }

data BadRow { reason: Text }

pub fn Consortium.add_holdings(edit self, holdings_csv: Str) {
  var rows = csv.named_reader(holdings_csv, ',') catch e {
    fail BadInput { problems: [syntax_problem(e)] }
  }

  var problems = csv.column_names<Row>()
    .filter(column => not rows.names.any(name => name.trim() == column))
    .map(column => "the header has no column \"{column}\"")
  if not problems.is_empty() { fail BadInput { problems } }

  while rows.next() catch e { fail BadInput { problems: problems + [syntax_problem(e)] } } {
    @shelve(rows.decode<Row>(csv.RecordOptions { trim_cells: true })) catch e {
      problems.push(match e {
        csv.RecordError(cell) => "line {rows.line}: {cell.column} {cell.message}"
        BadRow(row) => "line {rows.line}: {row.reason}"
      })
    }
  }

  if not problems.is_empty() { fail BadInput { problems } }
}

fn syntax_problem(error: csv.ParseError) -> Text { "line {error.line}: {error.kind.message()}" }

fn Consortium.shelve(edit self, row: Row) {
  edit journal = @journals.get(row.journal)
    else fail BadRow { reason: "journal \"{row.journal}\" has no pattern" }
  at = row.position_in(journal.published)
  issue_count = journal.published.issues.size
  edit held =
    journal.held_by_library.get_or_insert_by(row.library, () => List.filled(issue_count, false))
  held[at] = true
}

// Finds the one published issue that has all of the row's numbers.
fn Row.position_in(self, published: Published) -> Size {
  numbers = notation.parse_numbers(@number) catch _ {
    fail BadRow { reason: "\"{@number}\" isn't an issue number such as 3 or 7/8" }
  }

  named = Endpoint {
    volume: Volume { series: @series else first_series, number: @volume },
    numbers,
  }

  (start, end) = Range { from: named, to: named }.locate(published)
  if published.issues[start..end] is [issue] and issue.numbers.contains(numbers) { return start }
  fail BadRow { reason: "{notation.endpoint_text(named)} isn't a published issue of {@journal}" }
}

// Returns a shelf for each library that has any of the journal's issues, in order of their names.
pub fn Journal.shelves(self) -> List<Shelf> {
  @held_by_library
    .map((library, held) => Shelf { library, held })
    .sorted_by(shelf => shelf.library[..])
}
