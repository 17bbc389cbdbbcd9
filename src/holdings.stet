// Reads which issues are on each library's shelves.
part of consortium

data Row is csv.Csv { library: Name, journal: Text, series: Count?, volume: Size, number: Text }

// A row names an issue of its volume if all of its numbers are on that issue's cover.
spec fn Row.names(self, issue: Issue) -> Bool {
  numbers = notation.parse_numbers(@number) catch _ { return false }
  issue.volume.series == (@series else 1)
    and issue.volume.number == @volume
    and issue.numbers.first <= numbers.first
    and numbers.last <= issue.numbers.last
}

pub fn Consortium.add_holdings(edit self, holdings_csv: [u8]) {
  proved require @has_one_spelling_each()

  // No row is passed over: each line is read by the loop, and by itself.
  claim if succeeds { Consortium.add_rows(_, :holdings, holdings_csv) returned _ }
  claim before csv_file.read_row_line(_, line) { is_next_line(holdings_csv, line) }
  claim if succeeds { has_read_every_line(:holdings, holdings_csv) }
  claim never uses csv.LineReader.add_line except [csv_file.check_header, Consortium.add_rows]

  // Each row of an accepted file is shelved as it was read, and nothing else is.
  claim if succeeds { @has_every_decoded_row() }
  claim @adds_only_decoded_rows_to(old self)
  claim @subscriptions == old @subscriptions

  claim if succeeds { @has_one_spelling_each() }
  claim if succeeds { has_decoded_one_spelling_each() }
  claim if fails BadInput(input) { not input.problems.is_empty() }

  csv_file.check_header(holdings_csv, csv.column_names<Row>())
  @add_rows(:holdings, holdings_csv)
}

fn Consortium.shelve(edit self, row: Row) {
  // A row is refused only if it isn't a published issue of a declared journal.
  claim succeeds
    == ((old @journals).get(row.journal) is some(journal)
      and journal.published.issues.any(issue => row.names(issue)))
  claim @rows == if succeeds { old @rows + [row] } else { old @rows }

  edit journal = @journals.get(row.journal) else fail no_pattern(row.journal)
  journal.add_copy(row.library, row.position_in(journal.published))
  @rows = proof_only(@rows + [row])
}

// Finds the one published issue that has all of the row's numbers.
fn Row.position_in(self, published: Published) -> Size {
  claim if succeeds { result < published.issues.size }
  claim every at, issue in published.issues { @names(issue) == (succeeds and result == at) }

  numbers = notation.parse_numbers(@number) catch _ {
    fail BadRow { reason: "\"{@number}\" isn't an issue number such as 3 or 7/8" }
  }

  named = Endpoint {
    volume: Volume { series: @series else first_series, number: @volume },
    numbers,
  }

  (start, end) = Range { from: named, to: named }.locate(published)
  if published.issues[start..end] is [issue] and issue.numbers.contains(numbers) { return start }
  fail BadRow { reason: "{notation.endpoint_text(named)} isn't a published issue of {@journal}" }
}
