// Reads the inputs: the journals' patterns, and each library's shelves and subscriptions.
part rows, subscriptions

import csv
import json
import ./bad_input { BadInput, not_utf8, on_line }
import ./csv_file { BadRow }
import ./issues { Issue, Published, Volume, first_series }
import ./journals { Journal }
import ./months { Month }
import ./notation
import ./patterns { Count, Name, Pattern }
import ./ranges { Endpoint, Range }
import ./spellings { File, Spellings }
import ./terms { Term }

// `rows` has the rows of the holdings that were accepted, and `subscriptions` those of their file.
pub type Consortium {
  pub readonly journals: Map<Text, Journal>,
  libraries: Spellings,
  rows: ProofOnly<List<Row>> = proof_only([]),
  subscriptions: ProofOnly<List<Subscription>> = proof_only([]),
}
  claim every id, journal in @journals { journal.id == id }

  // **Exact shelves.** A library holds the issues that its own rows name, and no others.
  claim every id, journal in @journals {
    every library: Text {
      every at, issue in journal.published.issues {
        journal.is_held(library, at)
          == @rows.any(row => row.journal == id and row.library == library and row.names(issue))
      }
    }
  }

  // **Exact subscriptions.** A library subscribes for the months of its own rows, and no others.
  claim every id, journal in @journals {
    every library: Text {
      every month: Month {
        journal.is_subscribed(library, month)
          == @subscriptions.any(row => row.is_for(id, library, month))
      }
    }
  }

  // Adding rows changes no journal's published issues.
  claim every method {
    @journals.keys() == (old @journals).keys() and every id, was in old @journals {
      @journals.get(id) is some(journal)
        and journal.title == was.title
        and journal.claim_after == was.claim_after
        and journal.published == was.published
        and journal.unplanned_year == was.unplanned_year
    }
  }

// Says that no library is spelled in two ways, in either file or between them.
pub spec fn Consortium.has_one_spelling_each(self) -> Bool {
  @libraries.agree()
    and @rows.all(row => @libraries.has(row.library))
    and @subscriptions.all(row => @libraries.has(row.library))
}

pub fn Consortium.from_patterns(patterns_json: [u8], as_of: Month? = none) -> Consortium {
  claim if succeeds { result.rows.is_empty() and result.subscriptions.is_empty() }
  claim if succeeds { result.has_one_spelling_each() }

  // Each pattern in the file gets a journal of its own, in the same order.
  claim if succeeds {
    any json.decode_strict<List<Pattern>> returned declared {
      result.journals.keys() == declared.map(pattern => pattern.id) and every pattern in declared {
        result.journals.get(pattern.id) is some(journal) and journal.follows(pattern, as_of)
      }
    }
  }

  claim if succeeds {
    every json.decode_strict<List<Pattern>> returned declared {
      every pattern in declared {
        pattern.is_acceptable(as_of) and pattern.has_only_planned_years(as_of)
      }
    }
  }

  if patterns_json.find_invalid_utf8() is some(at) {
    line = 1 + patterns_json[..at].count(byte => byte == '\n')
    fail BadInput { problems: [on_line(line, not_utf8)] }
  }

  declared = json.decode_strict<List<Pattern>>(patterns_json) catch e {
    fail BadInput { problems: [json_problem(e, patterns_json)] }
  }

  var journals = Map<Text, Journal>(), problems = List<Text>()
  for done, pattern in declared {
    invariant every id, journal in journals { journal.id == id and journal.is_at_no_library() }
    invariant if problems.is_empty() {
      journals.keys() == declared[..done].map(earlier => earlier.id)
    }

    invariant if problems.is_empty() {
      every earlier in declared[..done] {
        journals.get(earlier.id) is some(journal) and journal.follows(earlier, as_of)
      }
    }

    invariant not problems.is_empty() or every earlier in declared[..done] {
      earlier.is_acceptable(as_of) and earlier.has_only_planned_years(as_of)
    }

    if journals.has(pattern.id) { problems.push("journal {pattern.id}: it's declared twice") }
    journal = Journal.of(pattern, as_of) catch e {
      problems.push("journal {pattern.id}: {e.message()}")
      continue
    }

    journals[pattern.id] = journal
  }

  if not problems.is_empty() { fail BadInput { problems } }
  Consortium { journals, libraries: Spellings() }
}

// A field that can't be read is refused along with its journal's name. The error's path is then
// such as [0].periods[1].last_volume.
fn json_problem(error: json.Error, patterns_json: [u8]) -> Text {
  if id_at(error.path, patterns_json) is some(id) { "journal {id}: {error}" } else { "{error}" }
}

// This takes any JSON, so that no mistake hides the name. Of two ids, it gives the first.
fn id_at(path: Str, patterns_json: [u8]) -> Text? {
  position = try path.trim_prefix("[").cut(']').0.to_int()
  options = json.Options { allow_duplicates: true, keep_deeper_raw: true }
  patterns = json.parse_with(patterns_json, options) catch _ { return none }
  fields = patterns.root().item(position).entries() catch _ { return none }
  id = try fields.first_where(field => field.name == "id")
  Text(try id.value.as_text())
}

data Row is csv.Csv { library: Name, journal: Text, series: Count?, volume: Size, number: Text }

// A row names an issue of its volume if all of its numbers are on that issue's cover.
spec fn Row.names(self, issue: Issue) -> Bool {
  numbers = notation.parse_numbers(@number) catch _ { return false }
  issue.volume.series == (@series else 1)
    and issue.volume.number == @volume
    and issue.numbers.first <= numbers.first
    and numbers.last <= issue.numbers.last
}

pub fn Consortium.add_holdings(edit self, holdings_csv: [u8]) {
  proved require @has_one_spelling_each()

  claim if succeeds { Consortium.add_rows(_, :holdings, holdings_csv) returned _ }
  claim if succeeds { @has_one_spelling_each() }
  claim if fails BadInput(input) { not input.problems.is_empty() }

  csv_file.check_header(holdings_csv, csv.column_names<Row>())
  @add_rows(:holdings, holdings_csv)
}

fn Consortium.shelve(edit self, row: Row) {
  // A row is refused only if it isn't a published issue of a declared journal.
  claim succeeds
    == ((old @journals).get(row.journal) is some(journal)
      and journal.published.issues.any(issue => row.names(issue)))
  claim @rows == if succeeds { old @rows + [row] } else { old @rows }

  edit journal = @journals.get(row.journal) else fail no_pattern(row.journal)
  journal.add_copy(row.library, row.position_in(journal.published))
  @rows = proof_only(@rows + [row])
}

// Finds the one published issue that has all of the row's numbers.
fn Row.position_in(self, published: Published) -> Size {
  claim if succeeds { result < published.issues.size }
  claim every at, issue in published.issues { @names(issue) == (succeeds and result == at) }

  numbers = notation.parse_numbers(@number) catch _ {
    fail BadRow { reason: "\"{@number}\" isn't an issue number such as 3 or 7/8" }
  }

  named = Endpoint {
    volume: Volume { series: @series else first_series, number: @volume },
    numbers,
  }

  (start, end) = Range { from: named, to: named }.locate(published)
  if published.issues[start..end] is [issue] and issue.numbers.contains(numbers) { return start }
  fail BadRow { reason: "{notation.endpoint_text(named)} isn't a published issue of {@journal}" }
}
