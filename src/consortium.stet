// Reads the inputs: the journals' patterns, and each library's shelves and subscriptions.
part rows, subscriptions

import csv
import json
import ./bad_input { BadInput, not_utf8, on_line }
import ./csv_file { BadRow }
import ./issues { Issue, Published, Volume, first_series }
import ./months { Month }
import ./notation
import ./patterns { Count, Name, Pattern, Wait }
import ./ranges { Endpoint, Range }
import ./spellings { File, Spellings }
import ./terms { Term }

// `held` says for each published issue whether the library has it.
pub data Shelf { library: Text, held: List<Bool> }

pub type Journal {
  pub readonly id: Text,
  pub readonly title: Text,
  pub readonly claim_after: Wait,
  pub readonly published: Published,
  pub readonly unplanned_year: Int?,  // of the first volume that an open period has yet to plan
  held_by_library: Map<Text, List<Bool>> = Map(),
  terms_by_library: Map<Text, List<Term>> = Map(),
}
  claim every _, held in @held_by_library { held.size == @published.issues.size and held.has(true) }

// Says whether the library has the published issue at this position.
pub spec fn Journal.is_held(self, library: Str, at: Int) -> Bool {
  @held_by_library.get(library) is some(held) and held.get(at) == true
}

// An issue is out once it's due, or once any library has it or a later one. With no month, all are.
pub spec fn Journal.is_out(self, at: Int, as_of: Month?) -> Bool {
  month = as_of else return true
  is_due = @published.issues.get(at) is some(issue) and issue.due.index <= month.index
  is_due or any library: Text {
    any later in at..@published.issues.size { @is_held(library, later) }
  }
}

spec fn Journal.follows(self, pattern: Pattern, as_of: Month?) -> Bool {
  @title == pattern.title
    and @claim_after == pattern.claim_after
    and pattern.stops_before(@unplanned_year, as_of)
    and every issue: Issue {
      @published.issues.has(issue) == pattern.declares(issue, as_of)
    }
    and every issue: Issue {
      @published.never_published.has(issue) == pattern.cancels(issue, as_of)
    }
}

// `rows` has the rows of the holdings that were accepted, and `subscriptions` those of their file.
pub type Consortium {
  pub readonly journals: Map<Text, Journal>,
  libraries: Spellings,
  rows: ProofOnly<List<Row>> = proof_only([]),
  subscriptions: ProofOnly<List<Subscription>> = proof_only([]),
}
  claim every id, journal in @journals { journal.id == id }

  // **Exact shelves.** A library holds the issues that its own rows name, and no others.
  claim every id, journal in @journals {
    every library: Text {
      every at, issue in journal.published.issues {
        journal.is_held(library, at)
          == @rows.any(row => row.journal == id and row.library == library and row.names(issue))
      }
    }
  }

  // **Exact subscriptions.** A library subscribes for the months of its own rows, and no others.
  claim every id, journal in @journals {
    every library: Text {
      every month: Month {
        journal.is_subscribed(library, month)
          == @subscriptions.any(row => row.is_for(id, library, month))
      }
    }
  }

  // Adding rows changes no journal's published issues.
  claim every method {
    @journals.keys() == (old @journals).keys() and every id, was in old @journals {
      @journals.get(id) is some(journal)
        and journal.title == was.title
        and journal.claim_after == was.claim_after
        and journal.published == was.published
        and journal.unplanned_year == was.unplanned_year
    }
  }

// Says that no library is spelled in two ways, in either file or between them.
pub spec fn Consortium.has_one_spelling_each(self) -> Bool {
  @libraries.agree()
    and @rows.all(row => @libraries.has(row.library))
    and @subscriptions.all(row => @libraries.has(row.library))
}

pub fn Consortium.from_patterns(patterns_json: [u8], as_of: Month? = none) -> Consortium {
  claim if succeeds { result.rows.is_empty() and result.subscriptions.is_empty() }
  claim if succeeds { result.has_one_spelling_each() }

  // Each pattern in the file gets a journal of its own, in the same order.
  claim if succeeds {
    any json.decode_strict<List<Pattern>> returned declared {
      result.journals.keys() == declared.map(pattern => pattern.id) and every pattern in declared {
        result.journals.get(pattern.id) is some(journal) and journal.follows(pattern, as_of)
      }
    }
  }

  claim if succeeds {
    every json.decode_strict<List<Pattern>> returned declared {
      every pattern in declared {
        pattern.is_acceptable(as_of) and pattern.has_only_planned_years(as_of)
      }
    }
  }

  if patterns_json.find_invalid_utf8() is some(at) {
    line = 1 + patterns_json[..at].count(byte => byte == '\n')
    fail BadInput { problems: [on_line(line, not_utf8)] }
  }

  declared = json.decode_strict<List<Pattern>>(patterns_json) catch e {
    fail BadInput { problems: [json_problem(e, patterns_json)] }
  }

  var journals = Map<Text, Journal>(), problems = List<Text>()
  for done, pattern in declared {
    invariant every id, journal in journals {
      journal.id == id
        and journal.held_by_library.is_empty()
        and journal.terms_by_library.is_empty()
    }

    invariant if problems.is_empty() {
      journals.keys() == declared[..done].map(earlier => earlier.id)
    }

    invariant if problems.is_empty() {
      every earlier in declared[..done] {
        journals.get(earlier.id) is some(journal) and journal.follows(earlier, as_of)
      }
    }

    invariant not problems.is_empty() or every earlier in declared[..done] {
      earlier.is_acceptable(as_of) and earlier.has_only_planned_years(as_of)
    }

    if journals.has(pattern.id) { problems.push("journal {pattern.id}: it's declared twice") }
    published = pattern.published(as_of) catch e {
      problems.push("journal {pattern.id}: {e.message()}")
      continue
    }

    journals[pattern.id] = Journal {
      id: pattern.id,
      title: pattern.title,
      claim_after: pattern.claim_after,
      published,
      unplanned_year: pattern.unplanned_year(as_of),
    }
  }

  if not problems.is_empty() { fail BadInput { problems } }
  Consortium { journals, libraries: Spellings() }
}

// A field that can't be read is refused along with its journal's name. The error's path is then
// such as [0].periods[1].last_volume.
fn json_problem(error: json.Error, patterns_json: [u8]) -> Text {
  if id_at(error.path, patterns_json) is some(id) { "journal {id}: {error}" } else { "{error}" }
}

// This takes any JSON, so that no mistake hides the name. Of two ids, it gives the first.
fn id_at(path: Str, patterns_json: [u8]) -> Text? {
  position = try path.trim_prefix("[").cut(']').0.to_int()
  options = json.Options { allow_duplicates: true, keep_deeper_raw: true }
  patterns = json.parse_with(patterns_json, options) catch _ { return none }
  fields = patterns.root().item(position).entries() catch _ { return none }
  id = try fields.first_where(field => field.name == "id")
  Text(try id.value.as_text())
}

data Row is csv.Csv { library: Name, journal: Text, series: Count?, volume: Size, number: Text }

// A row names an issue of its volume if all of its numbers are on that issue's cover.
spec fn Row.names(self, issue: Issue) -> Bool {
  numbers = notation.parse_numbers(@number) catch _ { return false }
  issue.volume.series == (@series else 1)
    and issue.volume.number == @volume
    and issue.numbers.first <= numbers.first
    and numbers.last <= issue.numbers.last
}

pub fn Consortium.add_holdings(edit self, holdings_csv: [u8]) {
  proved require @has_one_spelling_each()

  claim if succeeds { Consortium.add_rows(_, :holdings, holdings_csv) returned _ }
  claim if succeeds { @has_one_spelling_each() }
  claim if fails BadInput(input) { not input.problems.is_empty() }

  csv_file.check_header(holdings_csv, csv.column_names<Row>())
  @add_rows(:holdings, holdings_csv)
}

fn Consortium.shelve(edit self, row: Row) {
  // A row is refused only if it isn't a published issue of a declared journal.
  claim succeeds
    == ((old @journals).get(row.journal) is some(journal)
      and journal.published.issues.any(issue => row.names(issue)))
  claim @rows == if succeeds { old @rows + [row] } else { old @rows }

  edit journal = @journals.get(row.journal) else fail no_pattern(row.journal)
  journal.add_copy(row.library, row.position_in(journal.published))
  @rows = proof_only(@rows + [row])
}

fn Journal.add_copy(edit self, library: Str, at: Size) {
  require at < @published.issues.size

  claim identical(self, Journal { ..old self, held_by_library: @held_by_library })
  claim every other: Text {
    every position in 0..@published.issues.size {
      @is_held(other, position)
        == ((old self).is_held(other, position) or (other == library and position == at))
    }
  }

  issue_count = @published.issues.size
  edit held = @held_by_library.get_or_insert_by(library, () => List.filled(issue_count, false))
  held[at] = true
}

// Finds the one published issue that has all of the row's numbers.
fn Row.position_in(self, published: Published) -> Size {
  claim if succeeds { result < published.issues.size }
  claim every at, issue in published.issues { @names(issue) == (succeeds and result == at) }

  numbers = notation.parse_numbers(@number) catch _ {
    fail BadRow { reason: "\"{@number}\" isn't an issue number such as 3 or 7/8" }
  }

  named = Endpoint {
    volume: Volume { series: @series else first_series, number: @volume },
    numbers,
  }

  (start, end) = Range { from: named, to: named }.locate(published)
  if published.issues[start..end] is [issue] and issue.numbers.contains(numbers) { return start }
  fail BadRow { reason: "{notation.endpoint_text(named)} isn't a published issue of {@journal}" }
}

// Says for each published issue whether the library has it. It needn't have any.
pub fn Journal.held_by(self, library: Str) -> List<Bool> {
  claim result.size == @published.issues.size
  claim every at, is_held in result { is_held == @is_held(library, at) }

  if @held_by_library.get(library) is some(held) {
    held
  } else {
    List.filled(@published.issues.size, false)
  }
}

// Says for each published issue whether it's out.
pub fn Journal.issues_out(self, as_of: Month?) -> List<Bool> {
  claim result.size == @published.issues.size
  claim every at, is_out in result { is_out == @is_out(at, as_of) }

  month = as_of else return List.filled(@published.issues.size, true)
  arrived = @end_of_held()
  List.filled_by(
    @published.issues.size,
    at => at < arrived or month.months_since(@published.issues[at].due) >= 0,
  )
}

// Returns the position after the last issue that any library has.
fn Journal.end_of_held(self) -> Size {
  claim result <= @published.issues.size
  claim result == 0 or any library: Text { @is_held(library, result - 1) }
  claim every library: Text {
    every at in result..@published.issues.size { not @is_held(library, at) }
  }

  var end: Size = 0
  for _, held in @held_by_library {
    last = held.find_last_where(is_held => is_held) else panic("a shelf isn't empty")
    end = max(end, last + 1)
  }

  end
}

pub spec fn Journal.has_shelf(self, shelf: Shelf) -> Bool {
  shelf.held.size == @published.issues.size
    and shelf.held.has(true)
    and every at, is_held in shelf.held { is_held == @is_held(shelf.library, at) }
}

// Returns a shelf for each library that has any of the journal's issues, in order of their names.
pub fn Journal.shelves(self) -> List<Shelf> {
  claim every shelf in result { @has_shelf(shelf) }
  claim every library: Text {
    every at in 0..@published.issues.size {
      if @is_held(library, at) { result.any(shelf => shelf.library == library) }
    }
  }

  claim every later in 0..result.size {
    every earlier in 0..later { result[earlier].library < result[later].library }
  }

  @held_by_library
    .map((library, held) => Shelf { library, held })
    .sorted_by(shelf => shelf.library[..])
}
