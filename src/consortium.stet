// All the journals, with each library's shelves and subscriptions, as the three files give them.
part holdings, rows, subscriptions

import csv
import json
import ./bad_input { BadInput, on_line }
import ./csv_file { BadRow }
import ./issues { Issue, Published, Volume, first_series }
import ./journals { Journal }
import ./months { Month }
import ./notation
import ./patterns { Count, Name, Pattern }
import ./patterns_file
import ./ranges { Endpoint, Range }
import ./spellings { File, Spellings }
import ./terms { Term }

// `rows` has the rows of the holdings that were accepted, and `subscriptions` those of their file.
pub type Consortium {
  pub readonly journals: Map<Text, Journal>,
  libraries: Spellings,
  rows: ProofOnly<List<Row>> = proof_only([]),
  subscriptions: ProofOnly<List<Subscription>> = proof_only([]),
}
  claim every id, journal in @journals { journal.id == id }

  // **Exact shelves.** A library holds the issues that its own rows name, and no others.
  claim every id, journal in @journals {
    every library: Text {
      every at, issue in journal.published.issues {
        journal.is_held(library, at)
          == @rows.any(row => row.journal == id and row.library == library and row.names(issue))
      }
    }
  }

  // **Exact subscriptions.** A library subscribes for the months of its own rows, and no others.
  claim every id, journal in @journals {
    every library: Text {
      every month: Month {
        journal.is_subscribed(library, month)
          == @subscriptions.any(row => row.is_for(id, library, month))
      }
    }
  }

  // Every row names something that's declared, so the two claims above leave none out.
  claim every row in @subscriptions { @journals.has(row.journal) }
  claim every row in @rows {
    @journals.get(row.journal) is some(journal)
      and journal.published.issues.any(issue => row.names(issue))
  }

  // Adding rows changes no journal's published issues.
  claim every method {
    @journals.keys() == (old @journals).keys() and every id, was in old @journals {
      @journals.get(id) is some(journal)
        and journal.title == was.title
        and journal.claim_after == was.claim_after
        and journal.published == was.published
        and journal.unplanned_year == was.unplanned_year
    }
  }

// Says that no library is spelled in two ways, in either file or between them.
pub spec fn Consortium.has_one_spelling_each(self) -> Bool {
  @libraries.agree()
    and @rows.all(row => @libraries.has(row.library))
    and @subscriptions.all(row => @libraries.has(row.library))
}

pub fn Consortium.from_patterns(patterns_json: [u8], as_of: Month? = none) -> Consortium {
  claim if succeeds { result.rows.is_empty() and result.subscriptions.is_empty() }
  claim if succeeds { result.has_one_spelling_each() }

  // Each pattern in the file gets a journal of its own, in the same order.
  claim if succeeds {
    any json.decode_strict<List<Pattern>> returned declared {
      result.journals.keys() == declared.map(pattern => pattern.id) and every pattern in declared {
        result.journals.get(pattern.id) is some(journal) and journal.follows(pattern, as_of)
      }
    }
  }

  claim if succeeds {
    every json.decode_strict<List<Pattern>> returned declared {
      every pattern in declared {
        pattern.is_acceptable(as_of) and pattern.has_only_planned_years(as_of)
      }
    }
  }

  declared = patterns_file.parse(patterns_json)
  var journals = Map<Text, Journal>(), problems = List<Text>()
  for done, pattern in declared {
    invariant every id, journal in journals { journal.id == id and journal.is_at_no_library() }
    invariant if problems.is_empty() {
      journals.keys() == declared[..done].map(earlier => earlier.id)
    }

    invariant if problems.is_empty() {
      every earlier in declared[..done] {
        journals.get(earlier.id) is some(journal) and journal.follows(earlier, as_of)
      }
    }

    invariant not problems.is_empty() or every earlier in declared[..done] {
      earlier.is_acceptable(as_of) and earlier.has_only_planned_years(as_of)
    }

    if journals.has(pattern.id) { problems.push("journal {pattern.id}: it's declared twice") }
    journal = Journal.of(pattern, as_of) catch e {
      problems.push("journal {pattern.id}: {e.message()}")
      continue
    }

    journals[pattern.id] = journal
  }

  if not problems.is_empty() { fail BadInput { problems } }
  Consortium { journals, libraries: Spellings() }
}
