// The new statements, as a CSV file to load into the catalog.
import csv
import ./condense { condense, gaps }
import ./consortium { Consortium }
import ./journals { Journal, Shelf }
import ./notation
import ./statement { Statement }
import ./years { Years }

const header: List<Text> = ["journal", "library", "statement", "gaps"]

pub fn statements_csv(consortium: Consortium, by_years: Bool = false) -> Text {
  // Each row after the header is the one for a real shelf.
  claim before csv.Writer.write_row(_, cells) { cells == header or row_for returned cells }
  claim before row_for(journal, shelf, years) {
    consortium.journals.get(journal.id) is some(declared)
      and identical(journal, declared)
      and journal.has_shelf(shelf)
      and (years is not none) == by_years
  }

  // Each library that holds any of a journal has a row for it.
  claim every id, journal in consortium.journals {
    every library: Text {
      every at in 0..journal.published.issues.size {
        not journal.is_held(library, at) or has_row(id, library)
      }
    }
  }

  var writer = csv.Writer.for_programs(',', line_ending: :lf)
  writer.write_row(header)
  for _, journal in consortium.journals {
    invariant every id, done in consortium.journals {
      every library: Text {
        every at in 0..done.published.issues.size {
          _rest.has(id) or not done.is_held(library, at) or has_row(id, library)
        }
      }
    }

    years = if by_years { some(Years.of(journal.published, journal.unplanned_year)) } else { none }
    shelves = journal.shelves()
    for done, shelf in shelves {
      invariant every earlier in shelves[..done] { has_row(journal.id, earlier.library) }

      writer.write_row(row_for(journal, shelf, years))
    }
  }

  writer.take_text()
}

spec fn has_row(journal: Str, library: Str) -> Bool {
  any csv.Writer.write_row(_, cells) returned _ {
    cells.size == 4 and cells[0] == journal and cells[1] == library
  }
}

// `years` is only given for `--years`.
fn row_for(journal: Journal, shelf: Shelf, years: Years?) -> List<Text> {
  proved require if years is some(known) {
    known.are_of(journal.published) and known.unplanned == journal.unplanned_year
  }

  claim result.size == 4 and result[0] == journal.id and result[1] == shelf.library
  claim if years is none {
    notation.parse_statement(result[2]) == condense(journal.published, shelf.held)
      and notation.parse_statement(result[3]) == gaps(journal.published, shelf.held)
  }

  claim if years is some(known) {
    known.are_shortened(
      notation.parse_public(result[2]),
      condense(journal.published, shelf.held),
      journal.published,
      :held,
    )
      and known.are_shortened(
        notation.parse_public(result[3]),
        gaps(journal.published, shelf.held),
        journal.published,
        :missing,
      )
  }

  // **Exact.** By its years too, a statement has every issue that's held, and no other.
  claim if years is not none {
    every at, issue in journal.published.issues {
      notation.parse_public(result[2]).any(range => range.covers(issue)) == shelf.held[at]
    }
  }

  if years is some(known) {
    held = known.shorten_all(condense(journal.published, shelf.held), journal.published, :held)
    lacked = known.shorten_all(gaps(journal.published, shelf.held), journal.published, :missing)
    return [journal.id, shelf.library, notation.public_text(held), notation.public_text(lacked)]
  }

  statement = Statement.of_holdings(journal.published, shelf.held)
  missing = notation.statement_text(gaps(journal.published, shelf.held))
  [journal.id, shelf.library, statement.text, missing]
}
