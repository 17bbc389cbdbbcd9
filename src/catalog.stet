// The new statements, as a CSV file to load into the catalog.
import csv
import ./condense { condense, gaps }
import ./consortium { Consortium }
import ./issues { Published }
import ./journals { Journal, Shelf }
import ./notation
import ./ranges { Range }
import ./years { Kind, Years }

const header: List<Text> = ["journal", "library", "statement", "gaps"]

// How one journal's whole volumes are shown.
type Style = by_volumes | by_years(Years)

pub fn statements_csv(consortium: Consortium, by_years: Bool = false) -> Text {
  // Each row after the header is the one for a real shelf.
  claim before csv.Writer.write_row(_, cells) { cells == header or row_for returned cells }
  claim before row_for(journal, shelf, style) {
    consortium.journals.get(journal.id) is some(declared)
      and identical(journal, declared)
      and journal.has_shelf(shelf)
      and (style is :by_years(_)) == by_years
  }

  // Each library that holds any of a journal has a row for it.
  claim every id, journal in consortium.journals {
    every library: Text {
      every at in 0..journal.published.issues.size {
        not journal.is_held(library, at) or has_row(id, library)
      }
    }
  }

  var writer = csv.Writer.for_programs(',', line_ending: :lf)
  writer.write_row(header)
  for _, journal in consortium.journals {
    invariant every id, done in consortium.journals {
      every library: Text {
        every at in 0..done.published.issues.size {
          _rest.has(id) or not done.is_held(library, at) or has_row(id, library)
        }
      }
    }

    style = if by_years {
      Style.by_years(Years.of(journal.published, journal.unplanned_year))
    } else {
      Style.by_volumes
    }

    shelves = journal.shelves()
    for done, shelf in shelves {
      invariant every earlier in shelves[..done] { has_row(journal.id, earlier.library) }

      writer.write_row(row_for(journal, shelf, style))
    }
  }

  writer.take_text()
}

spec fn has_row(journal: Str, library: Str) -> Bool {
  any csv.Writer.write_row(_, cells) returned _ {
    cells.size == 4 and cells[0] == journal and cells[1] == library
  }
}

fn row_for(journal: Journal, shelf: Shelf, style: Style) -> List<Text> {
  proved require if style is :by_years(years) {
    years.are_of(journal.published) and years.unplanned == journal.unplanned_year
  }

  claim result.size == 4 and result[0] == journal.id and result[1] == shelf.library
  claim if style is :by_volumes {
    notation.parse_statement(result[2]) == condense(journal.published, shelf.held)
      and notation.parse_statement(result[3]) == gaps(journal.published, shelf.held)
  }

  claim if style is :by_years(years) {
    years.are_shortened(
      notation.parse_public(result[2]),
      condense(journal.published, shelf.held),
      journal.published,
      :held,
    )
      and years.are_shortened(
        notation.parse_public(result[3]),
        gaps(journal.published, shelf.held),
        journal.published,
        :missing,
      )
  }

  // **Exact.** By its years too, a statement has every issue that's held, and no other.
  claim if style is :by_years(_) {
    every at, issue in journal.published.issues {
      notation.parse_public(result[2]).any(range => range.covers(issue)) == shelf.held[at]
    }
  }

  statement = style.text(condense(journal.published, shelf.held), journal.published, :held)
  missing = style.text(gaps(journal.published, shelf.held), journal.published, :missing)
  [journal.id, shelf.library, statement, missing]
}

fn Style.text(self, ranges: [Range], published: Published, kind: Kind) -> Text {
  proved require if self is :by_years(years) { years.are_of(published) }
  proved require every range in ranges { published.issues.any(issue => range.covers(issue)) }

  match self {
    :by_volumes => notation.statement_text(ranges)
    :by_years(years) => notation.public_text(years.shorten_all(ranges, published, kind))
  }
}
