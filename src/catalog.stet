// The new statements, as a CSV file to load into the catalog.
import csv
import ./condense { gaps }
import ./consortium { Consortium }
import ./notation
import ./statement { Statement }

pub fn statements_csv(consortium: Consortium) -> Text {
  var writer = csv.Writer.for_programs(',', line_ending: :lf)
  writer.write_row(["journal", "library", "statement", "gaps"])
  for _, journal in consortium.journals {
    for shelf in journal.shelves() {
      statement = Statement.of_holdings(journal.published, shelf.held)
      missing = notation.statement_text(gaps(journal.published, shelf.held))
      writer.write_row([journal.id, shelf.library, statement.text, missing])
    }
  }

  writer.take_text()
}
