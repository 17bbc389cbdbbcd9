// The issues to claim, as a CSV file.
import csv
import ./claims { Claim, are_all_claims, claims_for }
import ./consortium { Consortium }
import ./holders { Holders }
import ./journals { Journal }
import ./months { Month }
import ./notation
import ./ranges { Endpoint }

const header: List<Text> = ["journal", "library", "issue", "due", "reason", "held_by"]

pub fn claims_csv(consortium: Consortium, as_of: Month) -> Text {
  // Each journal's claims are written just once, in order, and nothing else is but the header.
  claim write_claims.calls.size == consortium.journals.size
  claim before write_claims(_, journal, claims) {
    consortium.journals.values().get(write_claims.calls.size) is some(next)
      and identical(journal, next)
      and are_all_claims(claims, journal, as_of)
  }

  claim before csv.Writer.write_row(_, cells) { cells == header or row_for returned cells }

  var writer = csv.Writer.for_programs(',', line_ending: :lf)
  writer.write_row(header)
  for _, journal in consortium.journals {
    write_claims(edit writer, journal, claims_for(journal, as_of))
  }

  writer.take_text()
}

fn write_claims(edit writer: csv.Writer, journal: Journal, claims: [Claim]) {
  // There's one row for each claim.
  claim csv.Writer.write_row.calls.size == claims.size
  claim before csv.Writer.write_row(_, cells) {
    claims.get(csv.Writer.write_row.calls.size) is some(next)
      and last row_for(of, one, _) returned cells
      and identical(of, journal)
      and one == next
  }

  if claims.is_empty() { return }

  holders = Holders.of(journal)
  for one in claims {
    writer.write_row(row_for(journal, one, holders.groups[holders.group_at[one.at]]))
  }
}

fn row_for(journal: Journal, one: Claim, held_by: [Text]) -> List<Text> {
  // `held_by` names every library that holds the issue, and no other.
  proved require every library: Text { held_by.has(library) == journal.is_held(library, one.at) }

  claim result.size == 6 and result[0] == journal.id and result[1] == one.library
  claim result[4] == one.reason.name and result[5] == held_by.join("; ")

  issue = journal.published.issues[one.at]
  named = Endpoint { volume: issue.volume, numbers: issue.numbers, year: issue.year }
  [
    journal.id,
    one.library,
    notation.endpoint_text(named),
    issue.due.text(),
    one.reason.name,
    held_by.join("; "),
  ]
}
