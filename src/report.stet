// The audit of a whole consortium, written for a librarian to read.
import printf
import ./audit { Finding, Listing }
import ./consortium { Consortium, Journal }
import ./notation

pub type Report {
  sections: Text = "",
  statement_count: Int = 0,
  wrong_statement_count: Int = 0,
  not_on_shelf_count: Int = 0,
  not_listed_count: Int = 0,
}

pub fn Report.of(consortium: Consortium) -> Report {
  var report = Report {}
  for _, journal in consortium.journals {
    listings = audit.listings_of(journal)
    for listing in listings {
      report.add(journal, listing, audit.findings(journal.published, listing, listings))
    }
  }

  report
}

pub fn Report.has_findings(self) -> Bool { @wrong_statement_count > 0 }

pub fn Report.text(self) -> Text {
  @sections
    + "Old statements that misdirect borrowers: {@wrong_statement_count} of {@statement_count}\n"
    + "Issues listed but not on the shelf: {@not_on_shelf_count}\n"
    + "Issues on the shelf but not listed: {@not_listed_count}\n"
}

fn Report.add(edit self, journal: Journal, listing: Listing, findings: [Finding]) {
  @statement_count += 1
  if findings.is_empty() { return }

  @wrong_statement_count += 1
  @add_line("{journal.title} ({journal.id}) at {listing.library}")
  @add_line("  old: {listing.old_statement.text}")
  @add_line("  new: {listing.new_statement.text}")
  for finding in findings {
    @add_line("  {describe(finding)}")
    match finding.fault {
      :not_on_shelf(_) => @not_on_shelf_count += finding.issue_count
      :not_listed => @not_listed_count += finding.issue_count
    }
  }

  @add_line("")
}

// Titles and names come from the input, and mustn't add a line or drive the terminal.
fn Report.add_line(edit self, line: Str) { @sections.add("{printf.replace_control_chars(line)}\n") }

fn describe(finding: Finding) -> Text {
  range = notation.statement_text([finding.range])
  match finding.fault {
    :not_on_shelf([]) => "not on the shelf: {range}; no library holds it"
    :not_on_shelf(holders) => "not on the shelf: {range}; send borrowers to {holders.join(" or ")}"
    :not_listed => "not listed: {range}; send borrowers here"
  }
}
