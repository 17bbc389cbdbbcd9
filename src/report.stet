// The audit of a whole consortium, written for a librarian to read.
import printf
import ./audit { Fault, Finding, Listing }
import ./condense { can_be_found }
import ./consortium { Consortium }
import ./holders { Holders }
import ./journals { Journal }
import ./months { Month }
import ./notation

data Audited { journal: Text, listing: Listing }

// `audited` has the listings that were added.
pub type Report {
  sections: Text = "",
  statement_count: Int = 0,
  wrong_statement_count: Int = 0,
  not_on_shelf_count: Int = 0,
  not_listed_count: Int = 0,
  audited: ProofOnly<List<Audited>> = proof_only([]),
}
  claim @statement_count == @audited.size
  claim @wrong_statement_count == @audited.count(entry => entry.listing.is_wrong())
  claim @not_on_shelf_count == @audited.sum(entry => entry.listing.not_on_shelf_count())
  claim @not_listed_count == @audited.sum(entry => entry.listing.not_listed_count())

pub fn Report.of(consortium: Consortium, as_of: Month?) -> Report {
  // Each library that holds any of a journal is audited for it, just once, and no other is.
  claim if succeeds {
    every entry in result.audited {
      consortium.journals.get(entry.journal) is some(journal)
        and entry.listing.is_from(journal, as_of)
    }
  }

  claim if succeeds {
    every _, journal in consortium.journals { has_every_holder(result.audited, journal) }
  }

  claim if succeeds { has_no_repeats(result.audited) }

  var report = Report {}
  for _, journal in consortium.journals {
    invariant every entry in report.audited {
      not _rest.has(entry.journal)
        and consortium.journals.get(entry.journal) is some(done)
        and entry.listing.is_from(done, as_of)
    }

    invariant every id, done in consortium.journals {
      _rest.has(id) or has_every_holder(report.audited, done)
    }

    report.add_journal(journal, as_of)
  }

  report
}

spec fn has_every_holder(audited: [Audited], journal: Journal) -> Bool {
  every library: Text {
    every at in 0..journal.published.issues.size {
      if journal.is_held(library, at) {
        audited.any(entry => entry.journal == journal.id and entry.listing.library == library)
      }
    }
  }
}

spec fn has_no_repeats(audited: [Audited]) -> Bool {
  every later in 0..audited.size {
    every earlier in 0..later {
      audited[earlier].journal != audited[later].journal
        or audited[earlier].listing.library != audited[later].listing.library
    }
  }
}

fn Report.add_journal(edit self, journal: Journal, as_of: Month?) {
  claim if succeeds { (old @audited).is_prefix_of(@audited) }
  claim if succeeds {
    every entry in @audited[(old @audited).size..] {
      entry.journal == journal.id and entry.listing.is_from(journal, as_of)
    }
  }

  claim if succeeds { has_every_holder(@audited, journal) }
  claim if succeeds { has_no_repeats(@audited[(old @audited).size..]) }

  listings = audit.listings_of(journal, as_of)
  holders = Holders.of(journal)
  for done, listing in listings {
    invariant @audited
      == old @audited
        + listings[..done].map(added => Audited { journal: journal.id, listing: added })

    @add(journal, listing, audit.findings(journal.published, listing, holders), proof_only(as_of))
  }
}

pub fn Report.has_findings(self) -> Bool {
  claim result == @audited.any(entry => entry.listing.is_wrong())

  @wrong_statement_count > 0
}

pub fn Report.text(self) -> Text {
  @sections
    + "Old statements that misdirect borrowers: {@wrong_statement_count} of {@statement_count}\n"
    + "Issues listed but not on the shelf: {@not_on_shelf_count}\n"
    + "Issues on the shelf but not listed: {@not_listed_count}\n"
}

fn Report.add(
  edit self,
  journal: Journal,
  listing: Listing,
  findings: [Finding],
  as_of: ProofOnly<Month?>,
) {
  proved require listing.is_from(journal, as_of)
  proved require findings.is_empty() != listing.is_wrong()
  proved require findings.sum(finding => finding.not_on_shelf_count())
    == listing.not_on_shelf_count()
  proved require findings.sum(finding => finding.not_listed_count()) == listing.not_listed_count()

  // The findings cover every issue that's out and that the old statement got wrong, and no other.
  proved require every at, issue in journal.published.issues {
    findings.any(finding => finding.range.covers(issue))
      == (journal.is_out(at, as_of)
        and listing.old_statement.listed.get(at) != journal.is_held(listing.library, at))
  }

  // **No wasted trip.** Each library that the report sends a borrower to has the issue on its
  // shelf.
  proved require every finding in findings {
    every at, issue in journal.published.issues {
      if finding.range.covers(issue) { is_good_advice(finding.fault, journal, listing.library, at) }
    }
  }

  // Nobody is told that what never appeared isn't on the shelf, except as part of a whole volume.
  proved require every finding in findings {
    finding.fault is :not_listed or can_be_found(finding.range, journal.published)
  }

  claim @audited == old @audited + [Audited { journal: journal.id, listing }]

  @audited = proof_only(@audited + [Audited { journal: journal.id, listing }])
  @statement_count += 1
  if findings.is_empty() { return }

  @wrong_statement_count += 1
  add_line(edit @sections, "{journal.title} ({journal.id}) at {listing.library}")
  add_line(edit @sections, "  old: {listing.old_statement.text}")
  add_line(edit @sections, "  new: {listing.new_statement.text}")
  for finding in findings {
    add_line(edit @sections, "  {describe(finding)}")
    match finding.fault {
      :not_on_shelf(_) => @not_on_shelf_count += finding.issue_count
      :not_listed => @not_listed_count += finding.issue_count
    }
  }

  add_line(edit @sections, "")
}

// Borrowers are sent to the libraries that hold the issue, and told that none does only if it's so.
spec fn is_good_advice(fault: Fault, journal: Journal, here: Str, at: Int) -> Bool {
  match fault {
    :not_listed => journal.is_held(here, at)
    :not_on_shelf(holders) => not journal.is_held(here, at)
      and every library: Text { holders.has(library) == journal.is_held(library, at) }
  }
}

// Titles and names come from the input, and mustn't add a line or drive the terminal.
fn add_line(edit text: Text, line: Str) { text.add("{printf.replace_control_chars(line)}\n") }

fn describe(finding: Finding) -> Text {
  range = notation.statement_text([finding.range])
  match finding.fault {
    :not_on_shelf([]) => "not on the shelf: {range}; no library holds it"
    :not_on_shelf(holders) => "not on the shelf: {range}; send borrowers to {holders.join(" or ")}"
    :not_listed => "not listed: {range}; send borrowers here"
  }
}
