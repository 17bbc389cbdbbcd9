// Compares what the old and the new statements list, to find where borrowers were misdirected.
import glue
import scan
import ./condense { range_between }
import ./consortium { Journal, Shelf }
import ./issues { Published }
import ./notation
import ./old_summarizer { OldSummarizer, Piece }
import ./ranges { Range }
import ./statement { Statement }

// Both statements of one journal at one library.
pub data Listing { library: Text, old_statement: Statement, new_statement: Statement }

pub type Fault =
  | not_on_shelf(holders: List<Text>)  // Borrowers were sent here, and not to one of the holders.
  | not_listed                         // Borrowers were sent away, though the issue is here.

// A run of issues that all have the same fault.
pub data Finding { range: Range, issue_count: Size, fault: Fault }

pub data NoOldStatement { journal: Text, library: Text, reason: Text }

pub fn listings_of(journal: Journal) -> List<Listing> {
  journal.shelves().map(shelf => Listing {
    library: shelf.library,
    old_statement: old_statement(journal, shelf),
    new_statement: Statement.of_holdings(journal.published, shelf.held),
  })
}

fn old_statement(journal: Journal, shelf: Shelf) -> Statement {
  var pieces = List<Piece>()
  for at, issue in journal.published.issues {
    if not shelf.held[at] { continue }
    number = notation.numbers_text(issue.numbers)
    pieces.push(Piece { series: issue.volume.series, volume: issue.volume.number, number })
  }

  Statement.parse(OldSummarizer.summarize(pieces), journal.published) catch e {
    reason = match e {
      glue.LibraryError(error) => "the old summarizer failed: {error.message}"
      scan.ParseError(error) => "the old statement can't be read: {error}"
    }

    fail NoOldStatement { journal: journal.id, library: shelf.library, reason }
  }
}

// Returns what one listing's old statement got wrong. `listings` has every library's listing for
// the journal.
pub fn findings(published: Published, listing: Listing, listings: [Listing]) -> List<Finding> {
  require listing.old_statement.listed.size == published.issues.size
  require listing.new_statement.listed.size == published.issues.size

  // An issue is reported exactly when the two statements disagree about it.
  claim every at, issue in published.issues {
    result.any(finding => finding.range.covers(issue))
      == (listing.old_statement.listed[at] != listing.new_statement.listed[at])
  }

  // What a finding says is true of every issue in its range.
  claim every finding in result {
    every at, issue in published.issues {
      if finding.range.covers(issue) { is_true_of(finding.fault, at, listing, listings) }
    }
  }

  faults = List.filled_by(published.issues.size, at => fault_at(at, listing, listings))
  var found = List<Finding>(), start = 0
  for at, fault in faults {
    invariant 0 <= start <= at
    invariant every pending in start..at { at < faults.size and faults[pending] == faults[at] }
    invariant every done, issue in published.issues {
      found.any(finding => finding.range.covers(issue))
        == (done < start and faults[done] is not none)
    }

    if at + 1 < faults.size and faults[at + 1] == fault { continue }
    if fault is some(shared) {
      range = range_between(published, start, at)
      found.push(Finding { range, issue_count: at + 1 - start, fault: shared })
    }

    start = at + 1
  }

  found
}

spec fn holds(listing: Listing, at: Int) -> Bool { listing.new_statement.listed.get(at) == true }

// Borrowers are sent on to every library that holds the issue, and to no other.
spec fn is_true_of(fault: Fault, at: Int, listing: Listing, listings: [Listing]) -> Bool {
  match fault {
    :not_listed => holds(listing, at)
    :not_on_shelf(holders) => not holds(listing, at)
      and holders.all(name => listings.any(other => other.library == name and holds(other, at)))
      and listings.all(other => not holds(other, at) or holders.has(other.library))
  }
}

fn fault_at(at: Size, listing: Listing, listings: [Listing]) -> Fault? {
  claim (result is none) == (listing.old_statement.listed[at] == listing.new_statement.listed[at])
  claim if result is some(fault) { is_true_of(fault, at, listing, listings) }

  match (listing.old_statement.listed[at], listing.new_statement.listed[at]) {
    (true, false) => :not_on_shelf(listings.filter_map(other => if other.new_statement.listed[at] {
      some(other.library)
    } else {
      none
    }))
    (false, true) => :not_listed
    (true, true) | (false, false) => none
  }
}
