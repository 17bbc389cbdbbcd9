// Compares what the old and the new statements list, to find where borrowers were misdirected.
import glue
import scan
import ./condense { can_be_found, condense, end_of_gap, range_between }
import ./holders { Holders }
import ./issues { Issue, Published }
import ./journals { Journal, Shelf }
import ./months { Month }
import ./notation
import ./old_summarizer { OldSummarizer, Piece }
import ./ranges { Range, expand }
import ./statement { Statement }

// Both statements of one journal at one library. `promised` has the issues that the old one lists
// and that are out, since nobody can be misdirected to the others.
pub data Listing {
  library: Text,
  old_statement: Statement,
  new_statement: Statement,
  promised: List<Bool>,
}

pub type Fault =
  | not_on_shelf(holders: List<Text>)  // Borrowers were sent here, and not to one of the holders.
  | not_listed                         // Borrowers were sent away, though the issue is here.

// A run of issues that all have the same fault.
pub data Finding { range: Range, issue_count: Size, fault: Fault }

pub data NoOldStatement { journal: Text, library: Text, reason: Text }

// The new statement is that of the library's own shelf, and each `listed` is what its text lists.
pub spec fn Listing.is_from(self, journal: Journal, as_of: Month?) -> Bool {
  opaque
  journal.has_shelf(Shelf { library: @library, held: @new_statement.listed })
    and notation.parse_statement(@new_statement.text) returns new_ranges
    and new_ranges == condense(journal.published, @new_statement.listed)
    and notation.parse_statement(@old_statement.text) returns old_ranges
    and @old_statement.listed == expand(old_ranges, journal.published)
    and @promised.size == @old_statement.listed.size
    and every at, is_listed in @old_statement.listed {
      @promised[at] == (is_listed and journal.is_out(at, as_of))
    }
}

pub spec fn has_every_holder(listings: [Listing], journal: Journal) -> Bool {
  every library: Text {
    every at in 0..journal.published.issues.size {
      if journal.is_held(library, at) { listings.any(listing => listing.library == library) }
    }
  }
}

pub fn listings_of(journal: Journal, as_of: Month?) -> List<Listing> {
  claim fails == (old_statement failed _)
  claim if succeeds {
    every listing in result { listing.is_from(journal, as_of) }
  }

  claim if succeeds { has_every_holder(result, journal) }
  claim if succeeds {
    every later in 0..result.size {
      every earlier in 0..later { result[earlier].library < result[later].library }
    }
  }

  // Each old statement was made from that same library's shelf.
  claim if succeeds {
    every listing in result {
      any old_statement(of, shelf) returned statement {
        of.id == journal.id
          and shelf.library == listing.library
          and shelf.held == listing.new_statement.listed
          and statement == listing.old_statement
      }
    }
  }

  is_out = journal.issues_out(as_of)
  journal.shelves().map(shelf => listing_for(journal, shelf, old_statement(journal, shelf), is_out))
}

fn listing_for(
  journal: Journal,
  shelf: Shelf,
  take statement: Statement,
  is_out: [Bool],
) -> Listing {
  require statement.listed.size == is_out.size

  claim result.library == shelf.library and result.old_statement == statement
  claim result.new_statement.listed == shelf.held
  claim notation.parse_statement(result.new_statement.text)
    == condense(journal.published, shelf.held)
  claim result.promised == in_both(statement.listed, is_out)

  promised = in_both(statement.listed, is_out)
  Listing {
    library: shelf.library,
    old_statement: statement,
    new_statement: Statement.of_holdings(journal.published, shelf.held),
    promised,
  }
}

fn in_both(one: [Bool], other: [Bool]) -> List<Bool> {
  require one.size == other.size

  claim result.size == one.size
  claim every at, is_in_both in result { is_in_both == (one[at] and other[at]) }

  List.filled_by(one.size, at => one[at] and other[at])
}

spec fn is_piece_for(piece: Piece, issue: Issue) -> Bool {
  piece.series == issue.volume.series
    and piece.volume == issue.volume.number
    and piece.number == notation.numbers_text(issue.numbers)
}

fn old_statement(journal: Journal, shelf: Shelf) -> Statement {
  // The old summarizer is asked about the issues on the shelf, and its answer is used as it is.
  claim before OldSummarizer.summarize(pieces) {
    every piece in pieces {
      any at, issue in journal.published.issues {
        shelf.held.get(at) == true and is_piece_for(piece, issue)
      }
    }
      and every at, issue in journal.published.issues {
        shelf.held.get(at) != true or pieces.any(piece => is_piece_for(piece, issue))
      }
  }

  claim if succeeds { OldSummarizer.summarize returned result.text }
  claim if succeeds {
    result.listed == expand(notation.parse_statement(result.text), journal.published)
  }

  var pieces = List<Piece>()
  for at, issue in journal.published.issues {
    if not shelf.held[at] { continue }
    number = notation.numbers_text(issue.numbers)
    pieces.push(Piece { series: issue.volume.series, volume: issue.volume.number, number })
  }

  Statement.parse(OldSummarizer.summarize(pieces), journal.published) catch e {
    reason = match e {
      glue.LibraryError(error) => "the old summarizer failed: {error.message}"
      scan.ParseError(error) => "the old statement can't be read: {error}"
    }

    fail NoOldStatement { journal: journal.id, library: shelf.library, reason }
  }
}

// Returns what one listing's old statement got wrong.
pub fn findings(published: Published, listing: Listing, holders: Holders) -> List<Finding> {
  require holders.group_at.size == published.issues.size
  require listing.promised.size == published.issues.size
  require listing.new_statement.listed.size == published.issues.size

  // An issue is reported exactly when what was promised and the new statement disagree about it.
  claim every at, issue in published.issues {
    result.any(finding => finding.range.covers(issue))
      == (listing.promised[at] != listing.new_statement.listed[at])
  }

  // What a finding says is true of every issue in its range.
  claim every finding in result {
    every at, issue in published.issues {
      if finding.range.covers(issue) { is_true_of(finding.fault, at, listing, holders) }
    }
  }

  claim every finding in result {
    finding.issue_count == published.issues.count(issue => finding.range.covers(issue))
      and finding.issue_count > 0
  }

  claim every finding in result {
    finding.fault is :not_listed or can_be_found(finding.range, published)
  }

  // No issue is counted twice, or under the other fault.
  claim result.sum(finding => finding.not_on_shelf_count()) == listing.not_on_shelf_count()
  claim result.sum(finding => finding.not_listed_count()) == listing.not_listed_count()

  mismatches = List.filled_by(published.issues.size, at => mismatch_at(at, listing, holders))
  var found = List<Finding>(), start = 0, run_end = 0
  while start < mismatches.size {
    invariant 0 <= start <= run_end <= mismatches.size
    invariant every pending in start..run_end { mismatches[pending] == mismatches[start] }

    invariant every done, issue in published.issues {
      found.any(finding => finding.range.covers(issue))
        == (done < start and mismatches[done] is not none)
    }

    invariant found.sum(finding => finding.not_on_shelf_count())
      == count_only_in(listing.promised, listing.new_statement.listed, start)
    invariant found.sum(finding => finding.not_listed_count())
      == count_only_in(listing.new_statement.listed, listing.promised, start)

    // Each piece of a broken run counts its own issues, and not the whole run's.
    invariant every finding in found {
      finding.issue_count == published.issues.count(issue => finding.range.covers(issue))
        and finding.issue_count > 0
    }

    mismatch = mismatches[start]
    while run_end < mismatches.size and mismatches[run_end] == mismatch { run_end += 1 }
    is_missing = mismatch is some(:not_on_shelf(_))
    end = if is_missing { end_of_gap(published, start, run_end) } else { run_end }

    proof counts_a_run(listing.promised, listing.new_statement.listed, start, end)
    proof counts_a_run(listing.new_statement.listed, listing.promised, start, end)
    if mismatch is some(shared) {
      range = range_between(published, start, end - 1)
      proof counts_a_range(range, published.issues, start, end)
      found.push(Finding { range, issue_count: end - start, fault: shared.fault(holders) })
    }

    start = end
  }

  found
}

pub spec fn Finding.not_on_shelf_count(self) -> Int {
  if @fault is :not_on_shelf(_) { @issue_count } else { 0 }
}

pub spec fn Finding.not_listed_count(self) -> Int {
  if @fault is :not_listed { @issue_count } else { 0 }
}

pub spec fn Listing.is_wrong(self) -> Bool { @promised != @new_statement.listed }

pub spec fn Listing.not_on_shelf_count(self) -> Int {
  count_only_in(@promised, @new_statement.listed, @new_statement.listed.size)
}

pub spec fn Listing.not_listed_count(self) -> Int {
  count_only_in(@new_statement.listed, @promised, @new_statement.listed.size)
}

// Counts the positions before `end` that one set of issues has and the other lacks.
spec fn count_only_in(one: [Bool], other: [Bool], end: Int) -> Int {
  range_list(0, end).count(at => one.get(at) == true and other.get(at) != true)
}

proof fn counts_a_run(one: [Bool], other: [Bool], start: Int, end: Int) {
  require 0 <= start < end <= one.size and one.size == other.size
  require every at in start..end {
    (one[at] and not other[at]) == (one[start] and not other[start])
  }

  claim count_only_in(one, other, end)
    == count_only_in(one, other, start)
      + if one[start] and not other[start] { end - start } else { 0 }
}

proof fn counts_a_range(range: Range, issues: [Issue], start: Int, end: Int) {
  require 0 <= start <= end <= issues.size
  require every at, issue in issues { range.covers(issue) == (start <= at < end) }

  claim issues.count(issue => range.covers(issue)) == end - start
}

// Borrowers are sent on to the holders of that very issue.
spec fn is_true_of(fault: Fault, at: Int, listing: Listing, holders: Holders) -> Bool {
  is_held = listing.new_statement.listed.get(at) == true
  match fault {
    :not_listed => is_held
    :not_on_shelf(libraries) =>
      not is_held and holders.group_at.get(at) is some(group) and libraries == holders.groups[group]
  }
}

// A Fault that has its holders' group in place of their names, and so is quick to make and compare.
type Mismatch = not_on_shelf(group: Size) | not_listed

fn mismatch_at(at: Size, listing: Listing, holders: Holders) -> Mismatch? {
  match (listing.promised[at], listing.new_statement.listed[at]) {
    (true, false) => :not_on_shelf(holders.group_at[at])
    (false, true) => :not_listed
    (true, true) | (false, false) => none
  }
}

fn Mismatch.fault(self, holders: Holders) -> Fault {
  match self {
    :not_on_shelf(group) => :not_on_shelf(holders.groups[group])
    :not_listed => :not_listed
  }
}
