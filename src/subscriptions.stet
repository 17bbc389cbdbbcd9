// Reads which libraries subscribe to each journal, and for which months.
part of consortium

data Subscription is csv.Csv { library: Name, journal: Text, from: Month, to: Month? }

// Both months are included. This doesn't use Term.has, so that the proofs check that too.
spec fn Subscription.is_for(self, journal: Str, library: Str, month: Month) -> Bool {
  @journal == journal
    and @library == library
    and @from.index <= month.index <= (@to else month).index
}

pub fn Consortium.add_subscriptions(edit self, subscriptions_csv: [u8]) {
  // No row is passed over: each line is read by the loop, and by itself.
  claim if succeeds {
    Consortium.add_rows(_, :subscriptions, subscriptions_csv) returned _
  }

  claim before csv_file.read_row_line(_, line) { is_next_line(subscriptions_csv, line) }
  claim if succeeds { has_read_every_line(:subscriptions, subscriptions_csv) }
  claim never uses csv.LineReader.add_line except [csv_file.check_header, Consortium.add_rows]

  // Each row of an accepted file is kept as it was read, and no other is.
  claim if succeeds { @has_every_decoded_row() }
  claim @adds_only_decoded_rows_to(old self)

  // No shelf changes, even if the file is refused.
  claim @rows == old @rows
  claim every id, was in old @journals {
    @journals.get(id) is some(journal) and every library: Text {
      every at in 0..was.published.issues.size {
        journal.is_held(library, at) == was.is_held(library, at)
      }
    }
  }

  claim if succeeds and (old self).has_one_spelling_each() { @has_one_spelling_each() }
  claim if fails BadInput(input) { not input.problems.is_empty() }

  csv_file.check_header(subscriptions_csv, csv.column_names<Subscription>())
  @add_rows(:subscriptions, subscriptions_csv)
}

fn Consortium.subscribe(edit self, row: Subscription) {
  // A subscription is refused only if its journal isn't declared, or it ends before it begins.
  claim succeeds
    == ((old @journals).has(row.journal) and (if row.to is some(to) { row.from.index <= to.index }))
  claim @subscriptions == if succeeds { old @subscriptions + [row] } else { old @subscriptions }

  edit journal = @journals.get(row.journal) else fail no_pattern(row.journal)
  if row.to is some(to) and to.months_since(row.from) < 0 {
    fail BadRow { reason: "to is {to}, which is before from" }
  }

  journal.add_term(row.library, Term { from: row.from, to: row.to })
  @subscriptions = proof_only(@subscriptions + [row])
}
