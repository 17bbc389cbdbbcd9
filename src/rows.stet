// Goes through either CSV file, keeping its good rows and listing its bad ones.
part of consortium

// These claims can't see what a caller does before or after the loop. So `add_holdings` and
// `add_subscriptions` make them again, with the spec functions below.
fn Consortium.add_rows(edit self, file: File, contents: [u8]) {
  // No row is passed over: each line goes to the reader, and each row that it finds is decoded.
  spec lines = contents.split('\n').remaining()
  claim before csv_file.read_row_line(_, line) { is_next_line(contents, line) }
  claim if succeeds { csv.LineReader.add_line.calls.size == lines.size }
  claim before csv.LineReader.add_line(_, given) {
    lines.get(csv.LineReader.add_line.calls.size) is some(line) and given == line + "\n".bytes
  }

  claim if succeeds {
    csv.LineReader.add_line.calls.count(call => call.result is :row) == decoded_count(file)
  }

  // No row runs on to the next line: each is ended before another line is read.
  claim before csv.LineReader.add_line(_, _) {
    csv.LineReader.end.calls.size == csv.LineReader.add_line.calls.size
  }

  claim if succeeds { csv.LineReader.end.calls.size == lines.size }

  // Each row of an accepted file is kept as it was read, and no other row is.
  claim if succeeds {
    has_read_every_line(file, contents) and @has_every_decoded_row()
  }

  claim @adds_only_decoded_rows_to(old self)
  claim if file is :holdings { @subscriptions == old @subscriptions } else { @rows == old @rows }

  // No library is split in two by its capitals or white space.
  claim if succeeds and (old self).has_one_spelling_each() { @has_one_spelling_each() }
  claim if succeeds and (old self).has_one_spelling_each() { has_decoded_one_spelling_each() }

  claim if fails BadInput(input) { not input.problems.is_empty() }

  var reader = csv_file.row_reader(), problems = List<Text>()
  for line in contents.split('\n') {
    invariant _rest.remaining() == lines[csv.LineReader.add_line.calls.size..]
    invariant csv_file.read_row_line.calls.size == csv.LineReader.add_line.calls.size
    invariant not problems.is_empty() or has_read_nothing_malformed()
    invariant not problems.is_empty() or @has_every_decoded_row()
    invariant if problems.is_empty() and (old self).has_one_spelling_each() {
      @has_one_spelling_each()
    }

    match csv_file.read_row_line(edit reader, line) {
      :need_input => {}
      :invalid(kind) => problems.push(on_line(reader.line, csv_file.describe(kind)))
      :row => @add_row(file, reader) catch e {
        problems.push(on_line(reader.line, match e {
          csv.RecordError(cell) => "{cell.column} {cell.message}"
          BadRow(row) => row.reason
        }))
      }
    }
  }

  if not problems.is_empty() { fail BadInput { problems } }
}

// These two count the calls of `read_row_line`, since checking the header calls `add_line` too.
spec fn is_next_line(contents: [u8], line: [u8]) -> Bool {
  contents.split('\n').remaining().get(csv_file.read_row_line.calls.size) == line
}

spec fn has_read_every_line(file: File, contents: [u8]) -> Bool {
  csv_file.read_row_line.calls.size == contents.split('\n').remaining().size
    and csv_file.read_row_line.calls.count(call => call.result is :row) == decoded_count(file)
    and has_read_nothing_malformed()
}

spec fn decoded_count(file: File) -> Int {
  match file {
    :holdings => csv.LineReader.decode<Row>.calls.size
    :subscriptions => csv.LineReader.decode<Subscription>.calls.size
  }
}

spec fn has_read_nothing_malformed() -> Bool {
  csv_file.read_row_line never returned :invalid(_)
    and csv.LineReader.add_line never returned :invalid(_)
    and csv.LineReader.end never returned :invalid(_)
    and csv.LineReader.decode<Row> never failed
    and csv.LineReader.decode<Subscription> never failed
}

spec fn Consortium.has_every_decoded_row(self) -> Bool {
  (every csv.LineReader.decode<Row> returned row { @rows.has(row) })
    and (every csv.LineReader.decode<Subscription> returned row { @subscriptions.has(row) })
}

// Says that every earlier row is still there, and that each new one was decoded from a line.
spec fn Consortium.adds_only_decoded_rows_to(self, was: Consortium) -> Bool {
  was.rows.is_prefix_of(@rows)
    and was.subscriptions.is_prefix_of(@subscriptions)
    and (every row in @rows { was.rows.has(row) or csv.LineReader.decode<Row> returned row })
    and every row in @subscriptions {
      was.subscriptions.has(row) or csv.LineReader.decode<Subscription> returned row
    }
}

spec fn has_decoded_one_spelling_each() -> Bool {
  every csv.LineReader.decode<Row> returned one {
    every csv.LineReader.decode<Row> returned other {
      one.library == other.library or spellings.key(one.library) != spellings.key(other.library)
    }
  }
}

// Keeps the row that the reader has just found.
fn Consortium.add_row(edit self, file: File, reader: csv.LineReader) {
  options = csv.RecordOptions { trim_cells: true }
  match file {
    :holdings => {
      row = reader.decode<Row>(options)
      @libraries.add(row.library, file, reader.line)
      @shelve(row)
    }
    :subscriptions => {
      row = reader.decode<Subscription>(options)
      @libraries.add(row.library, file, reader.line)
      @subscribe(row)
    }
  }
}

fn no_pattern(journal: Str) -> BadRow { BadRow { reason: "journal \"{journal}\" has no pattern" } }
