// Goes through either CSV file, keeping its good rows and listing its bad ones.
part of consortium

fn Consortium.add_rows(edit self, file: File, contents: [u8]) {
  // No row is passed over: each line goes to the reader, and each row that it finds is decoded.
  spec lines = contents.split('\n').remaining()
  claim if succeeds { csv.LineReader.add_line.calls.size == lines.size }
  claim before csv.LineReader.add_line(_, given) {
    lines.get(csv.LineReader.add_line.calls.size) is some(line) and given == line + "\n".bytes
  }

  claim if succeeds {
    csv.LineReader.add_line.calls.count(call => call.result is :row) == decoded_count(file)
  }

  // No row runs on to the next line: each is ended before another line is read.
  claim before csv.LineReader.add_line(_, _) {
    csv.LineReader.end.calls.size == csv.LineReader.add_line.calls.size
  }

  claim if succeeds { csv.LineReader.end.calls.size == lines.size }

  // Each row of an accepted file is kept as it was read, and no other row is.
  claim if succeeds { has_read_nothing_malformed() and @has_every_decoded_row() }
  claim every row in @rows {
    (old @rows).has(row) or csv.LineReader.decode<Row> returned row
  }

  claim every row in @subscriptions {
    (old @subscriptions).has(row) or csv.LineReader.decode<Subscription> returned row
  }

  claim if file is :holdings { @subscriptions == old @subscriptions } else { @rows == old @rows }

  // No library is split in two by its capitals or white space.
  claim if succeeds and (old self).has_one_spelling_each() { @has_one_spelling_each() }
  claim if succeeds and (old self).has_one_spelling_each() {
    every csv.LineReader.decode<Row> returned one {
      every csv.LineReader.decode<Row> returned other {
        one.library == other.library or spellings.key(one.library) != spellings.key(other.library)
      }
    }
  }

  var reader = csv_file.row_reader(), problems = List<Text>()
  for line in contents.split('\n') {
    invariant _rest.remaining() == lines[csv.LineReader.add_line.calls.size..]
    invariant not problems.is_empty() or has_read_nothing_malformed()
    invariant not problems.is_empty() or @has_every_decoded_row()
    invariant if problems.is_empty() and (old self).has_one_spelling_each() {
      @has_one_spelling_each()
    }

    match csv_file.read_row_line(edit reader, line) {
      :need_input => {}
      :invalid(kind) => problems.push(on_line(reader.line, csv_file.describe(kind)))
      :row => @add_row(file, reader) catch e {
        problems.push(on_line(reader.line, match e {
          csv.RecordError(cell) => "{cell.column} {cell.message}"
          BadRow(row) => row.reason
        }))
      }
    }
  }

  if not problems.is_empty() { fail BadInput { problems } }
}

spec fn decoded_count(file: File) -> Int {
  match file {
    :holdings => csv.LineReader.decode<Row>.calls.size
    :subscriptions => csv.LineReader.decode<Subscription>.calls.size
  }
}

spec fn has_read_nothing_malformed() -> Bool {
  csv_file.read_row_line never returned :invalid(_)
    and csv.LineReader.add_line never returned :invalid(_)
    and csv.LineReader.end never returned :invalid(_)
    and csv.LineReader.decode<Row> never failed
    and csv.LineReader.decode<Subscription> never failed
}

spec fn Consortium.has_every_decoded_row(self) -> Bool {
  (every csv.LineReader.decode<Row> returned row { @rows.has(row) })
    and (every csv.LineReader.decode<Subscription> returned row { @subscriptions.has(row) })
}

// Keeps the row that the reader has just found.
fn Consortium.add_row(edit self, file: File, reader: csv.LineReader) {
  options = csv.RecordOptions { trim_cells: true }
  match file {
    :holdings => {
      row = reader.decode<Row>(options)
      @libraries.add(row.library, file, reader.line)
      @shelve(row)
    }
    :subscriptions => {
      row = reader.decode<Subscription>(options)
      @libraries.add(row.library, file, reader.line)
      @subscribe(row)
    }
  }
}

fn no_pattern(journal: Str) -> BadRow { BadRow { reason: "journal \"{journal}\" has no pattern" } }
