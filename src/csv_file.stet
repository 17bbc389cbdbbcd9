// The header and the lines of a CSV file that has one row on each line.
import csv
import ./bad_input { BadInput, not_utf8, on_line }

// Why a row that could be read can't be kept.
pub data BadRow { reason: Text }

const options = csv.Options {
  header_rules: csv.HeaderRules { duplicate_names: :first },
  max_row_bytes: Size.max_items(),
}

// Unlike a csv.Reader, this one carries on after a malformed line.
pub fn row_reader() -> csv.LineReader { csv.named_line_reader_with(options) }

// A row is one line. CSV lets a quoted cell have line breaks, but then two stray quotes would
// swallow the rows between them.
fn read_line(edit reader: csv.LineReader, line: [u8]) -> csv.LineResult {
  // The reader counts the lines, so it has to be given even one that's refused for its bytes.
  outcome = reader.add_line(concat([line, "\n"]))
  ending = reader.end()
  if line.utf8() is none { return :invalid(:invalid_utf8) }
  if ending is :invalid(kind) { return :invalid(kind) }
  outcome
}

// Like `read_line`, but also refuses a carriage return in a quoted cell, which is a line break too.
pub fn read_row_line(edit reader: csv.LineReader, line: [u8]) -> csv.LineResult {
  outcome = read_line(edit reader, line)
  if outcome is :invalid(:invalid_utf8 | :unclosed_quote) { return outcome }

  has_line_break = line.find('\r') is some(at) and at < line.size - 1
  if has_line_break { :invalid(:bare_cr) } else { outcome }
}

// Each column that's read has to be there just once. The others may have any names.
pub fn check_header(file: [u8], columns: [Text]) {
  header = header_of(file)
  var problems = List<Text>()
  for column in columns {
    match header.count(name => name.trim() == column) {
      0 => problems.push("the header has no column \"{column}\"")
      1 => {}
      else => problems.push("the header has more than one column \"{column}\"")
    }
  }

  if not problems.is_empty() { fail BadInput { problems } }
}

// Returns the cells of the first line that isn't blank. Each line gets a new reader, so any of them
// may start with a byte-order mark.
fn header_of(file: [u8]) -> List<Text> {
  var line_number = 0
  for line in file.split('\n') {
    line_number += 1
    if line == "" or line == "\r" { continue }

    var reader = csv.line_reader_with(options)
    match read_line(edit reader, line) {
      :need_input => {}
      :invalid(kind) => fail BadInput {
        problems: [on_line(line_number, describe(first_fault(line, kind)))],
      }
      :row => return reader.row
    }
  }

  []
}

// A quote that's left open hides any earlier fault in its line, so this closes it and looks again.
fn first_fault(line: [u8], found: csv.ErrorKind) -> csv.ErrorKind {
  if found is not :unclosed_quote { return found }

  var reader = csv.line_reader_with(options)
  if read_line(edit reader, concat([line, "\""])) is :invalid(earlier) { earlier } else { found }
}

pub fn describe(kind: csv.ErrorKind) -> Text {
  match kind {
    :unclosed_quote => "a quote isn't closed on this line"
    :invalid_utf8 => not_utf8
    else => "{kind.message()}"
  }
}
