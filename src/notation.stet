// How statements are written, as in `v.1(1990)-v.3(1992), v.4:no.2-7/8(1993), ser.2:v.1(2001)`.
// The old summarizer writes the same notation, without the years. On the public list, an end can be
// a year alone, as in `1990-1992, v.4:no.2(1993)-2001`.
//
// A volume with no series is in the first. But a reader would take the v.3 of `ser.2:v.2, v.3` to
// be in series 2, so once a text has named a later series, each volume has to name its own. For
// that, the writers and the readers keep the `highest` series so far.
import scan { Scanner }
import ./issues { Issue, Numbers, Volume, first_series }
import ./ranges { Endpoint, PublicEnd, PublicRange, Range }

// What's proved of ranges only helps a reader if the text says the same. The notation isn't proved,
// so the text is read back on every call.
pub fn statement_text(statement: [Range]) -> Text {
  claim parse_statement(result) == statement

  var highest = first_series
  text = statement.map(range => range_text(range, edit highest)).join(", ")
  read_back = parse_statement(text) catch _ { panic("a written statement can be read") }
  if read_back != statement { panic("a written statement reads back as the same ranges") }
  text
}

fn range_text(range: Range, edit highest: Int) -> Text {
  Range { from, to } = range
  if from == to { return end_text(from, edit highest) }

  shares_volume = from.volume == to.volume and from.year == to.year
  if shares_volume and from.numbers is some(first) and to.numbers is some(last) {
    volume = end_text(Endpoint { volume: from.volume }, edit highest)
    return "{volume}:no.{numbers_text(first)}-{numbers_text(last)}{year_text(from.year)}"
  }

  "{end_text(from, edit highest)}-{end_text(to, edit highest)}"
}

fn end_text(end: Endpoint, edit highest: Int) -> Text {
  highest = max(highest, end.volume.series)
  goes_back = end.volume.series == first_series and highest > first_series
  if goes_back { "ser.{first_series}:{endpoint_text(end)}" } else { endpoint_text(end) }
}

// This is read back on every call too.
pub fn public_text(statement: [PublicRange]) -> Text {
  claim parse_public(result) == statement

  var highest = first_series
  text = statement.map(range => public_range_text(range, edit highest)).join(", ")
  read_back = parse_public(text) catch _ { panic("a written statement can be read") }
  if read_back != statement { panic("a written statement reads back as the same ranges") }
  text
}

fn public_range_text(range: PublicRange, edit highest: Int) -> Text {
  if range.from is :full(from) and range.to is :full(to) {
    return range_text(Range { from, to }, edit highest)
  }

  if range.from == range.to { return public_end_text(range.from, edit highest) }

  "{public_end_text(range.from, edit highest)}-{public_end_text(range.to, edit highest)}"
}

fn public_end_text(end: PublicEnd, edit highest: Int) -> Text {
  match end {
    :year(year) => "{year}"
    :full(endpoint) => end_text(endpoint, edit highest)
  }
}

pub fn endpoint_text(endpoint: Endpoint) -> Text {
  numbers = if endpoint.numbers is some(given) { ":no.{numbers_text(given)}" } else { "" }
  "{volume_text(endpoint.volume)}{numbers}{year_text(endpoint.year)}"
}

pub fn issue_text(issue: Issue) -> Text {
  endpoint_text(Endpoint { volume: issue.volume, numbers: issue.numbers })
}

pub fn numbers_text(numbers: Numbers) -> Text {
  if numbers.is_combined() { "{numbers.first}/{numbers.last}" } else { "{numbers.first}" }
}

pub fn volume_text(volume: Volume) -> Text {
  series = if volume.series == first_series { "" } else { "ser.{volume.series}:" }
  "{series}v.{volume.number}"
}

fn year_text(year: Int?) -> Text {
  if year is some(known) { "({known})" } else { "" }
}

pub fn parse_statement(text: Str) -> List<Range> {
  if text.is_blank() { return [] }

  var scanner = scan.new(text), highest = first_series
  var statement: List<Range> = [read_range(edit scanner, edit highest)]
  while scanner.eat_token(",") { statement.push(read_range(edit scanner, edit highest)) }
  scanner.expect_end()
  statement
}

// This is kept apart from `parse_statement`, since a pattern or an old statement can't have a year
// alone.
pub fn parse_public(text: Str) -> List<PublicRange> {
  if text.is_blank() { return [] }

  var scanner = scan.new(text), highest = first_series
  var statement: List<PublicRange> = [read_public_range(edit scanner, edit highest)]
  while scanner.eat_token(",") {
    statement.push(read_public_range(edit scanner, edit highest))
  }

  scanner.expect_end()
  statement
}

pub fn parse_numbers(text: Str) -> Numbers {
  var scanner = scan.new(text)
  numbers = read_numbers(edit scanner)
  scanner.expect_end()
  numbers
}

fn read_range(edit scanner: Scanner, edit highest: Int) -> Range {
  from = read_endpoint(edit scanner, edit highest)
  if not scanner.eat_token("-") { return Range { from, to: from } }

  read_rest_of_range(edit scanner, edit highest, from)
}

fn read_rest_of_range(edit scanner: Scanner, edit highest: Int, from: Endpoint) -> Range {
  // In `v.4:no.2-5(1993)`, the two ends share the volume and the year.
  if is_at_digit(edit scanner) and from.numbers is not none and from.year is none {
    numbers = read_numbers(edit scanner)
    year = read_year(edit scanner)
    return Range { from: Endpoint { ..from, year }, to: Endpoint { ..from, numbers, year } }
  }

  Range { from, to: read_endpoint(edit scanner, edit highest) }
}

fn read_public_range(edit scanner: Scanner, edit highest: Int) -> PublicRange {
  from = read_public_end(edit scanner, edit highest)
  if not scanner.eat_token("-") { return PublicRange { from, to: from } }

  // After `v.4:no.2-`, a number is an issue's. After `v.4:no.2(1993)-`, it's a year.
  if from is :full(endpoint) and endpoint.year is none {
    return PublicRange.in_full(read_rest_of_range(edit scanner, edit highest, endpoint))
  }

  PublicRange { from, to: read_public_end(edit scanner, edit highest) }
}

fn read_public_end(edit scanner: Scanner, edit highest: Int) -> PublicEnd {
  if is_at_digit(edit scanner) { return :year(read_number(edit scanner)) }
  :full(read_endpoint(edit scanner, edit highest))
}

fn is_at_digit(edit scanner: Scanner) -> Bool { scanner.skip_to_token() is some('0'..='9') }

fn read_endpoint(edit scanner: Scanner, edit highest: Int) -> Endpoint {
  volume = read_volume(edit scanner, edit highest)
  numbers = if scanner.eat_token(":no.") { some(read_numbers(edit scanner)) } else { none }
  Endpoint { volume, numbers, year: read_year(edit scanner) }
}

fn read_volume(edit scanner: Scanner, edit highest: Int) -> Volume {
  var series = first_series
  names_series = scanner.eat_token("ser.")
  if names_series {
    series = read_number(edit scanner)
    scanner.expect_token(":")
  }

  scanner.expect_token("v.")
  number = read_number(edit scanner)
  if not names_series and highest > first_series {
    fail scanner.error(
      "v.{number} comes after ser.{highest}, so it has to name its series, even if that's ser.1"
    )
  }

  highest = max(highest, series)
  Volume { series, number }
}

fn read_numbers(edit scanner: Scanner) -> Numbers {
  first = read_number(edit scanner)
  if not scanner.eat_token("/") { return Numbers.single(first) }

  last = read_number(edit scanner)
  if last <= first {
    fail scanner.error("a combined issue's numbers have to go up")
  }

  Numbers { first, last }
}

fn read_year(edit scanner: Scanner) -> Int? {
  if not scanner.eat_token("(") { return none }

  year = read_number(edit scanner)
  scanner.expect_token(")")
  year
}

const digits = ascii_set("0123456789")

fn read_number(edit scanner: Scanner) -> Int {
  word = scanner.eat_word(digits)
  if word.is_empty() { fail scanner.error("expected a number") }
  word.parse_digits(10) else fail scanner.error("the number is too large")
}
