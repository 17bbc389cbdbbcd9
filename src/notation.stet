// How statements are written, as in `v.1(1990)-v.3(1992), v.4:no.2-7/8(1993), ser.2:v.1(2001)`.
// The old summarizer writes the same notation, without the years. On the public list, an end can be
// a year alone, as in `1990-1992, v.4:no.2(1993)-2001`.
import scan { Scanner }
import ./issues { Issue, Numbers, Volume, first_series }
import ./ranges { Endpoint, PublicEnd, PublicRange, Range }

// What's proved of ranges only helps a reader if the text says the same. The notation isn't proved,
// so the text is read back on every call.
pub fn statement_text(statement: [Range]) -> Text {
  claim parse_statement(result) == statement

  text = statement.map(range_text).join(", ")
  read_back = parse_statement(text) catch _ { panic("a written statement can be read") }
  if read_back != statement { panic("a written statement reads back as the same ranges") }
  text
}

fn range_text(range: Range) -> Text {
  Range { from, to } = range
  if from == to { return endpoint_text(from) }

  shares_volume = from.volume == to.volume and from.year == to.year
  if shares_volume and from.numbers is some(first) and to.numbers is some(last) {
    numbers = "{numbers_text(first)}-{numbers_text(last)}"
    return "{volume_text(from.volume)}:no.{numbers}{year_text(from.year)}"
  }

  "{endpoint_text(from)}-{endpoint_text(to)}"
}

// This is read back on every call too.
pub fn public_text(statement: [PublicRange]) -> Text {
  claim parse_public(result) == statement

  text = statement.map(public_range_text).join(", ")
  read_back = parse_public(text) catch _ { panic("a written statement can be read") }
  if read_back != statement { panic("a written statement reads back as the same ranges") }
  text
}

fn public_range_text(range: PublicRange) -> Text {
  if range.from is :full(from) and range.to is :full(to) { return range_text(Range { from, to }) }
  if range.from == range.to { return public_end_text(range.from) }

  "{public_end_text(range.from)}-{public_end_text(range.to)}"
}

fn public_end_text(end: PublicEnd) -> Text {
  match end {
    :year(year) => "{year}"
    :full(endpoint) => endpoint_text(endpoint)
  }
}

pub fn endpoint_text(endpoint: Endpoint) -> Text {
  numbers = if endpoint.numbers is some(given) { ":no.{numbers_text(given)}" } else { "" }
  "{volume_text(endpoint.volume)}{numbers}{year_text(endpoint.year)}"
}

pub fn issue_text(issue: Issue) -> Text {
  endpoint_text(Endpoint { volume: issue.volume, numbers: issue.numbers })
}

pub fn numbers_text(numbers: Numbers) -> Text {
  if numbers.is_combined() { "{numbers.first}/{numbers.last}" } else { "{numbers.first}" }
}

pub fn volume_text(volume: Volume) -> Text {
  series = if volume.series == first_series { "" } else { "ser.{volume.series}:" }
  "{series}v.{volume.number}"
}

fn year_text(year: Int?) -> Text {
  if year is some(known) { "({known})" } else { "" }
}

pub fn parse_statement(text: Str) -> List<Range> {
  if text.is_blank() { return [] }

  var scanner = scan.new(text)
  var statement: List<Range> = [read_range(edit scanner)]
  while scanner.eat_token(",") { statement.push(read_range(edit scanner)) }
  scanner.expect_end()
  statement
}

// This is kept apart from `parse_statement`, since a pattern or an old statement can't have a year
// alone.
pub fn parse_public(text: Str) -> List<PublicRange> {
  if text.is_blank() { return [] }

  var scanner = scan.new(text)
  var statement: List<PublicRange> = [read_public_range(edit scanner)]
  while scanner.eat_token(",") { statement.push(read_public_range(edit scanner)) }
  scanner.expect_end()
  statement
}

pub fn parse_numbers(text: Str) -> Numbers {
  var scanner = scan.new(text)
  numbers = read_numbers(edit scanner)
  scanner.expect_end()
  numbers
}

fn read_range(edit scanner: Scanner) -> Range {
  from = read_endpoint(edit scanner)
  if not scanner.eat_token("-") { return Range { from, to: from } }

  read_rest_of_range(edit scanner, from)
}

fn read_rest_of_range(edit scanner: Scanner, from: Endpoint) -> Range {
  // In `v.4:no.2-5(1993)`, the two ends share the volume and the year.
  if is_at_digit(edit scanner) and from.numbers is not none and from.year is none {
    numbers = read_numbers(edit scanner)
    year = read_year(edit scanner)
    return Range { from: Endpoint { ..from, year }, to: Endpoint { ..from, numbers, year } }
  }

  Range { from, to: read_endpoint(edit scanner) }
}

fn read_public_range(edit scanner: Scanner) -> PublicRange {
  from = read_public_end(edit scanner)
  if not scanner.eat_token("-") { return PublicRange { from, to: from } }

  // After `v.4:no.2-`, a number is an issue's. After `v.4:no.2(1993)-`, it's a year.
  if from is :full(endpoint) and endpoint.year is none {
    return PublicRange.in_full(read_rest_of_range(edit scanner, endpoint))
  }

  PublicRange { from, to: read_public_end(edit scanner) }
}

fn read_public_end(edit scanner: Scanner) -> PublicEnd {
  if is_at_digit(edit scanner) { return :year(read_number(edit scanner)) }
  :full(read_endpoint(edit scanner))
}

fn is_at_digit(edit scanner: Scanner) -> Bool { scanner.skip_to_token() is some('0'..='9') }

fn read_endpoint(edit scanner: Scanner) -> Endpoint {
  volume = read_volume(edit scanner)
  numbers = if scanner.eat_token(":no.") { some(read_numbers(edit scanner)) } else { none }
  Endpoint { volume, numbers, year: read_year(edit scanner) }
}

fn read_volume(edit scanner: Scanner) -> Volume {
  var series = first_series
  if scanner.eat_token("ser.") {
    series = read_number(edit scanner)
    scanner.expect_token(":")
  }

  scanner.expect_token("v.")
  Volume { series, number: read_number(edit scanner) }
}

fn read_numbers(edit scanner: Scanner) -> Numbers {
  first = read_number(edit scanner)
  if not scanner.eat_token("/") { return Numbers.single(first) }

  last = read_number(edit scanner)
  if last <= first {
    fail scanner.error("a combined issue's numbers have to go up")
  }

  Numbers { first, last }
}

fn read_year(edit scanner: Scanner) -> Int? {
  if not scanner.eat_token("(") { return none }

  year = read_number(edit scanner)
  scanner.expect_token(")")
  year
}

const digits = ascii_set("0123456789")

fn read_number(edit scanner: Scanner) -> Int {
  word = scanner.eat_word(digits)
  if word.is_empty() { fail scanner.error("expected a number") }
  word.parse_digits(10) else fail scanner.error("the number is too large")
}
