// How statements are written, as in `v.1(1990)-v.3(1992), v.4:no.2-7/8(1993), ser.2:v.1(2001)`.
// The old summarizer writes the same notation, without the years. On the public list, an end can be
// a year alone, as in `1990-1992, v.4:no.2(1993)-2001`.
//
// A volume with no series is in the first. But a reader would take the v.3 of `ser.2:v.2, v.3` to
// be in series 2, so once a text has named a later series, each volume has to name its own. For
// that, a Writer and a Reader keep the highest series so far.
import scan { Scanner }
import ./issues { Issue, Numbers, Volume, first_series }
import ./ranges { Endpoint, PublicEnd, PublicRange, Range }

pub fn statement_text(statement: [Range]) -> Text {
  claim parse_statement(result) == statement

  checked_text(statement, Writer.add_range, parse_statement)
}

pub fn public_text(statement: [PublicRange]) -> Text {
  claim parse_public(result) == statement

  checked_text(statement, Writer.add_public_range, parse_public)
}

// What's proved of ranges only helps a reader if the text says the same. The notation isn't proved,
// so the text is read back on every call.
fn checked_text<R: Equal>(
  ranges: [R],
  add: fn(edit Writer, R),
  parse: fn(Str) -> List<R> fails scan.ParseError,
) -> Text {
  var writer = Writer {}
  for at, range in ranges {
    if at > 0 { writer.text.add(", ") }
    add(edit writer, range)
  }

  read_back = parse(writer.text) catch _ { panic("a written statement can be read") }
  if read_back != ranges { panic("a written statement reads back as the same ranges") }
  writer.text
}

type Writer { text: Text = "", highest_series: Int = first_series }

fn Writer.add_range(edit self, range: Range) {
  Range { from, to } = range
  if from == to { return @add_end(from) }

  shares_volume = from.volume == to.volume and from.year == to.year
  if shares_volume and from.numbers is some(first) and to.numbers is some(last) {
    @add_end(Endpoint { volume: from.volume, numbers: first })
    @text.add("-{numbers_text(last)}{year_text(from.year)}")
    return
  }

  @add_end(from)
  @text.add("-")
  @add_end(to)
}

fn Writer.add_public_range(edit self, range: PublicRange) {
  PublicRange { from, to } = range
  if from is :full(first) and to is :full(last) {
    return @add_range(Range { from: first, to: last })
  }

  @add_public_end(from)
  if from == to { return }

  @text.add("-")
  @add_public_end(to)
}

fn Writer.add_public_end(edit self, end: PublicEnd) {
  match end {
    :year(year) => @text.add_int(year)
    :full(endpoint) => @add_end(endpoint)
  }
}

fn Writer.add_end(edit self, end: Endpoint) {
  @highest_series = max(@highest_series, end.volume.series)
  goes_back = end.volume.series == first_series and @highest_series > first_series
  if goes_back { @text.add("ser.{first_series}:") }
  @text.add(endpoint_text(end))
}

// Writes an end that stands alone, so it never names the first series.
pub fn endpoint_text(endpoint: Endpoint) -> Text {
  numbers = if endpoint.numbers is some(given) { ":no.{numbers_text(given)}" } else { "" }
  "{volume_text(endpoint.volume)}{numbers}{year_text(endpoint.year)}"
}

pub fn issue_text(issue: Issue) -> Text {
  endpoint_text(Endpoint { volume: issue.volume, numbers: issue.numbers })
}

pub fn numbers_text(numbers: Numbers) -> Text {
  if numbers.is_combined() { "{numbers.first}/{numbers.last}" } else { "{numbers.first}" }
}

pub fn volume_text(volume: Volume) -> Text {
  series = if volume.series == first_series { "" } else { "ser.{volume.series}:" }
  "{series}v.{volume.number}"
}

fn year_text(year: Int?) -> Text {
  if year is some(known) { "({known})" } else { "" }
}

// A pattern or an old statement can't have a year alone, so this refuses one.
pub fn parse_statement(text: Str) -> List<Range> { parse_list(text, Reader.read_range) }

pub fn parse_public(text: Str) -> List<PublicRange> { parse_list(text, Reader.read_public_range) }

fn parse_list<R: Owned>(
  text: Str,
  read_one: fn(edit Reader) -> R fails scan.ParseError,
) -> List<R> {
  if text.is_blank() { return [] }

  var reader = Reader { scanner: scan.new(text) }
  var ranges: List<R> = [read_one(edit reader)]
  while reader.scanner.eat_token(",") { ranges.push(read_one(edit reader)) }
  reader.scanner.expect_end()
  ranges
}

pub fn parse_numbers(text: Str) -> Numbers {
  var scanner = scan.new(text)
  numbers = read_numbers(edit scanner)
  scanner.expect_end()
  numbers
}

type Reader { scanner: Scanner, highest_series: Int = first_series }

fn Reader.read_range(edit self) -> Range {
  from = @read_end()
  if not @scanner.eat_token("-") { return Range { from, to: from } }

  @read_rest_of_range(from)
}

fn Reader.read_rest_of_range(edit self, from: Endpoint) -> Range {
  // In `v.4:no.2-5(1993)`, the two ends share the volume and the year.
  if @is_at_digit() and from.numbers is not none and from.year is none {
    numbers = read_numbers(edit @scanner)
    year = read_year(edit @scanner)
    return Range { from: Endpoint { ..from, year }, to: Endpoint { ..from, numbers, year } }
  }

  Range { from, to: @read_end() }
}

fn Reader.read_public_range(edit self) -> PublicRange {
  from = @read_public_end()
  if not @scanner.eat_token("-") { return PublicRange { from, to: from } }

  // After `v.4:no.2-`, a number is an issue's. After `v.4:no.2(1993)-`, it's a year.
  if from is :full(endpoint) and endpoint.year is none {
    return PublicRange.in_full(@read_rest_of_range(endpoint))
  }

  PublicRange { from, to: @read_public_end() }
}

fn Reader.read_public_end(edit self) -> PublicEnd {
  if @is_at_digit() { :year(read_number(edit @scanner)) } else { :full(@read_end()) }
}

fn Reader.is_at_digit(edit self) -> Bool { @scanner.skip_to_token() is some('0'..='9') }

fn Reader.read_end(edit self) -> Endpoint {
  volume = @read_volume()
  numbers = if @scanner.eat_token(":no.") { some(read_numbers(edit @scanner)) } else { none }
  Endpoint { volume, numbers, year: read_year(edit @scanner) }
}

fn Reader.read_volume(edit self) -> Volume {
  var series = first_series
  names_series = @scanner.eat_token("ser.")
  if names_series {
    series = read_number(edit @scanner)
    @scanner.expect_token(":")
  }

  @scanner.expect_token("v.")
  number = read_number(edit @scanner)
  if not names_series and @highest_series > first_series {
    fail @scanner.error(
      "v.{number} comes after ser.{@highest_series}, "
        + "so it has to name its series, even if that's ser.1"
    )
  }

  @highest_series = max(@highest_series, series)
  Volume { series, number }
}

fn read_numbers(edit scanner: Scanner) -> Numbers {
  first = read_number(edit scanner)
  if not scanner.eat_token("/") { return Numbers.single(first) }

  last = read_number(edit scanner)
  if last <= first {
    fail scanner.error("a combined issue's numbers have to go up")
  }

  Numbers { first, last }
}

fn read_year(edit scanner: Scanner) -> Int? {
  if not scanner.eat_token("(") { return none }

  year = read_number(edit scanner)
  scanner.expect_token(")")
  year
}

const digits = ascii_set("0123456789")

fn read_number(edit scanner: Scanner) -> Int {
  word = scanner.eat_word(digits)
  if word.is_empty() { fail scanner.error("expected a number") }
  word.parse_digits(10) else fail scanner.error("the number is too large")
}
