test "each form is written as it's read" {
  text = each(
    "",
    "v.3",
    "v.3:no.7/8",
    "v.1(1990)-v.3:no.4(1992)",
    "v.4:no.2-7/8(1993)",
    "v.4:no.2(1993)-v.4:no.9(1994)",
    "v.9(1998)-ser.2:v.1(2001), ser.2:v.3:no.1(2003)",
    "v.1, ser.2:v.2:no.3-5, ser.1:v.3-ser.1:v.4",
  )
  expect statement_text(parse_statement(text)) == text
}

test "the short form gives both ends the volume and the year" {
  volume = Volume { series: 2, number: 4 }
  from = Endpoint { volume, numbers: Numbers.single(2), year: 1993 }
  to = Endpoint { volume, numbers: Numbers { first: 7, last: 8 }, year: 1993 }
  expect parse_statement("ser.2:v.4:no.2-7/8(1993)") == [Range { from, to }]
}

test "what isn't a statement is refused" {
  text =
    each("3", "v.", "v.1-3", "v.1,", "v.1 v.2", "v.1:no.8/7", "v.1(1990", "v.99999999999999999999")
  expect parse_statement(text) fails scan.ParseError { .. }
}

// The numbers are few, so that the two ends of a range often share a volume or a year.
type Small = Int where 0 <= it <= 2
data Sample { series: Small, volume: Small, numbers: (Small, Small)?, year: Small? }

fn Sample.endpoint(self) -> Endpoint {
  numbers = @numbers.map(((first, extra)) => Numbers { first, last: first + extra })
  Endpoint { volume: Volume { series: @series, number: @volume }, numbers, year: @year }
}

test "any statement reads back the same" (samples: List<(Sample, Sample)>) {
  statement = samples.map(((from, to)) => Range { from: from.endpoint(), to: to.endpoint() })
  expect parse_statement(statement_text(statement)) == statement
}

// A volume as someone types it, with or without its series.
data Typed { series: Small?, volume: Small, rest: Rest }

table Rest | text: Str {
  nothing  | ""
  year     | "(1990)"
  number   | ":no.3"
  combined | ":no.3/4(1990)"
}

fn Typed.text(self) -> Text {
  series = if @series is some(named) { "ser.{named}:" } else { "" }
  "{series}v.{@volume}{@rest.text}"
}

test "a volume is read in the series that it names, and refused if that's in doubt" (
  typed: List<(Typed, Typed?)>,
) {
  var ranges = List<Text>(), ends = List<Typed>()
  for (from, to) in typed {
    ranges.push(if to is some(end) { "{from.text()}-{end.text()}" } else { from.text() })
    ends += [from, to else from]
  }

  text = ranges.join(", ")
  for at, end in ends {
    if end.series is none and ends[..at].any(earlier => (earlier.series else 1) > 1) {
      expect parse_statement(text) fails scan.ParseError { .. }
      return
    }
  }

  expect parse_statement(text).flat_map(range => [range.from.volume, range.to.volume])
    == ends.map(end => Volume { series: end.series else 1, number: end.volume })
}

test "each form of the public list is written as it's read" {
  text = each(
    "",
    "2001",
    "1990-1992, 1994",
    "1990-v.4:no.2(1993)",
    "v.4:no.2(1993)-1995",
    "v.4:no.2-7/8(1993)",
    "v.2(1990)-1992, 2001-ser.2:v.2:no.1(2002)",
  )
  expect public_text(parse_public(text)) == text
}

test "only the public list has a year alone" {
  text = each("1990", "1990-1992", "1990-v.4:no.2(1993)", "v.4:no.2(1993)-1995")
  expect parse_statement(text) fails scan.ParseError { .. }
}

// Each end of a new statement has a year.
fn Sample.public_end(self) -> PublicEnd {
  if @year is some(year) { :year(year) } else { :full(Endpoint { ..@endpoint(), year: @volume }) }
}

test "any public statement reads back the same" (samples: List<(Sample, Sample)>) {
  statement =
    samples.map(((from, to)) => PublicRange { from: from.public_end(), to: to.public_end() })
  expect parse_public(public_text(statement)) == statement
}
