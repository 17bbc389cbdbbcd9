import ./condense { condense, gaps }
import ./drawings { drawn }
import ./notation

// Returns the statement and the gaps of a drawn journal.
fn shown(drawing: Str, unplanned: Int? = none) -> (Text, Text) {
  (published, held) = drawn(drawing)
  years = Years.of(published, unplanned)
  statement = years.shorten_all(condense(published, held), published, :held)
  missing = years.shorten_all(gaps(published, held), published, :missing)
  (notation.public_text(statement), notation.public_text(missing))
}

test "a whole volume is its year, and an end with numbers stays" {
  expect shown("1990 xx|1991 xx|1992 ..|1993 xx") == ("1990-1991, 1993", "1992")
  expect shown("1990 xx|1991 x.|1992 ..|1993 .xx")
    == ("1990-v.2:no.1(1991), v.4:no.2-3(1993)", "v.2:no.2(1991)-v.4:no.1(1993)")
}

test "a year with several volumes is written once, if the range has them all" {
  expect shown("1990 x|1990 x|1991 .|1991 .|1992 x|1992 x") == ("1990, 1992", "1991")
}

test "part of a year keeps its volume, at just that end" {
  expect shown("1990 x|1990 x|1991 x|1991 .|1992 .|1992 .|1993 .|1993 x|1994 x")
    == ("1990-v.3(1991), v.8(1993)-1994", "v.4(1991)-v.7(1993)")
  expect shown("1990 x|1990 .|1991 .|1991 .|1992 x") == ("v.1(1990), 1992", "v.2(1990)-1991")
  expect shown("1990 x|1990 .|1990 x") == ("v.1(1990), v.3(1990)", "v.2(1990)")
  expect shown("1990 x|1990 x|1990 .") == ("1990-v.2(1990)", "")
  expect shown("1990 x|1990 x.") == ("1990-v.2:no.1(1990)", "")
}

test "a volume that goes on into another year can share that one" {
  expect shown("1990 x 1991 x|1992 .") == ("1990-1991", "")
  expect shown("1990 x 1991 x|1991 .") == ("1990-v.1(1991)", "")
  expect shown("1990 x 1991 .|1991 x") == ("v.1:no.1(1990), v.2(1991)", "v.1:no.2(1991)")
}

test "a volume that never appeared is left out of a gap's year, but not of a statement's" {
  expect shown("1990 -|1990 x|1991 .|1991 -|1992 x|1992 -") == ("1990, 1992", "v.3(1991)")
  expect shown("1990 x|1991 -|1991 .|1992 .|1993 x") == ("1990, 1993", "v.3(1991)-1992")
  expect shown("1990 x|1991 .|1991 -|1991 .|1992 x") == ("1990, 1992", "v.2(1991), v.4(1991)")
  expect shown("1990 x|1991 -.-|1992 x") == ("1990, 1992", "1991")
}

test "where the years go backward, a range has just the years that it shows" {
  expect shown("1990 x|1991 x|1980 .|1981 .") == ("1990-1991", "")
  expect shown("1990 x|1991 x|1980 x|1981 .") == ("v.1(1990)-v.3(1980)", "")
  expect shown("1990 x|1999 x|1991 x") == ("v.1(1990)-v.3(1991)", "")
  expect shown("1990 x|1992 x|1993 .|1991 .") == ("1990-v.2(1992)", "")
  expect shown("1991 .|1989 .|1990 x|1992 x") == ("v.3(1990)-1992", "")
}

test "a year isn't complete while it has a volume that's yet to be planned" {
  expect shown("1990 x|1991 x", unplanned: 1992) == ("1990-1991", "")
  expect shown("1990 x|1991 x", unplanned: 1991) == ("1990-v.2(1991)", "")
}
