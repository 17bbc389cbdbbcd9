import ./condense { condense, gaps }
import ./issues { Numbers }
import ./months { Month }
import ./notation

// Draws a journal with a bar between volumes. Each has its year, and then an x for an issue that's
// held, a dot for one that's missing and a dash for one that never appeared. A volume can go on
// into another year. Returns the statement and the gaps.
fn shown(drawing: Str, unplanned: Int? = none) -> (Text, Text) {
  var published = Published(), held = List<Bool>()
  for volume, words in drawing.split('|').list() {
    var year = 0, number = 0
    for word in words.words() {
      if word.to_int() is some(given) {
        year = given
        continue
      }

      for mark in word.bytes {
        number += 1
        issue = Issue {
          volume: Volume { number: volume + 1 },
          numbers: Numbers.single(number),
          year,
          due: Month.of(year, 1),
        }

        if mark == '-' {
          published.add_never_published(issue)
        } else {
          published.add(issue)
          held.push(mark == 'x')
        }
      }
    }
  }

  years = Years.of(published, unplanned)
  statement = years.shorten_all(condense(published, held), published, :held)
  missing = years.shorten_all(gaps(published, held), published, :missing)
  (notation.public_text(statement), notation.public_text(missing))
}

test "a whole volume is its year, and an end with numbers stays" {
  expect shown("1990 xx|1991 xx|1992 ..|1993 xx") == ("1990-1991, 1993", "1992")
  expect shown("1990 xx|1991 x.|1992 ..|1993 .xx")
    == ("1990-v.2:no.1(1991), v.4:no.2-3(1993)", "v.2:no.2(1991)-v.4:no.1(1993)")
}

test "a year with several volumes is written once, if the range has them all" {
  expect shown("1990 x|1990 x|1991 .|1991 .|1992 x|1992 x") == ("1990, 1992", "1991")
}

test "part of a year keeps its volume, at just that end" {
  expect shown("1990 x|1990 x|1991 x|1991 .|1992 .|1992 .|1993 .|1993 x|1994 x")
    == ("1990-v.3(1991), v.8(1993)-1994", "v.4(1991)-v.7(1993)")
  expect shown("1990 x|1990 .|1991 .|1991 .|1992 x") == ("v.1(1990), 1992", "v.2(1990)-1991")
  expect shown("1990 x|1990 .|1990 x") == ("v.1(1990), v.3(1990)", "v.2(1990)")
  expect shown("1990 x|1990 x|1990 .") == ("1990-v.2(1990)", "")
  expect shown("1990 x|1990 x.") == ("1990-v.2:no.1(1990)", "")
}

test "a volume that goes on into another year can share that one" {
  expect shown("1990 x 1991 x|1992 .") == ("1990-1991", "")
  expect shown("1990 x 1991 x|1991 .") == ("1990-v.1(1991)", "")
  expect shown("1990 x 1991 .|1991 x") == ("v.1:no.1(1990), v.2(1991)", "v.1:no.2(1991)")
}

test "a volume that never appeared is left out of a gap's year, but not of a statement's" {
  expect shown("1990 -|1990 x|1991 .|1991 -|1992 x|1992 -") == ("1990, 1992", "v.3(1991)")
  expect shown("1990 x|1991 -|1991 .|1992 .|1993 x") == ("1990, 1993", "v.3(1991)-1992")
  expect shown("1990 x|1991 .|1991 -|1991 .|1992 x") == ("1990, 1992", "v.2(1991), v.4(1991)")
  expect shown("1990 x|1991 -.-|1992 x") == ("1990, 1992", "1991")
}

test "where the years go backward, a range has just the years that it shows" {
  expect shown("1990 x|1991 x|1980 .|1981 .") == ("1990-1991", "")
  expect shown("1990 x|1991 x|1980 x|1981 .") == ("v.1(1990)-v.3(1980)", "")
  expect shown("1990 x|1999 x|1991 x") == ("v.1(1990)-v.3(1991)", "")
  expect shown("1990 x|1992 x|1993 .|1991 .") == ("1990-v.2(1992)", "")
  expect shown("1991 .|1989 .|1990 x|1992 x") == ("v.3(1990)-1992", "")
}

test "a year isn't complete while it has a volume that's yet to be planned" {
  expect shown("1990 x|1991 x", unplanned: 1992) == ("1990-1991", "")
  expect shown("1990 x|1991 x", unplanned: 1991) == ("1990-v.2(1991)", "")
}
