import ./issues { OutOfOrder }
import ./months { Month }

fn issue(series: Int, volume: Int, first: Int, last: Int) -> Issue {
  Issue {
    volume: Volume { series, number: volume },
    numbers: Numbers { first, last },
    year: 1990,
    due: Month.of(1990, 1),
  }
}

// v.1 has no.1 and no.2/3, v.2 has no.1 and no.3, and the second series has v.1:no.1.
fn journal() -> Published {
  var published = Published()
  published.add(issue(1, 1, 1, 1))
  published.add(issue(1, 1, 2, 3))
  published.add(issue(1, 2, 1, 1))
  published.add(issue(1, 2, 3, 3))
  published.add(issue(2, 1, 1, 1))
  published
}

fn whole(volume: Int, series: Int = 1) -> Endpoint {
  Endpoint { volume: Volume { series, number: volume } }
}

fn numbered(volume: Int, number: Int) -> Endpoint {
  Endpoint { ..whole(volume), numbers: Numbers.single(number) }
}

// Draws an x for each of the journal's issues that's covered.
fn covered(from: Endpoint, to: Endpoint) -> Text {
  listed = expand([Range { from, to }], journal())
  listed.map(is_listed => if is_listed { "x" } else { "." }).join("")
}

test "a volume stands for all of its issues, in its own series" {
  expect covered(whole(1), whole(1)) == "xx..."
  expect covered(whole(2), whole(1, series: 2)) == "..xxx"
}

test "either number of a combined issue covers it" {
  expect covered(numbered(1, 1), numbered(1, 2)) == "xx..."
  expect covered(numbered(1, 3), numbered(2, 1)) == ".xx.."
}

test "an end needn't be an issue that was published" {
  expect covered(numbered(2, 2), numbered(2, 12)) == "...x."
  expect covered(numbered(2, 2), numbered(2, 2)) == "....."
}

test "a range that runs backward covers nothing" {
  expect covered(numbered(2, 3), numbered(1, 1)) == "....."
}

test "a number can't be published twice" {
  var published = journal()
  expect published.add(issue(2, 1, 1, 2)) fails OutOfOrder { .. }
}
