import ./drawings { drawn }
import ./issues { Numbers }
import ./months { Month }
import ./notation

// v.1 has no.1 and no.2, v.2 never appeared, and v.3 has no.2 and no.4.
fn journal() -> Published {
  var published = Published()
  for (volume, number) in [(1, 1), (1, 2), (3, 2), (3, 4)] {
    published.add(Issue {
      volume: Volume { number: volume },
      numbers: Numbers.single(number),
      year: 2000 + volume,
      due: Month.of(2000 + volume, number),
    })
  }

  published
}

fn whole(volume: Int) -> Endpoint {
  Endpoint { volume: Volume { number: volume }, year: 2000 + volume }
}

fn numbered(volume: Int, number: Int) -> Endpoint {
  Endpoint { ..whole(volume), numbers: Numbers.single(number) }
}

test "a full set is one range, whatever never appeared" {
  expect condense(journal(), [true, true, true, true]) == [Range { from: whole(1), to: whole(3) }]
}

test "an empty shelf has no ranges" { expect condense(journal(), [false; 4]).is_empty() }

test "a missing issue splits the range, and its volume is shown by number" {
  expect condense(journal(), [true, false, true, true])
    == [Range { from: numbered(1, 1), to: numbered(1, 1) }, Range { from: whole(3), to: whole(3) }]
  expect condense(journal(), [true, true, true, false])
    == [Range { from: whole(1), to: numbered(3, 2) }]
}

fn gaps_in(drawing: Str) -> Text {
  (published, held) = drawn(drawing)
  notation.statement_text(gaps(published, held)).replace("(0)", "")
}

test "a gap breaks at the numbers and the volumes that never appeared" {
  expect gaps_in("x..--.-.x") == "v.1:no.2-3, v.1:no.6, v.1:no.8"
  expect gaps_in("x.|--|.x") == "v.1:no.2, v.3:no.1"
  expect gaps_in("x|..|--|..|x") == "v.2, v.4"
  expect gaps_in("x-.-x") == "v.1:no.3"
}

test "a gap breaks at the edge of a volume that's partly held" {
  expect gaps_in("x.-|..|x") == "v.1:no.2, v.2"
  expect gaps_in("x|..|-.x") == "v.2, v.3:no.2"
}

test "a volume that's wholly missing is named whole, or passed over" {
  expect gaps_in("x|-.-.-|x") == "v.2"
  expect gaps_in("x.|-.-.-|.x") == "v.1:no.2-v.3:no.1"
  expect gaps_in("x.-.|.-.|-.-|.-.x") == "v.1:no.2, v.1:no.4-v.4:no.1, v.4:no.3"
}
