import ./issues { Numbers }

// v.1 has no.1 and no.2, v.2 never appeared, and v.3 has no.2 and no.4.
fn journal() -> Published {
  var published = Published()
  for (volume, number) in [(1, 1), (1, 2), (3, 2), (3, 4)] {
    published.add(Issue {
      volume: Volume { number: volume },
      numbers: Numbers.single(number),
      year: 2000 + volume,
    })
  }

  published
}

fn whole(volume: Int) -> Endpoint {
  Endpoint { volume: Volume { number: volume }, year: 2000 + volume }
}

fn numbered(volume: Int, number: Int) -> Endpoint {
  Endpoint { ..whole(volume), numbers: Numbers.single(number) }
}

test "a full set is one range, whatever never appeared" {
  expect condense(journal(), [true, true, true, true]) == [Range { from: whole(1), to: whole(3) }]
}

test "an empty shelf has no ranges" { expect condense(journal(), [false; 4]).is_empty() }

test "a missing issue splits the range, and its volume is shown by number" {
  expect condense(journal(), [true, false, true, true])
    == [Range { from: numbered(1, 1), to: numbered(1, 1) }, Range { from: whole(3), to: whole(3) }]
  expect condense(journal(), [true, true, true, false])
    == [Range { from: whole(1), to: numbered(3, 2) }]
}
