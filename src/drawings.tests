// Lets a test draw a journal and a library's shelf in one line.
import ./issues { Issue, Numbers, Published, Volume }
import ./months { Month }

// A drawing has a bar between volumes, an x for an issue that's held, a dot for one that's missing
// and a dash for one that never appeared. A year, as in "1990 x. 1991 x|1992 ..", is that of the
// volume's issues after it. With none, they're in year 0.
pub fn drawn(drawing: Str) -> (Published, List<Bool>) {
  var published = Published(), held = List<Bool>()
  for volume, words in drawing.split('|').list() {
    var year = 0, number = 0
    for word in words.words() {
      if word.to_int() is some(given) {
        year = given
        continue
      }

      for mark in word.bytes {
        number += 1
        issue = Issue {
          volume: Volume { number: volume + 1 },
          numbers: Numbers.single(number),
          year,
          due: Month.of(year, 1),
        }

        if mark == '-' {
          published.add_never_published(issue)
        } else {
          published.add(issue)
          held.push(mark == 'x')
        }
      }
    }
  }

  (published, held)
}
