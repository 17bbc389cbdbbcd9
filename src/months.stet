// A month of some year. Unlike a time.YearMonth, it can be in any year that a pattern can give.
import time

// `index` counts the months from January of year 0.
pub data Month { index: Int }

pub fn Month.of(year: Int, number: Int) -> Month { Month { index: 12 * year + number - 1 } }

pub fn Month.year(self) -> Int { @index / 12 }

pub fn Month.months_since(self, earlier: Month) -> Int { @index - earlier.index }

pub Month is Shown, FromText {
  misfit = "must be a month, as YYYY-MM"

  fn text(self) -> Text { "{@year().zero_pad(4)}-{(@index % 12 + 1).zero_pad(2)}" }

  fn read(text: Str) -> Month? {
    given = try time.YearMonth.parse(text)
    Month.of(given.year, given.month)
  }
}

test "a month is written as it's read" {
  text = each("0000-01", "0999-09", "2026-10", "2026-12", "9999-12")
  expect Month.read(text)?.text() == text
}

test "a month has to be YYYY-MM" {
  text =
    each("", "2026", "2026-4", "2026-00", "2026-13", "26-04", "+026-04", "2026-04-01", "2026/04")
  expect Month.read(text) is none
}
