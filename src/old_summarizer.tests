// These tests run the real Python, and pin its faults as well as what it gets right.

fn volume(volume: Int, numbers: Str, series: Int = 1) -> List<Piece> {
  numbers.words().map(number => Piece { series, volume, number })
}

const twelve = "1 2 3 4 5 6 7 8 9 10 11 12"

test "it condenses a regular monthly" {
  expect OldSummarizer.summarize([]) == ""
  expect OldSummarizer.summarize(volume(3, "5")) == "v.3:no.5"
  expect OldSummarizer.summarize(volume(3, "6 7/8")) == "v.3:no.6-8"
  expect OldSummarizer.summarize(volume(2, twelve) + volume(1, twelve)) == "v.1-v.2"
  expect OldSummarizer.summarize(volume(1, "11 12") + volume(2, "1")) == "v.1:no.11-v.2:no.1"
}

test "it keeps series apart" {
  pieces = volume(1, twelve) + volume(2, twelve, series: 2)
  expect OldSummarizer.summarize(pieces) == "v.1, ser.2:v.2"
}

test "it glosses over a gap of two issues, but not of three" {
  expect OldSummarizer.summarize(volume(1, "1 4")) == "v.1:no.1-4"
  expect OldSummarizer.summarize(volume(1, "1 5")) == "v.1:no.1, v.1:no.5"
}

test "it assumes twelve issues a year" {
  quarterly = volume(1, "1 2 3 4") + volume(2, "1 2 3 4")
  expect OldSummarizer.summarize(quarterly) == "v.1:no.1-4, v.2:no.1-4"

  start_of_a_weekly = volume(1, "{twelve} 13")
  expect OldSummarizer.summarize(start_of_a_weekly) == "v.1"
}
