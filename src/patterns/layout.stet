// Lays out the issues that one period plans, with their years and the months that they're due in.
part of patterns

// An open period goes on to the end of the year after `as_of`, and has its first volume whatever
// the year. Until the size is checked, that may be too far for an Int.
fn Period.last_planned(self, as_of: Month?) -> i128 {
  claim succeeds == @has_an_end(as_of)
  claim if succeeds { result == @end(as_of) and result >= @first_volume }

  if @last_volume is some(last) { return last }

  month = as_of else fail PatternError.no_month
  years = month.year() + 2 - @first_year
  if years <= 0 { @first_volume } else { i128(years) * @volumes_per_year + @first_volume - 1 }
}

fn Period.volume(self, number: Int) -> Volume { Volume { series: @series, number } }

fn Period.year_of(self, volume: Int) -> Int {
  @first_year + (volume - @first_volume) / @volumes_per_year
}

spec fn Period.ends_with(self, volume: Volume, as_of: Month?) -> Bool {
  volume.series == @series and volume.number == @end(as_of)
}

fn Period.add_issues(self, edit planned: Published, as_of: Month?) {
  claim if succeeds {
    every issue: Issue {
      planned.issues.has(issue) == ((old planned).issues.has(issue) or @plans(issue, as_of))
    }
  }

  claim if succeeds {
    every cited: Citation {
      if @has(cited, as_of) { planned.issues.any(issue => cited.is_on(issue)) }
    }
  }

  claim if succeeds {
    planned.issues.any(issue => @ends_with(issue.volume, as_of))
      and every issue in (old planned).issues { not @volume(@first_volume).precedes(issue.volume) }
  }

  claim if succeeds { @has_good_months() }

  places = @places()
  turn = @turn_of_year()
  var first_number: Int = @first_number else 1
  last_volume = Int(@last_planned(as_of))
  for number in @first_volume..=last_volume {
    invariant first_number == @number_before(number) + 1
    invariant number == @first_volume
      or every issue in (old planned).issues { not @volume(@first_volume).precedes(issue.volume) }
    invariant every cited: Citation {
      if @has(cited, as_of) and cited.volume.number < number {
        planned.issues.any(issue => cited.is_on(issue))
      }
    }

    invariant every issue: Issue {
      planned.issues.has(issue)
        == ((old planned).issues.has(issue)
          or (@plans(issue, as_of) and issue.volume.number < number))
    }

    volume = @volume(number)
    year = @year_of(number)
    spec earlier = planned.issues
    prove not places.is_empty()
    for done, place in places {
      invariant done == 0 or every issue in earlier { not volume.precedes(issue.volume) }

      invariant every issue: Issue {
        planned.issues.has(issue)
          == (earlier.has(issue)
            or (issue.volume == volume
              and issue.year == year
              and places[..done].any(
                cover => issue.numbers.first == first_number + cover.first - 1
                  and issue.numbers.last == first_number + cover.last - 1
                  and issue.due.index == @due_index(number, cover.last)
              )))
      }

      numbers = Numbers {
        first: first_number + place.first - 1,
        last: first_number + place.last - 1,
      }

      due = @due(number, place.last, turn)
      planned.add(Issue { volume, numbers, year, due }) catch e {
        fail PatternError.out_of_order(e)
      }
    }

    prove every cover in places {
      planned.issues.any(
        issue => issue.volume == volume
          and issue.numbers.first == first_number + cover.first - 1
          and issue.numbers.last == first_number + cover.last - 1
      )
    }

    prove every cited: Citation {
      if @has(cited, as_of) and cited.volume.number == number {
        places.any(cover => cover.first <= cited.number - first_number + 1 <= cover.last)
      }
    }

    prove every cited: Citation {
      if @has(cited, as_of) and cited.volume.number == number {
        planned.issues.any(issue => cited.is_on(issue))
      }
    }

    prove every issue in earlier { planned.issues.has(issue) }
    prove every issue in earlier { not volume.precedes(issue.volume) }
    prove every issue: Issue {
      if @plans(issue, as_of) and issue.volume.number == number {
        places.has(Numbers {
          first: issue.numbers.first - first_number + 1,
          last: issue.numbers.last - first_number + 1,
        })
      }
    }

    prove every issue: Issue {
      planned.issues.has(issue)
        == (earlier.has(issue) or (@plans(issue, as_of) and issue.volume.number == number))
    }

    if @numbering is :continuous { first_number += @issues_per_volume }
  }
}

fn Period.numbers_a_year(self) -> i128 { i128(@issues_per_volume) * @volumes_per_year }

// Returns the position in `months` where they go down, or none if they don't.
fn Period.turn_of_year(self) -> Size? {
  claim succeeds == @has_good_months()
  claim if succeeds { @turns_at(result) }

  months = try @months
  from = @volume(@first_volume)
  if months.size != @numbers_a_year() {
    fail PatternError.bad_months(
      from,
      "have to be a list of {@numbers_a_year()}, one for each number of a year",
    )
  }

  if not months.all(month => 1 <= month <= 12) {
    fail PatternError.bad_months(from, "have to be from 1 to 12")
  }

  var turn: Size? = none
  for at in 1..months.size {
    invariant every done in 1..at { goes_down_at(months, done) == (turn == done) }
    invariant if turn is some(found) { 1 <= found < at }

    if months[at] >= months[at - 1] { continue }
    if turn is not none { fail PatternError.bad_months(from, "can only go down once") }
    turn = at
  }

  turn
}

spec fn Period.turns_at(self, turn: Size?) -> Bool {
  months = @months else return true
  (every at in 1..months.size { goes_down_at(months, at) == (turn == at) })
    and if turn is some(at) { 1 <= at < months.size }
}

// Returns when the number at one place of a volume is due, counting those places from 1.
fn Period.due(self, volume: Int, place: Int, turn: Size?) -> Month {
  proved require volume >= @first_volume and 1 <= place <= @issues_per_volume
  proved require @has_good_months() and @turns_at(turn)

  claim result.index == @due_index(volume, place)

  year = @year_of(volume)
  place_in_year = (volume - @first_volume) % @volumes_per_year * @issues_per_volume + place - 1
  months = @months else return Month.of(year, 1 + Int(12 * i128(place_in_year) / @numbers_a_year()))
  is_next_year = turn is some(at) and place_in_year >= at
  prove is_next_year == has_gone_down(months, place_in_year)
  Month.of(if is_next_year { year + 1 } else { year }, months[place_in_year])
}

// Returns the places that each issue of a volume takes, such as 1, 2/3 and 4.
fn Period.places(self) -> List<Numbers> {
  claim if succeeds {
    every places: Numbers { result.has(places) == @has_cover(places.first, places.last) }
  }

  claim if succeeds {
    every place in 1..=@issues_per_volume {
      result.any(cover => cover.first <= place <= cover.last)
    }
  }

  var places = List.filled_by(@issues_per_volume, at => Numbers.single(at + 1))
  for done, entry in @combined {
    invariant every at, cover in places {
      cover.first <= at + 1 <= cover.last and is_cover(@combined[..done], cover.first, cover.last)
    }

    invariant every earlier in @combined[..done] {
      places_in(earlier) is some(cover)
        and 1 <= cover.first < cover.last <= places.size
        and every at in cover.first - 1..cover.last { places[at] == cover }
    }

    combined = notation.parse_numbers(entry) catch e {
      fail PatternError.unreadable(entry, e.message)
    }

    if not combined.is_combined() { fail PatternError.not_combined(entry) }
    if combined.first < 1 or combined.last > places.size { fail PatternError.not_planned(entry) }

    edit parts = places[combined.first - 1..combined.last]
    if parts.any(part => part.is_combined()) { fail PatternError.combined_twice(entry) }
    parts.fill(combined)
  }

  prove every cover: Numbers {
    if @has_cover(cover.first, cover.last) { places[cover.first - 1] == cover }
  }

  spec by_place = places
  places.dedup()

  // This names the cover that has each place, which saves a long search.
  prove every at, cover in by_place { places.has(cover) and cover.first <= at + 1 <= cover.last }
  prove every place in 1..=@issues_per_volume { places.has(by_place[place - 1]) }
  places
}
