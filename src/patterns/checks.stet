// Refuses periods that are too large, or that don't fit together.
part of patterns

fn Pattern.check_only_the_last_is_open(self) {
  claim succeeds == @is_open_only_at_the_end()

  for at, period in @periods {
    if period.last_volume is none and at < @periods.size - 1 {
      fail PatternError.open_before_last(period.volume(period.first_volume))
    }
  }
}

fn Pattern.check_size(self, as_of: Month?) {
  claim succeeds
    == (@periods.all(period => period.has_an_end(as_of)) and @planned_count(as_of) <= 1_000_000)

  var count: i128 = 0
  for done, period in @periods {
    invariant count == @periods[..done].sum(earlier => earlier.planned_count(as_of))

    count += (period.last_planned(as_of) - period.first_volume + 1) * period.issues_per_volume
    if count > max_planned_numbers { fail PatternError.too_large(period.last_volume is none) }
  }
}

// A continuous period that started again from 1 by default would plan numbers that never existed.
fn Pattern.check_first_numbers(self) {
  claim succeeds == @has_first_number_after_same_series()

  for at in 1..@periods.size {
    period = @periods[at]
    carries_on = period.numbering is :continuous and period.series == @periods[at - 1].series
    if carries_on and period.first_number is none {
      fail PatternError.no_first_number(period.volume(period.first_volume))
    }
  }
}

spec fn Pattern.has_first_number_after_same_series(self) -> Bool {
  every at in 1..@periods.size {
    if @periods[at].numbering is :continuous and @periods[at].first_number is none {
      @periods[at].series != @periods[at - 1].series
    }
  }
}

fn Pattern.check_no_volume_is_skipped(self, as_of: Month?) {
  proved require @is_open_only_at_the_end()
  proved require are_in_order(@periods, as_of)

  claim succeeds == @skips_no_volume(as_of)

  for at in 1..@periods.size {
    (previous, period) = (@periods[at - 1], @periods[at])
    next = (previous.last_volume else panic("only the last period is open")) + 1
    if period.series == previous.series and period.first_volume > next {
      prove not @periods.any(
        other => other.series == period.series and other.first_volume <= next <= other.end(as_of)
      )
      fail PatternError.skipped_volumes(Range {
        from: Endpoint { volume: period.volume(next) },
        to: Endpoint { volume: period.volume(period.first_volume - 1) },
      })
    }
  }
}

fn Pattern.check_no_series_is_skipped(self) {
  proved require every later in 0..@periods.size {
    every earlier in 0..later { @periods[earlier].series <= @periods[later].series }
  }

  claim succeeds == @skips_no_series()

  for at in 1..@periods.size {
    (next, series) = (@periods[at - 1].series + 1, @periods[at].series)
    if series > next { fail PatternError.skipped_series(next, series - 1) }
  }
}
