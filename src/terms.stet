// The months that subscriptions run for.
import ./months { Month }

// Both months are included. With no `to`, it's still running.
pub data Term { from: Month, to: Month? }

// Says whether this term goes on for at least as long as the other.
fn Term.outlasts(self, other: Term) -> Bool {
  last = @to else return true
  other.to is some(other_last) and other_last.index <= last.index
}

pub fn Term.has(self, month: Month) -> Bool {
  @from.index <= month.index and (if @to is some(last) { month.index <= last.index } else { true })
}

// The months of any number of terms, arranged so that a month is quick to look up.
pub type Coverage { pub readonly terms: List<Term> }
  // A later term neither begins nor ends before an earlier one.
  claim every later in 0..@terms.size {
    every earlier in 0..later {
      @terms[earlier].from.index <= @terms[later].from.index
        and @terms[later].outlasts(@terms[earlier])
    }
  }

pub fn Coverage.of(terms: [Term]) -> Coverage {
  claim every month: Month {
    result.terms.any(term => term.has(month)) == terms.any(term => term.has(month))
  }

  var kept = List<Term>()
  sorted = terms.sorted_by(term => term.from.index)
  for done, term in sorted {
    invariant done == sorted.size
      or every other in kept { other.from.index <= sorted[done].from.index }
    invariant every month: Month {
      kept.any(other => other.has(month)) == sorted[..done].any(other => other.has(month))
    }

    is_nested = kept.last() is some(previous) and previous.outlasts(term)
    if not is_nested { kept.push(term) }
  }

  Coverage { terms: kept }
}

pub fn Coverage.has(self, month: Month) -> Bool {
  claim result == @terms.any(term => term.has(month))

  begun = @terms.partition_point(term => term.from.index <= month.index)
  begun > 0 and @terms[begun - 1].has(month)
}
