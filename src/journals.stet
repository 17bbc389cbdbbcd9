// One journal: its published issues, and which libraries hold it or subscribe to it.
import ./issues { Issue, Published }
import ./months { Month }
import ./patterns { Pattern, Wait }
import ./terms { Term }

// `held` says for each published issue whether the library has it.
pub data Shelf { library: Text, held: List<Bool> }

pub type Journal {
  pub readonly id: Text,
  pub readonly title: Text,
  pub readonly claim_after: Wait,
  pub readonly published: Published,
  pub readonly unplanned_year: Int?,  // of the first volume that an open period has yet to plan
  held_by_library: Map<Text, List<Bool>> = Map(),
  terms_by_library: Map<Text, List<Term>> = Map(),
}
  claim every _, held in @held_by_library { held.size == @published.issues.size and held.has(true) }

pub spec fn Journal.follows(self, pattern: Pattern, as_of: Month?) -> Bool {
  @title == pattern.title
    and @claim_after == pattern.claim_after
    and pattern.stops_before(@unplanned_year, as_of)
    and every issue: Issue {
      @published.issues.has(issue) == pattern.declares(issue, as_of)
    }
    and every issue: Issue {
      @published.never_published.has(issue) == pattern.cancels(issue, as_of)
    }
}

// Returns the journal that a pattern declares, which no library holds or subscribes to yet.
pub fn Journal.of(pattern: Pattern, as_of: Month?) -> Journal {
  claim if succeeds { result.id == pattern.id and result.follows(pattern, as_of) }
  claim if succeeds {
    pattern.is_acceptable(as_of) and pattern.has_only_planned_years(as_of)
  }

  claim if succeeds { result.is_at_no_library() }

  published = pattern.published(as_of)
  Journal {
    id: pattern.id,
    title: pattern.title,
    claim_after: pattern.claim_after,
    published,
    unplanned_year: pattern.unplanned_year(as_of),
  }
}

pub spec fn Journal.is_at_no_library(self) -> Bool {
  @held_by_library.is_empty() and @terms_by_library.is_empty()
}

// Says whether the library has the published issue at this position.
pub spec fn Journal.is_held(self, library: Str, at: Int) -> Bool {
  @held_by_library.get(library) is some(held) and held.get(at) == true
}

// An issue is out once it's due, or once any library has it or a later one. With no month, all are.
pub spec fn Journal.is_out(self, at: Int, as_of: Month?) -> Bool {
  month = as_of else return true
  is_due = @published.issues.get(at) is some(issue) and issue.due.index <= month.index
  is_due or any library: Text {
    any later in at..@published.issues.size { @is_held(library, later) }
  }
}

pub fn Journal.add_copy(edit self, library: Str, at: Size) {
  require at < @published.issues.size

  claim identical(self, Journal { ..old self, held_by_library: @held_by_library })
  claim every other: Text {
    every position in 0..@published.issues.size {
      @is_held(other, position)
        == ((old self).is_held(other, position) or (other == library and position == at))
    }
  }

  issue_count = @published.issues.size
  edit held = @held_by_library.get_or_insert_by(library, () => List.filled(issue_count, false))
  held[at] = true
}

// Says for each published issue whether the library has it. It needn't have any.
pub fn Journal.held_by(self, library: Str) -> List<Bool> {
  claim result.size == @published.issues.size
  claim every at, is_held in result { is_held == @is_held(library, at) }

  if @held_by_library.get(library) is some(held) {
    held
  } else {
    List.filled(@published.issues.size, false)
  }
}

// Says for each published issue whether it's out.
pub fn Journal.issues_out(self, as_of: Month?) -> List<Bool> {
  claim result.size == @published.issues.size
  claim every at, is_out in result { is_out == @is_out(at, as_of) }

  month = as_of else return List.filled(@published.issues.size, true)
  arrived = @end_of_held()
  List.filled_by(
    @published.issues.size,
    at => at < arrived or month.months_since(@published.issues[at].due) >= 0,
  )
}

// Returns the position after the last issue that any library has.
fn Journal.end_of_held(self) -> Size {
  claim result <= @published.issues.size
  claim result == 0 or any library: Text { @is_held(library, result - 1) }
  claim every library: Text {
    every at in result..@published.issues.size { not @is_held(library, at) }
  }

  var end: Size = 0
  for _, held in @held_by_library {
    last = held.find_last_where(is_held => is_held) else panic("a shelf isn't empty")
    end = max(end, last + 1)
  }

  end
}

pub spec fn Journal.has_shelf(self, shelf: Shelf) -> Bool {
  shelf.held.size == @published.issues.size
    and shelf.held.has(true)
    and every at, is_held in shelf.held { is_held == @is_held(shelf.library, at) }
}

// Returns a shelf for each library that has any of the journal's issues, in order of their names.
pub fn Journal.shelves(self) -> List<Shelf> {
  claim every shelf in result { @has_shelf(shelf) }
  claim every library: Text {
    every at in 0..@published.issues.size {
      if @is_held(library, at) { result.any(shelf => shelf.library == library) }
    }
  }

  claim every later in 0..result.size {
    every earlier in 0..later { result[earlier].library < result[later].library }
  }

  @held_by_library
    .map((library, held) => Shelf { library, held })
    .sorted_by(shelf => shelf.library[..])
}

pub spec fn Journal.is_subscribed(self, library: Str, month: Month) -> Bool {
  @terms_by_library.get(library) is some(terms) and terms.any(term => term.has(month))
}

pub fn Journal.add_term(edit self, library: Str, term: Term) {
  claim identical(self, Journal { ..old self, terms_by_library: @terms_by_library })
  claim every other: Text {
    every month: Month {
      @is_subscribed(other, month)
        == ((old self).is_subscribed(other, month) or (other == library and term.has(month)))
    }
  }

  @terms_by_library.get_or_insert(library, []).push(term)
}

pub data Subscriber { library: Text, terms: List<Term> }

pub spec fn Journal.has_subscriber(self, subscriber: Subscriber) -> Bool {
  every month: Month {
    subscriber.terms.any(term => term.has(month)) == @is_subscribed(subscriber.library, month)
  }
}

// Returns each library that has ever subscribed to the journal, in order of their names.
pub fn Journal.subscribers(self) -> List<Subscriber> {
  claim every subscriber in result { @has_subscriber(subscriber) }
  claim every library: Text {
    every month: Month {
      if @is_subscribed(library, month) { result.any(subscriber => subscriber.library == library) }
    }
  }

  claim every later in 0..result.size {
    every earlier in 0..later { result[earlier].library < result[later].library }
  }

  @terms_by_library
    .map((library, terms) => Subscriber { library, terms })
    .sorted_by(subscriber => subscriber.library[..])
}
