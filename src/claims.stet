// Which issues each library should claim from a journal's publisher.
import ./journals { Journal, Subscriber }
import ./months { Month }
import ./terms { Coverage }

pub type Reason = skipped | overdue

// `at` is the issue's position among those that were published, so it never names one that wasn't.
pub data Claim { library: Text, at: Size, reason: Reason }

// The rule, stated of one library and one issue. It's none if there's nothing to claim.
pub spec fn reason_to_claim(journal: Journal, library: Str, at: Int, as_of: Month) -> Reason? {
  issue = try journal.published.issues.get(at)
  if not journal.is_subscribed(library, issue.due) or journal.is_held(library, at) { return none }

  has_later = any later in at + 1..journal.published.issues.size { journal.is_held(library, later) }
  if has_later { return :skipped }
  if as_of.index >= issue.due.index + journal.claim_after { :overdue } else { none }
}

// **No false claim.** Nobody asks the publisher for what they have, or for what can't have come
// yet.
pub proof fn claims_only_what_is_missed(journal: Journal, library: Str, at: Int, as_of: Month) {
  require reason_to_claim(journal, library, at, as_of) is not none

  claim not journal.is_held(library, at) and journal.is_out(at, as_of)
  claim journal.published.issues.get(at) is some(issue)
    and not journal.published.never_published.has(issue)
}

// The claims are in order of their libraries and then their issues, and none is repeated.
spec fn are_in_order(claims: [Claim]) -> Bool {
  every later in 0..claims.size {
    every earlier in 0..later {
      claims[earlier].library < claims[later].library
        or (claims[earlier].library == claims[later].library
          and claims[earlier].at < claims[later].at)
    }
  }
}

pub spec fn are_all_claims(claims: [Claim], journal: Journal, as_of: Month) -> Bool {
  are_in_order(claims)
    and claims.all(one => reason_to_claim(journal, one.library, one.at, as_of) == one.reason)
    and every library: Text { has_each_claim(claims, journal, library, as_of) }
}

spec fn has_each_claim(claims: [Claim], journal: Journal, library: Str, as_of: Month) -> Bool {
  every at in 0..journal.published.issues.size {
    if reason_to_claim(journal, library, at, as_of) is not none {
      claims.any(one => one.library == library and one.at == at)
    }
  }
}

pub fn claims_for(journal: Journal, as_of: Month) -> List<Claim> {
  claim are_all_claims(result, journal, as_of)

  var claims = List<Claim>()
  subscribers = journal.subscribers()
  for done, subscriber in subscribers {
    invariant are_in_order(claims)
    invariant every one in claims {
      done > 0
        and one.library <= subscribers[done - 1].library
        and reason_to_claim(journal, one.library, one.at, as_of) == one.reason
    }

    invariant every earlier in subscribers[..done] {
      has_each_claim(claims, journal, earlier.library, as_of)
    }

    claims.append(claims_of(subscriber, journal, as_of))
  }

  claims
}

fn claims_of(subscriber: Subscriber, journal: Journal, as_of: Month) -> List<Claim> {
  proved require journal.has_subscriber(subscriber)

  spec library = subscriber.library
  claim are_in_order(result)
  claim every one in result {
    one.library == library and reason_to_claim(journal, library, one.at, as_of) == one.reason
  }

  claim has_each_claim(result, journal, library, as_of)

  subscribed = Coverage.of(subscriber.terms)
  held = journal.held_by(subscriber.library)
  last_held = held.find_last_where(is_held => is_held)
  var claims = List<Claim>()
  for at, issue in journal.published.issues {
    if held[at] or not subscribed.has(issue.due) { continue }

    if last_held is some(last) and at < last {
      claims.push(Claim { library: subscriber.library, at, reason: :skipped })
    } else if as_of.months_since(issue.due) >= journal.claim_after {
      claims.push(Claim { library: subscriber.library, at, reason: :overdue })
    }
  }

  claims
}
