// Checks a bond's calls and its notice period.

import ./problem { Problem }
import ./terms { Call, Terms }

pub fn check_calls(terms: Terms) {
  claim succeeds == has_valid_calls(terms)
  claim if fails problem { has_call_fault(terms, problem) }

  if terms.notice_days < 0 { fail Problem.invalid_notice }

  var previous = terms.issue
  for i, call in terms.calls {
    invariant are_valid_before(terms, i)
    invariant previous == if i > 0 { terms.calls[i - 1].date } else { terms.issue }

    if not (previous < call.date < terms.maturity) { fail Problem.call_out_of_order(call.date) }
    if not (0.0 < call.price < F64.infinity()) { fail Problem.invalid_call_price(call.date) }
    previous = call.date
  }
}

// The rest of this file is the rules for valid calls, as claims state them. They share nothing with
// the code above on purpose, so that one slip can't change both.

spec fn is_in_order(terms: Terms, i: Int) -> Bool {
  terms.calls.get(i) is some(call)
    and terms.issue < call.date < terms.maturity
    and if terms.calls.get(i - 1) is some(previous) { previous.date < call.date }
}

spec fn has_valid_price(call: Call) -> Bool { call.price.is_finite() and call.price > 0.0 }

spec fn are_valid_before(terms: Terms, end: Int) -> Bool {
  every i, call in terms.calls {
    if i < end { is_in_order(terms, i) and has_valid_price(call) }
  }
}

pub spec fn has_valid_calls(terms: Terms) -> Bool {
  terms.notice_days >= 0 and are_valid_before(terms, terms.calls.size)
}

// Whether `problem` is a true fault of the notice period, or of the first call that has one.
pub spec fn has_call_fault(terms: Terms, problem: Problem) -> Bool {
  if problem is :invalid_notice { return terms.notice_days < 0 }

  any i, call in terms.calls {
    are_valid_before(terms, i) and match problem {
      :call_out_of_order(date) => date == call.date and not is_in_order(terms, i)
      :invalid_call_price(date) => date == call.date and not has_valid_price(call)
      else => false
    }
  }
}
