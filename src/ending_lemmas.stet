// Describes the list of endings while it's being built, for the proofs in ending.stet.

import time { Date }
import ./calls { has_valid_calls }
import ./ending { Ending }
import ./ending_rules { gives_ending, is_call_ending }
import ./terms { Terms }

// These are the dates on which call number `i` gives an ending, once each and in order.
internal spec fn lists_dates(dates: [Date], terms: Terms, i: Int, settlement: Date) -> Bool {
  (every k in 1..dates.size { dates[k - 1] < dates[k] })
    and every date: Date { dates.has(date) == gives_ending(terms, i, settlement, date) }
}

// These are the endings that the calls before number `end` give, once each and in date order.
internal spec fn lists_call_endings(
  endings: [Ending],
  terms: Terms,
  settlement: Date,
  end: Int,
) -> Bool {
  (every k in 1..endings.size { endings[k - 1].date < endings[k].date })
    and (every each in endings {
      terms.issue < each.date < (terms.calls.get(end)?.date else terms.maturity)
        and is_call_ending(terms, settlement, each.date, each.price)
    })
    and every i in 0..end {
      every date: Date {
        if gives_ending(terms, i, settlement, date) {
          any each in endings { each.date == date }
        }
      }
    }
}

// These are the `earlier` endings, and then one on each date at this price.
spec fn is_extended(endings: [Ending], earlier: [Ending], dates: [Date], price: F64) -> Bool {
  endings.size == earlier.size + dates.size and every k, ending in endings {
    if k < earlier.size {
      identical(ending, earlier[k])
    } else {
      ending.date == dates[k - earlier.size] and identical(ending.price, price)
    }
  }
}

// Valid calls don't overlap, so each one's endings belong after those of the calls before it.
internal proof fn one_more_call(
  endings: [Ending],
  earlier: [Ending],
  dates: [Date],
  terms: Terms,
  settlement: Date,
  i: Int,
) {
  require has_valid_calls(terms), 0 <= i < terms.calls.size
  require is_extended(endings, earlier, dates, terms.calls[i].price)

  claim if lists_call_endings(earlier, terms, settlement, i)
      and lists_dates(dates, terms, i, settlement) {
    lists_call_endings(endings, terms, settlement, i + 1)
  }
}
