#!/bin/sh
# Shows that a program can't give any of the package's calls a calendar that a lookup would change.
# No test can, since such a program mustn't build. This runs in the package's folder.
set -eu

mkdir -p tmp
program=tmp/readonly_calendar.stet
trap 'rm -f "$program"' EXIT

# Checks a program that makes the call $1, whose calendar does the lookup $2.
check() {
  cat > "$program" <<END
import bondyield { Terms }
import time { Date }

type Calendar { closed: Set<Date> = Set() }

fn Calendar.is_open(self, date: Date) -> Bool { not @closed.has(date) }

fn Calendar.is_open_once(edit self, date: Date) -> Bool {
  was_open = @is_open(date)
  @closed.add(date)
  was_open
}

port Exchange {
  is_open(date: Date) readonly -> Bool
  is_open_once(date: Date) -> Bool
}

type Floor { calendar: Calendar = Calendar {} }

Floor is Exchange {
  fn is_open(self, date: Date) -> Bool { @calendar.is_open(date) }
  fn is_open_once(edit self, date: Date) -> Bool { @calendar.is_open_once(date) }
}

fn main() {
  day = Date { year: 2027, month: 1, day: 15 }
  terms = Terms {
    issue: day,
    maturity: Date { ..day, year: 2030 },
    coupon_rate: 0.05,
    frequency: :annual,
    day_count: :thirty_360,
  }

  var calendar = Calendar {}
  _ = calendar.is_open_once(day)
  with Exchange = Floor {} { _ = bondyield.$1, date => $2(date)) }
}
END
  report=$(stet check "$program" 2>&1)
}

fail() {
  printf '%s\n%s\n' "$1" "$report" >&2
  exit 1
}

# The program has to be rejected, and for the reason $3.
expect_rejected() {
  if check "$1" "$2"; then fail "$1, …) accepts $2"; fi
  case $report in
    *"error: $3:"*) ;;
    *) fail "$1, …) rejects $2, but not with $3" ;;
  esac
}

for call in \
  'coupon_schedule(terms' \
  'accrued(terms, day' \
  'price_at_yield(terms, day, 0.05' \
  'analyze(terms, day, 99.0' \
  'yield_to_worst(terms, day, 99.0' \
  'price_to_worst(terms, day, 0.05'
do
  check "$call" calendar.is_open || fail "$call, …) rejects a calendar that's only read"
  check "$call" Exchange.is_open || fail "$call, …) rejects a port that's only read"
  expect_rejected "$call" calendar.is_open_once capture-edited
  expect_rejected "$call" Exchange.is_open_once effect-not-allowed
done
