#!/bin/sh
# Releases programs that add the package. Each is a project of its own, outside this one, since a
# release treats an added package differently from its own code. This runs in the package's folder.
set -eu

package=$PWD
work=$(mktemp -d)
trap 'rm -rf "$work"' EXIT

fail() {
  printf '%s\n%s\n' "$1" "$2" >&2
  exit 1
}

# Releases the program on standard input under the name $1, and expects it to print $2 first.
expect_released() (
  cd "$work"
  report=$(stet new "$1" tool empty 2>&1 < /dev/null) || fail "$1 can't be created" "$report"
  cd "$1"
  cat > src/main.stet
  report=$(stet add "$package" finance/bondyield 2>&1) || fail "$1 can't add the package" "$report"
  report=$(stet release 2>&1) || fail "$1 can't be released" "$report"
  printed=$(out/main)
  first=$(echo "$printed" | head -n "$(echo "$2" | wc -l)")
  [ "$first" = "$2" ] || fail "$1 should print $2 first" "$printed"
)

# Prints the first example under the heading $1 of README.md.
example() {
  sed -n "/^$1\$/,/^\`\`\`\$/p" README.md | sed '1,/^```stet$/d; $d'
}

example '## Getting a yield' | expect_released first_example '0.046888
0.671271
7.8162
73.5653'

example '## Callable bonds' | expect_released callable_example '0.037507 to 2034-06-01'

# Prints the definition of `is_open` for the calendar $1.
calendar() {
  case $1 in
    weekdays) cat <<'END' ;;
fn is_open(date: Date) -> Bool { is_weekday(date) }
END
    holidays) cat <<'END' ;;
const holidays = Set.of([Date { year: 2027, month: 12, day: 24 }])

fn is_open(date: Date) -> Bool { is_weekday(date) and not holidays.has(date) }
END
    port) cat <<'END' ;;
port Exchange {
  is_open(date: Date) readonly -> Bool
}

type Floor {}

Floor is Exchange {
  fn is_open(self, date: Date) -> Bool { is_weekday(date) }
}

default Exchange = Floor {}

fn is_open(date: Date) -> Bool { Exchange.is_open(date) }
END
    clock) cat <<'END' ;;
fn is_open(date: Date) -> Bool { is_weekday(date) and Clock.now() > Moment.epoch() }
END
  esac
}

# Each line has a request's name, its answer, and the call that gives that.
requests='coupon_schedule 40 (terms, is_open).size
accrued 37 (terms, day, is_open).days
price_at_yield 89.28 (terms, day, 0.06, is_open).to_fixed(2)
analyze 0.0434 (terms, day, 108.0, is_open).yield_to_maturity.to_fixed(4)
yield_to_worst 0.0375 (terms, day, 108.0, is_open).yield.to_fixed(4)
price_to_worst 109.70 (terms, day, 0.035, is_open).clean_price.to_fixed(2)'

# Prints a program that makes the requests in the lines $2 with the calendar $1.
caller() {
  cat <<END
import time { Date }
import finance/bondyield { Call, Terms, is_weekday }

const day = Date { year: 2027, month: 1, day: 8 }

$(calendar "$1")

fn main() {
  terms = Terms {
    issue: Date { year: 2024, month: 6, day: 1 },
    maturity: Date { year: 2044, month: 6, day: 1 },
    coupon_rate: 0.05,
    frequency: :semiannual,
    day_count: :thirty_360,
    calls: [Call { date: Date { year: 2034, month: 6, day: 1 }, price: 100.0, is_continuous: true }],
  }

  answers = [
$(echo "$2" | while read -r name _ call; do echo "    \"{bondyield.$name$call}\","; done)
  ]

  Console.print(answers.join(" "))
}
END
}

answers() { echo "$1" | cut -d ' ' -f 2 | paste -s -d ' ' -; }

for kind in weekdays holidays port clock; do
  caller "$kind" "$requests" | expect_released "all_with_$kind" "$(answers "$requests")"
done

# What a release has to prove depends on which requests are made, so each is also tried alone. The
# clock is the calendar that a proof knows least about.
echo "$requests" | while read -r name rest; do
  caller clock "$name $rest" | expect_released "only_$name" "$(answers "$name $rest")"
done
