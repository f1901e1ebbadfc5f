#!/bin/sh
# Releases programs that add the package. Each is a project of its own, outside this one, since a
# release treats an added package differently from its own code. This runs in the package's folder.
set -eu

package=$PWD
work=$(mktemp -d)
trap 'rm -rf "$work"' EXIT

fail() {
  printf '%s\n%s\n' "$1" "$2" >&2
  exit 1
}

# Releases the program on standard input under the name $1, and expects it to print $2 first.
expect_released() (
  cd "$work"
  report=$(stet new "$1" tool empty 2>&1 < /dev/null) || fail "$1 can't be created" "$report"
  cd "$1"
  cat > src/main.stet
  report=$(stet add "$package" finance/bondyield 2>&1) || fail "$1 can't add the package" "$report"
  report=$(stet release 2>&1) || fail "$1 can't be released" "$report"
  printed=$(out/main)
  [ "$(echo "$printed" | head -n 1)" = "$2" ] || fail "$1 should print $2 first" "$printed"
)

# Prints the first example under the heading $1 of README.md.
example() {
  sed -n "/^$1\$/,/^\`\`\`\$/p" README.md | sed '1,/^```stet$/d; $d'
}

example '## Callable bonds' | expect_released callable_example '0.037507 to 2034-06-01'
