#!/bin/sh
# Adds the package to a new project, as a user would, and runs the README's examples there.
# Run it from the project's top. `stet add` proves the guards, which takes over a minute at first.
set -eu

package=$PWD
project=$(mktemp -d)
trap 'rm -rf "$project"' EXIT
cd "$project"

fail() {
  echo "$1" >&2
  cat log >&2
  exit 1
}

# Prints the README's nth whole program, given "stet", or the output below it, given "text".
example() {
  awk -v n="$1" -v wanted="\`\`\`$2" '
    /^```/ { if (printed) exit; fence = $0; next }
    $0 == "import pond/odds" { count++ }
    count == n && fence == wanted { print; printed = 1 }
  ' "$package/README.md"
}

stet new . tool empty >/dev/null 2>&1
rm -f src/*.tests
example 1 stet >src/main.stet

stet add "$package" pond/odds >log 2>&1 || fail "The package couldn't be added."
grep -q 'has 7 calls of `panic`, 1 unproved guard ' log || fail "The README's counts have changed."

# A `proved require` on a `pub` function would have every user prove the machine again.
stet prove --thorough >log 2>&1 || fail "The example couldn't be proved."
if grep -q '^Proved' log; then fail "A user has to prove the package's claims."; fi

for n in $(seq "$(grep -cx 'import pond/odds' "$package/README.md")"); do
  example "$n" stet >src/main.stet
  stet run src/main.stet >printed 2>log || fail "Example $n couldn't be run."
  example "$n" text | diff - printed
done

echo "The package works as a dependency."
