#!/bin/sh
# Adds the package to a new project, as a user would, and runs the README's example there.
# Run it from the project's top. `stet add` proves the guards, which takes over a minute at first.
set -eu

package=$PWD
project=$(mktemp -d)
trap 'rm -rf "$project"' EXIT
cd "$project"

fail() {
  echo "$1" >&2
  cat log >&2
  exit 1
}

# Prints the README's first block of this kind.
block() {
  awk -v start="\`\`\`$1" '$0 == start { on = 1; next } on && /^```/ { exit } on' "$package/README.md"
}

stet new . tool empty >/dev/null 2>&1
rm -f src/*.tests
block stet >src/main.stet

stet add "$package" pond/odds >log 2>&1 || fail "The package couldn't be added."
grep -q 'has 7 calls of `panic`, 1 unproved guard ' log || fail "The README's counts have changed."

# A `proved require` on a `pub` function would have every user prove the machine again.
stet prove --thorough >log 2>&1 || fail "The example couldn't be proved."
if grep -q '^Proved' log; then fail "A user has to prove the package's claims."; fi

stet build -o example >log 2>&1 || fail "The example couldn't be built."
./example >printed
block text | diff - printed
echo "The package works as a dependency."
