#!/bin/sh
# Does what a newcomer would: adds the package to a new project, and runs README.md's example.
set -eu

package=$PWD
project=$(mktemp -d)
trap 'rm -rf "$project"' EXIT
cd "$project"

fail() {
  echo "$1" >&2
  cat "$2" >&2
  exit 1
}

stet new . tool empty > said.txt 2>&1 || fail "couldn't create a project" said.txt
stet add "$package" local/bestspans > said.txt 2>&1 || fail "couldn't add the package" said.txt
if grep -Eiq 'unproved|not proved|panic|terminate' said.txt; then
  fail "README.md says that a call ends and never panics, but adding the package warns:" said.txt
fi

awk '/^```$/ { inside = 0 } inside; /^```stet$/ { inside = 1 }' "$package/README.md" > src/main.stet
awk '/^That prints:/ { inside = 1; next } inside && /^[^ ]/ { exit } inside && sub(/^    /, "")' \
  "$package/README.md" > promised.txt
[ -s promised.txt ] || fail "README.md doesn't say what its example prints" promised.txt

stet run src/main.stet > printed.txt 2> said.txt || fail "README.md's example doesn't run" said.txt
diff promised.txt printed.txt
