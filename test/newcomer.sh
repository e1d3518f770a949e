#!/bin/sh
# Does what a newcomer would: adds the package to a new project, and runs README.md's example.
set -eu

package=$PWD
project=$(mktemp -d)
trap 'rm -rf "$project"' EXIT
cd "$project"

fail() {
  echo "$1" >&2
  cat "$2" >&2
  exit 1
}

stet new . tool empty > said.txt 2>&1 || fail "couldn't create a project" said.txt
stet add "$package" local/bestspans > said.txt 2>&1 || fail "couldn't add the package" said.txt
if grep -Eiq 'unproved|not proved|panic|terminate' said.txt; then
  fail "README.md says that a call ends and never panics, but adding the package warns:" said.txt
fi

awk '/^```$/ { inside = 0 } inside; /^```stet$/ { inside = 1 }' "$package/README.md" > src/main.stet
awk '/^That prints:/ { inside = 1; next } inside && /^[^ ]/ { exit } inside && sub(/^    /, "")' \
  "$package/README.md" > promised.txt
[ -s promised.txt ] || fail "README.md doesn't say what its example prints" promised.txt

stet run src/main.stet > printed.txt 2> said.txt || fail "README.md's example doesn't run" said.txt
diff promised.txt printed.txt

# Runs the example with the values in $1 in place of its own.
cp src/main.stet example.txt
run_with() {
  awk -v values="$1" 'BEGIN { split(values, value) }
    /Item \{/ { sub(/value: [0-9]+/, "value: " value[++at]) } { print }' example.txt > src/main.stet
  stet run src/main.stet 2> said.txt || fail "the example doesn't run with values $1" said.txt
}

# The example's phrases, in the order of its items.
phrase() { echo "New York Times,New York,Times Square" | cut -d, -f"$1"; }

# A loser that's given as much more as the example tells it is then kept. These values make losers
# that would lose a tie, have lost one, would win one, and are a cost.
for values in "9 5 6" "11 5 6" "12 5 6" "1 5 -6"; do
  run_with "$values" > advice.txt
  for at in 1 2 3; do
    name=$(phrase "$at")
    if grep -qx "keep $name" advice.txt; then continue; fi
    more=$(grep "^$name [a-z]" advice.txt | tr -cd 0-9)
    run_with "$(echo "$values" | awk -v at="$at" -v more="$more" '{ $at += more; print }')" > raised.txt
    grep -qx "keep $name" raised.txt || fail "of $values, $name still loses with $more more:" raised.txt
  done
done

# A loser gets a whole sentence, however many picks are in its way, and whether or not it has a loss.
for values in "9 5 6" "1 5 -6" "9 5,is_required:true 6"; do run_with "$values"; done > explained.txt
grep -v '^keep ' explained.txt > losers.txt
diff - losers.txt <<'END'
New York Times would win with 3 more against New York and Times Square
New York Times would win with 5 more against New York
Times Square would win with 7 more
New York Times can't win against New York and Times Square
END
