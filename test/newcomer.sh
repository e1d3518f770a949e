#!/bin/sh
# Does what a newcomer would: adds the package to a new project, and runs README.md's examples.
set -eu

package=$PWD
scratch=$(mktemp -d)
trap 'rm -rf "$scratch"' EXIT
cd "$scratch"

fail() {
  echo "$1" >&2
  cat "$2" >&2
  exit 1
}

# Adds the package in folder $1 under the name $2, and says whether that warned of a guard or a loop.
adding_warns() {
  stet add "$1" "$2" > said.txt 2>&1 || fail "couldn't add $2" said.txt
  grep -Eiq 'unproved|not proved|panic|terminate' said.txt
}

# A toolchain could reword those warnings, so first see that packages which deserve them are caught.
for body in 'xs[0]' 'while xs.size == 7 {}\n  0'; do
  (
    cd "$(mktemp -d "$scratch/control.XXXXXX")"
    { stet new flawed package empty && stet new user tool empty; } > said.txt 2>&1 ||
      fail "couldn't create a flawed package and its user" said.txt
    printf 'pub module\n\npub fn f(xs: [Int]) -> Int {\n  %b\n}\n' "$body" > flawed/flawed.stet
    cd user
    adding_warns ../flawed local/flawed || fail "this script misses the warning for $body" said.txt
  )
done

stet new project tool empty > said.txt 2>&1 || fail "couldn't create a project" said.txt
cd project
if adding_warns "$package" local/bestspans; then
  fail "README.md says that a call ends and never panics, but adding the package warns:" said.txt
fi

# Splits README.md at each example, so that a section has one program and what it's said to print.
mkdir ../sections
awk '/^```stet$/ { section = "../sections/" ++seen } section { print > section }' \
  "$package/README.md"

program_in() { awk '/^```$/ { exit } NR > 1' "$1"; }

output_in() {
  awk '/^That prints:/ { inside = 1; next } inside && /^[^ ]/ { exit } inside && sub(/^    /, "")' "$1"
}

# Every example prints what's shown.
for section in ../sections/*; do
  program_in "$section" > src/main.stet
  output_in "$section" > promised.txt
  [ -s promised.txt ] || fail "README.md doesn't say what this example prints:" src/main.stet

  stet run src/main.stet > printed.txt 2> said.txt ||
    fail "example $(basename "$section") doesn't run" said.txt
  diff promised.txt printed.txt
  cat printed.txt >> all_printed.txt
done

# The advice on choosing again keeps a promised booking, though a loser would win a tie with it.
grep -qx 'Choir keeps room 0' all_printed.txt || fail "the advice loses a booking:" all_printed.txt

# Runs the example about phrases with the values in $1 in place of its own.
program_in "$(grep -l '"New York Times Square"' ../sections/*)" > example.txt
run_with() {
  awk -v values="$1" 'BEGIN { split(values, value) }
    /Item \{/ { sub(/value: [0-9]+/, "value: " value[++at]) } { print }' example.txt > src/main.stet
  stet run src/main.stet 2> said.txt || fail "the example doesn't run with values $1" said.txt
}

# The example's phrases, in the order of its items.
phrase() { echo "New York Times,New York,Times Square" | cut -d, -f"$1"; }

# A loser that's given as much more as the example tells it is then kept. These values make losers
# that would lose a tie, have lost one, would win one, and are a cost.
for values in "9 5 6" "11 5 6" "12 5 6" "1 5 -6"; do
  run_with "$values" > advice.txt
  for at in 1 2 3; do
    name=$(phrase "$at")
    if grep -qx "keep $name" advice.txt; then continue; fi
    more=$(grep "^$name [a-z]" advice.txt | tr -cd 0-9)
    run_with "$(echo "$values" | awk -v at="$at" -v more="$more" '{ $at += more; print }')" > raised.txt
    grep -qx "keep $name" raised.txt || fail "of $values, $name still loses with $more more:" raised.txt
  done
done

# A loser gets a whole sentence, however many picks are in its way, and whether or not it has a loss.
for values in "9 5 6" "1 5 -6" "9 5,is_required:true 6"; do run_with "$values"; done > explained.txt
grep -v '^keep ' explained.txt > losers.txt
diff - losers.txt <<'END'
New York Times would win with 3 more against New York and Times Square
New York Times would win with 5 more against New York
Times Square would win with 7 more
New York Times can't win against New York and Times Square
END

# A program that must not panic can call the package, and can name its definitions in a claim.
cat > src/main.stet <<'END'
must not panic
must terminate

import local/bestspans { Item, choose, is_allowed }

fn picks(items: [Item]) -> List<Size>? {
  claim if result is some(set) { is_allowed(items, 0, set) }

  choice = choose(items) catch _ { return none }
  choice.picks
}

fn main() { _ = picks([]) }
END
stet prove > said.txt 2>&1 || fail "a caller can't rely on the package's claims" said.txt
