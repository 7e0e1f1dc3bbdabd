#!/bin/sh
# Follows README.md as a new user would, in a project of their own. Each code block there is named
# on its opening fence, as `example=NAME`, and says what it prints in a `// Prints: ` comment.
set -eu

package=$PWD
readme=$package/README.md
project=$(mktemp -d)
trap 'rm -r "$project"' EXIT

fail() {
  echo "README.md: $1" >&2
  exit 1
}

# Prints the code block with this name, and notes that it was used.
example() {
  echo "$1" >> used.txt
  sed -n "/^\`\`\`.* example=$1\$/,/^\`\`\`\$/p" "$readme" | sed '1d; $d' | grep '' ||
    fail "there is no example called $1"
}

# Runs the program, and compares its output with what this example says that it prints.
expect_output() {
  promised=$(example "$1" | sed -n 's|^ *// Prints: ||p')
  [ -n "$promised" ] || fail "the $1 example doesn't say what it prints"
  printed=$(stet run src/main.stet)
  [ "$printed" = "$promised" ] || fail "the $1 example printed '$printed', and not '$promised'"
}

run_alone() {
  example "$1" > src/main.stet
  expect_output "$1"
}

# Runs the main example, with this one before its `match`.
run_before_match() {
  example "$1" > inserted.txt
  example main |
    awk '/^  match / { while ((getline line < "inserted.txt") > 0) print line } 1' > src/main.stet
  expect_output "$1"
}

run_in_place_of_match() {
  { example main | sed '/^  match /,$d'; example "$1"; echo '}'; } > src/main.stet
  expect_output "$1"
}

cd "$project"
mkdir src
head -n 1 "$package/package.stet" > package.stet
stet add "$package" plant/cleanhold

run_alone main
run_before_match strike
run_in_place_of_match missing-batch
run_in_place_of_match missing-change
run_before_match campaign

# The ban refuses the campaign's program, which opts in, and not the main one.
{ echo limits; example ban; } >> package.stet
if stet check > report.txt 2>&1; then fail "its limits don't ban the opt-in"; fi
grep 'error: over-limits: .*Ledger\.allow_campaign_reuse' report.txt ||
  fail "the opt-in was refused, but not by the ban: $(cat report.txt)"
run_alone main

# Every other fence opens a block, and no block may go untried.
grep '^```' "$readme" | awk 'NR % 2 == 1' | sed 's/.* example=//' | sort > blocks.txt
sort -u used.txt | diff - blocks.txt >&2 || fail "each code block needs a name, and a run here"
