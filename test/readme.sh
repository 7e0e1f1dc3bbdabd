#!/bin/sh
# Follows README.md as a new user would, in a project of their own. The code and what it should
# print are both read from README.md, so that neither can go stale.
set -eu

package=$PWD
readme=$package/README.md
project=$(mktemp -d)
trap 'rm -r "$project"' EXIT

fail() {
  echo "README.md: $1" >&2
  exit 1
}

# Prints the Nth code block.
block() {
  awk -v wanted="$1" '/^```/ { fences++; next } fences == 2 * wanted - 1' "$readme" | grep '' ||
    fail "there is no code block $1"
}

# Runs the program, and compares its output with the Nth place that says "prints `...`".
expect_output() {
  promised=$(sed -n 's/.* prints `\([^`]*\)`.*/\1/p' "$readme" | sed -n "$1p")
  [ -n "$promised" ] || fail "it doesn't say what example $1 prints"
  printed=$(stet run src/main.stet)
  [ "$printed" = "$promised" ] || fail "example $1 printed '$printed', and not '$promised'"
}

cd "$project"
mkdir src
head -n 1 "$package/package.stet" > package.stet
stet add "$package" plant/cleanhold

block 1 > example.txt
cp example.txt src/main.stet
expect_output 1

# Makes the program the first example, with the Nth code block before its `match`.
insert_block() {
  block "$1" > inserted.txt
  awk '/^  match / { while ((getline line < "inserted.txt") > 0) print line } 1' example.txt \
    > src/main.stet
}

# The same, with the block in place of the `match`.
end_with_block() {
  { sed '/^  match /,$d' example.txt; block "$1"; echo '}'; } > src/main.stet
}

end_with_block 5
expect_output 4

end_with_block 6
expect_output 5

insert_block 4
expect_output 3

insert_block 2
expect_output 2

# The ban refuses the program that opts in, and only that one.
{ echo limits; block 3; } >> package.stet
if stet check > report.txt 2>&1; then fail "its limits don't ban the opt-in"; fi
grep 'error: over-limits: .*Ledger\.allow_campaign_reuse' report.txt ||
  fail "the opt-in was refused, but not by the ban: $(cat report.txt)"

cp example.txt src/main.stet
expect_output 1
