#!/bin/sh
# The claims about what a call may change cover the Ledger's methods, and Stet can't extend them to
# plain functions. So this checks that callers have no other way to make a ledger or change one.
set -eu

# Lists the public functions whose signatures have a Ledger in any place but `self` or `edit self`.
others=$(stet doc ./cleanhold.stet --quiet |
  sed -E 's/fn Ledger\.([a-z0-9_]+)\((edit )?self/fn \1(/' | grep -E 'fn .*Ledger' || true)

# Expecting `new` also shows that the listing is still being read.
if [ "$others" != 'pub fn Ledger.new() -> Ledger' ]; then
  printf 'Apart from Ledger.new, make each of these a method of Ledger:\n%s\n' "$others" >&2
  exit 1
fi
