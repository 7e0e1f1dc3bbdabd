#!/bin/sh
# The claims about what a call may change cover the Ledger's methods, and Stet can't extend them to
# plain functions. So this checks that callers have no other way to make a ledger or change one,
# and no way at all to copy one.
set -eu

# The listing below wouldn't show a second public module.
modules=$(grep -l '^pub module' -- *.stet */*.stet)
if [ "$modules" != cleanhold.stet ]; then
  printf 'Only cleanhold.stet may be a pub module:\n%s\n' "$modules" >&2
  exit 1
fi

# Lists the public functions, apart from Ledger's methods whose only Ledger is `self` or
# `edit self`. Those that don't name a Ledger count too, since an alias or a record could hide one.
others=$(stet doc ./cleanhold.stet --quiet | grep 'fn ' |
  sed -E '/fn Ledger\.[a-z0-9_]+\((edit )?self[,)]/ { /\(.*Ledger/!d; }')

allowed='pub fn Ledger.new() -> Ledger
pub fn Vessel.campaign_limit(self, product: Str) -> BatchLimit?
pub fn Vessel.is_struck(self, position: Int) -> Bool'

# Expecting these also shows that the listing is still being read.
if [ "$others" != "$allowed" ]; then
  printf 'Besides the methods of Ledger, the public functions are:\n%s\n' "$others" >&2
  printf 'Make each a method of Ledger, or if it cannot reach a ledger, add it to:\n%s\n' \
    "$allowed" >&2
  exit 1
fi

# Ledger is `unique`, but the package could still hand out a copy that it built field by field: from
# a method, a trait or a snapshot type, under any name. Each of those would change the interface.
stet doc ./cleanhold.stet | sed -E 's| *//.*||; /^cleanhold has:/d; /^`stet doc/d; /^$/d' |
  diff test/interface.txt - >&2 || {
  echo "The interface has changed. If a ledger still can't be copied, update interface.txt." >&2
  exit 1
}
