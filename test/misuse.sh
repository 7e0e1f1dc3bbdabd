#!/bin/sh
# Checks that a program which imports the package can't hide its use of the campaign opt-in, get
# around it, or copy a ledger. readme.sh checks that its limits can ban the opt-in.
set -eu

package=$PWD
project=$(mktemp -d)
trap 'rm -r "$project"' EXIT

cd "$project"
mkdir src
head -n 1 "$package/package.stet" > package.stet
stet add "$package" plant/cleanhold

# Checks a program with these declarations, and leaves the compiler's answer in report.txt.
check() {
  printf 'import plant/cleanhold { Ledger, Vessel, VesselId }\n%s\nfn main() {}\n' "$1" \
    > src/main.stet
  stet check > report.txt 2>&1
}

fail() {
  printf '%s\n' "$1" | cat - src/main.stet report.txt >&2
  exit 1
}

expect_accepted() {
  check "$1" || fail "This should compile:"
}

# The error's code is checked too, or a slip in the sample would pass for a refusal.
expect_refused() {
  if check "$2"; then fail "This shouldn't compile:"; fi
  grep -q "error: $1: " report.txt || fail "This should be refused with $1:"
}

# The opt-in is restricted, so a function that lists what it uses has to name it.
set_up='pub fn set_up(edit ledger: Ledger, id: VesselId, at: Moment)'
opt_in='ledger.allow_campaign_reuse(id, "aspirin", 2, at)'
expect_accepted "$set_up uses Ledger.allow_campaign_reuse { $opt_in }"
expect_accepted "$set_up uses nothing { ledger.record_cleaning(id, :full, at) }"
expect_refused missing-uses "$set_up uses nothing { $opt_in }"

# A limit can't be set on a vessel directly.
expect_refused not-public \
  'pub fn set_up(edit vessel: Vessel, at: Moment) { vessel.set_campaign_limit("aspirin", 2, at) }'

# Nor can one be read from outside, as part of a ledger.
expect_refused unmet-trait 'import json
pub fn load(text: Str) -> Ledger { json.decode<Ledger>(text) }'
expect_refused unmet-trait 'import bytes
pub fn load(saved: [u8]) -> Ledger? { bytes.try_decode<Ledger>(saved) }'

# A ledger can't be copied, or a record could land on the copy. A getter may only lend it.
plant='pub type Plant { ledger: Ledger }'
expect_accepted "$plant
pub fn Plant.get_ledger(self) -> read Ledger { @ledger }"
expect_refused take-needed "$plant
pub fn Plant.get_ledger(self) -> Ledger { @ledger }"

# A second variable takes the ledger away from the first.
moved='pub fn clean(take first: Ledger, id: VesselId, at: Moment) -> Ledger {
  var second = first
  second.record_cleaning(id, :full, at)'
expect_accepted "$moved
  second
}"
expect_refused use-after-move "$moved
  if first.vessel(id) is none { Ledger.new() } else { second }
}"

# Every other way to copy a value needs this trait too.
twin='fn twin<T: Copy>(value: T) -> T { value }'
expect_accepted "$twin
pub fn snapshot(id: VesselId) -> VesselId { twin(id) }"
expect_refused unmet-trait "$twin
pub fn snapshot(ledger: Ledger) -> Ledger { twin(ledger) }"
