#!/bin/sh
# Checks that a program which imports the package can't hide its use of a marked function, get
# around one, or copy a ledger, and that its limits can ban each of them.
set -eu

package=$PWD
project=$(mktemp -d)
trap 'rm -r "$project"' EXIT

cd "$project"
mkdir src
head -n 1 "$package/package.stet" > package.stet
stet add "$package" plant/cleanhold

# Checks a program with these declarations and this body for main, if any, and leaves the compiler's
# answer in report.txt.
check() {
  printf 'import plant/cleanhold { HoldTimes, Ledger, Vessel, VesselId }\n%s\nfn main() { %s }\n' \
    "$1" "${2-}" > src/main.stet
  stet check > report.txt 2>&1
}

fail() {
  printf '%s\n' "$1" | cat - src/main.stet report.txt >&2
  exit 1
}

expect_accepted() {
  check "$1" || fail "This should compile:"
}

# The error's code is checked too, or a slip in the sample would pass for a refusal.
expect_refused() {
  if check "$2" "${3-}"; then fail "This shouldn't compile:"; fi
  grep -q "error: $1: " report.txt || fail "This should be refused with $1:"
}

set_up='pub fn set_up(edit ledger: Ledger, id: VesselId, at: Moment)'
expect_accepted "$set_up uses nothing { ledger.record_cleaning(id, :full, at) }"

# Takes a method's name and a call of it. A function that lists what it uses has to name it, and a
# program's limits can ban it.
expect_marked() {
  expect_accepted "$set_up uses Ledger.$1 { $2 }"
  expect_refused missing-uses "$set_up uses nothing { $2 }"

  cp package.stet unlimited.txt
  printf 'limits\n  nobody may use other opt-outs\n' >> package.stet
  expect_refused over-limits "$set_up { $2 }" \
    'var ledger = Ledger.new(); set_up(edit ledger, VesselId.from_number(0), Moment.epoch())'
  grep -q "Ledger\.$1" report.txt || fail "The ban should name $1:"
  mv unlimited.txt package.stet
}

expect_marked allow_campaign_reuse 'ledger.allow_campaign_reuse(id, "aspirin", 2, at)'
expect_marked record_deviation '_ = ledger.record_deviation(id, "aspirin", at, "why")'
expect_marked change_hold_times \
  'ledger.change_hold_times(id, HoldTimes { clean: 96h, dirty: 48h }, at, "why")'
expect_marked strike_record 'ledger.strike_record(id, 0, at, "why")'

# A limit can't be set on a vessel directly.
expect_refused not-public \
  'pub fn set_up(edit vessel: Vessel, at: Moment) { vessel.set_campaign_limit("aspirin", 2, at) }'

# Nor can one be read from outside, as part of a ledger.
expect_refused unmet-trait 'import json
pub fn load(text: Str) -> Ledger { json.decode<Ledger>(text) }'
expect_refused unmet-trait 'import bytes
pub fn load(saved: [u8]) -> Ledger? { bytes.try_decode<Ledger>(saved) }'

# A ledger can't be copied, or a record could land on the copy. A getter may only lend it.
plant='pub type Plant { ledger: Ledger }'
expect_accepted "$plant
pub fn Plant.get_ledger(self) -> read Ledger { @ledger }"
expect_refused take-needed "$plant
pub fn Plant.get_ledger(self) -> Ledger { @ledger }"

# A second variable takes the ledger away from the first.
moved='pub fn clean(take first: Ledger, id: VesselId, at: Moment) -> Ledger {
  var second = first
  second.record_cleaning(id, :full, at)'
expect_accepted "$moved
  second
}"
expect_refused use-after-move "$moved
  if first.vessel(id) is none { Ledger.new() } else { second }
}"

# Every other way to copy a value needs this trait too.
twin='fn twin<T: Copy>(value: T) -> T { value }'
expect_accepted "$twin
pub fn snapshot(id: VesselId) -> VesselId { twin(id) }"
expect_refused unmet-trait "$twin
pub fn snapshot(ledger: Ledger) -> Ledger { twin(ledger) }"
