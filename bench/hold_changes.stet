// Changes the hold times before each of half a million batches, strikes the first change, and
// panics at a wrong answer. It takes well under a second, unless a call starts to walk through the
// changes.
import cleanhold { HoldTimes, Ledger }

const batch_count = 500_000

fn main() {
  var ledger = Ledger.new()
  mixer = ledger.add_vessel("mixer", HoldTimes { clean: 1h, dirty: 24h })

  // Each batch needs the longer clean-hold time that its own change gives.
  var at = Moment.epoch()
  for round in 0..batch_count {
    holds = HoldTimes { clean: 2h + round * 1ms, dirty: 24h }
    ledger.record_cleaning(mixer, :full, at)
    ledger.change_hold_times(mixer, holds, at + 1h, "revalidated")
    at += holds.clean
    ledger.record_exit(ledger.record_entry(mixer, "aspirin", at), at)
  }

  ledger.strike_record(mixer, 1, at, "it was another vessel that was revalidated")
  if ledger.deviations_of(mixer).size != 1 { panic("only the first batch relied on that change") }
}
