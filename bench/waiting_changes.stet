// Dates half a million changes of hold times ahead, runs a batch under each, strikes the first, and
// panics at a wrong answer. It takes about a second, unless a call starts to walk through the
// changes that are waiting.
import cleanhold { HoldTimes, Ledger }

const batch_count = 500_000

// The holds are so long that every change finds every one of them still running.
fn holds_in(round: Int) -> HoldTimes {
  HoldTimes { clean: batch_count * 1s + round * 1ms, dirty: batch_count * 1s }
}

fn main() {
  start = Moment.epoch()
  var ledger = Ledger.new()
  mixer = ledger.add_vessel("mixer", holds_in(0))
  for round in 0..batch_count {
    ledger.change_hold_times(mixer, holds_in(round), start + round * 1s, "revalidated")
  }

  for round in 0..batch_count {
    at = start + round * 1s
    ledger.record_cleaning(mixer, :full, at)
    if ledger.vessel(mixer)?.condition != :clean(at + holds_in(batch_count - 1).clean) {
      panic("wrong expiry in round {round}")
    }

    ledger.record_exit(ledger.record_entry(mixer, "aspirin", at), at)
  }

  ledger.strike_record(mixer, 0, start, "it was another vessel that was revalidated")
  if not ledger.deviations_of(mixer).is_empty() { panic("no batch relied on that change") }
}
