// Dates half a million opt-ins ahead, runs a batch under each, and panics at a wrong answer. It
// takes well under a second, unless a call starts to walk through the opt-ins.
import cleanhold { HoldTimes, Ledger }

const batch_count = 500_000

fn main() {
  var ledger = Ledger.new()
  vessel = ledger.add_vessel("mixer", HoldTimes { clean: 72h, dirty: 24h })
  ledger.record_cleaning(vessel, :full, Moment.epoch())

  // Each allows one more batch than the last.
  for round in 0..batch_count {
    ledger.allow_campaign_reuse(vessel, "aspirin", round + 1, Moment.epoch() + round * 2h)
  }

  for round in 0..batch_count {
    at = Moment.epoch() + round * 2h
    batch = ledger.record_entry(vessel, "aspirin", at)
    ledger.record_exit(batch, at + 1h)
    if ledger.check_entry(vessel, "aspirin", at + 1h) != :no(:campaign_limit_reached(round + 1)) {
      panic("wrong answer in round {round}")
    }
  }
}
