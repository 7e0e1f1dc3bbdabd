// Strikes a cleaning that half a million batches relied on, and then a record in each of many small
// vessels, and panics at a wrong answer. It takes well under a second, unless a strike starts to
// cost more than a pass over its own vessel's history.
import cleanhold { HoldTimes, Ledger }

const holds = HoldTimes { clean: 72h, dirty: 24h }
const batch_count = 500_000
const small_vessel_count = 100_000

fn main() {
  start = Moment.epoch()
  var ledger = Ledger.new()
  mixer = ledger.add_vessel("mixer", holds)
  ledger.record_cleaning(mixer, :full, start)
  ledger.allow_campaign_reuse(mixer, "aspirin", batch_count, start)
  for round in 0..batch_count {
    batch = ledger.record_entry(mixer, "aspirin", start + round * 2h)
    ledger.record_exit(batch, start + round * 2h + 1h)
  }

  ledger.strike_record(mixer, 0, start, "it was another vessel that was cleaned")
  if ledger.deviations_of(mixer).size != batch_count { panic("a deviation wasn't listed") }

  for n in 0..small_vessel_count {
    vessel = ledger.add_vessel("vessel {n}", holds)
    _ = ledger.record_deviation(vessel, "aspirin", start, "charged by mistake")
    ledger.strike_record(vessel, 0, start, "it was never charged")
    if not ledger.deviations_of(vessel).is_empty() { panic("a struck deviation was listed") }
  }
}
