// What the tests of the ledger share.
import cleanhold { HoldTimes, Ledger, VesselId }

pub const holds = HoldTimes { clean: 72h, dirty: 24h }

pub fn hour(n: Int) -> Moment { Moment.epoch() + n * 1h }

// The batch enters at this hour, and leaves an hour later.
pub fn run_batch(edit ledger: Ledger, vessel: VesselId, product: Str, start: Int) {
  batch = ledger.record_entry(vessel, product, hour(start))
  ledger.record_exit(batch, hour(start + 1))
}

pub fn add_clean_vessel(edit ledger: Ledger, name: Str) -> VesselId {
  vessel = ledger.add_vessel(name, holds)
  ledger.record_cleaning(vessel, :full, hour(0))
  vessel
}
