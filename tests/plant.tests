// What the tests of the ledger share.
import cleanhold { BatchId, HoldTimes, Ledger, VesselId }

pub const holds = HoldTimes { clean: 72h, dirty: 24h }

pub fn hour(n: Int) -> Moment { Moment.epoch() + n * 1h }

pub fn hours(clean: Size, dirty: Size) -> HoldTimes {
  HoldTimes { clean: clean * 1h, dirty: dirty * 1h }
}

// The batch enters at this hour, and leaves an hour later.
pub fn run_batch(edit ledger: Ledger, vessel: VesselId, product: Str, start: Int) {
  batch = ledger.record_entry(vessel, product, hour(start))
  ledger.record_exit(batch, hour(start + 1))
}

// The same, for a batch that the rules refuse.
pub fn run_deviation(edit ledger: Ledger, vessel: VesselId, product: Str, start: Int) -> BatchId {
  batch = ledger.record_deviation(vessel, product, hour(start), "charged by mistake")
  ledger.record_exit(batch, hour(start + 1))
  batch
}

pub fn add_clean_vessel(edit ledger: Ledger, name: Str) -> VesselId {
  vessel = ledger.add_vessel(name, holds)
  ledger.record_cleaning(vessel, :full, hour(0))
  vessel
}
