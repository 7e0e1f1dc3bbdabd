// What the tests of the ledger share.
import cleanhold { BatchId, Deviation, HoldTimes, Ledger, Refusal, Vessel, VesselId }

pub const holds = HoldTimes { clean: 72h, dirty: 24h }

pub fn hour(n: Int) -> Moment { Moment.epoch() + n * 1h }

pub fn hours(clean: Size, dirty: Size) -> HoldTimes {
  HoldTimes { clean: clean * 1h, dirty: dirty * 1h }
}

// The batch enters at this hour, and leaves an hour later.
pub fn run_batch(edit ledger: Ledger, vessel: VesselId, product: Str, start: Int) {
  batch = ledger.record_entry(vessel, product, hour(start))
  ledger.record_exit(batch, hour(start + 1))
}

// The same, for a batch that the rules refuse.
pub fn run_deviation(edit ledger: Ledger, vessel: VesselId, product: Str, start: Int) -> BatchId {
  batch = ledger.record_deviation(vessel, product, hour(start), "charged by mistake")
  ledger.record_exit(batch, hour(start + 1))
  batch
}

pub fn add_clean_vessel(edit ledger: Ledger, name: Str) -> VesselId {
  vessel = ledger.add_vessel(name, holds)
  ledger.record_cleaning(vessel, :full, hour(0))
  vessel
}

pub fn vessel_in(ledger: Ledger, id: VesselId) -> read Vessel {
  ledger.vessel(id) else panic("the vessel was added")
}

// Pairs each of these of the vessel's batches, counting from 0, with its refusal.
pub fn listing(ledger: Ledger, vessel: VesselId, refused: [(Int, Refusal)]) -> List<Deviation> {
  refused.map(((n, refusal)) => Deviation { batch: ledger.batches_of(vessel)[n], refusal })
}
