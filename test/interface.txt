cleanhold.stet
pub type Batch = vessel.Batch
pub type BatchId = vessel.BatchId
pub type BatchLimit = vessel.BatchLimit
pub type Cleaning = vessel.Cleaning
pub type Condition = vessel.Condition
pub type Deviation = vessel.Deviation
pub type Event = vessel.Event
pub type HoldChange = vessel.HoldChange
pub type HoldTime = vessel.HoldTime
pub type HoldTimes = vessel.HoldTimes
pub type Record = vessel.Record
pub type Refusal = vessel.Refusal
pub type Report = vessel.Report
pub type Strike = vessel.Strike
pub type Verdict = vessel.Verdict
pub type Vessel = vessel.Vessel
pub type VesselId = vessel.VesselId
pub unique type Ledger { … }
pub fn Ledger.new() -> Ledger
pub fn Ledger.add_vessel(edit self, name: Str, holds: HoldTimes) -> VesselId fails Refusal
pub fn Ledger.check_entry(self, id: VesselId, product: Str, at: Moment) -> Verdict
pub fn Ledger.record_cleaning(edit self, id: VesselId, kind: Cleaning, at: Moment) fails Refusal
pub fn Ledger.record_entry(edit self, id: VesselId, product: Str, at: Moment) -> BatchId fails Refusal
pub restricted fn Ledger.record_deviation(edit self, id: VesselId, product: Str, at: Moment, note: Str) -> BatchId fails Refusal weakens "A batch may be recorded as entering a vessel that the rules refuse it."
pub fn Ledger.record_exit(edit self, batch: BatchId, at: Moment) fails Refusal
pub restricted fn Ledger.allow_campaign_reuse(edit self, id: VesselId, product: Str, limit: BatchLimit, at: Moment) fails Refusal weakens "Batches of this product may follow one another in the vessel without a cleaning."
pub restricted fn Ledger.change_hold_times(edit self, id: VesselId, holds: HoldTimes, at: Moment, note: Str) fails Refusal weakens "A vessel may be given longer hold times than it was added with."
pub restricted fn Ledger.strike_record(edit self, id: VesselId, position: Int, at: Moment, note: Str) fails Refusal weakens "A cleaning, entry, deviation, exit, opt-in or change of hold times may stop counting."
pub fn Ledger.find_vessel(self, name: Str) -> VesselId?
pub fn Ledger.vessel_ids(self) -> List<VesselId>
pub fn Ledger.vessel(self, id: VesselId) -> read Vessel?
pub fn Ledger.batch(self, id: BatchId) -> read Batch?
pub fn Ledger.vessel_of(self, batch: BatchId) -> VesselId?
pub fn Ledger.batches_of(self, id: VesselId) -> [BatchId]
pub fn Ledger.deviations_of(self, id: VesselId) -> [Deviation] fails Refusal
vessel.stet
pub type Vessel {
  pub readonly id: VesselId,
  pub readonly name: Text,
  pub readonly original_holds: HoldTimes,
  pub readonly history: List<Record> = [],
  pub readonly condition: Condition = :never_cleaned,
  pub readonly holds: HoldTimes,
  pub readonly last_product: Text? = none,
  pub readonly batch_count: Size = 0,
  …
}
pub fn Vessel.campaign_limit(self, product: Str) -> BatchLimit?
pub fn Vessel.is_struck(self, position: Int) -> Bool
vessel/records.stet (part of vessel)
pub type VesselId = Id<Vessel>
pub type BatchId = Id<Batch>
pub data Batch { product: Text, entered_at: Moment, exited_at: Moment? = none, is_struck: Bool = false }
pub type HoldTime = Duration where it >= 0s
pub data HoldTimes { clean: HoldTime, dirty: HoldTime }
pub type BatchLimit = Int where it >= 1
pub type Cleaning = full | extended
pub data Deviation { batch: BatchId, refusal: Refusal }
pub data Report { batch: BatchId, refusal: Refusal, note: Text }
pub data Strike { position: Size, note: Text }
pub data HoldChange { holds: HoldTimes, note: Text }
pub type Event = | cleaned(Cleaning) | entered(BatchId) | exited(BatchId) | reuse_allowed(BatchLimit) | deviated(Box<Report>) | struck(Box<Strike>) | holds_changed(Box<HoldChange>)
pub data Record { at: Moment, vessel: VesselId, product: Text?, event: Event }
pub type Condition = never_cleaned | clean(until: Moment) | in_use(BatchId) | dirty(until: Moment)
vessel/refusals.stet (part of vessel)
pub type Refusal = | out_of_order(latest: Moment) | never_cleaned | in_use | clean_hold_expired(until: Moment) | needs_cleaning | campaign_limit_reached(limit: BatchLimit) | needs_extended_cleaning(until: Moment) | already_exited | unknown_vessel | unknown_batch | name_taken | no_note | not_a_deviation | unknown_record | cannot_strike | already_struck | not_latest
Refusal is Shown
pub type Verdict = yes | no(Refusal)
