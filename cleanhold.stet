// A ledger of a plant's vessels, which decides whether a batch may enter one.

pub module

import idmap { Groups, IdMap, NamedIdMap }
import ./vessel

pub type Batch = vessel.Batch
pub type BatchId = vessel.BatchId
pub type BatchLimit = vessel.BatchLimit
pub type Cleaning = vessel.Cleaning
pub type Condition = vessel.Condition
pub type Event = vessel.Event
pub type HoldTime = vessel.HoldTime
pub type HoldTimes = vessel.HoldTimes
pub type Record = vessel.Record
pub type Refusal = vessel.Refusal
pub type Verdict = vessel.Verdict
pub type Vessel = vessel.Vessel
pub type VesselId = vessel.VesselId

pub type Ledger {
  vessels: NamedIdMap<Text, Vessel>,
  batches: IdMap<Batch>,
  stays: Groups<Vessel, Batch>,
}

pub fn Ledger.new() -> Ledger {
  Ledger { vessels: NamedIdMap.new(), batches: IdMap.new(), stays: Groups.new() }
}

// Adds a vessel, which has to be cleaned before its first batch. A name can't be used twice, or a
// dirty vessel could be given a second, blank history.
pub fn Ledger.add_vessel(edit self, name: Str, holds: HoldTimes) -> VesselId fails Refusal {
  if @vessels.find(name) is not none { fail :name_taken }
  @vessels.find_or_add_by(name, id => Vessel.new(id, name, holds))
}

// Says whether a batch of this product may enter the vessel at this time, or why not.
pub fn Ledger.check_entry(self, id: VesselId, product: Str, at: Moment) -> Verdict {
  found = @vessels.get(id) else return :no(:unknown_vessel)
  found.check_entry(product, at)
}

// Records a cleaning that was finished at this time.
pub fn Ledger.record_cleaning(edit self, id: VesselId, kind: Cleaning, at: Moment) fails Refusal {
  if not @vessels.has(id) { fail :unknown_vessel }
  @vessels.at(id).clean(kind, at)
}

// Records that a batch entered the vessel, or fails for the reason that `check_entry` would give.
pub fn Ledger.record_entry(edit self, id: VesselId, product: Str, at: Moment) -> BatchId
    fails Refusal {
  if not @vessels.has(id) { fail :unknown_vessel }

  // If the vessel refuses it, the batch isn't added.
  batch = @batches.add_by(new_batch => {
    @vessels.at(id).enter(new_batch, product, at)
    Batch { product, entered_at: at }
  })

  @stays.put(id, batch)
  batch
}

// Records that a batch left its vessel, which starts the dirty-hold time.
pub fn Ledger.record_exit(edit self, batch: BatchId, at: Moment) fails Refusal {
  id = @stays.owner_of(batch) else fail :unknown_batch
  @vessels.at(id).exit(batch, at)
  @batches.at(batch).exited_at = at
}

// Lets up to `limit` consecutive batches of this product use this vessel on one cleaning, from this
// time on. Call it only for a product and a vessel that are validated for campaign manufacturing.
//
// Calling it again replaces the limit and leaves the campaign count as it is, so a limit of 1 turns
// reuse off.
pub restricted fn Ledger.allow_campaign_reuse(
  edit self,
  id: VesselId,
  product: Str,
  limit: BatchLimit,
  at: Moment,
) fails Refusal {
  weakens "Batches of this product may follow one another in the vessel without a cleaning."

  if not @vessels.has(id) { fail :unknown_vessel }
  @vessels.at(id).set_campaign_limit(product, limit, at)
}

pub fn Ledger.find_vessel(self, name: Str) -> VesselId? { @vessels.find(name) }

// Lists the vessels in the order they were added.
pub fn Ledger.vessel_ids(self) -> List<VesselId> { @vessels.by_id.ids() }

pub fn Ledger.vessel(self, id: VesselId) -> read Vessel? { @vessels.get(id) }

pub fn Ledger.batch(self, id: BatchId) -> read Batch? { @batches.get(id) }

pub fn Ledger.vessel_of(self, batch: BatchId) -> VesselId? { @stays.owner_of(batch) }

// Lists the batches that have entered a vessel, oldest first.
pub fn Ledger.batches_of(self, id: VesselId) -> [BatchId] { @stays.members_of(id) }
