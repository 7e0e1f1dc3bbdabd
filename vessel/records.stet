// The public types that describe a vessel's records, and what they leave behind.

part of vessel

// An id stays valid for as long as its ledger does. Use it only with that ledger, since in another
// it may find an unrelated vessel or batch.
pub type VesselId = Id<Vessel>
pub type BatchId = Id<Batch>

// One batch's stay in one vessel. If its entry is struck, the stay never happened.
pub data Batch {
  product: Text,
  entered_at: Moment,
  exited_at: Moment? = none,
  is_struck: Bool = false,
}

// A validated hold time. For a Duration that comes from outside, use `HoldTime.of`.
pub type HoldTime = Duration where it >= 0s

pub data HoldTimes { clean: HoldTime, dirty: HoldTime }

// The most batches that may enter between two cleanings, including the first.
pub type BatchLimit = Int where it >= 1

// An extended cleaning does all that a full one does, and also recovers a vessel that was left
// dirty past its dirty-hold time.
pub type Cleaning = full | extended

// A batch that entered without a yes, and the reason that it shouldn't have.
pub data Deviation { batch: BatchId, refusal: Refusal }

// A deviation as it was recorded.
pub data Report { batch: BatchId, refusal: Refusal, note: Text }

// Says that the record at this position in the vessel's history is wrong.
pub data Strike { position: Size, note: Text }

// A vessel's new hold times, and why they were changed.
pub data HoldChange { holds: HoldTimes, note: Text }

// The rare, large cases are boxed, or they would make every record larger and every call slower.
pub type Event =
  | cleaned(Cleaning)
  | entered(BatchId)
  | exited(BatchId)
  | reuse_allowed(BatchLimit)
  | deviated(Box<Report>)
  | struck(Box<Strike>)
  | holds_changed(Box<HoldChange>)

// One line of a vessel's history. A cleaning's product is the vessel's last contents, which is none
// before its first batch. A strike or a change of hold times has no product, and every other record
// has one.
pub data Record { at: Moment, vessel: VesselId, product: Text?, event: Event }

// What the latest cleaning, entry or exit left behind. `until` is the last instant of the
// clean-hold or dirty-hold time, and may have passed. A change of hold times moves it, unless the
// change is dated after it.
pub type Condition = never_cleaned | clean(until: Moment) | in_use(BatchId) | dirty(until: Moment)
