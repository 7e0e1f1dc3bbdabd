// The terms that an auditor reads a vessel's records by, in which proved.stet words its harms.

import ./rules { holds_in_force }
import ./vessel { Deviation, HoldTimes, Record, Vessel }

internal spec fn is_entry(record: Record) -> Bool { record.event is :entered(_) | :deviated(_) }

internal spec fn is_cleaning(record: Record) -> Bool { record.event is :cleaned(_) }

internal spec fn is_opt_in(record: Record) -> Bool { record.event is :reuse_allowed(_) }

internal spec fn is_change(record: Record) -> Bool { record.event is :holds_changed(_) }

// The hold times that this record found: those of the latest change that was made before it, and
// wasn't dated after it.
internal spec fn holds_before(original: HoldTimes, records: [Record], position: Int) -> HoldTimes {
  require 0 <= position < records.size

  holds_in_force(original, records[..position], records[position].at)
}

// Whether a hold is judged at `position` when the record at `next` ends it. It is at that record,
// and at each change that was made before that record and wasn't dated after it.
internal spec fn is_checkpoint(records: [Record], position: Int, next: Int) -> Bool {
  require 0 <= position <= next < records.size

  position == next or (is_change(records[position]) and records[position].at <= records[next].at)
}

internal spec fn is_listed(list: [Deviation], record: Record) -> Bool {
  any deviation in list { rules.entered_batch(record) == deviation.batch }
}

// Whether this is an entry whose batch the plant hasn't been told to hold.
internal spec fn is_cleared(vessel: Vessel, record: Record) -> Bool {
  is_entry(record) and not is_listed(vessel.deviations, record)
}

// Whether this is an opt-in for the product, and its date has come.
internal spec fn is_due(record: Record, product: Text?, at: Moment) -> Bool {
  is_opt_in(record) and record.product == product and record.at <= at
}

// Whether this is a strike of the record at that position.
internal spec fn names(record: Record, position: Int) -> Bool {
  record.event is :struck(strike) and strike.position == position
}

internal spec fn without(records: [Record], position: Int) -> [Record] {
  require 0 <= position < records.size

  records[..position] + records[position + 1..]
}
