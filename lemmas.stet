// What a strike does to the standing records, and a change to a hold. The proofs in vessel.stet
// need these.

import ./cycle { end_of_time }
import ./rules {
  Hold, entered_batch, has_same_limits, hold_end, holds_in_force, is_in_order, is_latest, is_new,
  is_opt_in_for, is_possible, last_contents, leaving_out, may_change, occupant,
}
import ./vessel { BatchId, HoldTimes, Record }

// The records that are left could still have happened, and have the same opt-ins, but for one
// that's struck.
internal proof fn strike_leaves_the_rest(history: [Record], struck: [Int], position: Int) {
  spec before = leaving_out(history, struck)
  spec after = leaving_out(history, struck + [position])

  require 0 <= position < history.size,
    history[position].event is not :struck(_),
    not struck.has(position)
  require history[position].event is :cleaned(_) | :reuse_allowed(_) | :holds_changed(_)
    or is_latest(history, struck, position)
  require is_possible(before)

  claim is_possible(after)
  claim every batch: BatchId {
    if is_new(before, batch) { is_new(after, batch) }
  }

  claim if entered_batch(history[position]) is some(batch) { is_new(after, batch) }
  claim every at: Moment {
    if is_in_order(before, at) { is_in_order(after, at) }
  }

  claim every at: Moment {
    if may_change(before, at) { may_change(after, at) }
  }

  claim every product: Text {
    is_opt_in_for(history, position, product) or has_same_limits(after, before, product)
  }

  claim match history[position].event {
    :cleaned(_) | :reuse_allowed(_) | :holds_changed(_) =>
      occupant(after) == occupant(before) and last_contents(after) == last_contents(before)
    :exited(batch) => occupant(before) is none and occupant(after) == batch
    else => occupant(before) == entered_batch(history[position]) and occupant(after) is none
  }

  if position < history.size - 1 {
    strike_leaves_the_rest(history[..history.size - 1], struck, position)
  } else {
    earlier_records_stay(history[..position], struck, position)
  }
}

internal proof fn what_is_left(history: [Record], struck: [Int]) {
  claim every record in leaving_out(history, struck) { history.has(record) }
  claim every position, record in history {
    record.event is :struck(_) or struck.has(position) or leaving_out(history, struck).has(record)
  }

  if history.size > 0 { what_is_left(history[..history.size - 1], struck) }
}

internal proof fn occupant_has_not_left(records: [Record]) {
  require is_possible(records)
  claim if occupant(records) is some(batch) {
    every record in records { record.event != :exited(batch) }
  }

  if records.size > 0 { occupant_has_not_left(records[..records.size - 1]) }
}

internal proof fn earlier_records_stay(history: [Record], struck: [Int], position: Int) {
  require position >= history.size
  claim leaving_out(history, struck + [position]) == leaving_out(history, struck)

  if history.size > 0 {
    earlier_records_stay(history[..history.size - 1], struck, position)
  }
}

internal proof fn start_is_possible(history: [Record], struck: [Int], size: Int) {
  require is_possible(leaving_out(history, struck)), 0 <= size <= history.size
  claim is_possible(leaving_out(history[..size], struck))

  if size < history.size { start_is_possible(history[..history.size - 1], struck, size) }
}

internal proof fn nothing_waits(
  original: HoldTimes,
  records: [Record],
  hold: Hold,
  start: Moment,
  at: Moment,
) {
  claim if may_change(records, at) {
    hold_end(original, records, hold, start, at)
        == hold_end(original, records, hold, start, end_of_time)
      and holds_in_force(original, records, at) == holds_in_force(original, records, end_of_time)
  }

  if records.size > 0 {
    nothing_waits(original, records[..records.size - 1], hold, start, at)
  }
}
