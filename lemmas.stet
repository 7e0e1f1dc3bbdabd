// The steps that the proofs in proved.stet and of Vessel need, by subject. Nearly all are
// inductions on a list of records. None is a promise to callers.

import ./audit {
  holds_before, is_change, is_cleaning, is_cleared, is_due, is_entry, is_listed, is_opt_in, names,
  without,
}
import ./cycle { end_of_time }
import ./rules {
  Hold, allowed_limit, entered_batch, entries_since_cleaning, has_same_limits, hold_end,
  holds_in_force, is_deviation, is_dirty, is_in_order, is_latest, is_new, is_opt_in_for, is_overdue,
  is_possible, is_struck, is_tainted, is_work, is_work_or_change, kept_expiry, last_contents,
  last_work, last_work_or_change_at, leaving_out, lists_deviations, may_change, may_enter, occupant,
  standing, time_of,
}
import ./vessel { BatchId, Deviation, HoldTimes, Record, Vessel }

// Strikes.

// The records that are left could still have happened, and have the same opt-ins, but for one
// that's struck.
internal proof fn strike_leaves_the_rest(history: [Record], struck: [Int], position: Int) {
  spec before = leaving_out(history, struck)
  spec after = leaving_out(history, struck + [position])

  require 0 <= position < history.size,
    history[position].event is not :struck(_),
    not struck.has(position)
  require history[position].event is :cleaned(_) | :reuse_allowed(_) | :holds_changed(_)
    or is_latest(history, struck, position)
  require is_possible(before)

  claim is_possible(after)
  claim every batch: BatchId {
    if is_new(before, batch) { is_new(after, batch) }
  }

  claim if entered_batch(history[position]) is some(batch) { is_new(after, batch) }
  claim every at: Moment {
    if is_in_order(before, at) { is_in_order(after, at) }
  }

  claim every at: Moment {
    if may_change(before, at) { may_change(after, at) }
  }

  claim every product: Text {
    is_opt_in_for(history, position, product) or has_same_limits(after, before, product)
  }

  claim match history[position].event {
    :cleaned(_) | :reuse_allowed(_) | :holds_changed(_) =>
      occupant(after) == occupant(before) and last_contents(after) == last_contents(before)
    :exited(batch) => occupant(before) is none and occupant(after) == batch
    else => occupant(before) == entered_batch(history[position]) and occupant(after) is none
  }

  if position < history.size - 1 {
    strike_leaves_the_rest(history[..history.size - 1], struck, position)
  } else {
    earlier_records_stay(history[..position], struck, position)
  }
}

// Leaving records out keeps all the others but the strikes, and adds none.
internal proof fn what_is_left(history: [Record], struck: [Int]) {
  claim every record in leaving_out(history, struck) { history.has(record) }
  claim every position, record in history {
    record.event is :struck(_) or struck.has(position) or leaving_out(history, struck).has(record)
  }

  if history.size > 0 { what_is_left(history[..history.size - 1], struck) }
}

// Striking a position past the end leaves nothing out.
proof fn earlier_records_stay(history: [Record], struck: [Int], position: Int) {
  require position >= history.size
  claim leaving_out(history, struck + [position]) == leaving_out(history, struck)

  if history.size > 0 {
    earlier_records_stay(history[..history.size - 1], struck, position)
  }
}

// What's left of the start of a history could have happened, if what's left of all of it could.
internal proof fn start_is_possible(history: [Record], struck: [Int], size: Int) {
  require is_possible(leaving_out(history, struck)), 0 <= size <= history.size
  claim is_possible(leaving_out(history[..size], struck))

  if size < history.size { start_is_possible(history[..history.size - 1], struck, size) }
}

// A record is struck exactly if some strike names it.
internal proof fn strike_has_a_record(history: [Record], position: Int) {
  claim is_struck(history, position) == any record in history { names(record, position) }

  if history.size > 0 { strike_has_a_record(history[..history.size - 1], position) }
}

// The order of work.

// If some records could have happened, so could the first few of them.
internal proof fn prefix_is_possible(records: [Record], size: Int) {
  require is_possible(records), 0 <= size <= records.size
  claim is_possible(records[..size])

  if size < records.size { prefix_is_possible(records[..records.size - 1], size) }
}

// The batch that's in a vessel has no exit among its records.
internal proof fn occupant_has_not_left(records: [Record]) {
  require is_possible(records)
  claim if occupant(records) is some(batch) {
    every record in records { record.event != :exited(batch) }
  }

  if records.size > 0 { occupant_has_not_left(records[..records.size - 1]) }
}

// An entry is the latest work until its batch's exit, and a cleaning or an exit is until the next
// cleaning or entry.
internal proof fn work_stays_latest(records: [Record], work: Int) {
  require is_possible(records), 0 <= work < records.size, is_work(records[work])
  require every i in work + 1..records.size {
    match entered_batch(records[work]) {
      some(batch) => records[i].event != :exited(batch)
      none => not is_cleaning(records[i]) and not is_entry(records[i])
    }
  }

  claim last_work(records) == records[work]

  if work < records.size - 1 { work_stays_latest(records[..records.size - 1], work) }
}

// The latest work, and the latest work or change, are dated no earlier than any before them.
internal proof fn time_moves_on(records: [Record], work: Int) {
  require is_possible(records), 0 <= work < records.size, is_work_or_change(records[work])
  claim last_work_or_change_at(records) is some(latest) and records[work].at <= latest
  claim if is_work(records[work]) {
    last_work(records) is some(last) and records[work].at <= last.at
  }

  if work < records.size - 1 { time_moves_on(records[..records.size - 1], work) }
}

// Deviations.

// The rules allowed an entry that isn't listed. Most of the harms' proofs start from this.
internal proof fn had_a_yes(vessel: Vessel, entry: Int) {
  spec records = standing(vessel.history)

  require 0 <= entry < records.size, is_cleared(vessel, records[entry])

  claim is_possible(records[..entry])
  claim records[entry].product is some(product)
    and may_enter(vessel.original_holds, records[..entry], product, records[entry].at)

  prefix_is_possible(records, entry + 1)
  listed_exactly(vessel.original_holds, records, vessel.deviations, entry)
}

// A record's batch is on the list exactly if the rules count that record as a deviation.
internal proof fn listed_exactly(
  original: HoldTimes,
  records: [Record],
  list: [Deviation],
  entry: Int,
) {
  spec earlier = records[..records.size - 1]
  spec last = records[records.size - 1]

  require 0 <= entry < records.size
  require is_possible(records), lists_deviations(original, records, list)

  claim is_listed(list, records[entry]) == is_deviation(original, records[..entry], records[entry])

  rest = if is_deviation(original, earlier, last) { list[..list.size - 1] } else { list }
  listed_are_recorded(original, earlier, rest)
  if entry < records.size - 1 { listed_exactly(original, earlier, rest, entry) }
}

// Each batch on the list is among the records.
internal proof fn listed_are_recorded(original: HoldTimes, records: [Record], list: [Deviation]) {
  require lists_deviations(original, records, list)
  claim every deviation in list { not is_new(records, deviation.batch) }

  if records.last() is some(last) {
    earlier = records[..records.size - 1]
    rest = if is_deviation(original, earlier, last) { list[..list.size - 1] } else { list }
    listed_are_recorded(original, earlier, rest)
  }
}

// With no cleaning, a vessel's first work can only be a deviation.
internal proof fn nothing_starts(original: HoldTimes, records: [Record]) {
  require is_possible(records), every record in records { not is_cleaning(record) }
  claim last_work(records) is none or is_tainted(original, records)

  if records.size > 0 { nothing_starts(original, records[..records.size - 1]) }
}

// A deviation taints its vessel until a cleaning.
internal proof fn taint_stays(original: HoldTimes, records: [Record], deviation: Int) {
  require 0 <= deviation < records.size
  require is_deviation(original, records[..deviation], records[deviation])
  claim is_tainted(original, records)
    or any i in deviation + 1..records.size { is_cleaning(records[i]) }

  if deviation < records.size - 1 {
    taint_stays(original, records[..records.size - 1], deviation)
  }
}

// Campaigns.

// Until a cleaning, the vessel isn't clean, and only a deviation can change its contents.
internal proof fn residue_stays(original: HoldTimes, records: [Record], entry: Int) {
  require is_possible(records), 0 <= entry < records.size, is_entry(records[entry])
  require every i in entry..records.size { not is_cleaning(records[i]) }
  claim last_contents(records) == records[entry].product or is_tainted(original, records)
  claim occupant(records) is not none or is_dirty(original, records)

  if entry < records.size - 1 { residue_stays(original, records[..records.size - 1], entry) }
}

// The campaign count takes in every entry of a stretch with no cleaning.
internal proof fn count_covers(original: HoldTimes, records: [Record], start: Int) {
  require 0 <= start <= records.size
  require every i in start..records.size { not is_cleaning(records[i]) }
  claim records[start..].count(record => is_entry(record))
    <= entries_since_cleaning(original, records)

  if start < records.size { count_covers(original, records[..records.size - 1], start) }
}

// A limit that's in force comes from an opt-in that's due, and that no later one has replaced.
internal proof fn limit_has_a_record(records: [Record], product: Str, at: Moment) {
  claim if allowed_limit(records, product, at) is some(limit) {
    any i in 0..records.size {
      records[i].event == :reuse_allowed(limit)
        and is_due(records[i], product, at)
        and every later in i + 1..records.size { not is_due(records[later], product, at) }
    }
  }

  if records.size > 0 { limit_has_a_record(records[..records.size - 1], product, at) }
}

// Holds.

// Once every change is due, a later time finds the same hold times and the same end of a hold.
proof fn nothing_waits(
  original: HoldTimes,
  records: [Record],
  hold: Hold,
  start: Moment,
  at: Moment,
) {
  claim if may_change(records, at) {
    hold_end(original, records, hold, start, at)
        == hold_end(original, records, hold, start, end_of_time)
      and holds_in_force(original, records, at) == holds_in_force(original, records, end_of_time)
  }

  if records.size > 0 {
    nothing_waits(original, records[..records.size - 1], hold, start, at)
  }
}

// A change that's due found that the hold had run out, or else none did, and it goes by the times
// in force.
internal proof fn hold_is_current(
  original: HoldTimes,
  records: [Record],
  hold: Hold,
  start: Moment,
  at: Moment,
) {
  spec until = hold_end(original, records, hold, start, at)

  require is_possible(records)

  claim (until < at and not may_change(records, until))
    or (until == start + time_of(holds_in_force(original, records, at), hold)
      and every i in 0..records.size {
        if is_change(records[i]) and records[i].at <= at {
          records[i].at - start <= time_of(holds_before(original, records, i), hold)
        }
      })

  if records.last() is some(last) {
    earlier = records[..records.size - 1]
    hold_is_current(original, earlier, hold, start, at)
    nothing_waits(original, earlier, hold, start, at)
    nothing_waits(original, earlier, hold, start, last.at)
  }
}

// In the end, the hold times are those of the last change.
internal proof fn holds_have_a_record(original: HoldTimes, records: [Record]) {
  claim holds_in_force(original, records, end_of_time)
    == match records.last_where(record => is_change(record))?.event {
      some(:holds_changed(change)) => change.holds
      else => original
    }

  if records.size > 0 { holds_have_a_record(original, records[..records.size - 1]) }
}

// A kept expiry is before the latest work, so the vessel is overdue at any time that's in order.
internal proof fn kept_expiry_has_passed(original: HoldTimes, records: [Record]) {
  require is_possible(records)
  claim if kept_expiry(original, records) is some(until) {
    last_work(records) is some(last) and until < last.at
  }

  if records.size > 0 {
    kept_expiry_has_passed(original, records[..records.size - 1])
  }
}

// A cleaning or an entry that finds the vessel overdue leaves it so until an extended cleaning.
internal proof fn expiry_stays(original: HoldTimes, records: [Record], late: Int) {
  require is_possible(records), 0 <= late < records.size
  require is_cleaning(records[late]) or is_entry(records[late])
  claim if is_overdue(original, records[..late], records[late].at) {
    kept_expiry(original, records) is not none
      or any i in late..records.size { records[i].event == :cleaned(:extended) }
  }

  kept_expiry_has_passed(original, records[..records.size - 1])
  if late < records.size - 1 { expiry_stays(original, records[..records.size - 1], late) }
}

// What doesn't depend on an opt-in, or on a change that's waiting.

// Without an opt-in, all that the rules go by is the same, except for its own product.
internal proof fn opt_in_leaves_the_rest(original: HoldTimes, records: [Record], opt_in: Int) {
  spec rest = without(records, opt_in)

  require 0 <= opt_in < records.size, is_opt_in(records[opt_in])

  claim last_work(records) == last_work(rest)
  claim every at: Moment { has_same_holds(original, records, rest, at) }
  claim last_contents(records) == last_contents(rest)
  claim kept_expiry(original, records) == kept_expiry(original, rest)
  claim entries_since_cleaning(original, records) == entries_since_cleaning(original, rest)
  claim every product: Text {
    every at: Moment {
      if records[opt_in].product != product {
        allowed_limit(records, product, at) == allowed_limit(rest, product, at)
      }
    }
  }

  claim if last_contents(records) is some(product) and records[opt_in].product != product {
    is_tainted(original, records) == is_tainted(original, rest)
  }

  if opt_in < records.size - 1 {
    opt_in_leaves_the_rest(original, records[..records.size - 1], opt_in)
  }
}

// Without a change, all that the rules go by is the same, until its date.
internal proof fn change_leaves_the_rest(original: HoldTimes, records: [Record], change: Int) {
  spec rest = without(records, change)

  require is_possible(records), 0 <= change < records.size, is_change(records[change])

  claim last_work(records) == last_work(rest)
  claim last_contents(records) == last_contents(rest)
  claim every product: Text {
    every at: Moment {
      allowed_limit(records, product, at) == allowed_limit(rest, product, at)
    }
  }

  claim every at: Moment {
    if at < records[change].at { has_same_holds(original, records, rest, at) }
  }

  claim (last_work(records) is some(last) and last.at >= records[change].at)
    or (kept_expiry(original, records) == kept_expiry(original, rest)
      and entries_since_cleaning(original, records) == entries_since_cleaning(original, rest)
      and is_tainted(original, records) == is_tainted(original, rest))

  if change < records.size - 1 {
    change_leaves_the_rest(original, records[..records.size - 1], change)
  }
}

spec fn has_same_holds(
  original: HoldTimes,
  records: [Record],
  others: [Record],
  at: Moment,
) -> Bool {
  every hold: Hold {
    every start: Moment {
      hold_end(original, records, hold, start, at) == hold_end(original, others, hold, start, at)
    }
  }
}
