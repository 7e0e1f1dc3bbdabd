// The harms that a plant can't afford, and proofs that no vessel's history shows one. They're
// worded from the records as an auditor reads them, and not from the rules, so they'd expose a bad
// rule. `records` are a vessel's standing records.

import ./cleanhold { BatchId, Cleaning, Deviation, HoldTimes, Record, Refusal, Vessel }
import ./cycle { end_of_time }
import ./lemmas
import ./rules {
  Hold, allowed_limit, entries_since_cleaning, hold_end, holds_in_force, is_dirty, is_work,
  is_possible, is_tainted, last_contents, last_work, last_work_or_change_at, kept_expiry, occupant,
  standing, time_of,
}

spec fn is_entry(record: Record) -> Bool { record.event is :entered(_) | :deviated(_) }
spec fn is_cleaning(record: Record) -> Bool { record.event is :cleaned(_) }

spec fn is_opt_in(record: Record) -> Bool { record.event is :reuse_allowed(_) }

spec fn is_change(record: Record) -> Bool { record.event is :holds_changed(_) }

// The hold times that this record found: those of the latest change that was made before it, and
// wasn't dated after it.
spec fn holds_before(original: HoldTimes, records: [Record], position: Int) -> HoldTimes {
  require 0 <= position < records.size

  holds_in_force(original, records[..position], records[position].at)
}

// Whether a hold is judged at `position` when the record at `next` ends it. It is at that record,
// and at each change that was made before that record and wasn't dated after it.
spec fn is_checkpoint(records: [Record], position: Int, next: Int) -> Bool {
  require 0 <= position <= next < records.size

  position == next or (is_change(records[position]) and records[position].at <= records[next].at)
}

spec fn is_listed(list: [Deviation], record: Record) -> Bool {
  any deviation in list { rules.entered_batch(record) == deviation.batch }
}

// Whether this is an entry whose batch the plant hasn't been told to hold.
spec fn is_cleared(vessel: Vessel, record: Record) -> Bool {
  is_entry(record) and not is_listed(vessel.deviations, record)
}

// Whether this is an opt-in for the product, and its date has come.
spec fn is_due(record: Record, product: Text?, at: Moment) -> Bool {
  is_opt_in(record) and record.product == product and record.at <= at
}

spec fn names(record: Record, position: Int) -> Bool {
  record.event is :struck(strike) and strike.position == position
}

spec fn without(records: [Record], position: Int) -> [Record] {
  require 0 <= position < records.size

  records[..position] + records[position + 1..]
}

// No batch picks up another product's residue. Here and below, that leaves out the batches that are
// listed as deviations.
pub proof fn products_never_mix(vessel: Vessel, first: Int, second: Int) {
  spec records = standing(vessel.history)

  require 0 <= first < second < records.size
  require is_entry(records[first]), is_cleared(vessel, records[second])
  require every i in first..second { not is_cleaning(records[i]) }

  claim records[first].product == records[second].product

  had_a_yes(vessel, second)
  residue_stays(vessel.original_holds, records[..second], first)
}

// No batch enters a vessel that was never cleaned.
pub proof fn first_batch_follows_a_cleaning(vessel: Vessel, entry: Int) {
  spec records = standing(vessel.history)

  require 0 <= entry < records.size, is_cleared(vessel, records[entry])

  claim any i in 0..entry { is_cleaning(records[i]) }

  had_a_yes(vessel, entry)
  if every i in 0..entry { not is_cleaning(records[i]) } {
    nothing_starts(vessel.original_holds, records[..entry])
  }
}

// The first batch after a cleaning never finds that the vessel has stood too long. No opt-in
// changes that, and nor does a change of hold times that comes when it already has.
pub proof fn cleaning_is_fresh(vessel: Vessel, cleaning: Int, entry: Int) {
  spec records = standing(vessel.history)

  require 0 <= cleaning < entry < records.size
  require is_cleaning(records[cleaning]), is_cleared(vessel, records[entry])
  require every i in cleaning + 1..entry {
    not is_cleaning(records[i]) and not is_entry(records[i])
  }

  claim every i in 0..entry + 1 {
    if is_checkpoint(records, i, entry) {
      records[i].at - records[cleaning].at <= holds_before(vessel.original_holds, records, i).clean
    }
  }

  had_a_yes(vessel, entry)
  work_stays_latest(records[..entry], cleaning)
  kept_expiry_has_passed(vessel.original_holds, records[..entry])
  hold_is_current(
    vessel.original_holds,
    records[..entry],
    :clean,
    records[cleaning].at,
    records[entry].at,
  )
}

// Until a batch has left, no other joins it, and no cleaning is credited to its vessel.
pub proof fn batch_has_the_vessel_to_itself(vessel: Vessel, entry: Int, next: Int, batch: BatchId) {
  spec records = standing(vessel.history)

  require 0 <= entry < next < records.size, rules.entered_batch(records[entry]) == batch
  require every i in entry..next { records[i].event != :exited(batch) }

  claim not is_entry(records[next]) and not is_cleaning(records[next])

  prefix_is_possible(records, next + 1)
  work_stays_latest(records[..next], entry)
}

// A batch that follows another with no cleaning was covered by an opt-in when it entered. One for
// another product, one that's dated or made after the entry, or one that had been replaced won't
// do.
pub proof fn reuse_was_allowed(vessel: Vessel, first: Int, entry: Int) {
  spec records = standing(vessel.history)

  require 0 <= first < entry < records.size,
    is_entry(records[first]),
    is_cleared(vessel, records[entry])
  require every i in first..entry { not is_cleaning(records[i]) }

  claim any i in 0..entry {
    records[i].event is :reuse_allowed(limit)
      and is_due(records[i], records[entry].product, records[entry].at)
      and records[first..=entry].count(record => is_entry(record)) <= limit
      and every later in i + 1..entry {
        not is_due(records[later], records[entry].product, records[entry].at)
      }
  }

  had_a_yes(vessel, entry)
  residue_stays(vessel.original_holds, records[..entry], first)
  count_covers(vessel.original_holds, records[..entry + 1], first)
  if records[entry].product is some(product) {
    limit_has_a_record(records[..entry], product, records[entry].at)
  }
}

// An opt-in never gets a cleaning or an exit refused, nor an entry of another product, however long
// ago it was made. The ledger accepts just the calls that these three rules allow, and each rule
// would say the same if the opt-in were left out of the records.
pub proof fn opt_in_holds_nothing_back(vessel: Vessel, opt_in: Int, at: Moment) {
  spec records = standing(vessel.history)

  require 0 <= opt_in < records.size, is_opt_in(records[opt_in])

  claim every kind: Cleaning {
    rules.may_clean(vessel.original_holds, records, kind, at)
      == rules.may_clean(vessel.original_holds, without(records, opt_in), kind, at)
  }

  claim every batch: BatchId {
    rules.may_exit(records, batch, at) == rules.may_exit(without(records, opt_in), batch, at)
  }

  claim every product: Text {
    if records[opt_in].product != product {
      rules.may_enter(vessel.original_holds, records, product, at)
        == rules.may_enter(vessel.original_holds, without(records, opt_in), product, at)
    }
  }

  opt_in_leaves_the_rest(vessel.original_holds, records, opt_in)
}

// A change of hold times never alters the answer to a call that's dated before it, however long ago
// it was made. These rules settle whether the ledger accepts a cleaning, an entry, a deviation, an
// exit or an opt-in, and what it says if not. Each would say the same without the change.
pub proof fn change_waits_for_its_time(vessel: Vessel, change: Int, at: Moment, reason: Refusal) {
  spec original = vessel.original_holds
  spec records = standing(vessel.history)
  spec rest = without(records, change)

  require 0 <= change < records.size, is_change(records[change]), at < records[change].at

  claim rules.is_in_order(records, at) == rules.is_in_order(rest, at)
  claim rules.quotes_last_work(records, reason) == rules.quotes_last_work(rest, reason)
  claim every kind: Cleaning {
    rules.may_clean(original, records, kind, at) == rules.may_clean(original, rest, kind, at)
  }

  claim rules.explains_refused_cleaning(original, records, at, reason)
    == rules.explains_refused_cleaning(original, rest, at, reason)
  claim every batch: BatchId {
    rules.may_exit(records, batch, at) == rules.may_exit(rest, batch, at)
  }

  claim every product: Text {
    rules.may_enter(original, records, product, at) == rules.may_enter(original, rest, product, at)
      and rules.explains_refusal(original, records, product, at, reason)
        == rules.explains_refusal(original, rest, product, at, reason)
  }

  change_leaves_the_rest(original, records, change)
}

// No record is dated before a cleaning, entry or exit that the vessel already had, and no change
// before a change. So no late record, opt-in or change can slip in before a batch that has been
// judged.
pub proof fn records_keep_time_order(vessel: Vessel, work: Int, later: Int) {
  spec records = standing(vessel.history)

  require 0 <= work < later < records.size
  require is_work(records[work]) or (is_change(records[work]) and is_change(records[later]))

  claim records[work].at <= records[later].at

  prefix_is_possible(records, later + 1)
  time_moves_on(records[..later], work)
}

// If nobody cleaned or refilled a vessel within the dirty-hold time of an exit, no later batch
// entered without an extended cleaning in between. `next` is the first cleaning or entry after the
// exit. `late` is dated after that time, as it then stood, had run out. It may be a change to a
// longer time, or the batch's own entry.
pub proof fn dried_residue_is_removed(vessel: Vessel, exit: Int, late: Int, next: Int, entry: Int) {
  spec records = standing(vessel.history)

  require 0 <= exit < next <= entry < records.size
  require records[exit].event is :exited(_), is_cleared(vessel, records[entry])
  require is_cleaning(records[next]) or is_entry(records[next])
  require every i in exit + 1..next { not is_cleaning(records[i]) and not is_entry(records[i]) }
  require 0 <= late <= next, is_checkpoint(records, late, next)
  require records[late].at - records[exit].at
    > holds_before(vessel.original_holds, records, late).dirty

  claim any i in next..entry { records[i].event == :cleaned(:extended) }

  had_a_yes(vessel, entry)
  prefix_is_possible(records, next + 1)
  work_stays_latest(records[..next], exit)
  kept_expiry_has_passed(vessel.original_holds, records[..next])
  kept_expiry_has_passed(vessel.original_holds, records[..entry])
  hold_is_current(
    vessel.original_holds,
    records[..next],
    :dirty,
    records[exit].at,
    records[next].at,
  )
  if next < entry { expiry_stays(vessel.original_holds, records[..entry], next) }
}

// Once every change is due, a hold that hasn't run out is never left on an old time, whether that
// was longer or shorter.
pub proof fn running_hold_is_current(vessel: Vessel, at: Moment) {
  spec records = standing(vessel.history)

  require rules.may_change(records, at)

  claim match vessel.condition {
    :clean(until) if at <= until => last_work(records) is some(start)
      and is_cleaning(start)
      and until == start.at + vessel.holds.clean
    :dirty(until) if at <= until => last_work(records) is some(start)
      and start.event is :exited(_)
      and until == start.at + vessel.holds.dirty
    else => true
  }

  if last_work(records) is some(start) {
    hold_is_current(vessel.original_holds, records, :clean, start.at, end_of_time)
    hold_is_current(vessel.original_holds, records, :dirty, start.at, end_of_time)
  }
}

// A vessel's hold times are those of its latest standing change, or else those that it was added
// with.
pub proof fn holds_are_the_latest(vessel: Vessel) {
  claim vessel.holds
    == match standing(vessel.history).last_where(record => is_change(record))?.event {
      some(:holds_changed(change)) => change.holds
      else => vessel.original_holds
    }

  holds_have_a_record(vessel.original_holds, standing(vessel.history))
}

// The list has each batch that was recorded as a deviation, or that the rules would refuse given
// the standing records before it. It sends the plant to hold no other batch.
pub proof fn deviations_are_listed(vessel: Vessel, entry: Int) {
  spec records = standing(vessel.history)

  require 0 <= entry < records.size

  claim is_listed(vessel.deviations, records[entry])
    == rules.is_deviation(vessel.original_holds, records[..entry], records[entry])
  claim every deviation in vessel.deviations { not rules.is_new(records, deviation.batch) }

  listed_are_recorded(vessel.original_holds, records, vessel.deviations)
  listed_exactly(vessel.original_holds, records, vessel.deviations, entry)
}

// After a deviation, no batch gets a yes until a cleaning, whatever the opt-ins. If the vessel was
// overdue when the deviation entered, that has to be an extended cleaning.
pub proof fn deviation_is_cleaned_away(vessel: Vessel, deviation: Int, entry: Int) {
  spec records = standing(vessel.history)

  require 0 <= deviation < entry < records.size
  require is_listed(vessel.deviations, records[deviation]), is_cleared(vessel, records[entry])

  claim any i in deviation + 1..entry { is_cleaning(records[i]) }
  claim if rules.is_overdue(vessel.original_holds, records[..deviation], records[deviation].at) {
    any i in deviation + 1..entry { records[i].event == :cleaned(:extended) }
  }

  had_a_yes(vessel, entry)
  deviations_are_listed(vessel, deviation)  // So the rules count it as a deviation too.
  taint_stays(vessel.original_holds, records[..entry], deviation)
  expiry_stays(vessel.original_holds, records[..entry], deviation)
  kept_expiry_has_passed(vessel.original_holds, records[..entry])
}

// A record is struck exactly if a strike names it, and then it could say anything at all, and the
// standing records would be the same. Those alone decide every answer, so it never counts toward a
// yes.
pub proof fn struck_record_counts_for_nothing(vessel: Vessel, position: Int, other: Record) {
  spec history = vessel.history

  require 0 <= position < history.size,
    history[position].event is not :struck(_),
    other.event is not :struck(_)

  claim vessel.is_struck(position) == any record in history { names(record, position) }
  claim if vessel.is_struck(position) {
    standing(history.with_item_at(position, other)) == standing(history)
  }

  strike_has_a_record(history, position)
}

// Every other record stands, apart from the strikes themselves.
pub proof fn unstruck_record_stands(vessel: Vessel, position: Int) {
  spec history = vessel.history

  require 0 <= position < history.size
  require not vessel.is_struck(position), history[position].event is not :struck(_)

  claim standing(history).has(history[position])

  lemmas.what_is_left(history, rules.struck_positions(history))
}

// The rest are the inductions that those need.

proof fn had_a_yes(vessel: Vessel, entry: Int) {
  spec records = standing(vessel.history)

  require 0 <= entry < records.size, is_cleared(vessel, records[entry])

  claim is_possible(records[..entry])
  claim records[entry].product is some(product)
    and rules.may_enter(vessel.original_holds, records[..entry], product, records[entry].at)

  prefix_is_possible(records, entry + 1)
  listed_exactly(vessel.original_holds, records, vessel.deviations, entry)
}

proof fn listed_exactly(original: HoldTimes, records: [Record], list: [Deviation], entry: Int) {
  spec earlier = records[..records.size - 1]
  spec last = records[records.size - 1]

  require 0 <= entry < records.size
  require is_possible(records), rules.lists_deviations(original, records, list)

  claim is_listed(list, records[entry])
    == rules.is_deviation(original, records[..entry], records[entry])

  rest = if rules.is_deviation(original, earlier, last) { list[..list.size - 1] } else { list }
  listed_are_recorded(original, earlier, rest)
  if entry < records.size - 1 { listed_exactly(original, earlier, rest, entry) }
}

proof fn listed_are_recorded(original: HoldTimes, records: [Record], list: [Deviation]) {
  require rules.lists_deviations(original, records, list)
  claim every deviation in list { not rules.is_new(records, deviation.batch) }

  if records.last() is some(last) {
    earlier = records[..records.size - 1]
    rest = if rules.is_deviation(original, earlier, last) { list[..list.size - 1] } else { list }
    listed_are_recorded(original, earlier, rest)
  }
}

proof fn prefix_is_possible(records: [Record], size: Int) {
  require is_possible(records), 0 <= size <= records.size
  claim is_possible(records[..size])

  if size < records.size { prefix_is_possible(records[..records.size - 1], size) }
}

proof fn residue_stays(original: HoldTimes, records: [Record], entry: Int) {
  require is_possible(records), 0 <= entry < records.size, is_entry(records[entry])
  require every i in entry..records.size { not is_cleaning(records[i]) }
  claim last_contents(records) == records[entry].product or is_tainted(original, records)
  claim occupant(records) is not none or is_dirty(original, records)

  if entry < records.size - 1 { residue_stays(original, records[..records.size - 1], entry) }
}

proof fn nothing_starts(original: HoldTimes, records: [Record]) {
  require is_possible(records), every record in records { not is_cleaning(record) }
  claim last_work(records) is none or is_tainted(original, records)

  if records.size > 0 { nothing_starts(original, records[..records.size - 1]) }
}

// An entry is the latest work until its batch's exit, and a cleaning or an exit is until the next
// cleaning or entry.
proof fn work_stays_latest(records: [Record], work: Int) {
  require is_possible(records), 0 <= work < records.size, is_work(records[work])
  require every i in work + 1..records.size {
    match rules.entered_batch(records[work]) {
      some(batch) => records[i].event != :exited(batch)
      none => not is_cleaning(records[i]) and not is_entry(records[i])
    }
  }

  claim last_work(records) == records[work]

  if work < records.size - 1 { work_stays_latest(records[..records.size - 1], work) }
}

proof fn limit_has_a_record(records: [Record], product: Str, at: Moment) {
  claim if allowed_limit(records, product, at) is some(limit) {
    any i in 0..records.size {
      records[i].event == :reuse_allowed(limit)
        and is_due(records[i], product, at)
        and every later in i + 1..records.size { not is_due(records[later], product, at) }
    }
  }

  if records.size > 0 { limit_has_a_record(records[..records.size - 1], product, at) }
}

proof fn opt_in_leaves_the_rest(original: HoldTimes, records: [Record], opt_in: Int) {
  spec rest = without(records, opt_in)

  require 0 <= opt_in < records.size, is_opt_in(records[opt_in])

  claim last_work(records) == last_work(rest)
  claim every at: Moment { has_same_holds(original, records, rest, at) }
  claim last_contents(records) == last_contents(rest)
  claim kept_expiry(original, records) == kept_expiry(original, rest)
  claim entries_since_cleaning(original, records) == entries_since_cleaning(original, rest)
  claim every product: Text {
    every at: Moment {
      if records[opt_in].product != product {
        allowed_limit(records, product, at) == allowed_limit(rest, product, at)
      }
    }
  }

  claim if last_contents(records) is some(product) and records[opt_in].product != product {
    is_tainted(original, records) == is_tainted(original, rest)
  }

  if opt_in < records.size - 1 {
    opt_in_leaves_the_rest(original, records[..records.size - 1], opt_in)
  }
}

proof fn change_leaves_the_rest(original: HoldTimes, records: [Record], change: Int) {
  spec rest = without(records, change)

  require is_possible(records), 0 <= change < records.size, is_change(records[change])

  claim last_work(records) == last_work(rest)
  claim last_contents(records) == last_contents(rest)
  claim every product: Text {
    every at: Moment {
      allowed_limit(records, product, at) == allowed_limit(rest, product, at)
    }
  }

  claim every at: Moment {
    if at < records[change].at { has_same_holds(original, records, rest, at) }
  }

  claim (last_work(records) is some(last) and last.at >= records[change].at)
    or (kept_expiry(original, records) == kept_expiry(original, rest)
      and entries_since_cleaning(original, records) == entries_since_cleaning(original, rest)
      and is_tainted(original, records) == is_tainted(original, rest))

  if change < records.size - 1 {
    change_leaves_the_rest(original, records[..records.size - 1], change)
  }
}

spec fn has_same_holds(
  original: HoldTimes,
  records: [Record],
  others: [Record],
  at: Moment,
) -> Bool {
  every hold: Hold {
    every start: Moment {
      hold_end(original, records, hold, start, at) == hold_end(original, others, hold, start, at)
    }
  }
}

proof fn time_moves_on(records: [Record], work: Int) {
  require is_possible(records), 0 <= work < records.size, rules.is_work_or_change(records[work])
  claim last_work_or_change_at(records) is some(latest) and records[work].at <= latest
  claim if is_work(records[work]) {
    last_work(records) is some(last) and records[work].at <= last.at
  }

  if work < records.size - 1 { time_moves_on(records[..records.size - 1], work) }
}

proof fn count_covers(original: HoldTimes, records: [Record], start: Int) {
  require 0 <= start <= records.size
  require every i in start..records.size { not is_cleaning(records[i]) }
  claim records[start..].count(record => is_entry(record))
    <= entries_since_cleaning(original, records)

  if start < records.size { count_covers(original, records[..records.size - 1], start) }
}

// A change that's due found that the hold had run out, or else none did, and it goes by the times
// in force.
proof fn hold_is_current(
  original: HoldTimes,
  records: [Record],
  hold: Hold,
  start: Moment,
  at: Moment,
) {
  spec until = hold_end(original, records, hold, start, at)

  require is_possible(records)

  claim (until < at and not rules.may_change(records, until))
    or (until == start + time_of(holds_in_force(original, records, at), hold)
      and every i in 0..records.size {
        if is_change(records[i]) and records[i].at <= at {
          records[i].at - start <= time_of(holds_before(original, records, i), hold)
        }
      })

  if records.last() is some(last) {
    earlier = records[..records.size - 1]
    hold_is_current(original, earlier, hold, start, at)
    lemmas.nothing_waits(original, earlier, hold, start, at)
    lemmas.nothing_waits(original, earlier, hold, start, last.at)
  }
}

proof fn kept_expiry_has_passed(original: HoldTimes, records: [Record]) {
  require is_possible(records)
  claim if kept_expiry(original, records) is some(until) {
    last_work(records) is some(last) and until < last.at
  }

  if records.size > 0 {
    kept_expiry_has_passed(original, records[..records.size - 1])
  }
}

proof fn holds_have_a_record(original: HoldTimes, records: [Record]) {
  claim holds_in_force(original, records, end_of_time)
    == match records.last_where(record => is_change(record))?.event {
      some(:holds_changed(change)) => change.holds
      else => original
    }

  if records.size > 0 { holds_have_a_record(original, records[..records.size - 1]) }
}

proof fn taint_stays(original: HoldTimes, records: [Record], deviation: Int) {
  require 0 <= deviation < records.size
  require rules.is_deviation(original, records[..deviation], records[deviation])
  claim is_tainted(original, records)
    or any i in deviation + 1..records.size { is_cleaning(records[i]) }

  if deviation < records.size - 1 {
    taint_stays(original, records[..records.size - 1], deviation)
  }
}

proof fn expiry_stays(original: HoldTimes, records: [Record], late: Int) {
  require is_possible(records), 0 <= late < records.size
  require is_cleaning(records[late]) or is_entry(records[late])
  claim if rules.is_overdue(original, records[..late], records[late].at) {
    kept_expiry(original, records) is not none
      or any i in late..records.size { records[i].event == :cleaned(:extended) }
  }

  kept_expiry_has_passed(original, records[..records.size - 1])
  if late < records.size - 1 { expiry_stays(original, records[..records.size - 1], late) }
}

proof fn strike_has_a_record(history: [Record], position: Int) {
  claim rules.is_struck(history, position) == any record in history { names(record, position) }

  if history.size > 0 { strike_has_a_record(history[..history.size - 1], position) }
}
