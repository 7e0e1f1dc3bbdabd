// The rules in SPEC.md and NOTES.md, stated over a vessel's records alone. Only claims use them.
// They share no code with the decisions in vessel.stet, so that one slip can't change both.
//
// A `history` is all of a vessel's records, and `records` are just those that stand.
// `original` is the hold times that the vessel was added with. A rule that's given a time, `at`,
// leaves out the changes of hold times that are dated after it.

import ./vessel {
  BatchId, BatchLimit, Cleaning, Condition, Deviation, HoldTimes, Record, Refusal, Report,
}

internal type Hold = clean | dirty

internal spec fn may_enter(
  original: HoldTimes,
  records: [Record],
  product: Str,
  at: Moment,
) -> Bool {
  is_ready(original, records, product, at) and not is_tainted(original, records)
}

// Whether the vessel could take the batch, leaving deviations aside.
internal spec fn is_ready(
  original: HoldTimes,
  records: [Record],
  product: Str,
  at: Moment,
) -> Bool {
  is_in_order(records, at)
    and occupant(records) is none
    and match dirty_until(original, records, at) {
      none => clean_until(original, records, at) is some(until) and at <= until
      some(until) => at <= until and continues_campaign(original, records, product, at)
    }
}

spec fn continues_campaign(
  original: HoldTimes,
  records: [Record],
  product: Str,
  at: Moment,
) -> Bool {
  last_contents(records) == product
    and allowed_limit(records, product, at) is some(limit)
    and entries_since_cleaning(original, records) + 1 <= limit
}

// Whether a reason for refusing an entry tells the operator the truth. In particular, it never asks
// for a plain cleaning when only an extended one will do.
internal spec fn explains_refusal(
  original: HoldTimes,
  records: [Record],
  product: Str,
  at: Moment,
  reason: Refusal,
) -> Bool {
  if not is_in_order(records, at) { return quotes_last_work(records, reason) }

  if last_work(records) is none { return reason is :never_cleaned }
  if occupant(records) is not none { return reason is :in_use }

  is_freshly_dirty = is_dirty(original, records) and not is_overdue(original, records, at)
  limit_in_force = if last_contents(records) == product and not is_tainted(original, records) {
    allowed_limit(records, product, at)
  } else {
    none
  }

  match reason {
    :clean_hold_expired(until) =>
      not is_dirty(original, records) and clean_until(original, records, at) == until and until < at
    :needs_extended_cleaning(until) => is_missed_expiry(original, records, at, until)
    :needs_cleaning => is_freshly_dirty and limit_in_force is none
    :campaign_limit_reached(limit) => is_freshly_dirty
      and limit_in_force == limit
      and entries_since_cleaning(original, records) >= limit
    else => false
  }
}

internal spec fn may_clean(
  original: HoldTimes,
  records: [Record],
  kind: Cleaning,
  at: Moment,
) -> Bool {
  is_in_order(records, at)
    and occupant(records) is none
    and (kind is :extended or not is_overdue(original, records, at))
}

// Whether a reason for refusing a cleaning tells the operator the truth.
internal spec fn explains_refused_cleaning(
  original: HoldTimes,
  records: [Record],
  at: Moment,
  reason: Refusal,
) -> Bool {
  if not is_in_order(records, at) { return quotes_last_work(records, reason) }
  if occupant(records) is not none { return reason is :in_use }

  reason is :needs_extended_cleaning(until) and is_missed_expiry(original, records, at, until)
}

spec fn is_missed_expiry(
  original: HoldTimes,
  records: [Record],
  at: Moment,
  until: Moment,
) -> Bool {
  dirty_until(original, records, at) == until and until < at
}

internal spec fn may_exit(records: [Record], batch: BatchId, at: Moment) -> Bool {
  is_in_order(records, at) and occupant(records) == batch
}

// Why the record at this position can't be struck, if it can't.
internal spec fn strike_refusal(history: [Record], position: Int) -> Refusal? {
  record = history.get(position) else return :unknown_record
  if record.event is :struck(_) { return :cannot_strike }
  if is_struck(history, position) { return :already_struck }
  if record.event is :cleaned(_) | :reuse_allowed(_) | :holds_changed(_)
      or is_latest(history, struck_positions(history), position) {
    none
  } else {
    :not_latest
  }
}

internal spec fn is_latest(history: [Record], struck: [Int], position: Int) -> Bool {
  every later in 0..history.size {
    later <= position or not is_work_or_change(history[later]) or struck.has(later)
  }
}

// Whether a reason says that a call is out of order, and gives the time that it comes before.
internal spec fn quotes_last_work(records: [Record], reason: Refusal) -> Bool {
  reason is :out_of_order(latest) and last_work(records)?.at == latest
}

internal spec fn is_in_order(records: [Record], at: Moment) -> Bool {
  last = last_work(records) else return true
  last.at <= at
}

// A change of hold times has to follow the other changes too.
internal spec fn may_change(records: [Record], at: Moment) -> Bool {
  latest = last_work_or_change_at(records) else return true
  latest <= at
}

// Whether each record could have happened after those before it. That holds of deviations too, and
// no strike changes it.
internal spec fn is_possible(records: [Record]) -> Bool {
  last = records.last() else return true
  earlier = records[..records.size - 1]
  is_possible(earlier) and can_follow(earlier, last)
}

internal spec fn can_follow(earlier: [Record], record: Record) -> Bool {
  is_in_order(earlier, record.at) and match record.event {
    :cleaned(_) => occupant(earlier) is none and record.product == last_contents(earlier)
    :entered(batch) | :deviated(Report { batch, .. }) =>
      occupant(earlier) is none and record.product is not none and is_new(earlier, batch)
    :exited(batch) => occupant(earlier) == batch and record.product == last_contents(earlier)
    :reuse_allowed(_) => record.product is not none
    :holds_changed(_) => may_change(earlier, record.at) and record.product is none
    :struck(_) => false
  }
}

internal spec fn is_new(records: [Record], batch: BatchId) -> Bool {
  every record in records {
    entered_batch(record) != batch and record.event != :exited(batch)
  }
}

// Whether the list has just the deviations among these records, in order, each with its refusal.
internal spec fn lists_deviations(
  original: HoldTimes,
  records: [Record],
  list: [Deviation],
) -> Bool {
  last = records.last() else return list.size == 0
  earlier = records[..records.size - 1]
  if not is_deviation(original, earlier, last) { return lists_deviations(original, earlier, list) }

  listed = list.last() else return false
  describes(original, earlier, last, listed)
    and lists_deviations(original, earlier, list[..list.size - 1])
}

// Whether this was recorded as a deviation, or is an entry that the rules would refuse.
internal spec fn is_deviation(original: HoldTimes, earlier: [Record], record: Record) -> Bool {
  record.event is :deviated(_)
    or (record.event is :entered(_)
      and record.product is some(product)
      and not may_enter(original, earlier, product, record.at))
}

internal spec fn describes(
  original: HoldTimes,
  earlier: [Record],
  record: Record,
  listed: Deviation,
) -> Bool {
  entered_batch(record) == listed.batch
    and if record.event is :deviated(report) {
      listed.refusal == report.refusal
    } else {
      record.product is some(product)
        and explains_refusal(original, earlier, product, record.at, listed.refusal)
    }
}

// Whether a deviation has entered since the latest cleaning.
internal spec fn is_tainted(original: HoldTimes, records: [Record]) -> Bool {
  claim if result { occupant(records) is not none or is_dirty(original, records) }

  last = records.last() else return false
  earlier = records[..records.size - 1]
  match last.event {
    :cleaned(_) => is_tainted(original, earlier) and not cleans(original, earlier, last)
    :deviated(_) => true
    :entered(_) => is_tainted(original, earlier)
      or (last.product is some(product) and not is_ready(original, earlier, product, last.at))
    :exited(_) | :reuse_allowed(_) | :struck(_) | :holds_changed(_) => is_tainted(original, earlier)
  }
}

// Whether this is a cleaning that counts as one, which a late full cleaning doesn't.
internal spec fn cleans(original: HoldTimes, earlier: [Record], record: Record) -> Bool {
  record.event is :cleaned(kind)
    and (kind is :extended or not is_overdue(original, earlier, record.at))
}

internal spec fn is_overdue(original: HoldTimes, records: [Record], at: Moment) -> Bool {
  dirty_until(original, records, at) is some(until) and at > until
}

internal spec fn condition(original: HoldTimes, records: [Record], at: Moment) -> Condition {
  if occupant(records) is some(batch) { return :in_use(batch) }
  if dirty_until(original, records, at) is some(until) { return :dirty(until) }
  if clean_until(original, records, at) is some(until) { :clean(until) } else { :never_cleaned }
}

// The hold times of the latest change, or else the original ones.
internal spec fn holds_in_force(original: HoldTimes, records: [Record], at: Moment) -> HoldTimes {
  last = records.last() else return original
  if last.event is :holds_changed(change) and last.at <= at { return change.holds }
  holds_in_force(original, records[..records.size - 1], at)
}

// When the clean-hold time of the latest cleaning ends, if no batch has entered since.
internal spec fn clean_until(original: HoldTimes, records: [Record], at: Moment) -> Moment? {
  last = try last_work(records)
  if last.event is :cleaned(_) { hold_end(original, records, :clean, last.at, at) } else { none }
}

internal spec fn is_dirty(original: HoldTimes, records: [Record]) -> Bool {
  kept_expiry(original, records) is not none or last_work(records)?.event is some(:exited(_))
}

// When the dirty-hold time ends, if an exit has started it.
internal spec fn dirty_until(original: HoldTimes, records: [Record], at: Moment) -> Moment? {
  kept_expiry(original, records) else exit_hold_end(original, records, at)
}

spec fn exit_hold_end(original: HoldTimes, records: [Record], at: Moment) -> Moment? {
  last = try last_work(records)
  if last.event is :exited(_) { hold_end(original, records, :dirty, last.at, at) } else { none }
}

// The end of a dirty-hold time that an entry or a full cleaning came too late for. It stays until
// an extended cleaning.
internal spec fn kept_expiry(original: HoldTimes, records: [Record]) -> Moment? {
  claim if last_work(records) is none { result is none }

  last = try records.last()
  earlier = records[..records.size - 1]
  kept = kept_expiry(original, earlier)
  match last.event {
    :cleaned(:extended) => none
    :cleaned(:full) | :entered(_) | :deviated(_) => {
      until = try (kept else exit_hold_end(original, earlier, last.at))
      if last.at > until { until } else { none }
    }
    :exited(_) | :reuse_allowed(_) | :struck(_) | :holds_changed(_) => kept
  }
}

// When a hold that began at `start` ends. Each change in turn measures it again, unless it had run
// out by that change's date, which it never has if the change is dated before it began.
internal spec fn hold_end(
  original: HoldTimes,
  records: [Record],
  hold: Hold,
  start: Moment,
  at: Moment,
) -> Moment {
  last = records.last() else return start + time_of(original, hold)
  until = hold_end(original, records[..records.size - 1], hold, start, at)
  if last.event is :holds_changed(change) and last.at <= at and last.at <= until {
    start + time_of(change.holds, hold)
  } else {
    until
  }
}

internal spec fn time_of(holds: HoldTimes, hold: Hold) -> Duration {
  if hold is :clean { holds.clean } else { holds.dirty }
}

// The batch that's in the vessel.
internal spec fn occupant(records: [Record]) -> BatchId? { entered_batch(try last_work(records)) }

// The batch of an entry or a deviation.
internal spec fn entered_batch(record: Record) -> BatchId? {
  match record.event {
    :entered(batch) => batch
    :deviated(report) => report.batch
    :cleaned(_) | :exited(_) | :reuse_allowed(_) | :struck(_) | :holds_changed(_) => none
  }
}

// Work is what happens to the vessel itself, which an opt-in or a change of hold times doesn't.
internal spec fn is_work(record: Record) -> Bool {
  record.event is :cleaned(_) | :entered(_) | :deviated(_) | :exited(_)
}

// The latest cleaning, entry, deviation or exit.
internal spec fn last_work(records: [Record]) -> Record? {
  claim if result is some(found) { is_work(found) }

  last = try records.last()
  if is_work(last) { last } else { last_work(records[..records.size - 1]) }
}

internal spec fn is_work_or_change(record: Record) -> Bool {
  is_work(record) or record.event is :holds_changed(_)
}

// The latest date of any cleaning, entry, deviation, exit or change of hold times.
internal spec fn last_work_or_change_at(records: [Record]) -> Moment? {
  claim if last_work(records) is some(work) { result is some(latest) and work.at <= latest }

  last = try records.last()
  earlier = last_work_or_change_at(records[..records.size - 1])
  if not is_work_or_change(last) or (earlier is some(latest) and latest > last.at) {
    earlier
  } else {
    last.at
  }
}

internal spec fn last_contents(records: [Record]) -> Text? {
  last = try records.last()
  if entered_batch(last) is none {
    last_contents(records[..records.size - 1])
  } else {
    last.product
  }
}

internal spec fn entries_since_cleaning(original: HoldTimes, records: [Record]) -> Int {
  claim 0 <= result <= records.size

  last = records.last() else return 0
  earlier = records[..records.size - 1]
  if cleans(original, earlier, last) { return 0 }
  entries_since_cleaning(original, earlier) + Int(entered_batch(last) is not none)
}

// Of this product's opt-ins that are dated at or before this time, the limit of the one made last.
internal spec fn allowed_limit(records: [Record], product: Str, at: Moment) -> BatchLimit? {
  last = try records.last()
  if last.event is :reuse_allowed(limit) and last.product == product and last.at <= at {
    return limit
  }

  allowed_limit(records[..records.size - 1], product, at)
}

// The limit of the opt-in for this product that was made last, whatever its date.
internal spec fn newest_limit(records: [Record], product: Str) -> BatchLimit? {
  last = try records.last()
  if last.event is :reuse_allowed(limit) and last.product == product { return limit }
  newest_limit(records[..records.size - 1], product)
}

internal spec fn is_opt_in_for(history: [Record], position: Int, product: Str) -> Bool {
  history.get(position) is some(record)
    and record.event is :reuse_allowed(_)
    and record.product == product
}

// Whether two lists of records give this product the same limit, for every date.
internal spec fn has_same_limits(records: [Record], others: [Record], product: Str) -> Bool {
  newest_limit(records, product) == newest_limit(others, product) and every at: Moment {
    allowed_limit(records, product, at) == allowed_limit(others, product, at)
  }
}

// The history without its strikes, and without the records that they name.
internal spec fn standing(history: [Record]) -> [Record] {
  leaving_out(history, struck_positions(history))
}

internal spec fn leaving_out(history: [Record], struck: [Int]) -> [Record] {
  claim result.size <= history.size

  last = history.last() else return []
  earlier = leaving_out(history[..history.size - 1], struck)
  if last.event is :struck(_) or struck.has(history.size - 1) { earlier } else { earlier + [last] }
}

internal spec fn is_struck(history: [Record], position: Int) -> Bool {
  struck_positions(history).has(position)
}

internal spec fn struck_positions(history: [Record]) -> [Int] {
  last = history.last() else return []
  earlier = struck_positions(history[..history.size - 1])
  if last.event is :struck(strike) { earlier + [Int(strike.position)] } else { earlier }
}
