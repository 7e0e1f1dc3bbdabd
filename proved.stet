// The harms that a plant can't afford, and proofs that no vessel's history shows one. Each says its
// harm in its `require` and `claim` lines, and the calls after those are steps of its proof.
// `records` are a vessel's standing records.

import ./audit {
  holds_before, is_change, is_checkpoint, is_cleaning, is_cleared, is_due, is_entry, is_listed,
  is_opt_in, names, without,
}
import ./cleanhold { BatchId, Cleaning, Record, Refusal, Vessel }
import ./cycle { end_of_time }
import ./lemmas
import ./rules { standing }

// These are worded from the records as an auditor reads them, and not from the rules that accept or
// refuse a call, so they'd expose a bad rule. They use rules.stet only to read the records: which
// stand, which are work, whose entry one is and which hold times were in force.

// No batch picks up another product's residue. Here and below, that leaves out the batches that are
// listed as deviations.
pub proof fn products_never_mix(vessel: Vessel, first: Int, second: Int) {
  spec records = standing(vessel.history)

  require 0 <= first < second < records.size
  require is_entry(records[first]), is_cleared(vessel, records[second])
  require every i in first..second { not is_cleaning(records[i]) }

  claim records[first].product == records[second].product

  lemmas.had_a_yes(vessel, second)
  lemmas.residue_stays(vessel.original_holds, records[..second], first)
}

// No batch enters a vessel that was never cleaned.
pub proof fn first_batch_follows_a_cleaning(vessel: Vessel, entry: Int) {
  spec records = standing(vessel.history)

  require 0 <= entry < records.size, is_cleared(vessel, records[entry])

  claim any i in 0..entry { is_cleaning(records[i]) }

  lemmas.had_a_yes(vessel, entry)
  if every i in 0..entry { not is_cleaning(records[i]) } {
    lemmas.nothing_starts(vessel.original_holds, records[..entry])
  }
}

// The first batch after a cleaning never finds that the vessel has stood too long. No opt-in
// changes that, and nor does a change of hold times that comes when it already has.
pub proof fn cleaning_is_fresh(vessel: Vessel, cleaning: Int, entry: Int) {
  spec records = standing(vessel.history)

  require 0 <= cleaning < entry < records.size
  require is_cleaning(records[cleaning]), is_cleared(vessel, records[entry])
  require every i in cleaning + 1..entry {
    not is_cleaning(records[i]) and not is_entry(records[i])
  }

  claim every i in 0..entry + 1 {
    if is_checkpoint(records, i, entry) {
      records[i].at - records[cleaning].at <= holds_before(vessel.original_holds, records, i).clean
    }
  }

  lemmas.had_a_yes(vessel, entry)
  lemmas.work_stays_latest(records[..entry], cleaning)
  lemmas.kept_expiry_has_passed(vessel.original_holds, records[..entry])
  lemmas.hold_is_current(
    vessel.original_holds,
    records[..entry],
    :clean,
    records[cleaning].at,
    records[entry].at,
  )
}

// If nobody cleaned or refilled a vessel within the dirty-hold time of an exit, no later batch
// entered without an extended cleaning in between. `next` is the first cleaning or entry after the
// exit. `late` is dated after that time, as it then stood, had run out. It may be a change to a
// longer time, or the batch's own entry.
pub proof fn dried_residue_is_removed(vessel: Vessel, exit: Int, late: Int, next: Int, entry: Int) {
  spec records = standing(vessel.history)

  require 0 <= exit < next <= entry < records.size
  require records[exit].event is :exited(_), is_cleared(vessel, records[entry])
  require is_cleaning(records[next]) or is_entry(records[next])
  require every i in exit + 1..next { not is_cleaning(records[i]) and not is_entry(records[i]) }
  require 0 <= late <= next, is_checkpoint(records, late, next)
  require records[late].at - records[exit].at
    > holds_before(vessel.original_holds, records, late).dirty

  claim any i in next..entry { records[i].event == :cleaned(:extended) }

  lemmas.had_a_yes(vessel, entry)
  lemmas.work_stays_latest(records[..next], exit)
  lemmas.kept_expiry_has_passed(vessel.original_holds, records[..next])
  lemmas.kept_expiry_has_passed(vessel.original_holds, records[..entry])
  lemmas.hold_is_current(
    vessel.original_holds,
    records[..next],
    :dirty,
    records[exit].at,
    records[next].at,
  )
  if next < entry {
    lemmas.expiry_stays(vessel.original_holds, records[..entry], next)
  }
}

// A batch that follows another with no cleaning was covered by an opt-in when it entered. One for
// another product, one that's dated or made after the entry, or one that had been replaced won't
// do.
pub proof fn reuse_was_allowed(vessel: Vessel, first: Int, entry: Int) {
  spec records = standing(vessel.history)

  require 0 <= first < entry < records.size,
    is_entry(records[first]),
    is_cleared(vessel, records[entry])
  require every i in first..entry { not is_cleaning(records[i]) }

  claim any i in 0..entry {
    records[i].event is :reuse_allowed(limit)
      and is_due(records[i], records[entry].product, records[entry].at)
      and records[first..=entry].count(record => is_entry(record)) <= limit
      and every later in i + 1..entry {
        not is_due(records[later], records[entry].product, records[entry].at)
      }
  }

  lemmas.had_a_yes(vessel, entry)
  lemmas.residue_stays(vessel.original_holds, records[..entry], first)
  lemmas.count_covers(vessel.original_holds, records[..entry + 1], first)
  if records[entry].product is some(product) {
    lemmas.limit_has_a_record(records[..entry], product, records[entry].at)
  }
}

// Until a batch has left, no other joins it, and no cleaning is credited to its vessel.
pub proof fn batch_has_the_vessel_to_itself(vessel: Vessel, entry: Int, next: Int, batch: BatchId) {
  spec records = standing(vessel.history)

  require 0 <= entry < next < records.size, rules.entered_batch(records[entry]) == batch
  require every i in entry..next { records[i].event != :exited(batch) }

  claim not is_entry(records[next]) and not is_cleaning(records[next])

  lemmas.prefix_is_possible(records, next + 1)
  lemmas.work_stays_latest(records[..next], entry)
}

// No record is dated before a cleaning, entry or exit that the vessel already had, and no change
// before a change. So no late record, opt-in or change can slip in before a batch that has been
// judged.
pub proof fn records_keep_time_order(vessel: Vessel, work: Int, later: Int) {
  spec records = standing(vessel.history)

  require 0 <= work < later < records.size
  require rules.is_work(records[work]) or (is_change(records[work]) and is_change(records[later]))

  claim records[work].at <= records[later].at

  lemmas.prefix_is_possible(records, later + 1)
  lemmas.time_moves_on(records[..later], work)
}

// A vessel's hold times are those of its latest standing change, or else those that it was added
// with.
pub proof fn holds_are_the_latest(vessel: Vessel) {
  claim vessel.holds
    == match standing(vessel.history).last_where(record => is_change(record))?.event {
      some(:holds_changed(change)) => change.holds
      else => vessel.original_holds
    }

  lemmas.holds_have_a_record(vessel.original_holds, standing(vessel.history))
}

// A record is struck exactly if a strike names it, and then it could say anything at all, and the
// standing records would be the same. Those alone decide every answer, so it never counts toward a
// yes.
pub proof fn struck_record_counts_for_nothing(vessel: Vessel, position: Int, other: Record) {
  spec history = vessel.history

  require 0 <= position < history.size,
    history[position].event is not :struck(_),
    other.event is not :struck(_)

  claim vessel.is_struck(position) == any record in history { names(record, position) }
  claim if vessel.is_struck(position) {
    standing(history.with_item_at(position, other)) == standing(history)
  }

  lemmas.strike_has_a_record(history, position)
}

// Every other record stands, apart from the strikes themselves.
pub proof fn unstruck_record_stands(vessel: Vessel, position: Int) {
  spec history = vessel.history

  require 0 <= position < history.size
  require not vessel.is_struck(position), history[position].event is not :struck(_)

  claim standing(history).has(history[position])

  lemmas.what_is_left(history, rules.struck_positions(history))
}

// These are worded from the rules, at least in part. They show what the rules add up to, but could
// share a mistake in one.

// The list has each batch that was recorded as a deviation, or that the rules would refuse given
// the standing records before it. It sends the plant to hold no other batch.
pub proof fn deviations_are_listed(vessel: Vessel, entry: Int) {
  spec records = standing(vessel.history)

  require 0 <= entry < records.size

  claim is_listed(vessel.deviations, records[entry])
    == rules.is_deviation(vessel.original_holds, records[..entry], records[entry])
  claim every deviation in vessel.deviations { not rules.is_new(records, deviation.batch) }

  lemmas.listed_are_recorded(vessel.original_holds, records, vessel.deviations)
  lemmas.listed_exactly(vessel.original_holds, records, vessel.deviations, entry)
}

// After a deviation, no batch gets a yes until a cleaning, whatever the opt-ins. If the vessel was
// overdue when the deviation entered, that has to be an extended cleaning.
pub proof fn deviation_is_cleaned_away(vessel: Vessel, deviation: Int, entry: Int) {
  spec records = standing(vessel.history)

  require 0 <= deviation < entry < records.size
  require is_listed(vessel.deviations, records[deviation]), is_cleared(vessel, records[entry])

  claim any i in deviation + 1..entry { is_cleaning(records[i]) }
  claim if rules.is_overdue(vessel.original_holds, records[..deviation], records[deviation].at) {
    any i in deviation + 1..entry { records[i].event == :cleaned(:extended) }
  }

  lemmas.had_a_yes(vessel, entry)
  deviations_are_listed(vessel, deviation)  // So the rules count it as a deviation too.
  lemmas.taint_stays(vessel.original_holds, records[..entry], deviation)
  lemmas.expiry_stays(vessel.original_holds, records[..entry], deviation)
  lemmas.kept_expiry_has_passed(vessel.original_holds, records[..entry])
}

// An opt-in never gets a cleaning or an exit refused, nor an entry of another product, however long
// ago it was made. The ledger accepts just the calls that these three rules allow, and each rule
// would say the same if the opt-in were left out of the records.
pub proof fn opt_in_holds_nothing_back(vessel: Vessel, opt_in: Int, at: Moment) {
  spec records = standing(vessel.history)

  require 0 <= opt_in < records.size, is_opt_in(records[opt_in])

  claim every kind: Cleaning {
    rules.may_clean(vessel.original_holds, records, kind, at)
      == rules.may_clean(vessel.original_holds, without(records, opt_in), kind, at)
  }

  claim every batch: BatchId {
    rules.may_exit(records, batch, at) == rules.may_exit(without(records, opt_in), batch, at)
  }

  claim every product: Text {
    if records[opt_in].product != product {
      rules.may_enter(vessel.original_holds, records, product, at)
        == rules.may_enter(vessel.original_holds, without(records, opt_in), product, at)
    }
  }

  lemmas.opt_in_leaves_the_rest(vessel.original_holds, records, opt_in)
}

// A change of hold times never alters the answer to a call that's dated before it, however long ago
// it was made. These rules settle whether the ledger accepts a cleaning, an entry, a deviation, an
// exit or an opt-in, and what it says if not. Each would say the same without the change.
pub proof fn change_waits_for_its_time(vessel: Vessel, change: Int, at: Moment, reason: Refusal) {
  spec original = vessel.original_holds
  spec records = standing(vessel.history)
  spec rest = without(records, change)

  require 0 <= change < records.size, is_change(records[change]), at < records[change].at

  claim rules.is_in_order(records, at) == rules.is_in_order(rest, at)
  claim rules.quotes_last_work(records, reason) == rules.quotes_last_work(rest, reason)
  claim every kind: Cleaning {
    rules.may_clean(original, records, kind, at) == rules.may_clean(original, rest, kind, at)
  }

  claim rules.explains_refused_cleaning(original, records, at, reason)
    == rules.explains_refused_cleaning(original, rest, at, reason)
  claim every batch: BatchId {
    rules.may_exit(records, batch, at) == rules.may_exit(rest, batch, at)
  }

  claim every product: Text {
    rules.may_enter(original, records, product, at) == rules.may_enter(original, rest, product, at)
      and rules.explains_refusal(original, records, product, at, reason)
        == rules.explains_refusal(original, rest, product, at, reason)
  }

  lemmas.change_leaves_the_rest(original, records, change)
}

// Once every change is due, a hold that hasn't run out is never left on an old time, whether that
// was longer or shorter.
pub proof fn running_hold_is_current(vessel: Vessel, at: Moment) {
  spec records = standing(vessel.history)

  require rules.may_change(records, at)

  claim match vessel.condition {
    :clean(until) if at <= until => rules.last_work(records) is some(start)
      and is_cleaning(start)
      and until == start.at + vessel.holds.clean
    :dirty(until) if at <= until => rules.last_work(records) is some(start)
      and start.event is :exited(_)
      and until == start.at + vessel.holds.dirty
    else => true
  }

  if rules.last_work(records) is some(start) {
    lemmas.hold_is_current(vessel.original_holds, records, :clean, start.at, end_of_time)
    lemmas.hold_is_current(vessel.original_holds, records, :dirty, start.at, end_of_time)
  }
}
