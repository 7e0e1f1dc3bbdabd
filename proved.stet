// The harms that a plant can't afford, and proofs that no vessel's history shows one. They're
// worded from the records as an auditor reads them, and not from the rules, so they'd expose a bad
// rule.

import ./cleanhold { BatchId, Cleaning, HoldTimes, Record, Vessel }
import ./rules { allowed_limit, entries_since_cleaning, follows_rules, last_contents, last_work }

spec fn is_entry(record: Record) -> Bool { record.event is :entered(_) }
spec fn is_cleaning(record: Record) -> Bool { record.event is :cleaned(_) }

spec fn is_opt_in(record: Record) -> Bool { record.event is :reuse_allowed(_) }

// Whether this is an opt-in for the product, and its date has come.
spec fn is_due(record: Record, product: Text?, at: Moment) -> Bool {
  is_opt_in(record) and record.product == product and record.at <= at
}

spec fn without(history: [Record], position: Int) -> [Record] {
  require 0 <= position < history.size

  history[..position] + history[position + 1..]
}

// No batch picks up another product's residue.
pub proof fn products_never_mix(vessel: Vessel, first: Int, second: Int) {
  spec history = vessel.history

  require 0 <= first < second < history.size
  require is_entry(history[first]), is_entry(history[second])
  require every i in first..second { not is_cleaning(history[i]) }

  claim history[first].product == history[second].product

  residue_stays(vessel.holds, history[..second + 1], first)
}

// No batch enters a vessel that was never cleaned.
pub proof fn first_batch_follows_a_cleaning(vessel: Vessel, entry: Int) {
  spec history = vessel.history

  require 0 <= entry < history.size, is_entry(history[entry])

  claim any i in 0..entry { is_cleaning(history[i]) }

  prefix_follows_rules(vessel.holds, history, entry + 1)
  if every i in 0..entry { not is_cleaning(history[i]) } {
    nothing_starts(vessel.holds, history[..entry])
  }
}

// The first batch after a cleaning never finds that the vessel has stood too long. No opt-in
// changes that.
pub proof fn cleaning_is_fresh(vessel: Vessel, cleaning: Int, entry: Int) {
  spec history = vessel.history

  require 0 <= cleaning < entry < history.size
  require is_cleaning(history[cleaning]), is_entry(history[entry])
  require every i in cleaning + 1..entry {
    not is_cleaning(history[i]) and not is_entry(history[i])
  }

  claim history[entry].at - history[cleaning].at <= vessel.holds.clean

  prefix_follows_rules(vessel.holds, history, entry + 1)
  stays_clean(vessel.holds, history[..entry], cleaning)
}

// Until a batch has left, no other joins it, and no cleaning is credited to its vessel.
pub proof fn batch_has_the_vessel_to_itself(vessel: Vessel, entry: Int, next: Int, batch: BatchId) {
  spec history = vessel.history

  require 0 <= entry < next < history.size, history[entry].event == :entered(batch)
  require every i in entry..next { history[i].event != :exited(batch) }

  claim not is_entry(history[next]) and not is_cleaning(history[next])

  prefix_follows_rules(vessel.holds, history, next + 1)
  stays_occupied(vessel.holds, history[..next], entry, batch)
}

// However the opt-ins and batches are interleaved, a stretch with no cleaning has no more batches
// than the highest limit that was ever allowed. With no opt-in, it has at most one.
pub proof fn campaigns_are_capped(vessel: Vessel, start: Int, end: Int, cap: Int) {
  spec history = vessel.history

  require 0 <= start <= end <= history.size, cap >= 1
  require every i in start..end { not is_cleaning(history[i]) }
  require every record in history {
    if record.event is :reuse_allowed(limit) { limit <= cap }
  }

  claim history[start..end].count(record => is_entry(record)) <= cap

  count_is_capped(vessel.holds, history[..end], cap)
  count_covers(history[..end], start)
}

// A batch that follows another with no cleaning was covered by an opt-in when it entered. One for
// another product, one that's dated or made after the entry, or one that had been replaced won't
// do.
pub proof fn reuse_was_allowed(vessel: Vessel, first: Int, entry: Int) {
  spec history = vessel.history

  require 0 <= first < entry < history.size, is_entry(history[first]), is_entry(history[entry])
  require every i in first..entry { not is_cleaning(history[i]) }

  claim any i in 0..entry {
    history[i].event is :reuse_allowed(limit)
      and is_due(history[i], history[entry].product, history[entry].at)
      and history[first..=entry].count(record => is_entry(record)) <= limit
      and every later in i + 1..entry {
        not is_due(history[later], history[entry].product, history[entry].at)
      }
  }

  prefix_follows_rules(vessel.holds, history, entry + 1)
  residue_stays(vessel.holds, history[..entry], first)
  count_covers(history[..entry + 1], first)
  if history[entry].product is some(product) {
    limit_has_a_record(history[..entry], product, history[entry].at)
  }
}

// An opt-in never gets a cleaning or an exit refused, nor an entry of another product, however long
// ago it was made. The ledger accepts just the calls that these three rules allow, and each rule
// would say the same if the opt-in were struck from the history.
pub proof fn opt_in_holds_nothing_back(vessel: Vessel, opt_in: Int, at: Moment) {
  spec history = vessel.history

  require 0 <= opt_in < history.size, is_opt_in(history[opt_in])

  claim every kind: Cleaning {
    rules.may_clean(vessel.holds, history, kind, at)
      == rules.may_clean(vessel.holds, without(history, opt_in), kind, at)
  }

  claim every batch: BatchId {
    rules.may_exit(history, batch, at) == rules.may_exit(without(history, opt_in), batch, at)
  }

  claim every product: Text {
    if history[opt_in].product != product {
      rules.may_enter(vessel.holds, history, product, at)
        == rules.may_enter(vessel.holds, without(history, opt_in), product, at)
    }
  }

  opt_in_leaves_the_rest(history, opt_in, at)
}

// No record is dated before a cleaning, entry or exit that the vessel already had. So neither a
// late record nor a late opt-in can slip in before a batch that has been judged.
pub proof fn nothing_is_backdated(vessel: Vessel, work: Int, later: Int) {
  spec history = vessel.history

  require 0 <= work < later < history.size, not is_opt_in(history[work])

  claim history[work].at <= history[later].at

  prefix_follows_rules(vessel.holds, history, later + 1)
  time_moves_on(vessel.holds, history[..later], work)
}

// If nobody cleaned or refilled a vessel within the dirty-hold time of an exit, no later batch
// entered without an extended cleaning in between.
pub proof fn dried_residue_is_removed(vessel: Vessel, exit: Int, entry: Int) {
  spec history = vessel.history

  require 0 <= exit < entry < history.size
  require history[exit].event is :exited(_), is_entry(history[entry])
  require every i in exit + 1..entry + 1 {
    if is_cleaning(history[i]) or is_entry(history[i]) {
      history[i].at - history[exit].at > vessel.holds.dirty
    }
  }

  claim any i in exit + 1..entry { history[i].event == :cleaned(:extended) }

  prefix_follows_rules(vessel.holds, history, entry + 1)
  if every i in exit + 1..entry { history[i].event != :cleaned(:extended) } {
    stays_overdue(vessel.holds, history[..entry], exit)
  }
}

// The rest are the inductions that those need.

proof fn prefix_follows_rules(holds: HoldTimes, history: [Record], size: Int) {
  require follows_rules(holds, history), 0 <= size <= history.size
  claim follows_rules(holds, history[..size])

  if size < history.size {
    prefix_follows_rules(holds, history[..history.size - 1], size)
  }
}

proof fn residue_stays(holds: HoldTimes, history: [Record], entry: Int) {
  require follows_rules(holds, history), 0 <= entry < history.size, is_entry(history[entry])
  require every i in entry..history.size { not is_cleaning(history[i]) }
  claim last_contents(history) == history[entry].product
  claim last_work(history) is some(last) and not is_cleaning(last)

  if entry < history.size - 1 { residue_stays(holds, history[..history.size - 1], entry) }
}

proof fn nothing_starts(holds: HoldTimes, history: [Record]) {
  require follows_rules(holds, history), every record in history { not is_cleaning(record) }
  claim last_work(history) is none

  if history.size > 0 { nothing_starts(holds, history[..history.size - 1]) }
}

proof fn stays_clean(holds: HoldTimes, history: [Record], cleaning: Int) {
  require follows_rules(holds, history),
    0 <= cleaning < history.size,
    is_cleaning(history[cleaning])
  require every i in cleaning + 1..history.size {
    not is_cleaning(history[i]) and not is_entry(history[i])
  }

  claim last_work(history) == history[cleaning]

  if cleaning < history.size - 1 { stays_clean(holds, history[..history.size - 1], cleaning) }
}

proof fn stays_occupied(holds: HoldTimes, history: [Record], entry: Int, batch: BatchId) {
  require follows_rules(holds, history), 0 <= entry < history.size
  require history[entry].event == :entered(batch)
  require every i in entry..history.size { history[i].event != :exited(batch) }
  claim last_work(history) == history[entry]

  if entry < history.size - 1 {
    stays_occupied(holds, history[..history.size - 1], entry, batch)
  }
}

proof fn count_is_capped(holds: HoldTimes, history: [Record], cap: Int) {
  require follows_rules(holds, history), cap >= 1
  require every record in history {
    if record.event is :reuse_allowed(limit) { limit <= cap }
  }

  claim entries_since_cleaning(history) <= cap
  claim if last_work(history) is some(last) and is_cleaning(last) {
    entries_since_cleaning(history) == 0
  }

  claim every product: Text {
    every at: Moment {
      if allowed_limit(history, product, at) is some(limit) { limit <= cap }
    }
  }

  if history.size > 0 { count_is_capped(holds, history[..history.size - 1], cap) }
}

proof fn limit_has_a_record(history: [Record], product: Str, at: Moment) {
  claim if allowed_limit(history, product, at) is some(limit) {
    any i in 0..history.size {
      history[i].event == :reuse_allowed(limit)
        and is_due(history[i], product, at)
        and every later in i + 1..history.size { not is_due(history[later], product, at) }
    }
  }

  if history.size > 0 { limit_has_a_record(history[..history.size - 1], product, at) }
}

proof fn opt_in_leaves_the_rest(history: [Record], opt_in: Int, at: Moment) {
  require 0 <= opt_in < history.size, is_opt_in(history[opt_in])
  claim last_work(history) == last_work(without(history, opt_in))
  claim last_contents(history) == last_contents(without(history, opt_in))
  claim entries_since_cleaning(history) == entries_since_cleaning(without(history, opt_in))
  claim every product: Text {
    if history[opt_in].product != product {
      allowed_limit(history, product, at) == allowed_limit(without(history, opt_in), product, at)
    }
  }

  if opt_in < history.size - 1 {
    opt_in_leaves_the_rest(history[..history.size - 1], opt_in, at)
  }
}

proof fn time_moves_on(holds: HoldTimes, history: [Record], work: Int) {
  require follows_rules(holds, history), 0 <= work < history.size, not is_opt_in(history[work])
  claim last_work(history) is some(last) and history[work].at <= last.at

  if work < history.size - 1 { time_moves_on(holds, history[..history.size - 1], work) }
}

proof fn count_covers(history: [Record], start: Int) {
  require 0 <= start <= history.size
  require every i in start..history.size { not is_cleaning(history[i]) }
  claim history[start..].count(record => is_entry(record)) <= entries_since_cleaning(history)

  if start < history.size { count_covers(history[..history.size - 1], start) }
}

proof fn stays_overdue(holds: HoldTimes, history: [Record], exit: Int) {
  require follows_rules(holds, history), 0 <= exit < history.size, history[exit].event is :exited(_)
  require every i in exit + 1..history.size {
    history[i].event != :cleaned(:extended)
      and if is_cleaning(history[i]) or is_entry(history[i]) {
        history[i].at - history[exit].at > holds.dirty
      }
  }

  claim last_work(history) == history[exit]

  if exit < history.size - 1 { stays_overdue(holds, history[..history.size - 1], exit) }
}
