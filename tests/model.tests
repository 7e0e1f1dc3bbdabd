// A slow model of the ledger, which keeps one list of what it has accepted and searches that for
// every decision. It shares no code with the package, so that one slip can't change both.
//
// `own` is all that one vessel has accepted, and `records` are just those that stand.
import cleanhold { Refusal }
import ./calls { Action, Hours, Limit, Product }
import ./plant { hour }

pub type Place = mixer | dryer

pub table original_hours(place: Place) -> Hours {
  :mixer => Hours { clean: 3, dirty: 2 }
  :dryer => Hours { clean: 1, dirty: 3 }
}

// `refusal` is for a deviation, and for a record that a strike has shown should have been refused.
pub data Done { place: Place, at: Int, action: Action, refusal: Refusal? = none }

pub fn product_of(done: Done) -> Product? {
  if done.action is :enter(product) | :deviate(product) { product } else { none }
}

pub fn is_entry(done: Done) -> Bool { product_of(done) is not none }
pub fn is_exit(done: Done) -> Bool { done.action is :exit | :exit_newest }
fn is_change(done: Done) -> Bool { done.action is :change(_, _) }
fn is_work_or_change(done: Done) -> Bool { done.action is not :allow(_, _, _) | :strike(_) }

pub fn is_struck(own: [Done], position: Int) -> Bool {
  for later, done in own {
    if done.action is :strike(back) and later - 1 - back == position { return true }
  }

  false
}

// Returns the standing records, each judged by those before it. One that's dated before a change is
// put before it, as if it had been made first.
pub fn standing(own: [Done]) -> List<Done> {
  var judged = List<Done>()
  for position, done in own {
    if is_struck(own, position) or done.action is :strike(_) { continue }
    refusal = done.refusal else rule_refusal(judged, done)
    waiting = judged.filter(other => is_waiting(other, done.at))
    judged = as_of(judged, done.at) + [Done { ..done, refusal }] + waiting
  }

  judged
}

fn is_waiting(done: Done, at: Int) -> Bool { is_change(done) and done.at > at }

pub fn as_of(records: [Done], at: Int) -> List<Done> {
  records.filter(done => not is_waiting(done, at))
}

fn cleans(done: Done) -> Bool { done.action is :clean(_) and done.refusal is none }

// Returns the latest cleaning that cleaned anything, and the entries and exits after it.
pub fn since_cleaning(records: [Done]) -> List<Done> {
  records[run_start(records)..].filter(done => cleans(done) or is_entry(done) or is_exit(done))
}

pub fn run_start(records: [Done]) -> Int { records.find_last_where(cleans) else 0 }

pub fn hours_in_force(records: [Done], place: Place) -> Hours {
  if records.last_where(is_change)?.action is some(:change(hours, _)) {
    hours
  } else {
    original_hours(place)
  }
}

// Returns when the hold ends that the cleaning or exit at `start` began, if nothing stops it. It
// goes by the hold times at its start, and then by each change that finds it still running.
pub fn hold_end(records: [Done], start: Int) -> Int {
  first = records[start]
  var hours = hours_in_force(records[..start], first.place)
  for done in records[start..] {
    if done.action is :change(new, _) and done.at <= end_by(first, hours) { hours = new }
  }

  end_by(first, hours)
}

fn end_by(start: Done, hours: Hours) -> Int {
  start.at + if is_exit(start) { hours.dirty } else { hours.clean }
}

// Returns what the ledger should say to `next`, or none if it should accept it.
pub fn expected_refusal(own: [Done], next: Done) -> Refusal? {
  if next.action is :strike(back) { return strike_refusal(own, own.size - 1 - back) }
  if next.action is :exit_newest and own.find_last_where(is_entry) is some(newest) {
    if is_struck(own, newest) { return :already_struck }
  }

  rule_refusal(standing(own), next)
}

fn strike_refusal(own: [Done], position: Int) -> Refusal? {
  target = own.get(position) else return :unknown_record
  if target.action is :strike(_) { return :cannot_strike }
  if is_struck(own, position) { return :already_struck }
  if target.action is :clean(_) | :change(_, _) | :allow(_, _, _) { return none }
  for later, done in own {
    if later > position and is_work_or_change(done) and not is_struck(own, later) {
      return :not_latest
    }
  }

  none
}

fn rule_refusal(all: [Done], next: Done) -> Refusal? {
  records = if is_change(next) { copy all } else { as_of(all, next.at) }
  dated = records.filter(is_work_or_change)
  is_occupied = dated.last_where(done => not is_change(done)) is some(last) and is_entry(last)
  if is_exit(next) and not is_occupied { return :already_exited }
  if dated.last() is some(latest) and next.at < latest.at { return :out_of_order(hour(latest.at)) }

  match next.action {
    :exit | :exit_newest | :allow(_, _, _) | :strike(_) | :change(_, _) => none
    _ if is_occupied => :in_use
    :clean(:extended) => none
    :clean(:full) => overdue(records, next)
    :enter(product) => entry_refusal(records, next, product)
    :deviate(product) => if entry_refusal(records, next, product) is none {
      :not_a_deviation
    } else {
      none
    }
  }
}

// Since the latest cleaning, the first exit that nothing followed in time sets the expiry.
pub fn missed_deadline(records: [Done], at: Int) -> Int? {
  for i in run_start(records)..records.size {
    if not is_exit(records[i]) { continue }
    next = i + (records[i..].find_where(is_entry) else (records.size - i))
    deadline = hold_end(records[..next], i)
    if (records.get(next)?.at else at) > deadline { return deadline }
  }

  none
}

fn overdue(records: [Done], next: Done) -> Refusal? {
  :needs_extended_cleaning(hour(try missed_deadline(records, next.at)))
}

pub fn entry_refusal(records: [Done], next: Done, product: Product) -> Refusal? {
  if overdue(records, next) is some(reason) { return reason }
  run = since_cleaning(records)
  if run.is_empty() { return :never_cleaned }
  entries = run.filter(is_entry)
  if entries.is_empty() {
    deadline = hold_end(records, run_start(records))
    return if next.at > deadline { :clean_hold_expired(hour(deadline)) } else { none }
  }

  if entries.any(done => done.action != :enter(product) or done.refusal is not none) {
    return :needs_cleaning
  }

  due = opt_ins(records, product).filter(done => done.at <= next.at)
  limit = last_limit(due) else return :needs_cleaning
  if entries.size + 1 > limit { :campaign_limit_reached(limit) } else { none }
}

pub fn opt_ins(records: [Done], product: Product) -> List<Done> {
  records.filter(done => done.action is :allow(allowed, _, _) and allowed == product)
}

pub fn last_limit(log: [Done]) -> Limit? {
  if log.last()?.action is some(:allow(_, limit, _)) { limit } else { none }
}
