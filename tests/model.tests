// Compares the ledger with a slow model, which keeps one list of what it has accepted and searches
// that for every decision.
import cleanhold { Batch, BatchId, Cleaning, Deviation, Ledger, Refusal, VesselId }
import ./calls { Action, Back, Call, Hours, Lead, Limit, Product, hold_times, perform }
import ./plant { hour, vessel_in }

type Place = mixer | dryer
type Wait = Int where -1 <= it <= 4

table original_hours(place: Place) -> Hours {
  :mixer => Hours { clean: 3, dirty: 2 }
  :dryer => Hours { clean: 1, dirty: 3 }
}

data Step { place: Place, wait: Wait, action: Action }

// `refusal` is for a deviation, and for a record that a strike has shown should have been refused.
data Done { place: Place, at: Int, action: Action, refusal: Refusal? = none }

fn product_of(done: Done) -> Product? {
  if done.action is :enter(product) | :deviate(product) { product } else { none }
}

fn is_entry(done: Done) -> Bool { product_of(done) is not none }
fn is_exit(done: Done) -> Bool { done.action is :exit | :exit_newest }
fn is_change(done: Done) -> Bool { done.action is :change(_, _) }
fn is_work(done: Done) -> Bool { done.action is not :allow(_, _, _) | :strike(_) }

fn is_struck(own: [Done], position: Int) -> Bool {
  for later, done in own {
    if done.action is :strike(back) and later - 1 - back == position { return true }
  }

  false
}

// Returns the standing records, each judged by those before it. One that's dated before a change is
// put before it, as if it had been made first.
fn standing(own: [Done]) -> List<Done> {
  var judged = List<Done>()
  for position, done in own {
    if is_struck(own, position) or done.action is :strike(_) { continue }
    refusal = done.refusal else rule_refusal(judged, done)
    waiting = judged.filter(other => is_waiting(other, done.at))
    judged = as_of(judged, done.at) + [Done { ..done, refusal }] + waiting
  }

  judged
}

fn is_waiting(done: Done, at: Int) -> Bool { is_change(done) and done.at > at }

fn as_of(records: [Done], at: Int) -> List<Done> {
  records.filter(done => not is_waiting(done, at))
}

fn cleans(done: Done) -> Bool { done.action is :clean(_) and done.refusal is none }

// Returns the latest cleaning that cleaned anything, and the entries and exits after it.
fn since_cleaning(records: [Done]) -> List<Done> {
  records[run_start(records)..].filter(done => cleans(done) or is_entry(done) or is_exit(done))
}

fn run_start(records: [Done]) -> Int { records.find_last_where(cleans) else 0 }

fn hours_in_force(records: [Done], place: Place) -> Hours {
  if records.last_where(is_change)?.action is some(:change(hours, _)) {
    hours
  } else {
    original_hours(place)
  }
}

// Returns when the hold ends that the cleaning or exit at `start` began, if nothing stops it. It
// goes by the hold times at its start, and then by each change that finds it still running.
fn hold_end(records: [Done], start: Int) -> Int {
  first = records[start]
  var hours = hours_in_force(records[..start], first.place)
  for done in records[start..] {
    if done.action is :change(new, _) and done.at <= end_by(first, hours) { hours = new }
  }

  end_by(first, hours)
}

fn end_by(start: Done, hours: Hours) -> Int {
  start.at + if is_exit(start) { hours.dirty } else { hours.clean }
}

// Returns what the ledger should say to `next`, or none if it should accept it.
fn expected_refusal(own: [Done], next: Done) -> Refusal? {
  if next.action is :strike(back) { return strike_refusal(own, own.size - 1 - back) }
  if next.action is :exit_newest and own.find_last_where(is_entry) is some(newest) {
    if is_struck(own, newest) { return :already_struck }
  }

  rule_refusal(standing(own), next)
}

fn strike_refusal(own: [Done], position: Int) -> Refusal? {
  target = own.get(position) else return :unknown_record
  if target.action is :strike(_) { return :cannot_strike }
  if is_struck(own, position) { return :already_struck }
  if target.action is :clean(_) | :change(_, _) | :allow(_, _, _) { return none }
  for later, done in own {
    if later > position and is_work(done) and not is_struck(own, later) { return :not_latest }
  }

  none
}

fn rule_refusal(all: [Done], next: Done) -> Refusal? {
  records = if is_change(next) { copy all } else { as_of(all, next.at) }
  work = records.filter(is_work)
  is_occupied = work.last_where(done => not is_change(done)) is some(last) and is_entry(last)
  if is_exit(next) and not is_occupied { return :already_exited }
  if work.last() is some(latest) and next.at < latest.at { return :out_of_order(hour(latest.at)) }

  match next.action {
    :exit | :exit_newest | :allow(_, _, _) | :strike(_) | :change(_, _) => none
    _ if is_occupied => :in_use
    :clean(:extended) => none
    :clean(:full) => overdue(records, next)
    :enter(product) => entry_refusal(records, next, product)
    :deviate(product) => if entry_refusal(records, next, product) is none {
      :not_a_deviation
    } else {
      none
    }
  }
}

// Since the latest cleaning, the first exit that nothing followed in time sets the expiry.
fn missed_deadline(records: [Done], at: Int) -> Int? {
  for i in run_start(records)..records.size {
    if not is_exit(records[i]) { continue }
    next = i + (records[i..].find_where(is_entry) else (records.size - i))
    deadline = hold_end(records[..next], i)
    if (records.get(next)?.at else at) > deadline { return deadline }
  }

  none
}

fn overdue(records: [Done], next: Done) -> Refusal? {
  :needs_extended_cleaning(hour(try missed_deadline(records, next.at)))
}

fn entry_refusal(records: [Done], next: Done, product: Product) -> Refusal? {
  if overdue(records, next) is some(reason) { return reason }
  run = since_cleaning(records)
  if run.is_empty() { return :never_cleaned }
  entries = run.filter(is_entry)
  if entries.is_empty() {
    deadline = hold_end(records, run_start(records))
    return if next.at > deadline { :clean_hold_expired(hour(deadline)) } else { none }
  }

  if entries.any(done => done.action != :enter(product) or done.refusal is not none) {
    return :needs_cleaning
  }

  due = opt_ins(records, product).filter(done => done.at <= next.at)
  limit = last_limit(due) else return :needs_cleaning
  if entries.size + 1 > limit { :campaign_limit_reached(limit) } else { none }
}

fn opt_ins(records: [Done], product: Product) -> List<Done> {
  records.filter(done => done.action is :allow(allowed, _, _) and allowed == product)
}

fn last_limit(log: [Done]) -> Limit? {
  if log.last()?.action is some(:allow(_, limit, _)) { limit } else { none }
}

fn actual_refusal(edit ledger: Ledger, call: Call) -> Refusal? {
  perform(edit ledger, call) catch reason { return reason }
  none
}

fn add_vessels(edit ledger: Ledger) -> List<VesselId> {
  Place.all.map(place => ledger.add_vessel(place.name, hold_times(original_hours(place))))
}

// Repeats just the accepted calls on a new ledger, as README.md says to after a restart. Each id
// that a caller has stored has to find what it did before.
fn check_replay(original: Ledger, saved: [Call]) {
  var restored = Ledger.new()
  ids = add_vessels(edit restored)
  expect ids == original.vessel_ids()
  for call in saved { expect actual_refusal(edit restored, call) is none }

  for id in ids {
    expect restored.vessel(id)?.history == original.vessel(id)?.history
    expect restored.deviations_of(id) == original.deviations_of(id)
    for batch in original.batches_of(id) {
      expect restored.vessel_of(batch) == id and restored.batch(batch) == original.batch(batch)
    }
  }
}

// Checks all that a caller can read of one vessel.
fn check_vessel(ledger: Ledger, id: VesselId, place: Place, own: [Done]) {
  vessel = vessel_in(ledger, id)
  records = standing(own)
  run = since_cleaning(records)
  expect vessel.history.map(record => record.at) == own.map(done => hour(done.at))
  expect vessel.holds == hold_times(hours_in_force(records, place))
  expect vessel.original_holds == hold_times(original_hours(place))
  expect vessel.last_product == records.filter_map(product_of).last()?.name
  expect vessel.batch_count == run.count(is_entry)
  for product in Product.all {
    expect vessel.campaign_limit(product.name) == last_limit(opt_ins(records, product))
  }

  ids = ledger.batches_of(id)
  expect ids.size == own.count(is_entry)

  var batches = List<Batch>(), standing_ids = List<BatchId>(), occupant = 0
  for position, done in own {
    struck = is_struck(own, position)
    expect vessel.is_struck(position) == struck
    if product_of(done) is some(product) {
      if not struck {
        occupant = batches.size
        standing_ids.push(ids[occupant])
      }

      batches.push(Batch { product: product.name, entered_at: hour(done.at), is_struck: struck })
    }

    if is_exit(done) and not struck { batches[occupant].exited_at = hour(done.at) }
  }

  for n, batch in batches { expect ledger.batch(ids[n]) == batch }

  var deviations = List<Deviation>()
  for n, done in records.filter(is_entry) {
    if done.refusal is some(refusal) {
      deviations.push(Deviation { batch: standing_ids[n], refusal })
    }
  }

  expect ledger.deviations_of(id) == deviations
  expect vessel.condition == match run.last() {
    none => :never_cleaned
    some(last) if is_entry(last) => :in_use(ids[occupant])
    some(last) if is_exit(last) => {
      exit = records.find_last_where(is_exit) else panic("the run ends with an exit")
      :dirty(hour(missed_deadline(records, last.at) else hold_end(records, exit)))
    }
    some(_) => :clean(hour(hold_end(records, run_start(records))))
  }
}

fn compare(steps: [Step]) {
  var ledger = Ledger.new(), log = List<Done>(), saved = List<Call>(), clocks = [0, 0]
  ids = add_vessels(edit ledger)

  for Step { place, wait, action } in steps {
    id = ids[Int(place)]
    at = clocks[Int(place)] + wait
    own = log.filter(done => done.place == place)
    for product in Product.all {
      refusal = expected_refusal(own, Done { place, at, action: :enter(product) })
      verdict = ledger.check_entry(id, product.name, hour(at))
      expect verdict == if refusal is some(reason) { :no(reason) } else { :yes }
    }

    call = Call { vessel: id, made_at: at, action }
    var next = Done { place, at: call.date(), action }
    refusal = expected_refusal(own, next)
    expect actual_refusal(edit ledger, call) == refusal
    if refusal is none {
      if action is :deviate(product) {
        next.refusal = entry_refusal(as_of(standing(own), at), next, product)
      }

      log.push(next)
      saved.push(call)
      clocks[Int(place)] = at
    }

    check_vessel(ledger, id, place, log.filter(done => done.place == place))
  }

  check_replay(ledger, saved)
}

test "the ledger agrees with the model" (steps: List<Step>) { compare(steps) }

// Steps that are wholly random seldom get far into a campaign.
test "the ledger agrees with the model in a campaign" (limit: Limit, runs: List<(Wait, Step?)>) {
  var steps: List<Step> = [
    Step { place: :mixer, wait: 0, action: :allow(:aspirin, limit, 0) },
    Step { place: :mixer, wait: 0, action: :clean(:full) },
  ]

  for (wait, interruption) in runs {
    steps.push(Step { place: :mixer, wait, action: :enter(:aspirin) })
    steps.push(Step { place: :mixer, wait: 1, action: :exit })
    if interruption is some(step) { steps.push(step) }
  }

  compare(steps)
}

// Nor do they often have several opt-ins for one product waiting at once.
test "the ledger agrees with the model as opt-ins come due" (
  runs: List<(Wait, Limit, Lead, Bool)>,
) {
  var steps: List<Step> = [Step { place: :dryer, wait: 0, action: :clean(:full) }]
  for (wait, limit, lead, has_batch) in runs {
    steps.push(Step { place: :dryer, wait: 0, action: :allow(:aspirin, limit, lead) })
    if not has_batch { continue }

    steps.push(Step { place: :dryer, wait, action: :enter(:aspirin) })
    steps.push(Step { place: :dryer, wait: 0, action: :exit })
    if wait > original_hours(:dryer).dirty {
      steps.push(Step { place: :dryer, wait, action: :clean(:extended) })
    }
  }

  compare(steps)
}

// The model judges every record again at each step, so long lists would be slow.
type Runs = List<(Wait, Product, Cleaning?, Back?)> where it.size <= 32

// Random steps seldom strike a cleaning that several batches have relied on.
test "the ledger agrees with the model as records are struck" (limit: Limit, runs: Runs) {
  var steps: List<Step> = [Step { place: :dryer, wait: 0, action: :allow(:aspirin, limit, 0) }]
  for (wait, product, cleaning, strike) in runs {
    if cleaning is some(kind) {
      steps.push(Step { place: :dryer, wait: 1, action: :clean(kind) })
    }

    // The ledger accepts at most one of these two.
    steps.push(Step { place: :dryer, wait, action: :enter(product) })
    steps.push(Step { place: :dryer, wait, action: :deviate(product) })
    steps.push(Step { place: :dryer, wait: 1, action: :exit })
    if strike is some(back) {
      steps.push(Step { place: :dryer, wait: 0, action: :strike(back) })
    }
  }

  compare(steps)
}

type Campaign = List<((Limit, Lead)?, Bool, Back?)> where it.size <= 16

// Nor do they often strike an opt-in that replaced another, or that batches have relied on.
test "the ledger agrees with the model as opt-ins are struck" (campaign: Campaign) {
  var steps: List<Step> = [Step { place: :mixer, wait: 0, action: :clean(:full) }]
  for (opt_in, has_cleaning, strike) in campaign {
    if opt_in is some((limit, lead)) {
      steps.push(Step { place: :mixer, wait: 0, action: :allow(:aspirin, limit, lead / 3) })
    }

    steps.push(Step { place: :mixer, wait: 1, action: :enter(:aspirin) })
    steps.push(Step { place: :mixer, wait: 0, action: :exit })
    if has_cleaning {
      steps.push(Step { place: :mixer, wait: 0, action: :clean(:extended) })
    }

    if strike is some(back) {
      steps.push(Step { place: :mixer, wait: 0, action: :strike(back) })
    }
  }

  compare(steps)
}

type Rounds = List<(Cleaning, Change?, Change?, Change?, Back?)> where it.size <= 16
type Change = (Wait, Hours)

// Nor do they often change the hold times of a vessel that's clean, then in use and then dirty.
test "the ledger agrees with the model as hold times change" (limit: Limit, rounds: Rounds) {
  var steps: List<Step> = [Step { place: :mixer, wait: 0, action: :allow(:aspirin, limit, 0) }]
  for (kind, while_clean, while_in_use, while_dirty, strike) in rounds {
    steps.push(Step { place: :mixer, wait: 1, action: :clean(kind) })
    push_change(edit steps, while_clean)
    steps.push(Step { place: :mixer, wait: 1, action: :enter(:aspirin) })
    steps.push(Step { place: :mixer, wait: 0, action: :deviate(:aspirin) })
    push_change(edit steps, while_in_use)
    steps.push(Step { place: :mixer, wait: 1, action: :exit })
    push_change(edit steps, while_dirty)
    if strike is some(back) {
      steps.push(Step { place: :mixer, wait: 0, action: :strike(back) })
    }
  }

  compare(steps)
}

fn push_change(edit steps: List<Step>, change: Change?) {
  (wait, hours) = change else return
  steps.push(Step { place: :mixer, wait, action: :change(hours, 0) })
}

type Plan = List<(Lead, Hours)> where it.size <= 3
type Shifts = List<(Plan, Cleaning?, Wait, Back?)> where it.size <= 12

// Nor do they often work in a vessel that has several changes waiting.
test "the ledger agrees with the model as changes come due" (limit: Limit, shifts: Shifts) {
  var steps: List<Step> = [Step { place: :mixer, wait: 0, action: :allow(:aspirin, limit, 0) }]
  for (plan, cleaning, wait, strike) in shifts {
    for (lead, hours) in plan.sorted_by(change => change.0) {
      steps.push(Step { place: :mixer, wait: 0, action: :change(hours, lead) })
    }

    if cleaning is some(kind) {
      steps.push(Step { place: :mixer, wait: 1, action: :clean(kind) })
    }

    steps.push(Step { place: :mixer, wait, action: :enter(:aspirin) })
    steps.push(Step { place: :mixer, wait, action: :deviate(:aspirin) })
    steps.push(Step { place: :mixer, wait: 1, action: :exit })
    if strike is some(back) {
      steps.push(Step { place: :mixer, wait: 0, action: :strike(back) })
    }
  }

  compare(steps)
}
