// Compares the ledger with a slow model, which keeps one list of what it has accepted and searches
// that for every decision.
import cleanhold { BatchId, Cleaning, HoldTimes, Ledger, Refusal, VesselId }
import ./plant { hour }

// There are few of each thing, and the hold times are short, so that random steps meet every rule.
type Place = mixer | dryer
type Product = aspirin | ibuprofen
type Limit = Int where 1 <= it <= 4
type Wait = Int where -1 <= it <= 4

// How many hours ahead an opt-in is dated.
type Lead = Int where 0 <= it <= 8

table clean_hours(place: Place) -> Int {
  :mixer => 3
  :dryer => 1
}

table dirty_hours(place: Place) -> Int {
  :mixer => 2
  :dryer => 3
}

type Action = clean(Cleaning) | enter(Product) | exit | allow(Product, Limit, Lead)
data Step { place: Place, wait: Wait, action: Action }
data Done { place: Place, at: Int, action: Action }

// Returns what the ledger should say to `next`, or none if it should accept it.
fn expected_refusal(log: [Done], next: Done) -> Refusal? {
  own = log.filter(done => done.place == next.place)
  work = own.filter(done => done.action is not :allow(_, _, _))
  is_occupied = work.last()?.action is some(:enter(_))
  if next.action is :exit and not is_occupied { return :already_exited }
  if work.last() is some(latest) and next.at < latest.at { return :out_of_order(hour(latest.at)) }

  match next.action {
    :exit | :allow(_, _, _) => none
    _ if is_occupied => :in_use
    :clean(:extended) => none
    :clean(:full) => overdue(work, next)
    :enter(product) => overdue(work, next) else entry_refusal(own, work, next, product)
  }
}

fn overdue(work: [Done], next: Done) -> Refusal? {
  last = try work.last()
  deadline = last.at + dirty_hours(next.place)
  if last.action is :exit and next.at > deadline {
    :needs_extended_cleaning(hour(deadline))
  } else {
    none
  }
}

fn entry_refusal(own: [Done], work: [Done], next: Done, product: Product) -> Refusal? {
  cleaning = work.find_last_where(done => done.action is :clean(_)) else return :never_cleaned
  entries = work[cleaning..].filter(done => done.action is :enter(_))
  if entries.is_empty() {
    deadline = work[cleaning].at + clean_hours(next.place)
    return if next.at > deadline { :clean_hold_expired(hour(deadline)) } else { none }
  }

  if entries.any(done => done.action != :enter(product)) { return :needs_cleaning }
  due = opt_ins(own, product).filter(done => done.at <= next.at)
  limit = last_limit(due) else return :needs_cleaning
  if entries.size + 1 > limit { :campaign_limit_reached(limit) } else { none }
}

fn opt_ins(own: [Done], product: Product) -> List<Done> {
  own.filter(done => done.action is :allow(allowed, _, _) and allowed == product)
}

fn last_limit(log: [Done]) -> Limit? {
  if log.last()?.action is some(:allow(_, limit, _)) { limit } else { none }
}

fn perform(edit ledger: Ledger, id: VesselId, batch: BatchId?, next: Done) {
  at = hour(next.at)
  match next.action {
    :clean(kind) => ledger.record_cleaning(id, kind, at)
    :enter(product) => _ = ledger.record_entry(id, product.name, at)
    :exit => ledger.record_exit(batch else fail Refusal.already_exited, at)
    :allow(product, limit, _) => ledger.allow_campaign_reuse(id, product.name, limit, at)
  }
}

fn actual_refusal(edit ledger: Ledger, id: VesselId, next: Done) -> Refusal? {
  batch: BatchId? = ledger.batches_of(id).last()
  perform(edit ledger, id, batch, next) catch reason { return reason }
  none
}

fn add_vessels(edit ledger: Ledger) -> List<VesselId> {
  Place.all.map(place => {
    holds = HoldTimes { clean: clean_hours(place) * 1h, dirty: dirty_hours(place) * 1h }
    ledger.add_vessel(place.name, holds)
  })
}

// Repeats just the accepted calls on a new ledger, as README.md says to after a restart. Each id
// that a caller has stored has to find what it did before.
fn check_replay(original: Ledger, log: [Done]) {
  var restored = Ledger.new()
  ids = add_vessels(edit restored)
  expect ids == original.vessel_ids()
  for done in log {
    expect actual_refusal(edit restored, ids[Int(done.place)], done) is none
  }

  for id in ids {
    expect restored.vessel(id)?.history == original.vessel(id)?.history
    for batch in original.batches_of(id) {
      expect restored.vessel_of(batch) == id and restored.batch(batch) == original.batch(batch)
    }
  }
}

fn compare(steps: [Step]) {
  var ledger = Ledger.new(), log = List<Done>(), clocks = [0, 0]
  ids = add_vessels(edit ledger)

  for Step { place, wait, action } in steps {
    id = ids[Int(place)]
    at = clocks[Int(place)] + wait
    for product in Product.all {
      refusal = expected_refusal(log, Done { place, at, action: :enter(product) })
      verdict = ledger.check_entry(id, product.name, hour(at))
      expect verdict == if refusal is some(reason) { :no(reason) } else { :yes }
    }

    ahead = if action is :allow(_, _, lead) { lead } else { 0 }
    next = Done { place, at: at + ahead, action }
    refusal = expected_refusal(log, next)
    expect actual_refusal(edit ledger, id, next) == refusal
    if refusal is none {
      log.push(next)
      clocks[Int(place)] = at
    }

    own = log.filter(done => done.place == place)
    expect ledger.vessel(id) is some(vessel)
      and vessel.history.map(record => record.at) == own.map(done => hour(done.at))
    expect ledger.batches_of(id).size == own.count(done => done.action is :enter(_))
    for product in Product.all {
      expect ledger.vessel(id)?.campaign_limit(product.name) == last_limit(opt_ins(own, product))
    }
  }

  check_replay(ledger, log)
}

test "the ledger agrees with the model" (steps: List<Step>) { compare(steps) }

// Steps that are wholly random seldom get far into a campaign.
test "the ledger agrees with the model in a campaign" (limit: Limit, runs: List<(Wait, Step?)>) {
  var steps: List<Step> = [
    Step { place: :mixer, wait: 0, action: :allow(:aspirin, limit, 0) },
    Step { place: :mixer, wait: 0, action: :clean(:full) },
  ]

  for (wait, interruption) in runs {
    steps.push(Step { place: :mixer, wait, action: :enter(:aspirin) })
    steps.push(Step { place: :mixer, wait: 1, action: :exit })
    if interruption is some(step) { steps.push(step) }
  }

  compare(steps)
}

// Nor do they often have several opt-ins for one product waiting at once.
test "the ledger agrees with the model as opt-ins come due" (
  runs: List<(Wait, Limit, Lead, Bool)>,
) {
  var steps: List<Step> = [Step { place: :dryer, wait: 0, action: :clean(:full) }]
  for (wait, limit, lead, has_batch) in runs {
    steps.push(Step { place: :dryer, wait: 0, action: :allow(:aspirin, limit, lead) })
    if not has_batch { continue }

    steps.push(Step { place: :dryer, wait, action: :enter(:aspirin) })
    steps.push(Step { place: :dryer, wait: 0, action: :exit })
    if wait > dirty_hours(:dryer) {
      steps.push(Step { place: :dryer, wait, action: :clean(:extended) })
    }
  }

  compare(steps)
}
