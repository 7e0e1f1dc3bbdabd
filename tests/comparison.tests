// Runs steps through both the ledger and the slow model, which have to agree after each one.
import cleanhold { Batch, BatchId, Deviation, Ledger, Refusal, VesselId }
import ./calls { Action, Call, Product, hold_times, perform }
import ./model {
  Done, Place, as_of, entry_refusal, expected_refusal, hold_end, hours_in_force, is_entry, is_exit,
  is_struck, last_limit, missed_deadline, opt_ins, original_hours, product_of, run_start,
  since_cleaning, standing,
}
import ./plant { hour, vessel_in }

// How many hours pass before a step, since its vessel's latest accepted one.
pub type Wait = Int where -1 <= it <= 4

pub data Step { place: Place, wait: Wait, action: Action }

pub fn compare(steps: [Step]) {
  var ledger = Ledger.new(), log = List<Done>(), saved = List<Call>(), clocks = [0, 0]
  ids = add_vessels(edit ledger)

  for Step { place, wait, action } in steps {
    id = ids[Int(place)]
    at = clocks[Int(place)] + wait
    own = log.filter(done => done.place == place)
    for product in Product.all {
      refusal = expected_refusal(own, Done { place, at, action: :enter(product) })
      verdict = ledger.check_entry(id, product.name, hour(at))
      expect verdict == if refusal is some(reason) { :no(reason) } else { :yes }
    }

    call = Call { vessel: id, made_at: at, action }
    var next = Done { place, at: call.date(), action }
    refusal = expected_refusal(own, next)
    expect actual_refusal(edit ledger, call) == refusal
    if refusal is none {
      if action is :deviate(product) {
        next.refusal = entry_refusal(as_of(standing(own), at), next, product)
      }

      log.push(next)
      saved.push(call)
      clocks[Int(place)] = at
    }

    check_vessel(ledger, id, place, log.filter(done => done.place == place))
  }

  check_replay(ledger, saved)
}

fn actual_refusal(edit ledger: Ledger, call: Call) -> Refusal? {
  perform(edit ledger, call) catch reason { return reason }
  none
}

fn add_vessels(edit ledger: Ledger) -> List<VesselId> {
  Place.all.map(place => ledger.add_vessel(place.name, hold_times(original_hours(place))))
}

// Repeats just the accepted calls on a new ledger, as README.md says to after a restart. Each id
// that a caller has stored has to find what it did before.
fn check_replay(original: Ledger, saved: [Call]) {
  var restored = Ledger.new()
  ids = add_vessels(edit restored)
  expect ids == original.vessel_ids()
  for call in saved { expect actual_refusal(edit restored, call) is none }

  for id in ids {
    expect restored.vessel(id)?.history == original.vessel(id)?.history
    expect restored.deviations_of(id) == original.deviations_of(id)
    for batch in original.batches_of(id) {
      expect restored.vessel_of(batch) == id and restored.batch(batch) == original.batch(batch)
    }
  }
}

// Checks all that a caller can read of one vessel.
fn check_vessel(ledger: Ledger, id: VesselId, place: Place, own: [Done]) {
  vessel = vessel_in(ledger, id)
  records = standing(own)
  run = since_cleaning(records)
  expect vessel.history.map(record => record.at) == own.map(done => hour(done.at))
  expect vessel.holds == hold_times(hours_in_force(records, place))
  expect vessel.original_holds == hold_times(original_hours(place))
  expect vessel.last_product == records.filter_map(product_of).last()?.name
  expect vessel.batch_count == run.count(is_entry)
  for product in Product.all {
    expect vessel.campaign_limit(product.name) == last_limit(opt_ins(records, product))
  }

  ids = ledger.batches_of(id)
  expect ids.size == own.count(is_entry)

  var batches = List<Batch>(), standing_ids = List<BatchId>(), occupant = 0
  for position, done in own {
    struck = is_struck(own, position)
    expect vessel.is_struck(position) == struck
    if product_of(done) is some(product) {
      if not struck {
        occupant = batches.size
        standing_ids.push(ids[occupant])
      }

      batches.push(Batch { product: product.name, entered_at: hour(done.at), is_struck: struck })
    }

    if is_exit(done) and not struck { batches[occupant].exited_at = hour(done.at) }
  }

  for n, batch in batches { expect ledger.batch(ids[n]) == batch }

  var deviations = List<Deviation>()
  for n, done in records.filter(is_entry) {
    if done.refusal is some(refusal) {
      deviations.push(Deviation { batch: standing_ids[n], refusal })
    }
  }

  expect ledger.deviations_of(id) == deviations
  expect vessel.condition == match run.last() {
    none => :never_cleaned
    some(last) if is_entry(last) => :in_use(ids[occupant])
    some(last) if is_exit(last) => {
      exit = records.find_last_where(is_exit) else panic("the run ends with an exit")
      :dirty(hour(missed_deadline(records, last.at) else hold_end(records, exit)))
    }
    some(_) => :clean(hour(hold_end(records, run_start(records))))
  }
}
