// A record is found to be missing, and is put in by README.md's steps.
import cleanhold { Cleaning, Deviation, Ledger, Record, Refusal, VesselId }
import ./plant { add_clean_vessel, hour, hours, listing, run_batch, run_deviation, vessel_in }

const note = "found in the logbook"

test "a deviation that's found late is listed, and so is the batch that it contaminated" {
  var ledger = Ledger.new()
  mixer = add_clean_vessel(edit ledger, "mixer")
  ledger.allow_campaign_reuse(mixer, "aspirin", 5, hour(0))
  for start in [1, 5] { run_batch(edit ledger, mixer, "aspirin", start) }
  expect ledger.record_deviation(mixer, "penicillin", hour(3), note) fails :out_of_order(hour(6))

  for position in [5, 4] { ledger.strike_record(mixer, position, hour(7), note) }
  penicillin = run_deviation(edit ledger, mixer, "penicillin", 3)
  expect ledger.record_entry(mixer, "aspirin", hour(5)) fails :needs_cleaning
  aspirin = run_deviation(edit ledger, mixer, "aspirin", 5)
  expect ledger.deviations_of(mixer) == [
    Deviation { batch: penicillin, refusal: :needs_cleaning },
    Deviation { batch: aspirin, refusal: :needs_cleaning },
  ]
}

test "a change that's found late goes in before one that was already waiting" {
  var ledger = Ledger.new()
  mixer = add_clean_vessel(edit ledger, "mixer")
  ledger.change_hold_times(mixer, hours(96, 48), hour(60), note)
  run_batch(edit ledger, mixer, "aspirin", 50)

  for position in [3, 2] { ledger.strike_record(mixer, position, hour(52), note) }
  expect ledger.change_hold_times(mixer, hours(24, 24), hour(10), note) fails :out_of_order(
    hour(60)
  )
  ledger.strike_record(mixer, 1, hour(52), note)
  ledger.change_hold_times(mixer, hours(24, 24), hour(10), note)
  ledger.change_hold_times(mixer, hours(96, 48), hour(60), note)
  batch = run_deviation(edit ledger, mixer, "aspirin", 50)
  expect ledger.deviations_of(mixer)
    == [Deviation { batch, refusal: :clean_hold_expired(hour(24)) }]
  expect ledger.vessel(mixer)?.condition == :dirty(hour(99))
}

test "a deviation that's recorded again stays listed, once the opt-in after it is struck too" {
  var ledger = Ledger.new()
  mixer = add_clean_vessel(edit ledger, "mixer")
  ledger.record_exit(ledger.record_entry(mixer, "aspirin", hour(0)), hour(0))
  ledger.record_exit(ledger.record_deviation(mixer, "aspirin", hour(24), note), hour(24))
  ledger.allow_campaign_reuse(mixer, "aspirin", 3, hour(24))

  for position in [5, 4, 3] { ledger.strike_record(mixer, position, hour(24), note) }
  ledger.record_exit(ledger.record_deviation(mixer, "aspirin", hour(24), note), hour(24))
  ledger.allow_campaign_reuse(mixer, "aspirin", 3, hour(24))
  expect ledger.deviations_of(mixer) == listing(ledger, mixer, [(2, :needs_cleaning)])
  expect ledger.check_entry(mixer, "aspirin", hour(25)) == :no(:needs_cleaning)
}

// Times are in days, as if they were only dates, so that many records share one.
type Days = Int where 0 <= it <= 2
type Limit = Int where 1 <= it <= 4
type Product = aspirin | penicillin

type Action =
  | clean(Cleaning)
  | run(Product)
  | allow(Limit, lead: Days)
  | change(clean: Days, dirty: Days)

// Each action comes with whether a day passed before it.
type Story = List<(Bool, Action)> where it.size <= 12

// Returns false for a full cleaning that came too late, which leaves no record.
fn try_cleaning(edit ledger: Ledger, id: VesselId, kind: Cleaning, at: Moment) -> Bool {
  ledger.record_cleaning(id, kind, at) catch :needs_extended_cleaning(_) { return false }
  true
}

fn charge(edit ledger: Ledger, id: VesselId, product: Str, at: Moment) {
  _ = if ledger.check_entry(id, product, at) is :yes {
    ledger.record_entry(id, product, at)
  } else {
    ledger.record_deviation(id, product, at, note)
  }
}

fn empty(edit ledger: Ledger, id: VesselId, at: Moment) {
  ledger.record_exit(ledger.batches_of(id).last() else panic("a batch has entered"), at)
}

// Returns whether the action was recorded.
fn perform(edit ledger: Ledger, id: VesselId, action: Action, at: Moment) -> Bool {
  match action {
    :clean(kind) => return try_cleaning(edit ledger, id, kind, at)
    :run(product) => {
      charge(edit ledger, id, product.name, at)
      empty(edit ledger, id, at)
    }
    :allow(limit, lead) => ledger.allow_campaign_reuse(id, "aspirin", limit, at + lead * 24h)
    :change(clean, dirty) => ledger.change_hold_times(id, hours(clean * 24, dirty * 24), at, note)
  }

  true
}

fn make_again(edit ledger: Ledger, record: Record) {
  Record { at, vessel, product, event } = record
  match event {
    :cleaned(kind) => _ = try_cleaning(edit ledger, vessel, kind, at)
    :entered(_) | :deviated(_) => charge(edit ledger, vessel, product else panic("it has one"), at)
    :exited(_) => empty(edit ledger, vessel, at)
    :reuse_allowed(limit) => ledger.allow_campaign_reuse(vessel, "aspirin", limit, at)
    :holds_changed(change) => ledger.change_hold_times(vessel, change.holds, at, change.note)
    :struck(_) => panic("the story has no strikes")
  }
}

// A batch that's recorded again has a new id, so this goes by its product and time.
fn batches_to_hold(ledger: Ledger, id: VesselId) -> List<(Text, Moment, Refusal)> {
  ledger.deviations_of(id).map(deviation => {
    batch = ledger.batch(deviation.batch) else panic("a listed batch has a record")
    (batch.product, batch.entered_at, deviation.refusal)
  })
}

test "the steps leave a vessel as if the missing record had been made on time" (
  before: Story,
  missing: Action,
  after: Story,
) {
  var on_time = Ledger.new(), late = Ledger.new(), at = hour(0)
  id = add_clean_vessel(edit on_time, "mixer")
  expect add_clean_vessel(edit late, "mixer") == id

  for (is_next_day, action) in before {
    if is_next_day { at += 24h }
    expect perform(edit late, id, action, at) == perform(edit on_time, id, action, at)
  }

  missed_at = at
  place = vessel_in(late, id).history.size
  _ = perform(edit on_time, id, missing, missed_at)
  for (is_next_day, action) in after {
    if is_next_day { at += 24h }
    if perform(edit late, id, action, at) { _ = perform(edit on_time, id, action, at) }
  }

  history = vessel_in(late, id).history
  for position in reverse place..history.size { late.strike_record(id, position, at, note) }
  _ = perform(edit late, id, missing, missed_at)
  for record in history[place..] { make_again(edit late, record) }

  expect batches_to_hold(late, id) == batches_to_hold(on_time, id)
  expect late.vessel(id)?.condition == on_time.vessel(id)?.condition
  for days in 0..=3 {
    asked_at = at + days * 24h
    expect late.check_entry(id, "aspirin", asked_at) == on_time.check_entry(id, "aspirin", asked_at)
  }
}
