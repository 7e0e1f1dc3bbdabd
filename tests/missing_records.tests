// A record is found to be missing, and is put in by README.md's steps.
import cleanhold { Cleaning, Deviation, Ledger, Refusal, VesselId }
import ./calls { Action, Call, Hours, Limit, Product, perform }
import ./plant { add_clean_vessel, hour, hours, listing, run_batch, run_deviation, vessel_in }

const note = "found in the logbook"

test "a deviation that's found late is listed, and so is the batch that it contaminated" {
  var ledger = Ledger.new()
  mixer = add_clean_vessel(edit ledger, "mixer")
  ledger.allow_campaign_reuse(mixer, "aspirin", 5, hour(0))
  for start in [1, 5] { run_batch(edit ledger, mixer, "aspirin", start) }
  expect ledger.record_deviation(mixer, "penicillin", hour(3), note) fails :out_of_order(hour(6))

  for position in [5, 4] { ledger.strike_record(mixer, position, hour(7), note) }
  penicillin = run_deviation(edit ledger, mixer, "penicillin", 3)
  expect ledger.record_entry(mixer, "aspirin", hour(5)) fails :needs_cleaning
  aspirin = run_deviation(edit ledger, mixer, "aspirin", 5)
  expect ledger.deviations_of(mixer) == [
    Deviation { batch: penicillin, refusal: :needs_cleaning },
    Deviation { batch: aspirin, refusal: :needs_cleaning },
  ]
}

test "a change that's found late goes in before one that was already waiting" {
  var ledger = Ledger.new()
  mixer = add_clean_vessel(edit ledger, "mixer")
  ledger.change_hold_times(mixer, hours(96, 48), hour(60), note)
  run_batch(edit ledger, mixer, "aspirin", 50)

  for position in [3, 2] { ledger.strike_record(mixer, position, hour(52), note) }
  expect ledger.change_hold_times(mixer, hours(24, 24), hour(10), note) fails :out_of_order(
    hour(60)
  )
  ledger.strike_record(mixer, 1, hour(52), note)
  ledger.change_hold_times(mixer, hours(24, 24), hour(10), note)
  ledger.change_hold_times(mixer, hours(96, 48), hour(60), note)
  batch = run_deviation(edit ledger, mixer, "aspirin", 50)
  expect ledger.deviations_of(mixer)
    == [Deviation { batch, refusal: :clean_hold_expired(hour(24)) }]
  expect ledger.vessel(mixer)?.condition == :dirty(hour(99))
}

test "a deviation that's recorded again stays listed, once the opt-in after it is struck too" {
  var ledger = Ledger.new()
  mixer = add_clean_vessel(edit ledger, "mixer")
  ledger.record_exit(ledger.record_entry(mixer, "aspirin", hour(0)), hour(0))
  ledger.record_exit(ledger.record_deviation(mixer, "aspirin", hour(24), note), hour(24))
  ledger.allow_campaign_reuse(mixer, "aspirin", 3, hour(24))

  for position in [5, 4, 3] { ledger.strike_record(mixer, position, hour(24), note) }
  ledger.record_exit(ledger.record_deviation(mixer, "aspirin", hour(24), note), hour(24))
  ledger.allow_campaign_reuse(mixer, "aspirin", 3, hour(24))
  expect ledger.deviations_of(mixer) == listing(ledger, mixer, [(2, :needs_cleaning)])
  expect ledger.check_entry(mixer, "aspirin", hour(25)) == :no(:needs_cleaning)
}

test "a missing opt-in that was dated ahead goes in before the one that replaced it" {
  var ledger = Ledger.new()
  mixer = add_clean_vessel(edit ledger, "mixer")
  ledger.allow_campaign_reuse(mixer, "aspirin", 1, hour(0))
  ledger.record_exit(ledger.record_entry(mixer, "aspirin", hour(8)), hour(10))
  expect ledger.allow_campaign_reuse(mixer, "aspirin", 4, hour(9)) fails :out_of_order(hour(10))

  for position in [3, 2, 1] { ledger.strike_record(mixer, position, hour(11), note) }
  ledger.allow_campaign_reuse(mixer, "aspirin", 4, hour(9))
  ledger.allow_campaign_reuse(mixer, "aspirin", 1, hour(0))
  ledger.record_exit(ledger.record_entry(mixer, "aspirin", hour(8)), hour(10))
  expect ledger.check_entry(mixer, "aspirin", hour(11)) == :no(:campaign_limit_reached(1))
}

test "a missing change that was dated ahead overrides one that replaced it, so it's left out" {
  var ledger = Ledger.new()
  mixer = add_clean_vessel(edit ledger, "mixer")
  ledger.change_hold_times(mixer, hours(24, 24), hour(10), note)
  ledger.record_cleaning(mixer, :full, hour(50))

  ledger.change_hold_times(mixer, hours(96, 24), hour(60), note)
  expect ledger.check_entry(mixer, "aspirin", hour(80)) == :yes
  ledger.strike_record(mixer, 3, hour(60), note)
  expect ledger.check_entry(mixer, "aspirin", hour(80)) == :no(:clean_hold_expired(hour(74)))
}

// A story's times are whole hours, and few, so that many records share one.
type Span = Int where 0 <= it <= 2

// What a story may have in it, or be missing. A batch is one of these, though it takes two calls.
type Episode =
  | cleaning(Cleaning)
  | batch(Product)
  | opt_in(Limit, lead: Span)
  | change(clean: Span, dirty: Span)

// Each episode comes with whether an hour passed before it.
type Story = List<(Bool, Episode)> where it.size <= 12

fn calls_in(episode: Episode, vessel: VesselId, made_at: Int) -> List<Call> {
  actions: List<Action> = match episode {
    :cleaning(kind) => [:clean(kind)]
    :batch(product) => [:enter(product), :exit]
    :opt_in(limit, lead) => [:allow(:aspirin, limit, lead)]
    :change(clean, dirty) => [:change(Hours { clean, dirty }, 0)]
  }

  actions.map(action => Call { vessel, made_at, action })
}

// Makes the calls as the steps say to, so an entry that's refused becomes a deviation. Returns
// those that left a record, which a full cleaning that came too late doesn't.
fn make_all(edit ledger: Ledger, calls: [Call]) -> List<Call> {
  var recorded = List<Call>()
  for call in calls {
    action = match call.action {
      :enter(product)
        if ledger.check_entry(call.vessel, product.name, hour(call.date())) is :no(_) =>
          Action.deviate(product)
      else => call.action
    }

    perform(edit ledger, Call { ..call, action }) catch reason {
      expect action == :clean(:full) and reason is :needs_extended_cleaning(_)
      continue
    }

    recorded.push(call)
  }

  recorded
}

// A batch that's recorded again has a new id, so this goes by its product and time.
fn batches_to_hold(ledger: Ledger, id: VesselId) -> List<(Text, Moment, Refusal)> {
  ledger.deviations_of(id).map(deviation => {
    batch = ledger.batch(deviation.batch) else panic("a listed batch has a record")
    (batch.product, batch.entered_at, deviation.refusal)
  })
}

test "the steps leave a vessel as if the missing record had been made on time" (
  before: Story,
  missing: Episode,
  after: Story,
) {
  var on_time = Ledger.new(), late = Ledger.new(), now = 0
  id = on_time.add_vessel("mixer", hours(3, 1))
  expect late.add_vessel("mixer", hours(3, 1)) == id

  for (is_next_hour, episode) in [(false, Episode.cleaning(:full))] + before {
    if is_next_hour { now += 1 }
    calls = calls_in(episode, id, now)
    expect make_all(edit late, calls) == make_all(edit on_time, calls)
  }

  missed = calls_in(missing, id, now)
  _ = make_all(edit on_time, missed)
  place = vessel_in(late, id).history.size
  var made_since = List<Call>()
  for (is_next_hour, episode) in after {
    if is_next_hour { now += 1 }
    made_since.append(make_all(edit late, calls_in(episode, id, now)))
  }

  _ = make_all(edit on_time, made_since)

  for position in reverse place..vessel_in(late, id).history.size {
    late.strike_record(id, position, hour(now), note)
  }

  _ = make_all(edit late, missed + made_since)

  expect batches_to_hold(late, id) == batches_to_hold(on_time, id)
  expect late.vessel(id)?.condition == on_time.vessel(id)?.condition
  for asked in now..=now + 3 {
    at = hour(asked)
    expect late.check_entry(id, "aspirin", at) == on_time.check_entry(id, "aspirin", at)
  }
}
