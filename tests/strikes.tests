// A wrong record is struck, and the vessel then goes by the records that stand.
import cleanhold { Batch, HoldTimes, Ledger, Record, Refusal, Strike, VesselId }
import ./plant { add_clean_vessel, hour, hours, listing, run_batch, run_deviation, vessel_in }

const note = "booked by mistake"

test "striking a cleaning with a mistyped year frees the vessel, and keeps every record" {
  var ledger = Ledger.new()
  vessel = add_clean_vessel(edit ledger, "mixer")
  run_batch(edit ledger, vessel, "aspirin", 1)
  ledger.record_cleaning(vessel, :extended, hour(8765))
  expect ledger.check_entry(vessel, "aspirin", hour(6)) == :no(:out_of_order(hour(8765)))
  before = vessel_in(ledger, vessel).history

  ledger.strike_record(vessel, 3, hour(6), "wrong year")
  expect ledger.check_entry(vessel, "aspirin", hour(6)) == :no(:needs_cleaning)
  ledger.record_cleaning(vessel, :full, hour(5))
  expect ledger.check_entry(vessel, "aspirin", hour(6)) == :yes

  strike = Strike { position: 3, note: "wrong year" }
  mixer = vessel_in(ledger, vessel)
  expect mixer.history.size == 6 and mixer.history[..4] == before
  expect mixer.history[4]
    == Record { at: hour(6), vessel, product: none, event: :struck(Box.of(strike)) }
  for position in -1..=6 { expect mixer.is_struck(position) == (position == 3) }

  expect ledger.strike_record(vessel, 2, hour(6), note) fails :not_latest
  expect ledger.strike_record(vessel, 3, hour(6), note) fails :already_struck
  expect ledger.strike_record(vessel, 4, hour(6), note) fails :cannot_strike
  expect ledger.strike_record(vessel, 6, hour(6), note) fails :unknown_record
}

test "striking an exit puts the batch back in its vessel" {
  var ledger = Ledger.new()
  mixer = add_clean_vessel(edit ledger, "mixer")
  batch = ledger.record_entry(mixer, "aspirin", hour(1))
  ledger.record_exit(batch, hour(20))
  ledger.strike_record(mixer, 2, hour(21), note)
  expect ledger.batch(batch) == Batch { product: "aspirin", entered_at: hour(1) }
  expect ledger.check_entry(mixer, "aspirin", hour(21)) == :no(:in_use)

  ledger.record_exit(batch, hour(2))
  expect ledger.record_cleaning(mixer, :full, hour(27)) fails :needs_extended_cleaning(hour(26))
}

test "a struck entry leaves the vessel as it was, and its batch keeps its id" {
  var ledger = Ledger.new()
  mixer = add_clean_vessel(edit ledger, "mixer")
  wrong = ledger.record_entry(mixer, "penicillin", hour(1))
  ledger.strike_record(mixer, 1, hour(2), note)
  expect ledger.vessel(mixer) is some(found)
    and found.condition == :clean(hour(72))
    and found.last_product is none
    and found.batch_count == 0
  expect ledger.batch(wrong)
    == Batch { product: "penicillin", entered_at: hour(1), is_struck: true }
  expect ledger.record_exit(wrong, hour(2)) fails :already_struck

  right = ledger.record_entry(mixer, "aspirin", hour(1))
  expect right != wrong and ledger.batches_of(mixer) == [wrong, right]
  expect ledger.deviations_of(mixer).is_empty()
  expect ledger.record_exit(wrong, hour(0)) fails :already_struck
}

test "striking a cleaning exposes the batch that relied on it" {
  var ledger = Ledger.new()
  mixer = add_clean_vessel(edit ledger, "mixer")
  run_batch(edit ledger, mixer, "penicillin", 1)
  for start in [3, 6] {
    ledger.record_cleaning(mixer, :full, hour(start))
    run_batch(edit ledger, mixer, "aspirin", start + 1)
  }

  ledger.strike_record(mixer, 3, hour(9), note)
  expect ledger.deviations_of(mixer) == listing(ledger, mixer, [(1, :needs_cleaning)])
  expect ledger.vessel(mixer) is some(found)
    and found.batch_count == 1
    and found.condition == :dirty(hour(32))
}

test "a full cleaning that a strike makes late cleans nothing, but counts for time order" {
  var ledger = Ledger.new()
  mixer = add_clean_vessel(edit ledger, "mixer")
  run_batch(edit ledger, mixer, "penicillin", 1)
  ledger.record_cleaning(mixer, :full, hour(3))
  for start in [30, 33] {
    run_batch(edit ledger, mixer, "aspirin", start)
    ledger.record_cleaning(mixer, :full, hour(start + 2))
  }

  ledger.strike_record(mixer, 3, hour(36), note)
  overdue = Refusal.needs_extended_cleaning(hour(26))
  expect ledger.deviations_of(mixer) == listing(ledger, mixer, [(1, overdue), (2, overdue)])
  expect ledger.vessel(mixer) is some(found)
    and found.batch_count == 3
    and found.condition == :dirty(hour(26))
  expect ledger.check_entry(mixer, "aspirin", hour(34)) == :no(:out_of_order(hour(35)))
  expect ledger.check_entry(mixer, "aspirin", hour(36)) == :no(overdue)
  expect ledger.record_cleaning(mixer, :full, hour(36)) fails :needs_extended_cleaning(hour(26))
}

test "an entry is judged again by the opt-ins that were made before it" {
  var ledger = Ledger.new()
  mixer = add_clean_vessel(edit ledger, "mixer")
  ledger.allow_campaign_reuse(mixer, "aspirin", 3, hour(0))
  for start in [1, 3] { run_batch(edit ledger, mixer, "aspirin", start) }
  ledger.record_cleaning(mixer, :full, hour(5))
  for start in [6, 8, 10] { run_batch(edit ledger, mixer, "aspirin", start) }
  ledger.allow_campaign_reuse(mixer, "aspirin", 9, hour(11))

  ledger.strike_record(mixer, 6, hour(12), note)
  expect ledger.deviations_of(mixer)
    == listing(ledger, mixer, [(3, :campaign_limit_reached(3)), (4, :needs_cleaning)])
  expect ledger.vessel(mixer)?.batch_count == 5
  expect ledger.check_entry(mixer, "aspirin", hour(12)) == :no(:needs_cleaning)
}

test "an opt-in that was made after an entry doesn't excuse it, even if it shares its time" {
  var ledger = Ledger.new()
  mixer = add_clean_vessel(edit ledger, "mixer")
  run_batch(edit ledger, mixer, "aspirin", 1)
  ledger.record_cleaning(mixer, :full, hour(3))
  _ = ledger.record_entry(mixer, "aspirin", hour(4))
  ledger.allow_campaign_reuse(mixer, "aspirin", 9, hour(4))
  ledger.strike_record(mixer, 3, hour(5), note)
  expect ledger.deviations_of(mixer) == listing(ledger, mixer, [(1, :needs_cleaning)])
}

test "a recorded deviation keeps its refusal, and an exposed one is judged afresh" {
  var ledger = Ledger.new()
  mixer = add_clean_vessel(edit ledger, "mixer")
  ledger.allow_campaign_reuse(mixer, "aspirin", 9, hour(0))
  run_batch(edit ledger, mixer, "aspirin", 1)
  _ = run_deviation(edit ledger, mixer, "penicillin", 3)
  ledger.record_cleaning(mixer, :full, hour(5))
  ledger.record_cleaning(mixer, :full, hour(100))
  run_batch(edit ledger, mixer, "aspirin", 101)
  _ = run_deviation(edit ledger, mixer, "penicillin", 103)

  ledger.strike_record(mixer, 7, hour(0), note)
  expect ledger.deviations_of(mixer) == listing(ledger, mixer, [
    (1, :needs_cleaning),
    (2, :clean_hold_expired(hour(77))),
    (3, :needs_cleaning),
  ])

  // The last deviation now entered an overdue vessel, which keeps its expiry.
  ledger.strike_record(mixer, 6, hour(0), note)
  expect ledger.deviations_of(mixer) == listing(ledger, mixer, [
    (1, :needs_cleaning),
    (2, :needs_extended_cleaning(hour(28))),
    (3, :needs_cleaning),
  ])
  expect ledger.vessel(mixer)?.condition == :dirty(hour(28))
}

test "an exposed deviation leaves the list if the standing records come to allow it" {
  var ledger = Ledger.new()
  mixer = ledger.add_vessel("mixer", HoldTimes { clean: 2h, dirty: 24h })
  ledger.allow_campaign_reuse(mixer, "aspirin", 2, hour(0))
  ledger.record_cleaning(mixer, :full, hour(0))
  run_batch(edit ledger, mixer, "aspirin", 1)
  for at in [3, 9] { ledger.record_cleaning(mixer, :full, hour(at)) }
  run_batch(edit ledger, mixer, "aspirin", 10)

  ledger.strike_record(mixer, 5, hour(12), note)
  expect ledger.deviations_of(mixer) == listing(ledger, mixer, [(1, :clean_hold_expired(hour(5)))])
  ledger.strike_record(mixer, 4, hour(12), note)
  expect ledger.deviations_of(mixer).is_empty()
}

test "a struck deviation leaves the list, and its campaign goes on" {
  var ledger = Ledger.new()
  mixer = add_clean_vessel(edit ledger, "mixer")
  run_batch(edit ledger, mixer, "aspirin", 1)
  batch = run_deviation(edit ledger, mixer, "penicillin", 3)
  ledger.allow_campaign_reuse(mixer, "aspirin", 2, hour(4))
  expect ledger.strike_record(mixer, 3, hour(5), note) fails :not_latest

  // Neither an opt-in nor a strike holds back a strike, or a later call, whatever its time.
  for position in [4, 3] {
    ledger.strike_record(mixer, position, hour(each(-9, 9999)), note)
  }

  expect ledger.batch(batch)?.is_struck == true and ledger.deviations_of(mixer).is_empty()
  expect ledger.check_entry(mixer, "aspirin", hour(5)) == :yes
}

test "a strike is refused for its note first, and for any position outside the history" {
  var ledger = Ledger.new()
  mixer = add_clean_vessel(edit ledger, "mixer")
  expect ledger.strike_record(VesselId.from_number(9), 9, hour(1), each("", " \n")) fails :no_note
  position = each(Int.min_value(), -1, 1, Int.max_value())
  expect ledger.strike_record(mixer, position, hour(1), note) fails :unknown_record
  expect ledger.vessel(mixer)?.history.size == 1
}

test "striking every record leaves the vessel as it was added" {
  var ledger = Ledger.new()
  mixer = add_clean_vessel(edit ledger, "mixer")
  run_batch(edit ledger, mixer, "aspirin", 1)
  ledger.strike_record(mixer, 0, hour(3), note)
  expect ledger.deviations_of(mixer) == listing(ledger, mixer, [(0, :never_cleaned)])
  expect ledger.vessel(mixer)?.condition == :dirty(hour(26))

  for position in [2, 1] { ledger.strike_record(mixer, position, hour(3), note) }
  expect ledger.deviations_of(mixer).is_empty()
  expect ledger.vessel(mixer) is some(found)
    and found.condition == :never_cleaned
    and found.last_product is none
    and found.batch_count == 0
}

// Strikes of opt-ins.

test "striking an opt-in exposes the batches that it let in, and the one it replaced counts again" {
  var ledger = Ledger.new()
  mixer = add_clean_vessel(edit ledger, "mixer")
  for limit in [2, 20] {
    ledger.allow_campaign_reuse(mixer, "aspirin", limit, hour(0))
  }

  for start in [1, 3, 5] { run_batch(edit ledger, mixer, "aspirin", start) }

  ledger.strike_record(mixer, 2, hour(7), note)
  expect ledger.deviations_of(mixer) == listing(ledger, mixer, [(2, :campaign_limit_reached(2))])
  expect ledger.vessel(mixer)?.campaign_limit("aspirin") == 2
  expect ledger.check_entry(mixer, "aspirin", hour(7)) == :no(:needs_cleaning)

  ledger.strike_record(mixer, 1, hour(7), note)
  expect ledger.deviations_of(mixer)
    == listing(ledger, mixer, [(1, :needs_cleaning), (2, :needs_cleaning)])
  expect ledger.vessel(mixer) is some(found) and found.campaign_limit("aspirin") is none
  expect ledger.strike_record(mixer, 1, hour(7), note) fails :already_struck
  expect ledger.strike_record(mixer, 9, hour(7), note) fails :cannot_strike
}

test "striking an opt-in brings back one that was dated ahead, which waits for its time again" {
  var ledger = Ledger.new()
  mixer = add_clean_vessel(edit ledger, "mixer")
  ledger.allow_campaign_reuse(mixer, "ibuprofen", 4, hour(0))
  ledger.allow_campaign_reuse(mixer, "aspirin", 5, hour(20))
  ledger.allow_campaign_reuse(mixer, "aspirin", 1, hour(0))
  run_batch(edit ledger, mixer, "aspirin", 1)
  expect ledger.check_entry(mixer, "aspirin", hour(20)) == :no(:campaign_limit_reached(1))

  ledger.strike_record(mixer, 3, hour(3), note)
  expect ledger.check_entry(mixer, "aspirin", hour(19)) == :no(:needs_cleaning)
  expect ledger.check_entry(mixer, "aspirin", hour(20)) == :yes
  expect ledger.vessel(mixer) is some(found)
    and found.campaign_limit("aspirin") == 5
    and found.campaign_limit("ibuprofen") == 4
}

test "a recorded deviation still quotes the limit of an opt-in that has been struck" {
  var ledger = Ledger.new()
  mixer = add_clean_vessel(edit ledger, "mixer")
  ledger.allow_campaign_reuse(mixer, "aspirin", 1, hour(0))
  run_batch(edit ledger, mixer, "aspirin", 1)
  _ = run_deviation(edit ledger, mixer, "aspirin", 3)

  ledger.strike_record(mixer, 1, hour(4), note)
  expect vessel_in(ledger, mixer).campaign_limit("aspirin") is none
  expect ledger.check_entry(mixer, "aspirin", hour(5)) == :no(:needs_cleaning)
  expect ledger.deviations_of(mixer) == listing(ledger, mixer, [(1, :campaign_limit_reached(1))])
}

// Strikes of changes of hold times, and of the records around them.

test "striking an old change exposes the batch that relied on it" {
  var ledger = Ledger.new()
  mixer = add_clean_vessel(edit ledger, "mixer")
  ledger.change_hold_times(mixer, hours(720, 48), hour(1), note)
  run_batch(edit ledger, mixer, "aspirin", 100)
  ledger.strike_record(mixer, 1, hour(102), note)
  expect ledger.deviations_of(mixer) == listing(ledger, mixer, [(0, :clean_hold_expired(hour(72)))])
  expect ledger.vessel(mixer) is some(found)
    and found.holds == hours(72, 24)
    and found.condition == :dirty(hour(125))
}

test "a record is judged again by the changes that were made before it, and by no later one" {
  var ledger = Ledger.new()
  mixer = add_clean_vessel(edit ledger, "mixer")
  ledger.record_cleaning(mixer, :full, hour(1))
  run_batch(edit ledger, mixer, "aspirin", 50)
  ledger.record_cleaning(mixer, :full, hour(52))
  ledger.change_hold_times(mixer, hours(24, 24), hour(53), note)
  ledger.strike_record(mixer, 1, hour(54), note)
  expect ledger.deviations_of(mixer).is_empty()
  expect ledger.vessel(mixer)?.condition == :clean(hour(76))
}

test "striking a change brings back the latest one that stands" {
  var ledger = Ledger.new()
  mixer = add_clean_vessel(edit ledger, "mixer")
  for clean in [80, 90, 100] {
    ledger.change_hold_times(mixer, hours(clean, 24), hour(1), note)
  }

  for (position, clean) in [(2, 100), (3, 80), (1, 72)] {
    ledger.strike_record(mixer, position, hour(2), note)
    expect ledger.vessel(mixer) is some(found)
      and found.holds == hours(clean, 24)
      and found.condition == :clean(hour(clean))
  }
}

test "only a strike brings back a hold that a mistaken change has ended" {
  var ledger = Ledger.new()
  mixer = add_clean_vessel(edit ledger, "mixer")
  run_batch(edit ledger, mixer, "aspirin", 1)
  for dirty in [4, 48] {
    ledger.change_hold_times(mixer, hours(72, dirty), hour(20), note)
  }

  expect ledger.vessel(mixer)?.condition == :dirty(hour(6))
  ledger.strike_record(mixer, 3, hour(60), note)
  expect ledger.vessel(mixer)?.condition == :dirty(hour(50))
}

test "a strike that leaves the vessel overdue before a change leaves it overdue after it" {
  var ledger = Ledger.new()
  mixer = add_clean_vessel(edit ledger, "mixer")
  run_batch(edit ledger, mixer, "aspirin", 1)
  ledger.record_cleaning(mixer, :full, hour(3))
  ledger.change_hold_times(mixer, hours(72, 48), hour(30), note)
  ledger.record_cleaning(mixer, :full, hour(31))
  ledger.strike_record(mixer, 3, hour(32), note)
  expect ledger.check_entry(mixer, "aspirin", hour(32)) == :no(:needs_extended_cleaning(hour(26)))
}

test "a standing change holds back the strike of an earlier exit" {
  var ledger = Ledger.new()
  mixer = add_clean_vessel(edit ledger, "mixer")
  run_batch(edit ledger, mixer, "aspirin", 1)
  ledger.change_hold_times(mixer, hours(72, 24), hour(3), note)
  expect ledger.strike_record(mixer, 2, hour(4), note) fails :not_latest
  for position in [3, 2] { ledger.strike_record(mixer, position, hour(4), note) }
  expect ledger.vessel(mixer) is some(found)
    and found.condition == :in_use(ledger.batches_of(mixer)[0])
    and found.history.size == 6
}

test "whether a change holds back a strike goes by its position, and not by its date" {
  var ledger = Ledger.new()
  mixer = add_clean_vessel(edit ledger, "mixer")
  batch = ledger.record_entry(mixer, "aspirin", hour(2))
  ledger.change_hold_times(mixer, hours(96, 24), hour(9), note)
  ledger.record_exit(batch, hour(6))
  ledger.strike_record(mixer, 3, hour(10), note)
  expect ledger.strike_record(mixer, 1, hour(10), note) fails :not_latest
}

test "striking a change lifts the expiry that a deviation kept, but not its refusal" {
  var ledger = Ledger.new()
  mixer = add_clean_vessel(edit ledger, "mixer")
  ledger.change_hold_times(mixer, hours(72, 4), hour(0), note)
  run_batch(edit ledger, mixer, "aspirin", 1)
  _ = run_deviation(edit ledger, mixer, "aspirin", 10)
  expect ledger.vessel(mixer)?.condition == :dirty(hour(6))

  ledger.strike_record(mixer, 1, hour(11), note)
  expect ledger.vessel(mixer)?.condition == :dirty(hour(35))
  expect ledger.deviations_of(mixer)
    == listing(ledger, mixer, [(1, :needs_extended_cleaning(hour(6)))])
  ledger.record_cleaning(mixer, :full, hour(12))
}

test "a change that's dated far ahead holds back other changes until it's struck" {
  var ledger = Ledger.new()
  mixer = add_clean_vessel(edit ledger, "mixer")
  ledger.change_hold_times(mixer, hours(96, 48), hour(9000), note)
  expect ledger.vessel(mixer)?.holds == hours(96, 48)
  expect ledger.vessel(mixer)?.condition == :clean(hour(72))
  shorter = hours(48, 24)
  expect ledger.change_hold_times(mixer, shorter, hour(5), note) fails :out_of_order(hour(9000))

  ledger.strike_record(mixer, 1, hour(5), note)
  ledger.change_hold_times(mixer, shorter, hour(5), note)
  expect ledger.vessel(mixer)?.condition == :clean(hour(48))
}
