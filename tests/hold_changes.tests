// A vessel's hold times are revalidated, and it keeps its history.
import cleanhold { Deviation, HoldChange, HoldTimes, Ledger, Record, VesselId }
import ./plant { add_clean_vessel, holds, hour, hours, run_batch, vessel_in }

const note = "VR-17"

test "a running clean hold is measured by the new time, and the history has the change" {
  var ledger = Ledger.new()
  vessel = add_clean_vessel(edit ledger, "mixer")
  dryer = add_clean_vessel(edit ledger, "dryer")
  ledger.change_hold_times(vessel, hours(96, 48), hour(10), note)
  expect ledger.check_entry(vessel, "aspirin", hour(9)) == :yes
  expect ledger.check_entry(vessel, "aspirin", hour(96)) == :yes
  expect ledger.check_entry(vessel, "aspirin", hour(97)) == :no(:clean_hold_expired(hour(96)))

  change = HoldChange { holds: hours(96, 48), note }
  mixer = vessel_in(ledger, vessel)
  expect mixer.holds == hours(96, 48) and mixer.original_holds == hours(72, 24)
  expect mixer.condition == :clean(hour(96)) and mixer.history.size == 2
  expect mixer.history[1]
    == Record { at: hour(10), vessel, product: none, event: :holds_changed(Box.of(change)) }
  expect ledger.vessel(dryer)?.holds == holds
}

test "a running dirty hold is measured by the new time, and the last contents stay" {
  var ledger = Ledger.new()
  mixer = add_clean_vessel(edit ledger, "mixer")
  run_batch(edit ledger, mixer, "aspirin", 1)
  ledger.change_hold_times(mixer, hours(72, 48), hour(20), note)
  expect ledger.vessel(mixer) is some(found)
    and found.condition == :dirty(hour(50))
    and found.last_product == "aspirin"
    and found.batch_count == 1
  expect ledger.check_entry(mixer, "aspirin", hour(30)) == :no(:needs_cleaning)
  ledger.record_cleaning(mixer, :full, hour(50))
  expect ledger.vessel(mixer)?.condition == :clean(hour(122))
}

test "a shorter time can end a hold on the spot" {
  var ledger = Ledger.new()
  mixer = add_clean_vessel(edit ledger, "mixer")
  run_batch(edit ledger, mixer, "aspirin", 1)
  ledger.change_hold_times(mixer, hours(72, 12), hour(20), note)
  expect ledger.vessel(mixer)?.condition == :dirty(hour(14))
  expect ledger.record_cleaning(mixer, :full, hour(20)) fails :needs_extended_cleaning(hour(14))
  ledger.record_cleaning(mixer, :extended, hour(21))
  expect ledger.check_entry(mixer, "aspirin", hour(21)) == :yes
  expect ledger.deviations_of(mixer).is_empty()

  ledger.change_hold_times(mixer, hours(0, 12), hour(22), note)
  expect ledger.check_entry(mixer, "aspirin", hour(22)) == :no(:clean_hold_expired(hour(21)))
}

test "a batch in the vessel doesn't stop a change, and its campaign goes on by the new time" {
  var ledger = Ledger.new()
  mixer = add_clean_vessel(edit ledger, "mixer")
  ledger.allow_campaign_reuse(mixer, "aspirin", 3, hour(0))
  batch = ledger.record_entry(mixer, "aspirin", hour(1))
  ledger.change_hold_times(mixer, hours(72, 6), hour(3), note)
  expect ledger.check_entry(mixer, "aspirin", hour(3)) == :no(:in_use)
  expect ledger.record_exit(batch, hour(0)) fails :out_of_order(hour(1))
  ledger.record_exit(batch, hour(4))
  expect ledger.vessel(mixer)?.condition == :dirty(hour(10))
  expect ledger.check_entry(mixer, "aspirin", hour(10)) == :yes
  expect ledger.check_entry(mixer, "aspirin", hour(11)) == :no(:needs_extended_cleaning(hour(10)))
}

test "a change is refused for its note, then its vessel and then its time" {
  var ledger = Ledger.new()
  mixer = add_clean_vessel(edit ledger, "mixer")
  run_batch(edit ledger, mixer, "aspirin", 1)
  unknown = VesselId.from_number(9)
  longer = hours(96, 48)
  blank = each("", " \n", "\u{a0}")
  expect ledger.change_hold_times(unknown, longer, hour(1), blank) fails :no_note
  expect ledger.change_hold_times(mixer, longer, hour(1), blank) fails :no_note
  expect ledger.change_hold_times(unknown, longer, hour(1), note) fails :unknown_vessel
  expect ledger.change_hold_times(mixer, longer, hour(1), note) fails :out_of_order(hour(2))
  expect ledger.vessel(mixer) is some(found) and found.holds == holds and found.history.size == 3
}

test "an overdue vessel needs its extended cleaning, whatever the new times" {
  var ledger = Ledger.new()
  mixer = add_clean_vessel(edit ledger, "mixer")
  ledger.allow_campaign_reuse(mixer, "aspirin", 3, hour(0))
  run_batch(edit ledger, mixer, "aspirin", 1)
  ledger.change_hold_times(mixer, hours(96, each(12, 24, 48)), hour(26) + 1us, note)
  expect ledger.check_entry(mixer, "aspirin", hour(27)) == :no(:needs_extended_cleaning(hour(26)))
  expect ledger.record_cleaning(mixer, :full, hour(27)) fails :needs_extended_cleaning(hour(26))
  ledger.record_cleaning(mixer, :extended, hour(27))
  expect ledger.vessel(mixer)?.condition == :clean(hour(123))
}

test "a change doesn't lift the expiry that a deviation kept, or take it off the list" {
  var ledger = Ledger.new()
  mixer = add_clean_vessel(edit ledger, "mixer")
  run_batch(edit ledger, mixer, "aspirin", 1)
  batch = ledger.record_deviation(mixer, "aspirin", hour(30), "charged by mistake")
  ledger.change_hold_times(mixer, hours(72, 48), hour(31), note)
  ledger.record_exit(batch, hour(32))
  ledger.change_hold_times(mixer, hours(72, 96), hour(32), note)
  expect ledger.record_cleaning(mixer, :full, hour(32)) fails :needs_extended_cleaning(hour(26))
  expect ledger.deviations_of(mixer)
    == [Deviation { batch, refusal: :needs_extended_cleaning(hour(26)) }]
}

test "a clean hold that has run out stays so, whatever the new times" {
  var ledger = Ledger.new()
  mixer = add_clean_vessel(edit ledger, "mixer")
  ledger.change_hold_times(mixer, hours(each(48, 72, 96), 24), hour(72) + 1us, note)
  expect ledger.check_entry(mixer, "aspirin", hour(80)) == :no(:clean_hold_expired(hour(72)))
}

test "a hold is still running at its last instant" {
  var ledger = Ledger.new()
  mixer = add_clean_vessel(edit ledger, "mixer")
  ledger.change_hold_times(mixer, hours(96, 24), hour(72), note)
  run_batch(edit ledger, mixer, "aspirin", 96)
  ledger.change_hold_times(mixer, hours(96, 48), hour(121), note)
  expect ledger.vessel(mixer)?.condition == :dirty(hour(145))
}

test "a hold is measured from its start, even after a time too long to add to it" {
  var ledger = Ledger.new()
  mixer = add_clean_vessel(edit ledger, "mixer")
  forever = Duration.from_ms(Int.max_value())
  ledger.change_hold_times(mixer, HoldTimes { clean: forever, dirty: forever }, hour(1), note)
  ledger.change_hold_times(mixer, hours(96, 48), hour(80), note)
  expect ledger.vessel(mixer)?.condition == :clean(hour(96))
}

test "a longer time that's backdated to a running hold spares the vessel its extended cleaning" {
  var ledger = Ledger.new()
  mixer = add_clean_vessel(edit ledger, "mixer")
  run_batch(edit ledger, mixer, "aspirin", 1)
  expect ledger.record_cleaning(mixer, :full, hour(40)) fails :needs_extended_cleaning(hour(26))
  ledger.change_hold_times(mixer, hours(72, 48), hour(26), note)
  ledger.record_cleaning(mixer, :full, hour(40))
  expect ledger.vessel(mixer)?.condition == :clean(hour(112))
  expect ledger.deviations_of(mixer).is_empty()
}

test "a hold time of zero leaves just the instant that the hold starts" {
  var ledger = Ledger.new()
  mixer = add_clean_vessel(edit ledger, "mixer")
  ledger.change_hold_times(mixer, hours(0, 0), hour(0), note)
  ledger.record_exit(ledger.record_entry(mixer, "aspirin", hour(0)), hour(0))
  expect ledger.record_cleaning(mixer, :full, hour(1)) fails :needs_extended_cleaning(hour(0))
  ledger.record_cleaning(mixer, :full, hour(0))
  expect ledger.check_entry(mixer, "aspirin", hour(0)) == :yes
  expect ledger.check_entry(mixer, "aspirin", hour(1)) == :no(:clean_hold_expired(hour(0)))
}

// Changes that are dated ahead.

test "a cleaning that's dated before a change starts a hold that the change measures again" {
  var ledger = Ledger.new()
  mixer = add_clean_vessel(edit ledger, "mixer")
  run_batch(edit ledger, mixer, "aspirin", 1)
  ledger.change_hold_times(mixer, hours(96, 24), hour(20), note)
  ledger.record_cleaning(mixer, :full, hour(4))
  expect ledger.vessel(mixer)?.condition == :clean(hour(100))
  expect ledger.check_entry(mixer, "aspirin", hour(100)) == :yes
  expect ledger.check_entry(mixer, "aspirin", hour(101)) == :no(:clean_hold_expired(hour(100)))
}

test "a hold that runs out before a waiting change's date stays ended" {
  var ledger = Ledger.new()
  mixer = add_clean_vessel(edit ledger, "mixer")
  batch = ledger.record_entry(mixer, "aspirin", hour(2))
  ledger.change_hold_times(mixer, hours(72, 48), hour(40), note)
  ledger.record_exit(batch, hour(6))
  expect ledger.vessel(mixer) is some(found)
    and found.holds == hours(72, 48)
    and found.condition == :dirty(hour(30))
  expect ledger.record_cleaning(mixer, :full, hour(41)) fails :needs_extended_cleaning(hour(30))
}

test "a shorter time that's dated ahead waits for its time, even when a strike judges again" {
  var ledger = Ledger.new()
  mixer = add_clean_vessel(edit ledger, "mixer")
  ledger.change_hold_times(mixer, hours(24, 24), hour(60), note)
  expect ledger.vessel(mixer)?.condition == :clean(hour(24))
  expect ledger.check_entry(mixer, "aspirin", hour(60)) == :no(:clean_hold_expired(hour(24)))
  expect ledger.check_entry(mixer, "aspirin", hour(60) - 1us) == :yes
  expect ledger.check_entry(mixer, "aspirin", hour(50)) == :yes

  run_batch(edit ledger, mixer, "aspirin", 50)
  ledger.record_cleaning(mixer, :full, hour(52))
  expect ledger.vessel(mixer)?.condition == :clean(hour(76))
  ledger.record_cleaning(mixer, :full, hour(53))
  ledger.strike_record(mixer, 4, hour(54), note)
  expect ledger.deviations_of(mixer).is_empty()
}

test "a deviation that's dated before a change keeps the expiry that it missed" {
  var ledger = Ledger.new()
  mixer = add_clean_vessel(edit ledger, "mixer")
  run_batch(edit ledger, mixer, "aspirin", 1)
  ledger.change_hold_times(mixer, hours(72, 4), hour(20), note)
  in_time = ledger.record_deviation(mixer, "aspirin", hour(10), note)
  ledger.record_exit(in_time, hour(11))
  late = ledger.record_deviation(mixer, "aspirin", hour(20), note)
  ledger.record_exit(late, hour(21))
  expect ledger.vessel(mixer)?.condition == :dirty(hour(15))
  expect ledger.deviations_of(mixer) == [
    Deviation { batch: in_time, refusal: :needs_cleaning },
    Deviation { batch: late, refusal: :needs_extended_cleaning(hour(15)) },
  ]
}

test "each waiting change has to find the hold still running under the one before it" {
  var ledger = Ledger.new()
  mixer = add_clean_vessel(edit ledger, "mixer")
  for (clean, at) in [(10, 20), (200, 30), (300, 40)] {
    ledger.change_hold_times(mixer, hours(clean, 24), hour(at), note)
  }

  for (cleaned, until) in [(5, 15), (19, 29), (20, 320)] {
    ledger.record_cleaning(mixer, :full, hour(cleaned))
    expect ledger.vessel(mixer)?.condition == :clean(hour(until))
  }
}

test "a hold can be measured at either end of time" {
  var ledger = Ledger.new()
  forever = Duration.from_ms(Int.max_value())
  (first, last) = (hour(0) - forever, hour(0) + forever)
  mixer = ledger.add_vessel("mixer", HoldTimes { clean: forever, dirty: forever })
  ledger.change_hold_times(mixer, hours(1, 1), each(hour(0), last), note)
  ledger.record_cleaning(mixer, :full, first)
  expect ledger.check_entry(mixer, "aspirin", hour(-1)) == :yes
  expect ledger.vessel(mixer)?.condition == :clean(first + 1h)
}
