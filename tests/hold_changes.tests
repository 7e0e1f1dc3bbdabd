// A vessel's hold times are revalidated, and it keeps its history.
import cleanhold { Deviation, HoldChange, HoldTimes, Ledger, Record, VesselId }
import ./plant { add_clean_vessel, holds, hour, hours, run_batch, vessel_in }

const note = "VR-17"

test "a running clean hold is measured by the new time, and the history has the change" {
  var ledger = Ledger.new()
  vessel = add_clean_vessel(edit ledger, "mixer")
  dryer = add_clean_vessel(edit ledger, "dryer")
  ledger.change_hold_times(vessel, hours(96, 48), hour(10), note)
  expect ledger.check_entry(vessel, "aspirin", hour(9)) == :yes
  expect ledger.check_entry(vessel, "aspirin", hour(96)) == :yes
  expect ledger.check_entry(vessel, "aspirin", hour(97)) == :no(:clean_hold_expired(hour(96)))

  change = HoldChange { holds: hours(96, 48), note }
  mixer = vessel_in(ledger, vessel)
  expect mixer.holds == hours(96, 48) and mixer.original_holds == hours(72, 24)
  expect mixer.condition == :clean(hour(96)) and mixer.history.size == 2
  expect mixer.history[1]
    == Record { at: hour(10), vessel, product: none, event: :holds_changed(Box.of(change)) }
  expect ledger.vessel(dryer)?.holds == holds
}

test "a running dirty hold is measured by the new time, and the last contents stay" {
  var ledger = Ledger.new()
  mixer = add_clean_vessel(edit ledger, "mixer")
  run_batch(edit ledger, mixer, "aspirin", 1)
  ledger.change_hold_times(mixer, hours(72, 48), hour(20), note)
  expect ledger.vessel(mixer) is some(found)
    and found.condition == :dirty(hour(50))
    and found.last_product == "aspirin"
    and found.batch_count == 1
  expect ledger.check_entry(mixer, "aspirin", hour(30)) == :no(:needs_cleaning)
  ledger.record_cleaning(mixer, :full, hour(50))
  expect ledger.vessel(mixer)?.condition == :clean(hour(122))
}

test "a shorter time can end a hold on the spot" {
  var ledger = Ledger.new()
  mixer = add_clean_vessel(edit ledger, "mixer")
  run_batch(edit ledger, mixer, "aspirin", 1)
  ledger.change_hold_times(mixer, hours(72, 12), hour(20), note)
  expect ledger.vessel(mixer)?.condition == :dirty(hour(14))
  expect ledger.record_cleaning(mixer, :full, hour(20)) fails :needs_extended_cleaning(hour(14))
  ledger.record_cleaning(mixer, :extended, hour(21))
  expect ledger.check_entry(mixer, "aspirin", hour(21)) == :yes
  expect ledger.deviations_of(mixer).is_empty()

  ledger.change_hold_times(mixer, hours(0, 12), hour(22), note)
  expect ledger.check_entry(mixer, "aspirin", hour(22)) == :no(:clean_hold_expired(hour(21)))
}

test "a batch in the vessel doesn't stop a change, and its campaign goes on by the new time" {
  var ledger = Ledger.new()
  mixer = add_clean_vessel(edit ledger, "mixer")
  ledger.allow_campaign_reuse(mixer, "aspirin", 3, hour(0))
  batch = ledger.record_entry(mixer, "aspirin", hour(1))
  ledger.change_hold_times(mixer, hours(72, 6), hour(3), note)
  expect ledger.check_entry(mixer, "aspirin", hour(3)) == :no(:in_use)
  expect ledger.record_exit(batch, hour(0)) fails :out_of_order(hour(1))
  ledger.record_exit(batch, hour(4))
  expect ledger.vessel(mixer)?.condition == :dirty(hour(10))
  expect ledger.check_entry(mixer, "aspirin", hour(10)) == :yes
  expect ledger.check_entry(mixer, "aspirin", hour(11)) == :no(:needs_extended_cleaning(hour(10)))
}

test "a change is refused for its note, then its vessel and then its time" {
  var ledger = Ledger.new()
  mixer = add_clean_vessel(edit ledger, "mixer")
  run_batch(edit ledger, mixer, "aspirin", 1)
  unknown = VesselId.from_number(9)
  longer = hours(96, 48)
  blank = each("", " \n", "\u{a0}")
  expect ledger.change_hold_times(unknown, longer, hour(1), blank) fails :no_note
  expect ledger.change_hold_times(mixer, longer, hour(1), blank) fails :no_note
  expect ledger.change_hold_times(unknown, longer, hour(1), note) fails :unknown_vessel
  expect ledger.change_hold_times(mixer, longer, hour(1), note) fails :out_of_order(hour(2))
  expect ledger.vessel(mixer) is some(found) and found.holds == holds and found.history.size == 3
}

test "a vessel that was never cleaned stays so, and its change holds back only a change" {
  var ledger = Ledger.new()
  mixer = ledger.add_vessel("mixer", holds)
  ledger.change_hold_times(mixer, hours(96, 48), hour(5), note)
  expect ledger.check_entry(mixer, "aspirin", hour(5)) == :no(:never_cleaned)
  expect ledger.change_hold_times(mixer, holds, hour(4), note) fails :out_of_order(hour(5))
  ledger.allow_campaign_reuse(mixer, "aspirin", 2, hour(4))
  ledger.record_cleaning(mixer, :full, hour(4))
  expect ledger.vessel(mixer)?.condition == :clean(hour(100))
  ledger.record_cleaning(mixer, :full, hour(5))
  expect ledger.vessel(mixer)?.condition == :clean(hour(101))
}

test "an overdue vessel needs its extended cleaning, whatever the new times" {
  var ledger = Ledger.new()
  mixer = add_clean_vessel(edit ledger, "mixer")
  ledger.allow_campaign_reuse(mixer, "aspirin", 3, hour(0))
  run_batch(edit ledger, mixer, "aspirin", 1)
  ledger.change_hold_times(mixer, hours(96, each(12, 24, 48)), hour(26) + 1us, note)
  expect ledger.check_entry(mixer, "aspirin", hour(27)) == :no(:needs_extended_cleaning(hour(26)))
  expect ledger.record_cleaning(mixer, :full, hour(27)) fails :needs_extended_cleaning(hour(26))
  ledger.record_cleaning(mixer, :extended, hour(27))
  expect ledger.vessel(mixer)?.condition == :clean(hour(123))
}

test "a change doesn't lift the expiry that a deviation kept, or take it off the list" {
  var ledger = Ledger.new()
  mixer = add_clean_vessel(edit ledger, "mixer")
  run_batch(edit ledger, mixer, "aspirin", 1)
  batch = ledger.record_deviation(mixer, "aspirin", hour(30), "charged by mistake")
  ledger.change_hold_times(mixer, hours(72, 48), hour(31), note)
  ledger.record_exit(batch, hour(32))
  ledger.change_hold_times(mixer, hours(72, 96), hour(32), note)
  expect ledger.record_cleaning(mixer, :full, hour(32)) fails :needs_extended_cleaning(hour(26))
  expect ledger.deviations_of(mixer)
    == [Deviation { batch, refusal: :needs_extended_cleaning(hour(26)) }]
}

test "a clean hold that has run out stays so, whatever the new times" {
  var ledger = Ledger.new()
  mixer = add_clean_vessel(edit ledger, "mixer")
  ledger.change_hold_times(mixer, hours(each(48, 72, 96), 24), hour(72) + 1us, note)
  expect ledger.check_entry(mixer, "aspirin", hour(80)) == :no(:clean_hold_expired(hour(72)))
}

test "a hold is still running at its last instant" {
  var ledger = Ledger.new()
  mixer = add_clean_vessel(edit ledger, "mixer")
  ledger.change_hold_times(mixer, hours(96, 24), hour(72), note)
  run_batch(edit ledger, mixer, "aspirin", 96)
  ledger.change_hold_times(mixer, hours(96, 48), hour(121), note)
  expect ledger.vessel(mixer)?.condition == :dirty(hour(145))
}

test "a hold is measured from its start, even after a time too long to add to it" {
  var ledger = Ledger.new()
  mixer = add_clean_vessel(edit ledger, "mixer")
  forever = Duration.from_ms(Int.max_value())
  ledger.change_hold_times(mixer, HoldTimes { clean: forever, dirty: forever }, hour(1), note)
  ledger.change_hold_times(mixer, hours(96, 48), hour(80), note)
  expect ledger.vessel(mixer)?.condition == :clean(hour(96))
}
