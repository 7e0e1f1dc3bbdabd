// A change of hold times has a date of its own, which may be ahead of its vessel's other records.
import cleanhold { Deviation, HoldTimes, Ledger }
import ./plant { add_clean_vessel, hour, hours, run_batch }

const note = "VR-17"

test "a change doesn't hold back an earlier exit, so the dirty-hold time starts when it should" {
  var ledger = Ledger.new()
  mixer = add_clean_vessel(edit ledger, "mixer")
  batch = ledger.record_entry(mixer, "aspirin", hour(2))
  ledger.change_hold_times(mixer, hours(96, 24), hour(9), note)
  ledger.record_exit(batch, hour(6))
  expect ledger.record_cleaning(mixer, :full, hour(32)) fails :needs_extended_cleaning(hour(30))
  expect ledger.vessel(mixer) is some(found)
    and found.condition == :dirty(hour(30))
    and found.history.map(record => record.at) == [hour(0), hour(2), hour(9), hour(6)]
}

test "a change holds back no earlier entry, but does hold back an earlier change" {
  var ledger = Ledger.new()
  mixer = add_clean_vessel(edit ledger, "mixer")
  ledger.change_hold_times(mixer, hours(96, 24), hour(9), note)
  batch = ledger.record_entry(mixer, "penicillin", hour(5))
  expect ledger.check_entry(mixer, "aspirin", hour(10)) == :no(:in_use)
  expect ledger.change_hold_times(mixer, hours(96, 48), hour(each(8, 4)), note) fails :out_of_order(
    hour(9)
  )
  expect ledger.record_exit(batch, hour(4)) fails :out_of_order(hour(5))
}

test "a cleaning that's dated before a change starts a hold that the change measures again" {
  var ledger = Ledger.new()
  mixer = add_clean_vessel(edit ledger, "mixer")
  run_batch(edit ledger, mixer, "aspirin", 1)
  ledger.change_hold_times(mixer, hours(96, 24), hour(20), note)
  ledger.record_cleaning(mixer, :full, hour(4))
  expect ledger.vessel(mixer)?.condition == :clean(hour(100))
  expect ledger.check_entry(mixer, "aspirin", hour(100)) == :yes
  expect ledger.check_entry(mixer, "aspirin", hour(101)) == :no(:clean_hold_expired(hour(100)))
}

test "a hold that runs out before a waiting change's date stays ended" {
  var ledger = Ledger.new()
  mixer = add_clean_vessel(edit ledger, "mixer")
  batch = ledger.record_entry(mixer, "aspirin", hour(2))
  ledger.change_hold_times(mixer, hours(72, 48), hour(40), note)
  ledger.record_exit(batch, hour(6))
  expect ledger.vessel(mixer) is some(found)
    and found.holds == hours(72, 48)
    and found.condition == :dirty(hour(30))
  expect ledger.record_cleaning(mixer, :full, hour(41)) fails :needs_extended_cleaning(hour(30))
}

test "a shorter time that's dated ahead waits for its time, even when a strike judges again" {
  var ledger = Ledger.new()
  mixer = add_clean_vessel(edit ledger, "mixer")
  ledger.change_hold_times(mixer, hours(24, 24), hour(60), note)
  expect ledger.vessel(mixer)?.condition == :clean(hour(24))
  expect ledger.check_entry(mixer, "aspirin", hour(60)) == :no(:clean_hold_expired(hour(24)))
  expect ledger.check_entry(mixer, "aspirin", hour(60) - 1us) == :yes
  expect ledger.check_entry(mixer, "aspirin", hour(50)) == :yes

  run_batch(edit ledger, mixer, "aspirin", 50)
  ledger.record_cleaning(mixer, :full, hour(52))
  expect ledger.vessel(mixer)?.condition == :clean(hour(76))
  ledger.record_cleaning(mixer, :full, hour(53))
  ledger.strike_record(mixer, 4, hour(54), note)
  expect ledger.deviations_of(mixer).is_empty()
}

test "a deviation that's dated before a change keeps the expiry that it missed" {
  var ledger = Ledger.new()
  mixer = add_clean_vessel(edit ledger, "mixer")
  run_batch(edit ledger, mixer, "aspirin", 1)
  ledger.change_hold_times(mixer, hours(72, 4), hour(20), note)
  in_time = ledger.record_deviation(mixer, "aspirin", hour(10), note)
  ledger.record_exit(in_time, hour(11))
  late = ledger.record_deviation(mixer, "aspirin", hour(20), note)
  ledger.record_exit(late, hour(21))
  expect ledger.vessel(mixer)?.condition == :dirty(hour(15))
  expect ledger.deviations_of(mixer) == [
    Deviation { batch: in_time, refusal: :needs_cleaning },
    Deviation { batch: late, refusal: :needs_extended_cleaning(hour(15)) },
  ]
}

test "each waiting change has to find the hold still running under the one before it" {
  var ledger = Ledger.new()
  mixer = add_clean_vessel(edit ledger, "mixer")
  for (clean, at) in [(10, 20), (200, 30), (300, 40)] {
    ledger.change_hold_times(mixer, hours(clean, 24), hour(at), note)
  }

  for (cleaned, until) in [(5, 15), (19, 29), (20, 320)] {
    ledger.record_cleaning(mixer, :full, hour(cleaned))
    expect ledger.vessel(mixer)?.condition == :clean(hour(until))
  }
}

test "a hold can be measured at either end of time" {
  var ledger = Ledger.new()
  forever = Duration.from_ms(Int.max_value())
  (first, last) = (hour(0) - forever, hour(0) + forever)
  mixer = ledger.add_vessel("mixer", HoldTimes { clean: forever, dirty: forever })
  ledger.change_hold_times(mixer, hours(1, 1), each(hour(0), last), note)
  ledger.record_cleaning(mixer, :full, first)
  expect ledger.check_entry(mixer, "aspirin", hour(-1)) == :yes
  expect ledger.vessel(mixer)?.condition == :clean(first + 1h)
}
