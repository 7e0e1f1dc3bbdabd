// Work sets a vessel's time order. An opt-in or a change of hold times may be dated ahead of it,
// and holds no work back.
import cleanhold { Ledger, Record }
import ./plant { add_clean_vessel, holds, hour, hours, run_batch }

const note = "VR-17"

test "nothing can be dated before the latest cleaning, entry or exit, whose time is quoted" {
  var ledger = Ledger.new()
  mixer = add_clean_vessel(edit ledger, "mixer")
  run_batch(edit ledger, mixer, "aspirin", 1)
  ledger.allow_campaign_reuse(mixer, "aspirin", 3, hour(48))
  expect ledger.allow_campaign_reuse(mixer, "aspirin", 3, hour(1)) fails :out_of_order(hour(2))
  expect ledger.record_cleaning(mixer, :full, hour(1)) fails :out_of_order(hour(2))
  expect ledger.check_entry(mixer, "aspirin", hour(1)) == :no(:out_of_order(hour(2)))
  expect ledger.check_entry(mixer, "aspirin", hour(48)) == :no(:needs_extended_cleaning(hour(26)))
}

test "an opt-in doesn't hold back an earlier exit, so the dirty-hold time starts when it should" {
  var ledger = Ledger.new()
  vessel = add_clean_vessel(edit ledger, "mixer")
  batch = ledger.record_entry(vessel, "aspirin", hour(2))
  ledger.allow_campaign_reuse(vessel, "ibuprofen", 3, hour(9))
  ledger.record_exit(batch, hour(6))
  expect ledger.vessel(vessel)?.condition == :dirty(hour(30))
  expect ledger.record_cleaning(vessel, :full, hour(32)) fails :needs_extended_cleaning(hour(30))

  expect ledger.vessel(vessel) is some(mixer)
    and mixer.history == [
      Record { at: hour(0), vessel, product: none, event: :cleaned(:full) },
      Record { at: hour(2), vessel, product: "aspirin", event: :entered(batch) },
      Record { at: hour(9), vessel, product: "ibuprofen", event: :reuse_allowed(3) },
      Record { at: hour(6), vessel, product: "aspirin", event: :exited(batch) },
    ]
}

test "an opt-in that's dated ahead holds back no earlier record, whatever its product" {
  var ledger = Ledger.new()
  mixer = add_clean_vessel(edit ledger, "mixer")
  dryer = add_clean_vessel(edit ledger, "dryer")
  batch = ledger.record_entry(dryer, "ibuprofen", hour(1))
  for vessel in [mixer, dryer] { ledger.allow_campaign_reuse(vessel, "aspirin", 3, hour(48)) }

  ledger.record_cleaning(mixer, :full, hour(2))
  _ = ledger.record_entry(mixer, each("ibuprofen", "aspirin"), hour(2))
  ledger.record_exit(batch, hour(2))
  expect ledger.vessel(mixer)?.condition is some(:in_use(_))
  expect ledger.vessel(dryer)?.condition == :dirty(hour(26))
}

test "a change doesn't hold back an earlier exit, so the dirty-hold time starts when it should" {
  var ledger = Ledger.new()
  mixer = add_clean_vessel(edit ledger, "mixer")
  batch = ledger.record_entry(mixer, "aspirin", hour(2))
  ledger.change_hold_times(mixer, hours(96, 24), hour(9), note)
  ledger.record_exit(batch, hour(6))
  expect ledger.record_cleaning(mixer, :full, hour(32)) fails :needs_extended_cleaning(hour(30))
  expect ledger.vessel(mixer) is some(found)
    and found.condition == :dirty(hour(30))
    and found.history.map(record => record.at) == [hour(0), hour(2), hour(9), hour(6)]
}

test "a change holds back no earlier entry, but does hold back an earlier change" {
  var ledger = Ledger.new()
  mixer = add_clean_vessel(edit ledger, "mixer")
  ledger.change_hold_times(mixer, hours(96, 24), hour(9), note)
  batch = ledger.record_entry(mixer, "penicillin", hour(5))
  expect ledger.check_entry(mixer, "aspirin", hour(10)) == :no(:in_use)
  expect ledger.change_hold_times(mixer, hours(96, 48), hour(each(8, 4)), note) fails :out_of_order(
    hour(9)
  )
  expect ledger.record_exit(batch, hour(4)) fails :out_of_order(hour(5))
}

test "a vessel that was never cleaned stays so, and its change holds back only a change" {
  var ledger = Ledger.new()
  mixer = ledger.add_vessel("mixer", holds)
  ledger.change_hold_times(mixer, hours(96, 48), hour(5), note)
  expect ledger.check_entry(mixer, "aspirin", hour(5)) == :no(:never_cleaned)
  expect ledger.change_hold_times(mixer, holds, hour(4), note) fails :out_of_order(hour(5))
  ledger.allow_campaign_reuse(mixer, "aspirin", 2, hour(4))
  ledger.record_cleaning(mixer, :full, hour(4))
  expect ledger.vessel(mixer)?.condition == :clean(hour(100))
  ledger.record_cleaning(mixer, :full, hour(5))
  expect ledger.vessel(mixer)?.condition == :clean(hour(101))
}
