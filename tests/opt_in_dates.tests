// An opt-in has a date of its own, which may be ahead of its vessel's other records.
import cleanhold { Ledger, Record }
import ./plant { add_clean_vessel, hour, run_batch }

test "an opt-in doesn't hold back an earlier exit, so the dirty-hold time starts when it should" {
  var ledger = Ledger.new()
  vessel = add_clean_vessel(edit ledger, "mixer")
  batch = ledger.record_entry(vessel, "aspirin", hour(2))
  ledger.allow_campaign_reuse(vessel, "ibuprofen", 3, hour(9))
  ledger.record_exit(batch, hour(6))
  expect ledger.vessel(vessel)?.condition == :dirty(hour(30))
  expect ledger.record_cleaning(vessel, :full, hour(32)) fails :needs_extended_cleaning(hour(30))

  expect ledger.vessel(vessel) is some(mixer)
    and mixer.history == [
      Record { at: hour(0), vessel, product: none, event: :cleaned(:full) },
      Record { at: hour(2), vessel, product: "aspirin", event: :entered(batch) },
      Record { at: hour(9), vessel, product: "ibuprofen", event: :reuse_allowed(3) },
      Record { at: hour(6), vessel, product: "aspirin", event: :exited(batch) },
    ]
}

test "an opt-in that's dated ahead holds back no earlier record, whatever its product" {
  var ledger = Ledger.new()
  mixer = add_clean_vessel(edit ledger, "mixer")
  dryer = add_clean_vessel(edit ledger, "dryer")
  batch = ledger.record_entry(dryer, "ibuprofen", hour(1))
  for vessel in [mixer, dryer] { ledger.allow_campaign_reuse(vessel, "aspirin", 3, hour(48)) }

  ledger.record_cleaning(mixer, :full, hour(2))
  _ = ledger.record_entry(mixer, each("ibuprofen", "aspirin"), hour(2))
  ledger.record_exit(batch, hour(2))
  expect ledger.vessel(mixer)?.condition is some(:in_use(_))
  expect ledger.vessel(dryer)?.condition == :dirty(hour(26))
}

test "an opt-in that's dated ahead waits for its time" {
  var ledger = Ledger.new()
  mixer = add_clean_vessel(edit ledger, "mixer")
  ledger.allow_campaign_reuse(mixer, "aspirin", 3, hour(20))
  run_batch(edit ledger, mixer, "aspirin", 1)
  expect ledger.check_entry(mixer, "aspirin", hour(19)) == :no(:needs_cleaning)
  expect ledger.check_entry(mixer, "aspirin", hour(20) - 1us) == :no(:needs_cleaning)
  expect ledger.check_entry(mixer, "aspirin", hour(20)) == :yes
  expect ledger.check_entry(mixer, "ibuprofen", hour(20)) == :no(:needs_cleaning)
}

test "a limit holds until the next one's date, and a later call can replace that one for good" {
  var ledger = Ledger.new()
  mixer = add_clean_vessel(edit ledger, "mixer")
  ledger.allow_campaign_reuse(mixer, "aspirin", 2, hour(0))
  ledger.allow_campaign_reuse(mixer, "aspirin", 5, hour(20))
  for start in [1, 3] { run_batch(edit ledger, mixer, "aspirin", start) }
  expect ledger.check_entry(mixer, "aspirin", hour(5)) == :no(:campaign_limit_reached(2))
  expect ledger.check_entry(mixer, "aspirin", hour(20)) == :yes
  expect ledger.vessel(mixer)?.campaign_limit("aspirin") == 5

  ledger.allow_campaign_reuse(mixer, "aspirin", 1, hour(5))
  expect ledger.check_entry(mixer, "aspirin", hour(4)) == :no(:campaign_limit_reached(2))
  expect ledger.check_entry(mixer, "aspirin", hour(5)) == :no(:campaign_limit_reached(1))
  expect ledger.check_entry(mixer, "aspirin", hour(20)) == :no(:campaign_limit_reached(1))
  expect ledger.vessel(mixer)?.campaign_limit("aspirin") == 1
  expect ledger.vessel(mixer) is some(found)
    and found.history.filter(record => record.event is :reuse_allowed(_)) == [
      Record { at: hour(0), vessel: mixer, product: "aspirin", event: :reuse_allowed(2) },
      Record { at: hour(20), vessel: mixer, product: "aspirin", event: :reuse_allowed(5) },
      Record { at: hour(5), vessel: mixer, product: "aspirin", event: :reuse_allowed(1) },
    ]
}

test "an entry that's recorded late goes by the limit at its own time" {
  var ledger = Ledger.new()
  mixer = add_clean_vessel(edit ledger, "mixer")
  ledger.allow_campaign_reuse(mixer, "aspirin", 3, hour(0))
  run_batch(edit ledger, mixer, "aspirin", 1)
  ledger.allow_campaign_reuse(mixer, "aspirin", 1, hour(9))
  expect ledger.record_entry(mixer, "aspirin", hour(9)) fails :campaign_limit_reached(1)

  batch = ledger.record_entry(mixer, "aspirin", hour(8))
  ledger.record_exit(batch, hour(10))
  expect ledger.check_entry(mixer, "aspirin", hour(11)) == :no(:campaign_limit_reached(1))
}

test "nothing can be dated before the latest cleaning, entry or exit, whose time is quoted" {
  var ledger = Ledger.new()
  mixer = add_clean_vessel(edit ledger, "mixer")
  run_batch(edit ledger, mixer, "aspirin", 1)
  ledger.allow_campaign_reuse(mixer, "aspirin", 3, hour(48))
  expect ledger.allow_campaign_reuse(mixer, "aspirin", 3, hour(1)) fails :out_of_order(hour(2))
  expect ledger.record_cleaning(mixer, :full, hour(1)) fails :out_of_order(hour(2))
  expect ledger.check_entry(mixer, "aspirin", hour(1)) == :no(:out_of_order(hour(2)))
  expect ledger.check_entry(mixer, "aspirin", hour(48)) == :no(:needs_extended_cleaning(hour(26)))
}
