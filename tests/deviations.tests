// A deviation is an entry that the rules forbid, but that happened anyway.
import cleanhold { Batch, Deviation, Ledger, Record, Refusal, Report, VesselId }
import ./plant { add_clean_vessel, holds, hour, run_batch, run_deviation }

const note = "charged by mistake"

test "a deviation ends a campaign, whatever the opt-ins, until a cleaning" {
  var ledger = Ledger.new()
  mixer = add_clean_vessel(edit ledger, "mixer")
  ledger.allow_campaign_reuse(mixer, "aspirin", 5, hour(0))
  run_batch(edit ledger, mixer, "aspirin", 1)
  expect ledger.record_deviation(mixer, "aspirin", hour(3), note) fails :not_a_deviation
  expect ledger.record_deviation(mixer, "penicillin", hour(3), "  ") fails :no_note

  batch = ledger.record_deviation(mixer, "penicillin", hour(3), note)
  expect ledger.record_deviation(mixer, "penicillin", hour(4), note) fails :in_use
  ledger.record_exit(batch, hour(6))
  expect ledger.vessel(mixer) is some(found)
    and found.last_product == "penicillin"
    and found.batch_count == 2
    and found.condition == :dirty(hour(30))

  ledger.allow_campaign_reuse(mixer, "penicillin", 5, hour(6))
  product = each("aspirin", "penicillin")
  expect ledger.check_entry(mixer, product, hour(7)) == :no(:needs_cleaning)
  ledger.record_cleaning(mixer, :full, hour(30))
  expect ledger.check_entry(mixer, product, hour(30)) == :yes
  expect ledger.deviations_of(mixer) == [Deviation { batch, refusal: :needs_cleaning }]

  // The cleaning lets campaigns run again.
  for start in [30, 31] { run_batch(edit ledger, mixer, product, start) }
}

test "a vessel that was overdue when a deviation entered keeps its old expiry" {
  var ledger = Ledger.new()
  mixer = add_clean_vessel(edit ledger, "mixer")
  run_batch(edit ledger, mixer, "aspirin", 1)
  batch = run_deviation(edit ledger, mixer, "aspirin", 30)
  expect ledger.deviations_of(mixer)
    == [Deviation { batch, refusal: :needs_extended_cleaning(hour(26)) }]
  expect ledger.vessel(mixer)?.condition == :dirty(hour(26))
  expect ledger.record_cleaning(mixer, :full, hour(32)) fails :needs_extended_cleaning(hour(26))
  ledger.record_cleaning(mixer, :extended, hour(32))
  expect ledger.check_entry(mixer, "aspirin", hour(32)) == :yes

  run_batch(edit ledger, mixer, "aspirin", 32)
  expect ledger.vessel(mixer)?.condition == :dirty(hour(57))
}

test "a deviation at the last instant of the dirty-hold time starts that time afresh" {
  var ledger = Ledger.new()
  mixer = add_clean_vessel(edit ledger, "mixer")
  run_batch(edit ledger, mixer, "aspirin", 1)
  _ = run_deviation(edit ledger, mixer, "aspirin", 26)
  expect ledger.check_entry(mixer, "aspirin", hour(51)) == :no(:needs_cleaning)
  expect ledger.check_entry(mixer, "aspirin", hour(52)) == :no(:needs_extended_cleaning(hour(51)))
}

test "each deviation keeps its refusal and its note, and its batch is like any other" {
  var ledger = Ledger.new()
  dryer = ledger.add_vessel("dryer", holds)
  vessel = ledger.add_vessel("mixer", holds)
  first = run_deviation(edit ledger, vessel, "aspirin", 1)
  ledger.record_cleaning(vessel, :full, hour(3))
  second = ledger.record_deviation(vessel, "aspirin", hour(80), " see DEV-7\n")

  refusal = Refusal.clean_hold_expired(hour(75))
  report = Report { batch: second, refusal, note: " see DEV-7\n" }
  expect ledger.deviations_of(vessel)
    == [Deviation { batch: first, refusal: :never_cleaned }, Deviation { batch: second, refusal }]
  expect ledger.deviations_of(dryer).is_empty()
  expect ledger.vessel(vessel)?.history.last()
    == Record { at: hour(80), vessel, product: "aspirin", event: :deviated(Box.of(report)) }
  expect ledger.batches_of(vessel) == [first, second] and ledger.vessel_of(second) == vessel
  expect ledger.batch(second) == Batch { product: "aspirin", entered_at: hour(80) }
}

test "a deviation is refused for its note first, and then as an entry is, and uses up no id" {
  var ledger = Ledger.new()
  mixer = add_clean_vessel(edit ledger, "mixer")
  first = ledger.record_entry(mixer, "aspirin", hour(2))
  blank = each("", "\t\r\n", "\u{a0}\u{3000}")
  expect ledger.record_deviation(VesselId.from_number(9), "aspirin", hour(1), blank) fails :no_note
  expect ledger.record_deviation(mixer, "aspirin", hour(1), blank) fails :no_note
  expect ledger.record_deviation(mixer, "aspirin", hour(1), note) fails :out_of_order(hour(2))
  expect ledger.record_deviation(mixer, "aspirin", hour(2), note) fails :in_use

  ledger.record_exit(first, hour(3))
  expect ledger.record_deviation(mixer, "aspirin", hour(3), note).number() == 1
}
