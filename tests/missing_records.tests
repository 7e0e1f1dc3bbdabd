// A record is found to be missing, and is put in by README.md's steps.
import cleanhold { Deviation, Ledger }
import ./plant { add_clean_vessel, hour, hours, run_batch, run_deviation }

const note = "found in the logbook"

test "a deviation that's found late is listed, and so is the batch that it contaminated" {
  var ledger = Ledger.new()
  mixer = add_clean_vessel(edit ledger, "mixer")
  ledger.allow_campaign_reuse(mixer, "aspirin", 5, hour(0))
  for start in [1, 5] { run_batch(edit ledger, mixer, "aspirin", start) }
  expect ledger.record_deviation(mixer, "penicillin", hour(3), note) fails :out_of_order(hour(6))

  for position in [5, 4] { ledger.strike_record(mixer, position, hour(7), note) }
  penicillin = run_deviation(edit ledger, mixer, "penicillin", 3)
  expect ledger.record_entry(mixer, "aspirin", hour(5)) fails :needs_cleaning
  aspirin = run_deviation(edit ledger, mixer, "aspirin", 5)
  expect ledger.deviations_of(mixer) == [
    Deviation { batch: penicillin, refusal: :needs_cleaning },
    Deviation { batch: aspirin, refusal: :needs_cleaning },
  ]
}

test "a change that's found late goes in before one that was already waiting" {
  var ledger = Ledger.new()
  mixer = add_clean_vessel(edit ledger, "mixer")
  ledger.change_hold_times(mixer, hours(96, 48), hour(60), note)
  run_batch(edit ledger, mixer, "aspirin", 50)

  for position in [3, 2] { ledger.strike_record(mixer, position, hour(52), note) }
  expect ledger.change_hold_times(mixer, hours(24, 24), hour(10), note) fails :out_of_order(
    hour(60)
  )
  ledger.strike_record(mixer, 1, hour(52), note)
  ledger.change_hold_times(mixer, hours(24, 24), hour(10), note)
  ledger.change_hold_times(mixer, hours(96, 48), hour(60), note)
  batch = run_deviation(edit ledger, mixer, "aspirin", 50)
  expect ledger.deviations_of(mixer)
    == [Deviation { batch, refusal: :clean_hold_expired(hour(24)) }]
  expect ledger.vessel(mixer)?.condition == :dirty(hour(99))
}
