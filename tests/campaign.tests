import cleanhold { BatchLimit, Ledger }
import ./plant { add_clean_vessel, holds, hour, run_batch }

test "reuse is off until it's allowed, and the batch that has already run counts" {
  var ledger = Ledger.new()
  mixer = add_clean_vessel(edit ledger, "mixer")
  run_batch(edit ledger, mixer, "aspirin", 1)
  expect ledger.check_entry(mixer, "aspirin", hour(2)) == :no(:needs_cleaning)

  ledger.allow_campaign_reuse(mixer, "aspirin", 2, hour(3))
  expect ledger.check_entry(mixer, "aspirin", hour(2)) == :no(:needs_cleaning)
  run_batch(edit ledger, mixer, "aspirin", 3)
  expect ledger.check_entry(mixer, "aspirin", hour(4)) == :no(:campaign_limit_reached(2))
}

test "each cleaning is followed by as many batches as the limit says" {
  var ledger = Ledger.new()
  mixer = ledger.add_vessel("mixer", holds)
  ledger.allow_campaign_reuse(mixer, "aspirin", 3, hour(0))
  for start in [0, 10] {
    ledger.record_cleaning(mixer, each(:full, :extended), hour(start))
    for n in 0..3 { run_batch(edit ledger, mixer, "aspirin", start + n) }
    expect ledger.record_entry(mixer, "aspirin", hour(start + 3)) fails :campaign_limit_reached(3)
  }
}

test "the opt-in covers one product in one vessel" {
  var ledger = Ledger.new()
  mixer = add_clean_vessel(edit ledger, "mixer")
  dryer = add_clean_vessel(edit ledger, "dryer")
  ledger.allow_campaign_reuse(mixer, "aspirin", 5, hour(0))
  run_batch(edit ledger, mixer, "ibuprofen", 1)
  run_batch(edit ledger, dryer, "aspirin", 1)
  expect ledger.check_entry(mixer, "ibuprofen", hour(2)) == :no(:needs_cleaning)
  expect ledger.check_entry(dryer, "aspirin", hour(2)) == :no(:needs_cleaning)
}

test "a change of product needs a cleaning, even if both may run in campaigns" {
  var ledger = Ledger.new()
  mixer = add_clean_vessel(edit ledger, "mixer")
  other = each("ibuprofen", "Aspirin", "aspirin ", "")
  ledger.allow_campaign_reuse(mixer, "aspirin", 5, hour(0))
  ledger.allow_campaign_reuse(mixer, other, 5, hour(0))
  run_batch(edit ledger, mixer, "aspirin", 1)
  expect ledger.record_entry(mixer, other, hour(2)) fails :needs_cleaning
}

test "allowing reuse again doesn't reset the count, and a limit of 1 turns it off" {
  var ledger = Ledger.new()
  mixer = add_clean_vessel(edit ledger, "mixer")
  ledger.allow_campaign_reuse(mixer, "aspirin", 2, hour(0))
  for start in [1, 2] { run_batch(edit ledger, mixer, "aspirin", start) }
  for limit in [1, 2] {
    ledger.allow_campaign_reuse(mixer, "aspirin", limit, hour(3))
    expect ledger.check_entry(mixer, "aspirin", hour(3)) == :no(:campaign_limit_reached(limit))
  }

  ledger.allow_campaign_reuse(mixer, "aspirin", 3, hour(3))
  expect ledger.check_entry(mixer, "aspirin", hour(3)) == :yes
  expect BatchLimit.of(0) is none
}

test "the dirty-hold time runs from each exit, and ends a campaign when it's missed" {
  var ledger = Ledger.new()
  mixer = add_clean_vessel(edit ledger, "mixer")
  ledger.allow_campaign_reuse(mixer, "aspirin", 9, hour(0))

  // Each enters at the last instant. The fourth is also past the clean-hold time, which only
  // applies to the first.
  for start in [0, 25, 50, 75] { run_batch(edit ledger, mixer, "aspirin", start) }

  late = hour(100) + 1us
  ledger.allow_campaign_reuse(mixer, "aspirin", 9, late)
  expect ledger.record_entry(mixer, "aspirin", late) fails :needs_extended_cleaning(hour(100))
  expect ledger.record_cleaning(mixer, :full, late) fails :needs_extended_cleaning(hour(100))
  expect ledger.vessel(mixer)?.batch_count == 4
}
