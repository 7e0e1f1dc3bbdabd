// A vessel is reused for one product's batches, under an opt-in.
import cleanhold { BatchLimit, Ledger, Record }
import ./plant { add_clean_vessel, holds, hour, run_batch }

test "reuse is off until it's allowed, and the batch that has already run counts" {
  var ledger = Ledger.new()
  mixer = add_clean_vessel(edit ledger, "mixer")
  run_batch(edit ledger, mixer, "aspirin", 1)
  expect ledger.check_entry(mixer, "aspirin", hour(2)) == :no(:needs_cleaning)

  ledger.allow_campaign_reuse(mixer, "aspirin", 2, hour(3))
  expect ledger.check_entry(mixer, "aspirin", hour(2)) == :no(:needs_cleaning)
  run_batch(edit ledger, mixer, "aspirin", 3)
  expect ledger.check_entry(mixer, "aspirin", hour(4)) == :no(:campaign_limit_reached(2))
}

test "each cleaning is followed by as many batches as the limit says" {
  var ledger = Ledger.new()
  mixer = ledger.add_vessel("mixer", holds)
  ledger.allow_campaign_reuse(mixer, "aspirin", 3, hour(0))
  for start in [0, 10] {
    ledger.record_cleaning(mixer, each(:full, :extended), hour(start))
    for n in 0..3 { run_batch(edit ledger, mixer, "aspirin", start + n) }
    expect ledger.record_entry(mixer, "aspirin", hour(start + 3)) fails :campaign_limit_reached(3)
  }
}

test "the opt-in covers one product in one vessel" {
  var ledger = Ledger.new()
  mixer = add_clean_vessel(edit ledger, "mixer")
  dryer = add_clean_vessel(edit ledger, "dryer")
  ledger.allow_campaign_reuse(mixer, "aspirin", 5, hour(0))
  run_batch(edit ledger, mixer, "ibuprofen", 1)
  run_batch(edit ledger, dryer, "aspirin", 1)
  expect ledger.check_entry(mixer, "ibuprofen", hour(2)) == :no(:needs_cleaning)
  expect ledger.check_entry(dryer, "aspirin", hour(2)) == :no(:needs_cleaning)
}

test "a change of product needs a cleaning, even if both may run in campaigns" {
  var ledger = Ledger.new()
  mixer = add_clean_vessel(edit ledger, "mixer")
  other = each("ibuprofen", "Aspirin", "aspirin ", "")
  ledger.allow_campaign_reuse(mixer, "aspirin", 5, hour(0))
  ledger.allow_campaign_reuse(mixer, other, 5, hour(0))
  run_batch(edit ledger, mixer, "aspirin", 1)
  expect ledger.record_entry(mixer, other, hour(2)) fails :needs_cleaning
}

test "allowing reuse again doesn't reset the count, and a limit of 1 turns it off" {
  var ledger = Ledger.new()
  mixer = add_clean_vessel(edit ledger, "mixer")
  ledger.allow_campaign_reuse(mixer, "aspirin", 2, hour(0))
  for start in [1, 2] { run_batch(edit ledger, mixer, "aspirin", start) }
  for limit in [1, 2] {
    ledger.allow_campaign_reuse(mixer, "aspirin", limit, hour(3))
    expect ledger.check_entry(mixer, "aspirin", hour(3)) == :no(:campaign_limit_reached(limit))
  }

  ledger.allow_campaign_reuse(mixer, "aspirin", 3, hour(3))
  expect ledger.check_entry(mixer, "aspirin", hour(3)) == :yes
  expect BatchLimit.of(0) is none
}

test "the dirty-hold time runs from each exit, and ends a campaign when it's missed" {
  var ledger = Ledger.new()
  mixer = add_clean_vessel(edit ledger, "mixer")
  ledger.allow_campaign_reuse(mixer, "aspirin", 9, hour(0))

  // Each enters at the last instant. The fourth is also past the clean-hold time, which only
  // applies to the first.
  for start in [0, 25, 50, 75] { run_batch(edit ledger, mixer, "aspirin", start) }

  late = hour(100) + 1us
  ledger.allow_campaign_reuse(mixer, "aspirin", 9, late)
  expect ledger.record_entry(mixer, "aspirin", late) fails :needs_extended_cleaning(hour(100))
  expect ledger.record_cleaning(mixer, :full, late) fails :needs_extended_cleaning(hour(100))
  expect ledger.vessel(mixer)?.batch_count == 4
}

test "neither a batch that stood for a year nor a misspelled opt-in ends a campaign" {
  var ledger = Ledger.new()
  mixer = add_clean_vessel(edit ledger, "mixer")
  ledger.allow_campaign_reuse(mixer, "aspirin", 5, hour(0))
  ledger.record_exit(ledger.record_entry(mixer, "aspirin", hour(1)), hour(8761))
  ledger.allow_campaign_reuse(mixer, "Aspirin", 1, hour(8761))
  expect ledger.vessel(mixer)?.campaign_limit("aspirin") == 5
  expect ledger.check_entry(mixer, "aspirin", hour(8785)) == :yes
  expect ledger.check_entry(mixer, "aspirin", hour(8786))
    == :no(:needs_extended_cleaning(hour(8785)))
}

// Opt-ins that are dated ahead.

test "an opt-in that's dated ahead waits for its time" {
  var ledger = Ledger.new()
  mixer = add_clean_vessel(edit ledger, "mixer")
  ledger.allow_campaign_reuse(mixer, "aspirin", 3, hour(20))
  run_batch(edit ledger, mixer, "aspirin", 1)
  expect ledger.check_entry(mixer, "aspirin", hour(19)) == :no(:needs_cleaning)
  expect ledger.check_entry(mixer, "aspirin", hour(20) - 1us) == :no(:needs_cleaning)
  expect ledger.check_entry(mixer, "aspirin", hour(20)) == :yes
  expect ledger.check_entry(mixer, "ibuprofen", hour(20)) == :no(:needs_cleaning)
}

test "a limit holds until the next one's date, and a later call can replace that one for good" {
  var ledger = Ledger.new()
  mixer = add_clean_vessel(edit ledger, "mixer")
  ledger.allow_campaign_reuse(mixer, "aspirin", 2, hour(0))
  ledger.allow_campaign_reuse(mixer, "aspirin", 5, hour(20))
  for start in [1, 3] { run_batch(edit ledger, mixer, "aspirin", start) }
  expect ledger.check_entry(mixer, "aspirin", hour(5)) == :no(:campaign_limit_reached(2))
  expect ledger.check_entry(mixer, "aspirin", hour(20)) == :yes
  expect ledger.vessel(mixer)?.campaign_limit("aspirin") == 5

  ledger.allow_campaign_reuse(mixer, "aspirin", 1, hour(5))
  expect ledger.check_entry(mixer, "aspirin", hour(4)) == :no(:campaign_limit_reached(2))
  expect ledger.check_entry(mixer, "aspirin", hour(5)) == :no(:campaign_limit_reached(1))
  expect ledger.check_entry(mixer, "aspirin", hour(20)) == :no(:campaign_limit_reached(1))
  expect ledger.vessel(mixer)?.campaign_limit("aspirin") == 1
  expect ledger.vessel(mixer) is some(found)
    and found.history.filter(record => record.event is :reuse_allowed(_)) == [
      Record { at: hour(0), vessel: mixer, product: "aspirin", event: :reuse_allowed(2) },
      Record { at: hour(20), vessel: mixer, product: "aspirin", event: :reuse_allowed(5) },
      Record { at: hour(5), vessel: mixer, product: "aspirin", event: :reuse_allowed(1) },
    ]
}

test "an entry that's recorded late goes by the limit at its own time" {
  var ledger = Ledger.new()
  mixer = add_clean_vessel(edit ledger, "mixer")
  ledger.allow_campaign_reuse(mixer, "aspirin", 3, hour(0))
  run_batch(edit ledger, mixer, "aspirin", 1)
  ledger.allow_campaign_reuse(mixer, "aspirin", 1, hour(9))
  expect ledger.record_entry(mixer, "aspirin", hour(9)) fails :campaign_limit_reached(1)

  batch = ledger.record_entry(mixer, "aspirin", hour(8))
  ledger.record_exit(batch, hour(10))
  expect ledger.check_entry(mixer, "aspirin", hour(11)) == :no(:campaign_limit_reached(1))
}
