// An opt-in has a date of its own, which may be ahead of its vessel's other records.
import cleanhold { BatchId, Ledger, Record }
import ./plant { add_clean_vessel, holds, hour, run_batch }

// Earlier versions only accepted a vessel's calls in time order, opt-ins included. Their callers
// have saved such calls, and the ids that they got.
test "saved calls that are all in time order replay to the same records and ids" {
  var ledger = Ledger.new()
  _ = ledger.add_vessel("dryer", holds)
  vessel = add_clean_vessel(edit ledger, "mixer")
  ledger.allow_campaign_reuse(vessel, "aspirin", 1, hour(0))
  run_batch(edit ledger, vessel, "aspirin", 1)

  // The second batch needs the later of two opt-ins that share its time.
  ledger.allow_campaign_reuse(vessel, "aspirin", 1, hour(2))
  ledger.allow_campaign_reuse(vessel, "aspirin", 2, hour(2))
  second = ledger.record_entry(vessel, "aspirin", hour(2))
  ledger.allow_campaign_reuse(vessel, "aspirin", 1, hour(2))
  ledger.record_exit(second, hour(3))

  first = BatchId.from_number(0)
  expect vessel.number() == 1 and second.number() == 1
  expect ledger.vessel(vessel) is some(mixer)
    and mixer.history == [
      Record { at: hour(0), vessel, product: none, event: :cleaned(:full) },
      Record { at: hour(0), vessel, product: "aspirin", event: :reuse_allowed(1) },
      Record { at: hour(1), vessel, product: "aspirin", event: :entered(first) },
      Record { at: hour(2), vessel, product: "aspirin", event: :exited(first) },
      Record { at: hour(2), vessel, product: "aspirin", event: :reuse_allowed(1) },
      Record { at: hour(2), vessel, product: "aspirin", event: :reuse_allowed(2) },
      Record { at: hour(2), vessel, product: "aspirin", event: :entered(second) },
      Record { at: hour(2), vessel, product: "aspirin", event: :reuse_allowed(1) },
      Record { at: hour(3), vessel, product: "aspirin", event: :exited(second) },
    ]
}
