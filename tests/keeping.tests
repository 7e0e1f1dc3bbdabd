// How a program keeps its one ledger, without ever copying it, and rebuilds it from saved calls.
import cleanhold { BatchId, Ledger, Record, Verdict, VesselId }
import ./calls { Call, perform }
import ./plant { add_clean_vessel, holds, hour, run_batch }

type Site { ledger: Ledger }

fn rebuild(names: [Text], saved: [Call]) -> Ledger {
  var ledger = Ledger.new()
  for name in names { _ = ledger.add_vessel(name, holds) }
  for call in saved { perform(edit ledger, call) }
  ledger
}

fn ask(ledger: Ledger, vessel: VesselId) -> Verdict {
  ledger.check_entry(vessel, "aspirin", hour(9))
}

test "a ledger can be built, kept in a field, lent and replaced, and the asker sees each record" {
  mixer = VesselId.from_number(0)
  var saved = List<Call>()
  var site = Site { ledger: rebuild(["mixer"], saved) }
  expect ask(site.ledger, mixer) == :no(:never_cleaned)

  cleaning = Call { vessel: mixer, made_at: 0, action: :clean(:full) }
  perform(edit site.ledger, cleaning)
  saved.push(cleaning)
  expect ask(site.ledger, mixer) == :yes

  // This call is accepted but can't be saved, so the ledger is rebuilt without it.
  entry = Call { vessel: mixer, made_at: 1, action: :enter(:penicillin) }
  perform(edit site.ledger, entry)
  expect ask(site.ledger, mixer) == :no(:in_use)
  site.ledger = rebuild(["mixer"], saved)
  expect ask(site.ledger, mixer) == :yes

  perform(edit site.ledger, entry)
  expect ask(site.ledger, mixer) == :no(:in_use)
}

// Callers save these numbers, so a later version of the package has to give out the same ones.
test "ids are numbered in the order of the accepted calls, whatever their times" {
  var ledger = Ledger.new()
  mixer = ledger.add_vessel("mixer", holds)
  expect ledger.add_vessel("mixer", holds) fails :name_taken
  dryer = ledger.add_vessel("dryer", holds)
  expect mixer.number() == 0 and dryer.number() == 1

  for vessel in [mixer, dryer] { ledger.record_cleaning(vessel, :full, hour(0)) }
  expect ledger.record_entry(dryer, "aspirin", hour(2)) == BatchId.from_number(0)
  expect ledger.record_entry(dryer, "aspirin", hour(2)) fails :in_use
  expect ledger.record_entry(mixer, "aspirin", hour(1)) == BatchId.from_number(1)
}

// Earlier versions only accepted a vessel's calls in time order, opt-ins included. Their callers
// have saved such calls, and the ids that they got.
test "saved calls that are all in time order replay to the same records and ids" {
  var ledger = Ledger.new()
  _ = ledger.add_vessel("dryer", holds)
  vessel = add_clean_vessel(edit ledger, "mixer")
  ledger.allow_campaign_reuse(vessel, "aspirin", 1, hour(0))
  run_batch(edit ledger, vessel, "aspirin", 1)

  // The second batch needs the later of two opt-ins that share its time.
  ledger.allow_campaign_reuse(vessel, "aspirin", 1, hour(2))
  ledger.allow_campaign_reuse(vessel, "aspirin", 2, hour(2))
  second = ledger.record_entry(vessel, "aspirin", hour(2))
  ledger.allow_campaign_reuse(vessel, "aspirin", 1, hour(2))
  ledger.record_exit(second, hour(3))

  first = BatchId.from_number(0)
  expect vessel.number() == 1 and second.number() == 1
  expect ledger.vessel(vessel) is some(mixer)
    and mixer.history == [
      Record { at: hour(0), vessel, product: none, event: :cleaned(:full) },
      Record { at: hour(0), vessel, product: "aspirin", event: :reuse_allowed(1) },
      Record { at: hour(1), vessel, product: "aspirin", event: :entered(first) },
      Record { at: hour(2), vessel, product: "aspirin", event: :exited(first) },
      Record { at: hour(2), vessel, product: "aspirin", event: :reuse_allowed(1) },
      Record { at: hour(2), vessel, product: "aspirin", event: :reuse_allowed(2) },
      Record { at: hour(2), vessel, product: "aspirin", event: :entered(second) },
      Record { at: hour(2), vessel, product: "aspirin", event: :reuse_allowed(1) },
      Record { at: hour(3), vessel, product: "aspirin", event: :exited(second) },
    ]
}
