// How a program keeps its one ledger, without ever copying it.
import cleanhold { Ledger, Verdict, VesselId }
import ./plant { holds, hour }

type Call = add_vessel(Text) | clean(VesselId, Moment) | enter(VesselId, Text, Moment)
type Site { ledger: Ledger }

fn perform(edit ledger: Ledger, call: Call) {
  match call {
    :add_vessel(name) => _ = ledger.add_vessel(name, holds)
    :clean(vessel, at) => ledger.record_cleaning(vessel, :full, at)
    :enter(vessel, product, at) => _ = ledger.record_entry(vessel, product, at)
  }
}

fn rebuild(saved: [Call]) -> Ledger {
  var ledger = Ledger.new()
  for call in saved { perform(edit ledger, call) }
  ledger
}

fn ask(ledger: Ledger, vessel: VesselId) -> Verdict {
  ledger.check_entry(vessel, "aspirin", hour(9))
}

test "a ledger can be built, kept in a field, lent and replaced, and the asker sees each record" {
  mixer = VesselId.from_number(0)
  var saved: List<Call> = [:add_vessel("mixer")]
  var site = Site { ledger: rebuild(saved) }
  expect ask(site.ledger, mixer) == :no(:never_cleaned)

  cleaning = Call.clean(mixer, hour(0))
  perform(edit site.ledger, cleaning)
  saved.push(cleaning)
  expect ask(site.ledger, mixer) == :yes

  // This call is accepted but can't be saved, so the ledger is rebuilt without it.
  entry = Call.enter(mixer, "penicillin", hour(1))
  perform(edit site.ledger, entry)
  expect ask(site.ledger, mixer) == :no(:in_use)
  site.ledger = rebuild(saved)
  expect ask(site.ledger, mixer) == :yes

  perform(edit site.ledger, entry)
  expect ask(site.ledger, mixer) == :no(:in_use)
}
