// Runs half a million batches through ten vessels, and panics at a wrong answer. It takes well
// under a second, unless a decision starts to search the history.
import cleanhold { HoldTimes, Ledger }

const vessel_count = 10
const batches_each = 50_000
const campaign_size = 5

fn main() {
  var ledger = Ledger.new()
  for n in 0..vessel_count {
    vessel = ledger.add_vessel("vessel {n}", HoldTimes { clean: 72h, dirty: 24h })
    ledger.allow_campaign_reuse(vessel, "aspirin", campaign_size, Moment.epoch())
  }

  for round in 0..batches_each {
    at = Moment.epoch() + round * 2h
    for vessel in ledger.vessel_ids() {
      is_refused = ledger.check_entry(vessel, "aspirin", at) is :no(_)
      if is_refused != (round % campaign_size == 0) { panic("wrong answer in round {round}") }
      if is_refused { ledger.record_cleaning(vessel, :full, at) }
      batch = ledger.record_entry(vessel, "aspirin", at)
      ledger.record_exit(batch, at + 1h)
    }
  }

  for vessel in ledger.vessel_ids() {
    batches = ledger.batches_of(vessel)
    if batches.size != batches_each { panic("a batch was lost") }
    for round, batch in batches {
      if ledger.batch(batch)?.entered_at != Moment.epoch() + round * 2h {
        panic("a batch's id finds the wrong record")
      }
    }
  }
}
