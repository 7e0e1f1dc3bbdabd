// A week in the life of one mixer: an aspirin campaign, a changeover, and a missed cleaning.
import cleanhold { HoldTimes, Ledger, VesselId }
import time { Date }

// A real program would use the times on its batch records, or `Clock.now()`.
fn january(day: time.Day, hour: Int) -> Moment {
  Date { year: 2027, month: 1, day }.start_of_day() + hour * 1h
}

// Asks as an operator would, and runs a four-hour batch if the answer is yes.
fn charge(edit ledger: Ledger, vessel: VesselId, product: Str, at: Moment) {
  match ledger.check_entry(vessel, product, at) {
    :no(reason) => Console.print("{product}: no, {reason}")
    :yes => {
      Console.print("{product}: yes")
      batch = ledger.record_entry(vessel, product, at)
      ledger.record_exit(batch, at + 4h)
    }
  }
}

fn main() {
  var ledger = Ledger.new()
  mixer = ledger.add_vessel("Mixer 1", HoldTimes { clean: 72h, dirty: 24h })
  ledger.record_cleaning(mixer, :full, january(4, 6))
  charge(edit ledger, mixer, "aspirin", january(4, 8))
  charge(edit ledger, mixer, "aspirin", january(4, 13))

  // Leave this call out unless your plant has validated such a campaign.
  ledger.allow_campaign_reuse(mixer, "aspirin", 2, january(4, 14))
  Console.print("-- campaigns of 2 aspirin batches are allowed")
  charge(edit ledger, mixer, "aspirin", january(4, 14))
  charge(edit ledger, mixer, "aspirin", january(4, 19))
  charge(edit ledger, mixer, "ibuprofen", january(4, 19))

  Console.print("-- two days pass with no cleaning")
  charge(edit ledger, mixer, "ibuprofen", january(6, 19))
  ledger.record_cleaning(mixer, :extended, january(7, 6))
  Console.print("-- an extended cleaning is recorded")
  charge(edit ledger, mixer, "ibuprofen", january(7, 8))
}
