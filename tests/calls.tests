// A call on a ledger as a value, so that a test can draw one, save it and make it again.
import cleanhold { BatchId, Cleaning, HoldTimes, Ledger, Refusal, VesselId }
import ./plant { hour, vessel_in }

// There are few of each thing, and the hold times are short, so that drawn calls meet every rule.
pub type Product = aspirin | penicillin
pub type Limit = Int where 1 <= it <= 4
pub type Length = Int where 0 <= it <= 6
pub data Hours { clean: Length, dirty: Length }

// How many hours ahead an opt-in or a change is dated.
pub type Lead = Int where 0 <= it <= 8

// How many records before its vessel's last one a strike aims. It may miss at either end.
pub type Back = Int where -1 <= it <= 11

// `exit` is for the latest batch that stands, and `exit_newest` for the latest, struck or not.
pub type Action =
  | clean(Cleaning)
  | enter(Product)
  | exit
  | allow(Product, Limit, Lead)
  | deviate(Product)
  | strike(Back)
  | exit_newest
  | change(Hours, Lead)

pub data Call { vessel: VesselId, made_at: Int, action: Action }

// Returns the hour that the call gives the ledger.
pub fn Call.date(self) -> Int {
  @made_at + if @action is :allow(_, _, lead) | :change(_, lead) { lead } else { 0 }
}

pub fn hold_times(hours: Hours) -> HoldTimes {
  HoldTimes { clean: hours.clean * 1h, dirty: hours.dirty * 1h }
}

pub fn perform(edit ledger: Ledger, call: Call) {
  id = call.vessel
  at = hour(call.date())
  match call.action {
    :clean(kind) => ledger.record_cleaning(id, kind, at)
    :enter(product) => _ = ledger.record_entry(id, product.name, at)
    :exit | :exit_newest => {
      batch: BatchId? = ledger.batches_of(id).last_where(batch => {
        call.action is :exit_newest or ledger.batch(batch)?.is_struck == false
      })

      ledger.record_exit(batch else fail Refusal.already_exited, at)
    }
    :allow(product, limit, _) => ledger.allow_campaign_reuse(id, product.name, limit, at)
    :deviate(product) => _ = ledger.record_deviation(id, product.name, at, "why")
    :change(hours, _) => ledger.change_hold_times(id, hold_times(hours), at, "why")
    :strike(back) => {
      position = vessel_in(ledger, id).history.size - 1 - back
      ledger.strike_record(id, position, at, "why")
    }
  }
}
