// Why a call or an entry is refused, and how that's put to an operator.

part of vessel

pub type Refusal =
  | out_of_order(latest: Moment)
  | never_cleaned
  | in_use
  | clean_hold_expired(until: Moment)
  | needs_cleaning
  | campaign_limit_reached(limit: BatchLimit)
  | needs_extended_cleaning(until: Moment)
  | already_exited
  | unknown_vessel
  | unknown_batch
  | name_taken
  | no_note
  | not_a_deviation
  | unknown_record
  | cannot_strike
  | already_struck
  | not_latest

Refusal is Shown {
  fn text(self) -> Text {
    match self {
      :out_of_order(latest) => "the vessel already has a later record, at {latest}"
      :never_cleaned => "no cleaning of the vessel has been recorded"
      :in_use => "a batch is still in the vessel"
      :clean_hold_expired(until) =>
        "the clean-hold time ended at {until}, so clean the vessel again"
      :needs_cleaning => "the vessel hasn't been cleaned since its last batch"
      :campaign_limit_reached(limit) => "the campaign has reached its limit of {limit.with_noun("batch", "batches")}, so clean the vessel"
      :needs_extended_cleaning(until) =>
        "the dirty-hold time ended at {until}, so the vessel needs an extended cleaning"
      :already_exited => "the batch has already left its vessel"
      :unknown_vessel => "the ledger has no such vessel"
      :unknown_batch => "the ledger has no such batch"
      :name_taken => "the ledger already has a vessel of that name"
      :no_note => "the record needs a note that says why it's being made"
      :not_a_deviation => "the entry is allowed, so record it as an ordinary one"
      :unknown_record => "the vessel's history has no such record"
      :cannot_strike => "a strike can't be struck"
      :already_struck => "the record, or the batch's entry, has been struck"
      :not_latest => "a later cleaning, entry, deviation, exit or change of hold times still stands"
    }
  }
}

pub type Verdict = yes | no(Refusal)
