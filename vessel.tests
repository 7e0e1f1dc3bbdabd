const holds = HoldTimes { clean: 72h, dirty: 24h }
const batch = BatchId.from_number(0)

fn hour(n: Int) -> Moment { Moment.epoch() + n * 1h }

fn new_vessel(times: HoldTimes) -> Vessel { Vessel.new(VesselId.from_number(0), "mixer", times) }

// It was emptied at hour 2, so its dirty-hold time ends at hour 26.
fn dirty_vessel() -> Vessel {
  var vessel = new_vessel(holds)
  vessel.clean(:full, hour(0))
  vessel.enter(batch, "aspirin", hour(1))
  vessel.exit(batch, hour(2))
  vessel
}

test "a vessel with no history has to be cleaned first" {
  expect new_vessel(holds).check_entry("aspirin", hour(0)) == :no(:never_cleaned)
}

test "the clean-hold time includes its last instant" {
  var vessel = new_vessel(holds)
  vessel.clean(each(Cleaning.all), hour(0))
  expect vessel.check_entry("aspirin", hour(72)) == :yes
  expect vessel.check_entry("aspirin", hour(72) + 1us) == :no(:clean_hold_expired(hour(72)))
}

test "a vessel that was dirty for too long needs an extended cleaning" {
  var vessel = dirty_vessel()
  late = hour(26) + 1us
  expect vessel.check_entry("aspirin", hour(26)) == :no(:needs_cleaning)
  expect vessel.clean(:full, late) fails :needs_extended_cleaning(hour(26))
  expect vessel.check_entry("aspirin", late) == :no(:needs_extended_cleaning(hour(26)))
  vessel.clean(:extended, late)
  expect vessel.check_entry("aspirin", late) == :yes
}

test "a full cleaning is enough up to the last instant of the dirty-hold time" {
  var vessel = dirty_vessel()
  vessel.clean(:full, hour(26))
  expect vessel.condition == :clean(hour(98)) and vessel.last_product == "aspirin"
}

test "a vessel whose clean-hold time has run out needs only a full cleaning" {
  var vessel = new_vessel(holds)
  vessel.clean(:full, hour(0))
  expect vessel.enter(batch, "aspirin", hour(500)) fails :clean_hold_expired(hour(72))
  vessel.clean(:full, hour(500))
  vessel.enter(batch, "aspirin", hour(500))
}

test "a vessel with a batch in it can't take another, or be cleaned" {
  var vessel = new_vessel(holds)
  vessel.clean(:full, hour(0))
  vessel.enter(batch, "aspirin", hour(1))
  expect vessel.enter(batch, "aspirin", hour(2)) fails :in_use
  expect vessel.clean(each(Cleaning.all), hour(2)) fails :in_use
}

test "nothing can be dated before the vessel's latest cleaning, entry or exit" {
  var vessel = new_vessel(holds)
  vessel.clean(:full, hour(5))
  expect vessel.check_entry("aspirin", hour(4)) == :no(:out_of_order(hour(5)))
  expect vessel.clean(:full, hour(4)) fails :out_of_order(hour(5))
  vessel.enter(batch, "aspirin", hour(6))
  expect vessel.exit(batch, hour(5)) fails :out_of_order(hour(6))
}

test "a hold time can't be negative, and a huge one doesn't wrap around" {
  expect HoldTime.of(-1us) is none
  forever = Duration.from_ms(Int.max_value())
  var vessel = new_vessel(HoldTimes { clean: forever, dirty: forever })
  vessel.clean(:full, hour(0))
  expect vessel.check_entry("aspirin", hour(0) + forever) == :yes
}

fn wording(reason: Refusal) -> Text { "{reason}" }

// An operator acts on these words.
test wording {
  :out_of_order(hour(5))             => "the vessel already has a later record, at 1970-01-01T05:00:00.000Z"
  :never_cleaned                     => "no cleaning of the vessel has been recorded"
  :in_use                            => "a batch is still in the vessel"
  :clean_hold_expired(hour(72))      => "the clean-hold time ended at 1970-01-04T00:00:00.000Z, so clean the vessel again"
  :needs_cleaning                    => "the vessel hasn't been cleaned since its last batch"
  :campaign_limit_reached(1)         => "the campaign has reached its limit of 1 batch, so clean the vessel"
  :campaign_limit_reached(3)         => "the campaign has reached its limit of 3 batches, so clean the vessel"
  :needs_extended_cleaning(hour(26)) => "the dirty-hold time ended at 1970-01-02T02:00:00.000Z, so the vessel needs an extended cleaning"
  :already_exited                    => "the batch has already left its vessel"
  :unknown_vessel                    => "the ledger has no such vessel"
  :unknown_batch                     => "the ledger has no such batch"
  :name_taken                        => "the ledger already has a vessel of that name"
  :no_note                           => "the record needs a note that says why it's being made"
  :not_a_deviation                   => "the entry is allowed, so record it as an ordinary one"
  :unknown_record                    => "the vessel's history has no such record"
  :cannot_strike                     => "a strike can't be struck"
  :already_struck                    => "the record, or the batch's entry, has been struck"
  :not_latest                        => "a later cleaning, entry, deviation, exit or change of hold times still stands"
}
