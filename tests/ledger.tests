// The ledger keeps each vessel's and batch's records, and finds them by id.
import cleanhold { Batch, BatchId, Ledger, Record, VesselId }
import ./plant { holds, hour }

test "a batch's record stays linked to its vessel" {
  var ledger = Ledger.new()
  mixer = ledger.add_vessel("mixer", holds)
  ledger.record_cleaning(mixer, :full, hour(0))
  batch = ledger.record_entry(mixer, "aspirin", hour(1))
  expect ledger.batch(batch) == Batch { product: "aspirin", entered_at: hour(1) }

  ledger.record_exit(batch, hour(2))
  ledger.record_cleaning(mixer, :full, hour(3))
  next = ledger.record_entry(mixer, "ibuprofen", hour(4))
  expect ledger.batch(batch)
    == Batch { product: "aspirin", entered_at: hour(1), exited_at: hour(2) }
  expect ledger.vessel_of(batch) == mixer and ledger.batches_of(mixer) == [batch, next]
}

test "each vessel lists its own batches, oldest first" {
  var ledger = Ledger.new(), batches = List<BatchId>()
  mixer = ledger.add_vessel("mixer", holds)
  dryer = ledger.add_vessel("dryer", holds)
  for n, vessel in [mixer, dryer, dryer, mixer, mixer] {
    ledger.record_cleaning(vessel, :full, hour(n))
    batch = ledger.record_entry(vessel, "aspirin", hour(n))
    ledger.record_exit(batch, hour(n + 1))
    batches.push(batch)
  }

  expect ledger.batches_of(mixer) == [batches[0], batches[3], batches[4]]
  expect ledger.batches_of(dryer) == [batches[1], batches[2]]
}

test "cleaning one vessel does nothing for another" {
  var ledger = Ledger.new()
  mixer = ledger.add_vessel("mixer", holds)
  dryer = ledger.add_vessel("dryer", holds)
  ledger.record_cleaning(mixer, :full, hour(10))
  expect ledger.check_entry(dryer, "aspirin", hour(10)) == :no(:never_cleaned)

  // Nor do its records hold back the other's earlier ones.
  ledger.record_cleaning(dryer, :full, hour(1))
  expect ledger.check_entry(dryer, "aspirin", hour(1)) == :yes
}

test "a name finds one vessel, and can't be used again" {
  var ledger = Ledger.new()
  mixer = ledger.add_vessel("mixer", holds)
  expect ledger.add_vessel("mixer", holds) fails :name_taken
  expect ledger.find_vessel("mixer") == mixer and ledger.find_vessel("dryer") is none
  expect ledger.vessel_ids() == [mixer]
}

test "vessels are listed in the order they were added, and each keeps its name" {
  var ledger = Ledger.new()
  expect ledger.vessel_ids().is_empty()

  // These aren't in alphabetical order, and names that differ at all are different vessels.
  names: List<Text> = ["mixer", "dryer", "Mixer", "mixer ", "", "tank"]
  ids = names.map(name => ledger.add_vessel(name, holds))
  ledger.record_cleaning(ids[1], :full, hour(0))
  _ = ledger.record_entry(ids[1], "aspirin", hour(1))

  for position, name in names {
    expect ledger.add_vessel(name, holds) fails :name_taken
    expect ledger.find_vessel(name) == ids[position]
  }

  expect ledger.vessel_ids() == ids
}

test "repeating an old batch's exit doesn't empty the vessel of a new one" {
  var ledger = Ledger.new()
  mixer = ledger.add_vessel("mixer", holds)
  ledger.record_cleaning(mixer, :full, hour(0))
  first = ledger.record_entry(mixer, "aspirin", hour(1))
  ledger.record_exit(first, hour(2))
  ledger.record_cleaning(mixer, :full, hour(3))
  second = ledger.record_entry(mixer, "aspirin", hour(4))
  expect ledger.record_exit(first, hour(5)) fails :already_exited
  expect ledger.vessel(mixer)?.condition == :in_use(second)
}

test "a made-up id is refused" (number: u64) {
  var ledger = Ledger.new()
  vessel = VesselId.from_number(number)
  batch = BatchId.from_number(number)
  expect ledger.check_entry(vessel, "aspirin", hour(0)) == :no(:unknown_vessel)
  expect ledger.record_cleaning(vessel, :full, hour(0)) fails :unknown_vessel
  expect ledger.record_entry(vessel, "aspirin", hour(0)) fails :unknown_vessel
  expect ledger.allow_campaign_reuse(vessel, "aspirin", 2, hour(0)) fails :unknown_vessel
  expect ledger.record_deviation(vessel, "aspirin", hour(0), "why") fails :unknown_vessel
  expect ledger.strike_record(vessel, 0, hour(0), "why") fails :unknown_vessel
  expect ledger.deviations_of(vessel) fails :unknown_vessel
  expect ledger.record_exit(batch, hour(0)) fails :unknown_batch
  expect ledger.vessel(vessel) is none and ledger.batches_of(vessel).is_empty()
  expect ledger.batch(batch) is none and ledger.vessel_of(batch) is none
}

test "the history has each record's time, vessel and product, and nothing that was refused" {
  var ledger = Ledger.new()
  _ = ledger.add_vessel("dryer", holds)
  vessel = ledger.add_vessel("mixer", holds)
  ledger.record_cleaning(vessel, :full, hour(0))
  ledger.allow_campaign_reuse(vessel, "aspirin", 3, hour(0))
  batch = ledger.record_entry(vessel, "aspirin", hour(1))
  ledger.record_exit(batch, hour(2))
  expect ledger.record_entry(vessel, "ibuprofen", hour(3)) fails :needs_cleaning
  ledger.record_cleaning(vessel, :extended, hour(40))

  expect ledger.vessel(vessel) is some(mixer)
    and mixer.name == "mixer"
    and mixer.history == [
      Record { at: hour(0), vessel, product: none, event: :cleaned(:full) },
      Record { at: hour(0), vessel, product: "aspirin", event: :reuse_allowed(3) },
      Record { at: hour(1), vessel, product: "aspirin", event: :entered(batch) },
      Record { at: hour(2), vessel, product: "aspirin", event: :exited(batch) },
      Record { at: hour(40), vessel, product: "aspirin", event: :cleaned(:extended) },
    ]
}
