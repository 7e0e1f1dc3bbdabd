import system { FakeLog, FakeStdout }

test "the operator gets a yes, or the reason why not" {
  var stdout = FakeStdout.new()
  code = with Console = edit stdout, Log = FakeLog.new() { main() }
  expect code == 0
  expect stdout.out.utf8_lossy().lines() == [
    "aspirin: yes",
    "aspirin: no, the vessel hasn't been cleaned since its last batch",
    "-- campaigns of 2 aspirin batches are allowed",
    "aspirin: yes",
    "aspirin: no, the campaign has reached its limit of 2 batches, so clean the vessel",
    "ibuprofen: no, the vessel hasn't been cleaned since its last batch",
    "-- two days pass with no cleaning",
    "ibuprofen: no, the dirty-hold time ended at 2027-01-05T18:00:00.000Z, so the vessel needs an extended cleaning",
    "-- an extended cleaning is recorded",
    "ibuprofen: yes",
  ]
}
