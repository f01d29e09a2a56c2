// Step 0 sets up a database and step 1 a server on it. Case 2 uses both, and case 4 the database.
// Steps 3 and 5 are the teardowns.
fn sample() -> Tracker {
  var layout = Layout.new()
  database = layout.add_setup([])
  server = layout.add_setup([database])
  _ = layout.add_case([database, server])
  _ = layout.add_teardown(server)
  _ = layout.add_case([database])
  _ = layout.add_teardown(database)
  Tracker.new(layout, Roster {})
}

// Performs the remaining steps one at a time, and returns them.
fn Tracker.drain(edit self, failing: StepId? = none) -> List<StepId> {
  var performed = List<StepId>()
  while @next() is :perform(step) {
    performed.push(step)
    @report(step, is_success: step != failing)
  }

  performed
}

test "a failed case or teardown skips nothing" {
  var tracker = sample()
  expect tracker.drain(failing: each(2, 3, 4, 5)) == [0, 1, 2, 3, 4, 5]
  expect tracker.next() == :finished
}

test "a failed setup blocks its own cases, and isn't torn down" {
  var tracker = sample()
  expect tracker.drain(failing: 1) == [0, 1, 4, 5]
  expect tracker.statuses == [:succeeded, :failed, :blocked(1), :unneeded, :succeeded, :succeeded]
}

test "a failed setup also skips the setups above it" {
  var tracker = sample()
  expect tracker.drain(failing: 0) == [0]
  expect tracker.statuses == [:failed, :unneeded, :blocked(0), :unneeded, :blocked(0), :unneeded]
}

test "a setup that succeeds after a cancellation is torn down" {
  var tracker = sample()
  expect tracker.next() == :perform(0)
  tracker.cancel()
  expect tracker.next() == :wait

  tracker.report(0, is_success: true)
  expect tracker.drain() == [5]
  expect tracker.statuses == [:succeeded, :unneeded, :canceled, :unneeded, :canceled, :succeeded]
}
