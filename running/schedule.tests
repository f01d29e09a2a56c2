test "a step waits for all of its earlier steps, while later ones go ahead" {
  var schedule = Schedule.new([[], [], [0, 1], []], first_deferred: 4)
  expect schedule.start_next() == 0 and schedule.start_next() == 1
  expect schedule.start_next() == 3 and schedule.start_next() is none

  schedule.end(1)
  expect schedule.start_next() is none
  schedule.end(0)
  expect schedule.start_next() == 2
}

// Each move is none to start a step, or a number that picks a started step to end.
test "the step that starts is always the earliest that's ready" (edges: [u8; 8], moves: List<u8?>) {
  waits_for = List.filled_by(8, step => {
    List
      .filled_by(step, earlier => StepId(earlier))
      .filter(earlier => (edges[step] >> earlier) & 1 == 1)
  })

  var schedule = Schedule.new(waits_for, first_deferred: 8)
  var started = List<StepId>(), ended = List<StepId>()
  for move in moves {
    if move is some(pick) and not started.is_empty() {
      step = started.remove(Int(pick) % started.size)
      schedule.end(step)
      ended.push(step)
    } else {
      ready = List.filled_by(8, step => StepId(step)).filter(step => {
        not started.has(step)
          and not ended.has(step)
          and waits_for[step].all(earlier => ended.has(earlier))
      })

      expect schedule.start_next() == ready.min()
      if ready.min() is some(step) { started.push(step) }
    }

    expect schedule.started_count == started.size
  }
}

test "a step that no longer waits for the one it's parked on is started" {
  var schedule = Schedule.new([[], [0], [0, 1]], first_deferred: 3)
  expect schedule.start_next() == 0 and schedule.start_next() is none

  schedule.rewire([[], [], [1]])
  expect schedule.start_next() == 1 and schedule.start_next() is none
  schedule.end(1)
  expect schedule.start_next() == 2
}

test "a deferred step only starts once it's resumed, and still waits for its earlier steps" {
  var schedule = Schedule.new([[], [0], []], first_deferred: 1)
  expect schedule.start_next() == 0 and schedule.start_next() is none

  schedule.resume()
  expect schedule.start_next() == 2 and schedule.start_next() is none
  schedule.end(0)
  expect schedule.start_next() == 1
}
