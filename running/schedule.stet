// Hands out steps, each once unless it's put back, and only after the steps that it waits for have
// ended. It knows nothing about what they do.
//
// Steps that may be ready are kept in a queue. One that turns out not to be is parked on a step
// that it's waiting for, and goes back in the queue when that ends. The last steps may be
// deferred, and those stay out of the queue until `resume` is called.

import ../planning/layout { StepId }

pub type Stage = deferred | queued | parked(StepId) | started | ended

// Each list has an item for each step.
pub type Schedule {
  pub readonly waits_for: List<List<StepId>>,
  pub readonly stages: List<Stage>,
  pub readonly started_count: Size,
  pub readonly first_deferred: StepId,  // The number of steps, if none is deferred.
  // How much of the step's `waits_for`, from the front, isn't yet known to have ended.
  unchecked: List<Size>,
  // The steps that are parked on this one.
  parked: List<List<StepId>>,
  queue: Heap<StepId>,
}
  claim @waits_for.size == @stages.size and @unchecked.size == @stages.size
  claim @parked.size == @stages.size
  claim @started_count == @stages.count(stage => stage is :started)
  claim only_looks_back(@waits_for)
  claim every step in 0..@stages.size {
    has_ended_from(@unchecked[step], @waits_for[step], @stages)
  }

  claim @first_deferred <= @stages.size
    and every step in 0..@stages.size { (@stages[step] is :deferred) == (step >= @first_deferred) }

  // Nothing starts early.
  claim every step in 0..@stages.size {
    if not @is_waiting(step) {
      every earlier in @waits_for[step] { @stages[earlier] is :ended }
    }
  }

  // No waiting step is lost, or kept in two places.
  claim lists_exactly(@queue.items(), :queued, @stages)
  claim every step in 0..@stages.size { lists_exactly(@parked[step], :parked(step), @stages) }
  claim every step in 0..@stages.size {
    if @stages[step] is :parked(blocker) {
      @waits_for[step].has(blocker) and @stages[blocker] is not :ended
    }
  }

pub fn Schedule.new(take waits_for: List<List<StepId>>, first_deferred: StepId) -> Schedule {
  proved require only_looks_back(waits_for), first_deferred <= waits_for.size
  claim result.waits_for == old waits_for and result.first_deferred == first_deferred
  claim every stage in result.stages { stage is :queued | :deferred }

  size = waits_for.size
  Schedule {
    stages: List.filled_by(size, step => if step < first_deferred { :queued } else { :deferred }),
    started_count: 0,
    first_deferred,
    unchecked: waits_for.map(earlier => Size(earlier.size)),
    parked: List.filled(size, List<StepId>()),
    queue: Heap.of(List.filled_by(first_deferred, step => StepId(step)), is_earlier),
    waits_for,
  }
}

pub fn Schedule.has_deferred(self) -> Bool { @first_deferred < @stages.size }

// Starts the earliest step that's ready, if there is one.
pub fn Schedule.start_next(edit self) -> StepId? {
  claim @waits_for == old @waits_for and @unended_count() == (old self).unended_count()
  claim @started_count == old @started_count + Int(result is not none)
  claim if result is some(step) {
    step < @stages.size and (old self).is_waiting(step) and @stages[step] is :started
  }

  claim every step in 0..@stages.size {
    result == step or same_progress(@stages[step], old @stages[step])
  }

  // No step is held back without a reason, and a schedule is never stuck.
  claim if result is none { @has_none_ready() }
  claim if result is none and @started_count == 0 {
    every step in 0..@first_deferred { @stages[step] is :ended }
  }

  while not @queue.is_empty() {
    decreases @queue.size

    if @examine_first() is some(step) { return step }
  }

  proof if @started_count == 0 { idle_means_ended(self, @first_deferred) }
  none
}

// Takes the first step from the queue. It starts and returns that step, or else parks it.
fn Schedule.examine_first(edit self) -> StepId? {
  require not @queue.is_empty()
  claim @waits_for == old @waits_for and @queue.size == old @queue.size - 1
  claim @started_count == old @started_count + Int(result is not none)
  claim @unended_count() == (old self).unended_count()
  claim if result is some(step) {
    step < @stages.size and (old self).is_waiting(step) and @stages[step] is :started
  }

  claim every step in 0..@stages.size {
    result == step or same_progress(@stages[step], old @stages[step])
  }

  step = @queue.pop(is_earlier) else panic("the queue isn't empty")

  // Searching from the back finds the step that's likely to end last, so few are parked twice.
  while @unchecked[step] > 0 {
    decreases @unchecked[step]

    blocker = @waits_for[step][@unchecked[step] - 1]
    if @stages[blocker] is not :ended {
      @stages[step] = :parked(blocker)
      @parked[blocker].push(step)
      return none
    }

    @unchecked[step] -= 1
  }

  @stages[step] = :started
  @started_count += 1
  step
}

pub fn Schedule.end(edit self, step: StepId) {
  require step < @stages.size and @stages[step] is :started
  claim @waits_for == old @waits_for and @stages[step] is :ended
  claim @unended_count() == (old self).unended_count() - 1
  claim @started_count == old @started_count - 1
  claim every other in 0..@stages.size {
    other == step or same_progress(@stages[other], old @stages[other])
  }

  @wake_all(step)
  @stages[step] = :ended
  @started_count -= 1
}

// Has a step that was started wait in the queue again.
pub fn Schedule.put_back(edit self, step: StepId) {
  require step < @stages.size and @stages[step] is :started
  claim @waits_for == old @waits_for and @stages[step] is :queued
  claim every other in 0..@stages.size { other == step or @stages[other] == old @stages[other] }

  @stages[step] = :queued
  @started_count -= 1
  @queue.push(step, is_earlier)
}

// Changes what the steps wait for.
pub fn Schedule.rewire(edit self, take waits_for: List<List<StepId>>) {
  proved require waits_for.size == @stages.size, only_looks_back(waits_for)
  proved require every step in 0..@stages.size {
    @is_waiting(step) or every earlier in waits_for[step] { @stages[earlier] is :ended }
  }

  claim never panics
  claim @waits_for == old waits_for
  claim every step in 0..@stages.size { same_progress(@stages[step], old @stages[step]) }

  for blocker in 0..@stages.size {
    invariant @stages.size == old @stages.size
      and every step in 0..blocker { @parked[step].is_empty() }

    @wake_all(blocker)
  }

  prove every step in 0..@stages.size {
    if @stages[step] is :parked(blocker) { @parked[blocker].has(step) }
  }

  @unchecked = waits_for.map(earlier => Size(earlier.size))
  @waits_for = waits_for
}

// Puts the deferred steps in the queue.
pub fn Schedule.resume(edit self) {
  claim never panics
  claim terminates
  claim @waits_for == old @waits_for and not @has_deferred()
  claim every step in 0..@stages.size { same_progress(@stages[step], old @stages[step]) }

  while @has_deferred() {
    decreases @stages.size - @first_deferred

    @stages[@first_deferred] = :queued
    @queue.push(@first_deferred, is_earlier)
    @first_deferred += 1
  }
}

fn Schedule.wake_all(edit self, blocker: StepId) {
  require blocker < @stages.size
  claim @waits_for == old @waits_for and @parked[blocker].is_empty()
  claim every other in 0..@stages.size { other == blocker or @parked[other] == old @parked[other] }
  claim @unended_count() == (old self).unended_count() and @started_count == old @started_count
  claim every step in 0..@stages.size { same_progress(@stages[step], old @stages[step]) }

  while not @parked[blocker].is_empty() {
    decreases @parked[blocker].size
    invariant @parked.size == old @parked.size and every other in 0..@stages.size {
      other == blocker or @parked[other] == old @parked[other]
    }

    @wake_one(blocker)
  }
}

// Moves one of the steps that are parked on `blocker` back to the queue.
fn Schedule.wake_one(edit self, blocker: StepId) {
  require blocker < @stages.size and not @parked[blocker].is_empty()
  claim @waits_for == old @waits_for and @parked[blocker].size == old @parked[blocker].size - 1
  claim @unended_count() == (old self).unended_count()
  claim every step in 0..@stages.size { same_progress(@stages[step], old @stages[step]) }

  woken = @parked[blocker].pop() else panic("a step is parked there")
  @stages[woken] = :queued
  @queue.push(woken, is_earlier)
}

fn is_earlier(a: StepId, b: StepId) -> Bool { a < b }

pub spec fn Schedule.is_waiting(self, step: Int) -> Bool {
  @stages[step] is :deferred | :queued | :parked(_)
}

pub spec fn Schedule.has_none_ready(self) -> Bool {
  every step in 0..@first_deferred {
    if @is_waiting(step) {
      any earlier in @waits_for[step] { @stages[earlier] is not :ended }
    }
  }
}

pub spec fn Schedule.unended_count(self) -> Int { @stages.count(stage => stage is not :ended) }

// Whether two stages are the same, apart from where a waiting step is kept.
pub spec fn same_progress(a: Stage, b: Stage) -> Bool {
  (a is :started) == (b is :started) and (a is :ended) == (b is :ended)
}

pub spec fn only_looks_back(waits_for: [List<StepId>]) -> Bool {
  every step in 0..waits_for.size {
    every earlier in waits_for[step] { earlier < step }
  }
}

spec fn has_ended_from(start: Int, steps: [StepId], stages: [Stage]) -> Bool {
  0 <= start <= steps.size and every at in start..steps.size { stages[steps[at]] is :ended }
}

// Whether the list has each step that's at this stage once, and no others.
spec fn lists_exactly(steps: [StepId], stage: Stage, stages: [Stage]) -> Bool {
  (every step in steps { step < stages.size and stages[step] == stage })
    and every step in 0..stages.size {
      steps.count(listed => listed == step) == if stages[step] == stage { 1 } else { 0 }
    }
}

// The first step that hadn't ended would have to be parked on an earlier one.
proof fn idle_means_ended(schedule: Schedule, count: Int) {
  require schedule.queue.size == 0,
    schedule.started_count == 0,
    0 <= count <= schedule.first_deferred
  claim every step in 0..count { schedule.stages[step] is :ended }

  if count > 0 { idle_means_ended(schedule, count - 1) }
}
