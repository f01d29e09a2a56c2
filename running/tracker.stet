// Tracks one run of a layout, and decides which of its steps are performed and which are skipped.
//
// Every step goes through the schedule, even one that's skipped. So a teardown can't be lost or
// come early, whatever fails or is canceled.
//
// The teardowns that moved are deferred until the tests are over. closing.stet says what changes
// then.

part proofs/tracker

import ../planning/layout { Layout, StepId }
import ../planning/roster { Roster, UserId, has_cases_in, has_turns_in }
import ./closing { closing_waits, guards_teardowns }
import ./dispatcher { Dispatcher, first_ends_first }
import ./schedule { Schedule, same_progress }

pub type Status =
  | pending
  | running
  | succeeded
  | failed
  | blocked(StepId)  // A case that was skipped because this setup failed.
  | canceled  // A case that hadn't started when the run was canceled.
  | unneeded  // A setup with no case left to use it, a teardown with nothing to undo, or a join.

pub type Turn = perform(StepId) | wait | finished

pub type Tracker {
  pub readonly layout: Layout,
  pub readonly statuses: List<Status>,
  pub readonly is_canceled: Bool,
  dispatcher: Dispatcher,
  settled_count: Size,  // How many steps, from the first, are known not to be open cases.
}
  claim @statuses.size == @layout.kinds.size
  claim guards_teardowns(@dispatcher.schedule.waits_for, @layout)
  claim @layout.is_complete() and has_cases_in(@dispatcher.roster(), @layout)
  claim every step in 0..@statuses.size { @agrees_with_schedule(step) }

  claim @settled_count <= @statuses.size
    and every step in 0..@settled_count { not @is_open_case(step) }

  // A run keeps to its layout, with the moved teardowns deferred, until it's closing.
  claim @keeps_to_layout() or @is_closing()

  // A step is only performed if all the setups that it uses succeeded, and a join never is.
  claim every step in 0..@statuses.size {
    if @was_handed_out(step) {
      @layout.kinds[step] is not :join
        and every setup in @layout.uses[step] { @statuses[setup] is :succeeded }
    }
  }

  // A teardown is performed if its setup succeeded, and only then.
  claim every step in 0..@statuses.size {
    if @layout.kinds[step] is :teardown(setup) and @statuses[step] is not :pending {
      @was_handed_out(step) == (@statuses[setup] is :succeeded)
    }
  }

  // Once a teardown has begun, nothing that uses its fixture is running or still to come.
  claim every step in 0..@statuses.size {
    if @layout.kinds[step] is :teardown(setup) and @was_handed_out(step) {
      every user in 0..@statuses.size {
        if @layout.uses[user].has(setup) { @statuses[user] is not :pending | :running }
      }
    }
  }

  // Once a teardown that moved has begun, no test is out or still to run.
  claim every step in @layout.unmoved_count()..@statuses.size {
    if @was_handed_out(step) { @are_tests_over() }
  }

  // A case is only skipped for a setup of its own that failed, or for a cancellation.
  claim every step in 0..@statuses.size {
    match @statuses[step] {
      :blocked(setup) => @layout.uses[step].has(setup) and @statuses[setup] is :failed
      :canceled => @is_canceled
      :unneeded => @layout.kinds[step] is not :case
      :pending | :running | :succeeded | :failed => true
    }
  }

  // A case that's still to run can count on all of its setups.
  claim every step in 0..@statuses.size {
    if @is_pending_case(step) {
      not @is_canceled and every setup in @layout.uses[step] {
        @statuses[setup] is :pending | :running | :succeeded
      }
    }
  }

  // From when any of its steps is handed out until they've all ended, a user is counted as inside.
  claim every step, id in @dispatcher.roster().by_step {
    if @was_handed_out(step) {
      @dispatcher.presences()[id] is :inside
        or @dispatcher.has_ended(@dispatcher.roster().users[id].last)
    }
  }

  // It's only gone once its steps have all ended, or if its case was skipped before it began.
  claim every id, user in @dispatcher.roster().users {
    if @dispatcher.presences()[id] is :gone and not @dispatcher.has_ended(user.last) {
      user.case is some(case) and @statuses[case] is :blocked(_) | :canceled
    }
  }

  // No step is handed out twice, since none goes back to pending, and no result is rewritten.
  claim every pub method {
    identical(@layout, old @layout)
      and every step in 0..@statuses.size { may_become(old @statuses[step], @statuses[step]) }
  }

pub fn Tracker.new(take layout: Layout, take roster: Roster) -> Tracker {
  require layout.is_complete(), roster.is_sound(), roster.fits(layout)
  claim identical(result.layout, old layout) and not result.is_canceled
  claim every status in result.statuses { status is :pending }

  Tracker {
    statuses: List.filled(layout.kinds.size, Status.pending),
    is_canceled: false,
    dispatcher: Dispatcher.new(Schedule.new(layout.waits_for, layout.unmoved_count()), roster),
    settled_count: 0,
    layout,
  }
}

// Hands out the earliest step that may go, and skips the ones on the way that have nothing to do.
pub fn Tracker.next(edit self) -> Turn {
  claim terminates
  claim never panics
  claim @is_canceled == old @is_canceled
  claim if result is :perform(step) {
    step < @statuses.size and old @statuses[step] is :pending and @statuses[step] is :running
  }

  claim every step in 0..@statuses.size {
    result == :perform(step)
      or @statuses[step] == old @statuses[step]
      or @statuses[step] is :unneeded
  }

  claim if @is_canceled and result is :perform(step) { @layout.kinds[step] is :teardown(_) }

  // The caller is only told to wait for a step that it has yet to report.
  claim if result is :wait {
    any status in @statuses { status is :running }
  }

  claim if result is :finished {
    every status in @statuses { status is not :pending | :running }
  }

  // A finished run has left nothing set up.
  claim every setup in 0..@statuses.size {
    if result is :finished and @layout.kinds[setup] is :setup and @statuses[setup] is :succeeded {
      @layout.teardowns[setup] is some(teardown) and @statuses[teardown] is :succeeded | :failed
    }
  }

  @close_if_due()
  loop {
    decreases @dispatcher.schedule.unended_count()
    invariant not @is_due_to_close()  // Only a report or a cancellation can end the tests.
    invariant every step in 0..@statuses.size {
      @statuses[step] == old @statuses[step]
        or (old @statuses[step] is :pending and @statuses[step] is :unneeded)
    }

    if @advance() is some(turn) { return turn }
  }
}

// Closes the run if the tests are over and some teardowns are waiting for that.
fn Tracker.close_if_due(edit self) {
  claim terminates
  claim never panics
  claim identical(@layout, old @layout) and @is_canceled == old @is_canceled
  claim @statuses == old @statuses

  // Nothing but a test keeps the moved teardowns deferred.
  claim @dispatcher.schedule.has_deferred()
    == (@layout.unmoved_count() < @statuses.size and not @are_tests_over())

  if not @dispatcher.schedule.has_deferred() { return }
  @settled_count = first_open_case(@settled_count, @layout, @statuses)
  if @settled_count == @statuses.size {
    @dispatcher.close(closing_waits(@layout, @dispatcher.lobby.occupancy.roster))
  }
}

// Finds the first case from `start` on that's out or still to run, or else the end of the steps.
fn first_open_case(start: StepId, layout: Layout, statuses: [Status]) -> StepId {
  for step in start..statuses.size {
    if layout.kinds[step] is :case and statuses[step] is :pending | :running { return step }
  }

  statuses.size
}

// Hands out the next step that may go. If that has nothing to do, it ends it and returns none.
fn Tracker.advance(edit self) -> Turn? {
  proved require not @is_due_to_close()
  claim terminates
  claim never panics
  claim identical(@layout, old @layout) and @is_canceled == old @is_canceled
  claim @dispatcher.has_same_waits(old @dispatcher)
  claim match result {
    some(:perform(step)) =>
      step < @statuses.size and old @statuses[step] is :pending and @statuses[step] is :running
    some(:wait) => any status in @statuses { status is :running }
    some(:finished) => every status in @statuses { status is not :pending | :running }
    none => @dispatcher.schedule.unended_count() < (old @dispatcher).schedule.unended_count()
  }

  claim if @is_canceled and result is some(:perform(step)) { @layout.kinds[step] is :teardown(_) }
  claim every step in 0..@statuses.size {
    result == :perform(step)
      or @statuses[step] == old @statuses[step]
      or (old @statuses[step] is :pending and @statuses[step] is :unneeded)
  }

  proof needed_users_are_not_gone(self)
  step = take_step(edit @dispatcher, @layout, @statuses) else {
    if @dispatcher.schedule.started_count > 0 { return :wait }

    // No test is ever deferred, so they're all over, and the moved teardowns have had their turn.
    prove @are_tests_over() and not @dispatcher.schedule.has_deferred()
    return :finished
  }

  proof if @dispatcher.roster().by_step.get(step) is some(id)
      and @dispatcher.roster().users[id].first < step {
    first_ends_first(@dispatcher, id, step)
  }

  if @statuses[step] is :pending {
    if is_needed(step, @layout, @statuses) {
      prove if @dispatcher.roster().by_step.get(step) is some(id) {
        @dispatcher.presences()[id] is :inside
      }

      proof needed_step_has_setups(old self, step)
      @statuses[step] = :running
      return :perform(step)
    }

    @statuses[step] = :unneeded
  }

  @dispatcher.end(step)
  none
}

// Records how a step went. A failed setup blocks the cases that use it.
pub fn Tracker.report(edit self, step: StepId, is_success: Bool) {
  require step < @statuses.size and @statuses[step] is :running
  claim never panics
  claim terminates
  claim @statuses[step] == if is_success { :succeeded } else { :failed }
  claim @is_canceled == old @is_canceled
  claim every other in 0..@statuses.size {
    other == step or @statuses[other] == old @statuses[other] or @statuses[other] == :blocked(step)
  }

  prove every user in @layout.users[step] {
    if @is_pending_case(user) {
      @dispatcher.schedule.is_waiting(user) and not @dispatcher.lobby.waiting.has(user)
    }
  }

  if is_success {
    @statuses[step] = :succeeded
  } else {
    @statuses[step] = :failed
    for done, user in @layout.users[step] {
      invariant @statuses.size == old @statuses.size and @statuses[step] is :failed
      invariant every at in 0..done {
        @layout.kinds[@layout.users[step][at]] is not :case
          or @statuses[@layout.users[step][at]] is not :pending
      }

      invariant every other in 0..@statuses.size {
        other == step
          or @statuses[other] == old @statuses[other]
          or (@statuses[other] == :blocked(step)
            and (old self).is_pending_case(other)
            and @layout.users[step].has(other))
      }

      if @layout.kinds[user] is :case and @statuses[user] is :pending {
        @statuses[user] = :blocked(step)
      }
    }
  }

  @dispatcher.end(step)
  if is_success { return }
  for user in copy @layout.users[step] {
    if @statuses[user] == :blocked(step) { @give_up(user) }
  }
}

// Gives up the cases that haven't started, which leaves no setup needed.
pub fn Tracker.cancel(edit self) {
  claim never panics
  claim terminates
  claim @is_canceled
  claim every step in 0..@statuses.size {
    @statuses[step]
      == if (old self).is_pending_case(step) { :canceled } else { old @statuses[step] }
  }

  if @is_canceled { return }
  @is_canceled = true
  for step, kind in @layout.kinds {
    invariant @dispatcher.has_only_recalled(old @dispatcher)
    invariant @dispatcher.presences() == (old @dispatcher).presences()
    invariant @statuses.size == old @statuses.size and every other in 0..@statuses.size {
      if other < step and (old self).is_pending_case(other) {
        @statuses[other] is :canceled and not @dispatcher.lobby.waiting.has(other)
      } else {
        @statuses[other] == old @statuses[other]
      }
    }

    if kind is :case and @statuses[step] is :pending {
      @dispatcher.recall(step)
      @statuses[step] = :canceled
    }
  }

  for step in 0..@statuses.size {
    if @statuses[step] is :canceled { @give_up(step) }
  }
}

// A case that won't run needs no turn, and nor do its setups if no other case needs them.
fn Tracker.give_up(edit self, case: StepId) {
  proved require case < @statuses.size and @statuses[case] is :blocked(_) | :canceled
  claim never panics
  claim identical(@layout, old @layout) and @statuses == old @statuses
  claim @is_canceled == old @is_canceled

  @dispatcher.give_up(case)
  spec presences = @dispatcher.presences()
  for setup in @layout.uses[case] {
    invariant @dispatcher.has_only_recalled(old @dispatcher)
      and @dispatcher.presences() == presences

    @dispatcher.recall(setup)
  }
}

// Takes a step from the schedule, holding those that have to wait in the lobby, or else one from
// the lobby. The schedule comes first, since a step that's skipped there may end a turn.
fn take_step(edit dispatcher: Dispatcher, layout: Layout, statuses: [Status]) -> StepId? {
  proved require statuses.size == layout.kinds.size,
    statuses.size == dispatcher.schedule.stages.size
  proved require awaits_needed_steps(dispatcher, layout, statuses)
  claim terminates
  claim never panics
  claim has_only_taken(result, dispatcher, old dispatcher, statuses)

  // Only a step that has nothing to do can pass its turn by.
  claim if result is some(step) and dispatcher.needs_turn(step) {
    not must_hold(step, layout, statuses, dispatcher)
      and not (old dispatcher).lobby.waiting.has(step)
  }

  // It only returns none if a step is out, or only the deferred ones are left.
  claim if result is none and dispatcher.has_none_active() {
    dispatcher.schedule.started_count == 0
      and every step in 0..dispatcher.schedule.first_deferred { dispatcher.has_ended(step) }
  }

  while dispatcher.start_next() is some(step) {
    decreases dispatcher.schedule.stages.size - dispatcher.schedule.started_count
    invariant has_only_taken(none, dispatcher, old dispatcher, statuses)

    if not must_hold(step, layout, statuses, dispatcher) { return step }
    dispatcher.hold(step)
  }

  dispatcher.admit()
}

// A step that's to be performed waits in the lobby if it needs a turn, or if an earlier step there
// may come first. A join that begins a case's turn waits for that too.
fn must_hold(step: StepId, layout: Layout, statuses: [Status], dispatcher: Dispatcher) -> Bool {
  proved require step < statuses.size and statuses.size == layout.kinds.size

  if statuses[step] is not :pending { return false }
  if dispatcher.needs_turn(step) {
    layout.kinds[step] is :join or is_needed(step, layout, statuses)
  } else {
    not dispatcher.lobby.waiting.is_empty() and is_needed(step, layout, statuses)
  }
}

// Whether a pending step that's ready has anything to do.
fn is_needed(step: StepId, layout: Layout, statuses: [Status]) -> Bool {
  proved require step < statuses.size and statuses.size == layout.kinds.size
  claim never panics

  match layout.kinds[step] {
    :setup =>
      layout.users[step].any(user => layout.kinds[user] is :case and statuses[user] is :pending)
    :case => true
    :teardown(setup) => statuses[setup] is :succeeded
    :join => false
  }
}

pub spec fn Tracker.was_handed_out(self, step: Int) -> Bool {
  @statuses[step] is :running | :succeeded | :failed
}

pub spec fn Tracker.is_pending_case(self, step: Int) -> Bool {
  @layout.kinds[step] is :case and @statuses[step] is :pending
}

spec fn Tracker.is_open_case(self, step: Int) -> Bool {
  @layout.kinds[step] is :case and @statuses[step] is :pending | :running
}

spec fn Tracker.are_tests_over(self) -> Bool {
  every step in 0..@statuses.size { not @is_open_case(step) }
}

spec fn Tracker.keeps_to_layout(self) -> Bool {
  @dispatcher.schedule.waits_for == @layout.waits_for
    and @dispatcher.schedule.first_deferred == @layout.unmoved_count()
}

spec fn Tracker.is_due_to_close(self) -> Bool {
  @dispatcher.schedule.has_deferred() and @are_tests_over()
}

spec fn Tracker.is_closing(self) -> Bool {
  @layout.first_moved is not none and @are_tests_over() and not @dispatcher.schedule.has_deferred()
}

pub spec fn may_become(before: Status, after: Status) -> Bool {
  before == after or before is :pending or (before is :running and after is :succeeded | :failed)
}

// A case that's skipped gets its status at once, and goes through the schedule later.
spec fn Tracker.agrees_with_schedule(self, step: Int) -> Bool {
  match @statuses[step] {
    :pending => @dispatcher.schedule.is_waiting(step) or @dispatcher.lobby.waiting.has(step)
    :running =>
      @dispatcher.schedule.stages[step] is :started and not @dispatcher.lobby.waiting.has(step)
    :succeeded | :failed | :unneeded => @dispatcher.schedule.stages[step] is :ended
    :blocked(_) | :canceled =>
      @layout.kinds[step] is :case and @dispatcher.schedule.stages[step] is not :started
  }
}

// Whether the step is a setup that succeeded, and whose teardown hasn't been handed out.
pub spec fn Tracker.is_up(self, step: Int) -> Bool {
  @layout.kinds[step] is :setup
    and @statuses[step] is :succeeded
    and @layout.teardowns[step] is some(teardown)
    and @statuses[teardown] is :pending
}
