// The terms and lemmas that only the proofs in tracker.stet need.

part of tracker

// Whether all that has happened is that this step became active, and some pending ones were held.
spec fn has_only_taken(
  taken: StepId?,
  after: Dispatcher,
  before: Dispatcher,
  statuses: [Status],
) -> Bool {
  identical(after.roster(), before.roster())
    and after.has_same_waits(before)
    and after.schedule.unended_count() == before.schedule.unended_count()
    and (if taken is some(step) { after.is_active(step) and before.is_to_come(step) })
    and (every step in 0..statuses.size {
      taken == step
        or (same_progress(after.schedule.stages[step], before.schedule.stages[step])
          and after.lobby.waiting.has(step) == before.lobby.waiting.has(step))
        or (before.schedule.is_waiting(step)
          and after.lobby.waiting.has(step)
          and statuses[step] is :pending)
    })
    and every id, user in after.roster().users {
      after.presences()[id] == before.presences()[id]
        or (taken == user.first and after.presences()[id] is :inside)
    }
}

// Whether no user is gone while one of its steps still has something to do.
spec fn awaits_needed_steps(dispatcher: Dispatcher, layout: Layout, statuses: [Status]) -> Bool {
  require statuses.size == layout.kinds.size

  every step, id in dispatcher.roster().by_step {
    if statuses.get(step) is some(:pending) and is_needed(step, layout, statuses) {
      dispatcher.presences()[id] is not :gone
    }
  }
}

proof fn needed_users_are_not_gone(tracker: Tracker) {
  claim awaits_needed_steps(tracker.dispatcher, tracker.layout, tracker.statuses)

  prove every step, id in tracker.dispatcher.roster().by_step {
    if tracker.statuses.get(step) is some(:pending)
        and is_needed(step, tracker.layout, tracker.statuses) {
      tracker.dispatcher.presences()[id] is not :gone
    }
  } by {
    needed_user_is_not_gone(tracker, id, step)
  }
}

// A user that's gone before its end never began, so none of its steps has anything to do.
proof fn needed_user_is_not_gone(tracker: Tracker, id: UserId, step: StepId) {
  require tracker.dispatcher.roster().by_step.get(step) == id, step < tracker.statuses.size
  require tracker.statuses[step] is :pending, is_needed(step, tracker.layout, tracker.statuses)
  claim tracker.dispatcher.presences()[id] is not :gone

  user = tracker.dispatcher.roster().users[id]
  prove step == user.last or user.encloses(step, tracker.dispatcher.schedule.waits_for)
  prove user.is_served_by(step, tracker.layout)
  if user.case is not none and tracker.layout.kinds[step] is :teardown(setup) {
    has_step(tracker.dispatcher.roster(), tracker.dispatcher.schedule.waits_for, id, setup)
  }
}

proof fn has_step(roster: Roster, waits_for: [List<StepId>], id: UserId, step: StepId) {
  require has_turns_in(roster, waits_for), id < roster.users.size
  require roster.users[id].first <= step <= roster.users[id].last
  claim roster.by_step.get(step) == id
}

// If one of a step's setups had failed or been left out, no case would be left to need the step.
proof fn needed_step_has_setups(tracker: Tracker, step: StepId) {
  require step < tracker.statuses.size
  require tracker.statuses[step] is :pending, is_needed(step, tracker.layout, tracker.statuses)
  require every earlier in tracker.dispatcher.schedule.waits_for[step] {
    tracker.dispatcher.has_ended(earlier)
  }

  claim every setup in tracker.layout.uses[step] { tracker.statuses[setup] is :succeeded }
}
