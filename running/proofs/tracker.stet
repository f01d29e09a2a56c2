// The lemmas that only the proofs in tracker.stet need.

part of tracker

// A user that's gone before its end never began, so none of its steps has anything to do.
proof fn needed_user_is_not_gone(tracker: Tracker, id: UserId, step: StepId) {
  require tracker.dispatcher.roster().by_step.get(step) == id, step < tracker.statuses.size
  require tracker.statuses[step] is :pending, is_needed(step, tracker.layout, tracker.statuses)
  claim tracker.dispatcher.presences()[id] is not :gone

  user = tracker.dispatcher.roster().users[id]
  prove step == user.last or user.encloses(step, tracker.dispatcher.schedule.waits_for)
  prove user.is_served_by(step, tracker.layout)
  if user.case is not none and tracker.layout.kinds[step] is :teardown(setup) {
    has_step(tracker.dispatcher.roster(), tracker.dispatcher.schedule.waits_for, id, setup)
  }
}

proof fn has_step(roster: Roster, waits_for: [List<StepId>], id: UserId, step: StepId) {
  require has_turns_in(roster, waits_for), id < roster.users.size
  require roster.users[id].first <= step <= roster.users[id].last
  claim roster.by_step.get(step) == id
}

// If one of a step's setups had failed or been left out, no case would be left to need the step.
proof fn needed_step_has_setups(tracker: Tracker, step: StepId) {
  require step < tracker.statuses.size
  require tracker.statuses[step] is :pending, is_needed(step, tracker.layout, tracker.statuses)
  require every earlier in tracker.dispatcher.schedule.waits_for[step] {
    tracker.dispatcher.has_ended(earlier)
  }

  claim every setup in tracker.layout.uses[step] { tracker.statuses[setup] is :succeeded }
}
