// Puts the schedule and the lobby together. A step that the schedule has started may be held in the
// lobby until it has its turn, and a user's turn lasts until its last step has ended.

import ../planning/layout { StepId }
import ../planning/roster { Roster }
import ./lobby { Lobby }
import ./schedule { Schedule }

pub type Dispatcher { pub readonly schedule: Schedule, pub readonly lobby: Lobby }

pub fn Dispatcher.new(take waits_for: List<List<StepId>>, take roster: Roster) -> Dispatcher {
  Dispatcher { schedule: Schedule.new(waits_for), lobby: Lobby.new(roster) }
}

// Starts the earliest step that's ready, whether or not it has its turn.
pub fn Dispatcher.start_next(edit self) -> StepId? { @schedule.start_next() }

// Whether this step begins the turn of a user that's still expected.
pub fn Dispatcher.needs_turn(self, step: StepId) -> Bool {
  occupancy = @lobby.occupancy
  occupancy.roster.user_from(step) is some(id) and occupancy.presences[id] is :expected
}

// Keeps a step that has started until `admit` returns it.
pub fn Dispatcher.hold(edit self, step: StepId) { @lobby.add(step) }

// Releases the earliest of the held steps that may go.
pub fn Dispatcher.admit(edit self) -> StepId? { @lobby.admit() }

pub fn Dispatcher.end(edit self, step: StepId) {
  @schedule.end(step)
  id = @lobby.occupancy.roster.by_step.get(step) else return
  if @lobby.occupancy.roster.users[id].last == step { @lobby.leave(id) }
}

// If the step is held, it goes back to the schedule and is started again.
pub fn Dispatcher.recall(edit self, step: StepId) {
  if not @lobby.waiting.has(step) { return }
  @lobby.withdraw(step)
  @schedule.put_back(step)
}

// Gives up the turn of a case that won't run, unless that turn has begun.
pub fn Dispatcher.give_up(edit self, case: StepId) {
  id = @lobby.occupancy.roster.by_step.get(case) else return
  if @lobby.occupancy.presences[id] is not :expected { return }
  @recall(@lobby.occupancy.roster.users[id].first)
  @lobby.leave(id)
}
