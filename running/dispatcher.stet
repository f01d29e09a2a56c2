// Puts the schedule and the lobby together. A step that the schedule has started may be held in the
// lobby until it has its turn, and a user's turn lasts until its last step has ended.

part proofs/dispatcher

import ../planning/layout { StepId }
import ../planning/roster { Roster, UserId, adds_no_wait, has_no_turn_across, has_turns_in }
import ./lobby { Lobby }
import ./occupancy { Presence, earliest_has_room }
import ./schedule { Schedule, only_looks_back, same_progress }

pub type Dispatcher { pub readonly schedule: Schedule, pub readonly lobby: Lobby }
  claim has_turns_in(@roster(), @schedule.waits_for)
  claim has_no_turn_across(@roster(), @schedule.first_deferred)
  claim every step in @lobby.waiting {
    step < @schedule.stages.size and @schedule.stages[step] is :started
  }

  claim every id, user in @roster().users {
    match @presences()[id] {
      :expected => not @has_ended(user.first)
      :inside => not @is_to_come(user.first) and not @has_ended(user.last)
      :gone => true
    }
  }

  claim every method { identical(@roster(), (old self).roster()) }
  claim every method except [close] { @has_same_waits(old self) }

pub fn Dispatcher.new(take schedule: Schedule, take roster: Roster) -> Dispatcher {
  proved require roster.is_sound(), has_turns_in(roster, schedule.waits_for)
  proved require has_no_turn_across(roster, schedule.first_deferred)
  proved require every stage in schedule.stages { stage is :queued | :deferred }
  claim identical(result.schedule, old schedule) and identical(result.roster(), old roster)
  claim every presence in result.presences() { presence is :expected }

  Dispatcher { schedule, lobby: Lobby.new(roster) }
}

// Starts the earliest step that's ready, whether or not it has its turn.
pub fn Dispatcher.start_next(edit self) -> StepId? { @schedule.start_next() }

// Whether this step begins the turn of a user that's still expected.
pub fn Dispatcher.needs_turn(self, step: StepId) -> Bool {
  occupancy = @lobby.occupancy
  occupancy.roster.user_from(step) is some(id) and occupancy.presences[id] is :expected
}

// Keeps a step that has started until `admit` returns it.
pub fn Dispatcher.hold(edit self, step: StepId) {
  proved require @is_active(step), @roster().user_from(step) is none or @needs_turn(step)

  @lobby.add(step)
}

// Releases the earliest of the held steps that may go.
pub fn Dispatcher.admit(edit self) -> StepId? {
  proved require @schedule.has_none_ready()
  claim never panics
  claim terminates
  claim identical(@schedule, old @schedule)
  claim if result is some(step) { (old @lobby.waiting).has(step) }
  claim every step: StepId {
    @lobby.waiting.has(step) == (result != step and (old @lobby.waiting).has(step))
  }

  claim every id, user in @roster().users {
    @presences()[id] == if result == user.first { :inside } else { (old self).presences()[id] }
  }

  // Steps can't all be waiting for their turns.
  claim if result is none and @schedule.started_count > 0 {
    any step in 0..@schedule.stages.size { @is_active(step) }
  }

  // With no step active, only the deferred ones are left.
  claim if result is none and @has_none_active() {
    every step in 0..@schedule.first_deferred { @has_ended(step) }
  }

  proof turns_end_in_order(self)
  step = @lobby.admit()
  proof if step is none and @has_none_active() { idle_means_ended(self, @schedule.first_deferred) }
  step
}

pub fn Dispatcher.end(edit self, step: StepId) {
  proved require @is_active(step)
  proved require if @needs_turn(step) and @roster().user_from(step) is some(id) {
    @roster().users[id].last == step
  }

  claim never panics
  claim @has_ended(step) and identical(@lobby.waiting, old @lobby.waiting)
  claim @schedule.unended_count() == (old @schedule).unended_count() - 1
  claim @schedule.started_count == old @schedule.started_count - 1
  claim every other in 0..@schedule.stages.size {
    other == step or same_progress(@schedule.stages[other], old @schedule.stages[other])
  }

  claim every id, user in @roster().users {
    @presences()[id] == if step == user.last { :gone } else { (old self).presences()[id] }
  }

  proof if @roster().by_step.get(step) is some(user) and @roster().users[user].first < step {
    first_ends_first(self, user, step)
  }

  @schedule.end(step)
  id = @lobby.occupancy.roster.by_step.get(step) else return
  if @lobby.occupancy.roster.users[id].last == step { @lobby.leave(id) }
}

// Has the steps wait for less, and lets the deferred ones start.
pub fn Dispatcher.close(edit self, take waits_for: List<List<StepId>>) {
  proved require only_looks_back(waits_for), has_turns_in(@roster(), waits_for)
  proved require adds_no_wait(waits_for, @schedule.waits_for, @roster())
  claim never panics
  claim terminates
  claim @schedule.waits_for == old waits_for and not @schedule.has_deferred()
  claim identical(@lobby, old @lobby)
  claim every step in 0..@schedule.stages.size {
    same_progress(@schedule.stages[step], old @schedule.stages[step])
  }

  prove every step, id in @roster().by_step {
    @schedule.is_waiting(step)
      or step == @roster().users[id].first
      or @has_ended(@roster().users[id].first)
  } by {
    if not @schedule.is_waiting(step) and @roster().users[id].first < step {
      first_ends_first(self, id, step)
    }
  }

  @schedule.rewire(waits_for)
  @schedule.resume()
}

// If the step is held, it goes back to the schedule and is started again.
pub fn Dispatcher.recall(edit self, step: StepId) {
  claim never panics
  claim @has_only_recalled(old self) and not @lobby.waiting.has(step)
  claim @presences() == (old self).presences()

  if not @lobby.waiting.has(step) { return }
  @lobby.withdraw(step)
  @schedule.put_back(step)
}

// Gives up the turn of a case that won't run, unless that turn has begun.
pub fn Dispatcher.give_up(edit self, case: StepId) {
  claim never panics
  claim @has_only_recalled(old self)
  claim every id, presence in (old self).presences() {
    @presences()[id]
      == if presence is :expected and @roster().by_step.get(case) == id { :gone } else { presence }
  }

  id = @lobby.occupancy.roster.by_step.get(case) else return
  if @lobby.occupancy.presences[id] is not :expected { return }
  @recall(@lobby.occupancy.roster.users[id].first)
  @lobby.leave(id)
}

pub spec fn Dispatcher.roster(self) -> Roster { @lobby.occupancy.roster }

pub spec fn Dispatcher.presences(self) -> [Presence] { @lobby.occupancy.presences }

// Whether the step is waiting, for other steps or for its turn.
pub spec fn Dispatcher.is_to_come(self, step: StepId) -> Bool {
  @schedule.stages.get(step) is some(:deferred | :queued | :parked(_)) or @lobby.waiting.has(step)
}

// Whether the step has started, and isn't held.
pub spec fn Dispatcher.is_active(self, step: StepId) -> Bool {
  @schedule.stages.get(step) is some(:started) and not @lobby.waiting.has(step)
}

pub spec fn Dispatcher.has_none_active(self) -> Bool {
  every step in 0..@schedule.stages.size { not @is_active(step) }
}

pub spec fn Dispatcher.has_ended(self, step: StepId) -> Bool {
  @schedule.stages.get(step) is some(:ended)
}

pub spec fn Dispatcher.has_same_waits(self, before: Dispatcher) -> Bool {
  @schedule.waits_for == before.schedule.waits_for
    and @schedule.first_deferred == before.schedule.first_deferred
}

pub spec fn Dispatcher.has_only_recalled(self, before: Dispatcher) -> Bool {
  identical(@roster(), before.roster())
    and @has_same_waits(before)
    and every step in 0..@schedule.stages.size {
      @is_active(step) == before.is_active(step)
        and @has_ended(step) == before.has_ended(step)
        and (before.lobby.waiting.has(step) or not @lobby.waiting.has(step))
    }
}

// A user's other steps only start once its first has ended.
pub proof fn first_ends_first(dispatcher: Dispatcher, id: UserId, step: StepId) {
  spec users = dispatcher.roster().users

  require id < users.size and users[id].first < step <= users[id].last
  require not dispatcher.schedule.is_waiting(step)
  decreases step

  claim dispatcher.has_ended(users[id].first)

  if dispatcher.schedule.waits_for[step].first_where(other => other > users[id].first)
      is some(earlier) {
    first_ends_first(dispatcher, id, earlier)
  }
}
