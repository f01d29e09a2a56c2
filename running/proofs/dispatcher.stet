// The lemmas which show that taking turns never leaves a run stuck.

part of dispatcher

// Whether no step is active, and none can start or be admitted.
spec fn Dispatcher.is_idle(self) -> Bool {
  @schedule.has_none_ready()
    and @has_none_active()
    and every step in @lobby.waiting { not @lobby.occupancy.has_room(@roster().demand_at(step)) }
}

// A user that's inside waits for nothing but its own steps, so those would all have ended.
proof fn turn_runs_on(dispatcher: Dispatcher, id: UserId, last: StepId) {
  spec users = dispatcher.roster().users

  require dispatcher.is_idle(), id < users.size and users[id].first <= last <= users[id].last
  require dispatcher.presences()[id] is :inside
  decreases last

  claim every step in users[id].first..=last { dispatcher.has_ended(step) }

  if last > users[id].first {
    turn_runs_on(dispatcher, id, last - 1)
    prove dispatcher.roster().demand_at(last) == 0
    prove not dispatcher.lobby.waiting.has(last)
    prove every earlier in dispatcher.schedule.waits_for[last] { dispatcher.has_ended(earlier) }
  }
}

// So nobody is inside, and the first step that hadn't ended would have room.
proof fn idle_means_ended(dispatcher: Dispatcher, count: Int) {
  require dispatcher.is_idle(), 0 <= count <= dispatcher.schedule.first_deferred
  claim every step in 0..count { dispatcher.schedule.stages[step] is :ended }

  if count > 0 {
    idle_means_ended(dispatcher, count - 1)
    prove every id, user in dispatcher.roster().users {
      dispatcher.presences()[id] is not :inside
    } by {
      if dispatcher.presences()[id] is :inside { turn_runs_on(dispatcher, id, user.last) }
    }

    if dispatcher.roster().user_from(count - 1) is some(id) {
      earliest_has_room(dispatcher.lobby.occupancy, id)
    }
  }
}

proof fn turns_end_in_order(dispatcher: Dispatcher) {
  claim every id, user in dispatcher.roster().users {
    not dispatcher.has_ended(user.last) or dispatcher.has_ended(user.first)
  } by {
    if user.first < user.last and dispatcher.has_ended(user.last) {
      first_ends_first(dispatcher, id, user.last)
    }
  }
}
