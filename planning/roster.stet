// Which of a plan's steps have to take turns, and on what.

import ./layout { Layout, StepId }

// Each is known by its position in a roster.
pub type ResourceId = Size
pub type DemandId = Size
pub type UserId = Size

// A contested fixture, or one setup of a fixture that some test spoils.
pub data Resource {
  limit: Int?,
  last_case: StepId = 0,  // The first step of the last case to use it.
}

// A case that spoils a setup goes `last`: it has it alone, once its other cases are over.
pub type Access = together | alone | last

// A user gets all that it demands at once, so two users never each hold what the other waits for.
pub type Demand = Map<ResourceId, Access>

// The demand of a step that needs no turn.
pub const no_demand: DemandId = 0

// A case, or a shared fixture's setup or teardown. That's a single step, unless it's a case with
// per-test fixtures, whose steps run from one join to another.
pub data User {
  first: StepId,
  last: StepId,
  case: StepId?,
  demand: DemandId,
  common: DemandId = no_demand,  // A part of that. running/lobby.stet says what it's for.
}

// Only contested fixtures and their users are listed, so most plans have none.
pub data Roster {
  resources: List<Resource> = [],
  // The users' demands and their common parts, once each. Some parts are no user's whole demand.
  demands: List<Demand> = [Demand()],
  users: List<User> = [],
  by_step: Map<StepId, UserId> = Map(),
}

// The user whose turn begins with this step.
pub fn Roster.user_from(self, step: StepId) -> UserId? {
  proved require @is_sound()
  claim never panics

  id = try @by_step.get(step)
  if @users[id].first == step { id } else { none }
}

// What has to be free for a step to go. A user's later steps already have their turn.
pub fn Roster.demand_at(self, step: StepId) -> DemandId {
  proved require @is_sound()
  claim never panics

  if @user_from(step) is some(id) { @users[id].demand } else { no_demand }
}

// Like `demand_at`, but just the common part.
pub fn Roster.common_at(self, step: StepId) -> DemandId {
  proved require @is_sound()
  claim never panics

  if @user_from(step) is some(id) { @users[id].common } else { no_demand }
}

// Whether every id is in range, and every user can get a turn once those before it are over.
pub fn Roster.is_sound(self) -> Bool {
  @demands.size > 0
    and @demands[no_demand].is_empty()
    and not @resources.any(resource => resource.limit is some(limit) and limit < 1)
    and @demands.all(demand => demand.all((resource, _) => resource < @resources.size))
    and (every step, id in @by_step {
      id < @users.size and @users[id].first <= step <= @users[id].last
    })
    and every id, user in @users {
      user.demand < @demands.size
        and user.common < @demands.size
        and (every resource, access in @demands[user.common] {
          @demands[user.demand].get(resource) == access
        })
        and @by_step.get(user.first) == id
        and every resource, access in @demands[user.demand] {
          (user.case is none or user.first <= @resources[resource].last_case)
            and (access is not :last or user.first == @resources[resource].last_case)
        }
    }
}

// Whether each user's steps are laid out in the way that a run relies on.
pub fn Roster.fits(self, layout: Layout) -> Bool {
  claim if result {
    has_turns_in(self, layout.waits_for)
      and has_cases_in(self, layout)
      and has_no_turn_across(self, layout.unmoved_count())
  }

  every id, user in @users {
    user.first <= user.last < layout.kinds.size
      and (every step in user.first..=user.last { @by_step.get(step) == id })
      and (if user.case is some(case) {
        user.first <= case <= user.last and layout.kinds[case] is :case
      } else {
        user.first == user.last and layout.kinds[user.first] is not :case
      })
      and (user.first == user.last or layout.kinds[user.first] is :join)
      and (every step in user.first..=user.last { user.is_served_by(step, layout) })
      and user.is_self_contained(layout)
      and not (user.first < layout.unmoved_count() <= user.last)
  }
}

// Whether a case's step has nothing to do if that case is skipped before it has begun.
pub fn User.is_served_by(self, step: StepId, layout: Layout) -> Bool {
  require step < layout.kinds.size

  @case is none or match layout.kinds[step] {
    :setup => layout.users[step].all(user => user == @case or layout.kinds[user] is not :case)
    :case => step == @case
    :teardown(setup) => setup >= @first
    :join => true
  }
}

// Whether the steps start with the first, end with the last, and in between only wait for each
// other.
fn User.is_self_contained(self, layout: Layout) -> Bool {
  require @first <= @last < layout.kinds.size
  claim if result {
    every step in @first + 1..=@last { @encloses(step, layout.waits_for) }
  }

  if @first == @last { return true }

  before_first = Set.of(layout.waits_for[@first])
  before_last = Set.of(layout.waits_for[@last])
  every step in @first + 1..=@last {
    (step == @last or before_last.has(step))
      and layout.waits_for[step].any(earlier => earlier >= @first)
      and layout.waits_for[step].all(earlier => earlier >= @first or before_first.has(earlier))
  }
}

// How a user wants a resource, if it does.
pub spec fn Roster.access(self, id: Int, resource: ResourceId) -> Access? {
  user = @users.get(id) else return none
  demand = @demands.get(user.demand) else return none
  demand.get(resource)
}

pub spec fn Roster.is_case_on(self, id: Int, resource: ResourceId) -> Bool {
  @users.get(id) is some(user) and user.case is not none and @access(id, resource) is not none
}

// Whether each user has a stretch of steps to itself, which it can finish once it has begun.
pub spec fn has_turns_in(roster: Roster, waits_for: [List<StepId>]) -> Bool {
  every id, user in roster.users {
    user.first <= user.last < waits_for.size
      and (every step in user.first..=user.last { roster.by_step.get(step) == id })
      and every step in user.first + 1..=user.last { user.encloses(step, waits_for) }
  }
}

pub spec fn User.encloses(self, step: StepId, waits_for: [List<StepId>]) -> Bool {
  @first < step <= @last < waits_for.size
    and (step == @last or waits_for[@last].has(step))
    and (any earlier in waits_for[step] { earlier >= @first })
    and every earlier in waits_for[step] { earlier >= @first or waits_for[@first].has(earlier) }
}

// Whether each user's steps are either all before this one, or all from it on.
pub spec fn has_no_turn_across(roster: Roster, step: StepId) -> Bool {
  every user in roster.users { user.last < step or user.first >= step }
}

// Whether each step only waits for what it did before, or for the step that begins its user's turn.
pub spec fn adds_no_wait(after: [List<StepId>], before: [List<StepId>], roster: Roster) -> Bool {
  after.size == before.size and every step in 0..after.size {
    every earlier in after[step] {
      before[step].has(earlier)
        or (roster.by_step.get(step) is some(id) and roster.users.get(id)?.first == earlier)
    }
  }
}

// Whether each user is a single step or a case that begins with a join, and its steps only serve
// that case.
pub spec fn has_cases_in(roster: Roster, layout: Layout) -> Bool {
  every user in roster.users {
    user.first <= user.last < layout.kinds.size
      and (user.first == user.last or (user.case is not none and layout.kinds[user.first] is :join))
      and (if user.case is some(case) { user.first <= case <= user.last })
      and every step in user.first..=user.last {
        user.is_served_by(step, layout) and (layout.kinds[step] is :case) == (user.case == step)
      }
  }
}
