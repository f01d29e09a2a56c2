// Holds the steps that are ready, and admits the earliest one that may go.
//
// Trying every step after each report would take quadratic time. So steps with the same demand
// stand in one line, and only its head is tried. A head that's turned away is parked at the door
// that was shut, until a user of that resource leaves.

import ../planning/layout { StepId }
import ../planning/roster { Roster, UserId }
import ./heads { Heads }
import ./occupancy { Door, Occupancy }

// A heap can't remove a step from its middle. So a line may have steps that aren't waiting any
// more, and `heads` may have some that are no longer heads. They're dropped when they come up.
pub type Lobby {
  pub readonly occupancy: Occupancy,
  pub readonly waiting: Set<StepId>,
  lines: List<Heap<StepId>>,  // One for each demand.
  heads: Heads,
}
  claim @lines.size == @occupancy.roster.demands.size
  claim every step in @waiting {
    if @occupancy.roster.user_from(step) is some(id) { @occupancy.presences[id] is :expected }
  }

  // No waiting step is forgotten. It's in its line, whose head is called or parked.
  claim every step in @waiting { @lines[@occupancy.roster.demand_at(step)].items().has(step) }
  claim every demand in 0..@lines.size {
    every step in @lines[demand].items() { @occupancy.roster.demand_at(step) == demand }
  }

  claim every demand in 0..@lines.size {
    if @lines[demand].peek() is some(head) { @heads.lists(head) }
  }

  // A step is only parked at a door that it has to pass, and that's shut or has a call out.
  claim every door: Door {
    every step in @heads.parked_at(door) { is_on_way(door, step, @occupancy.roster) }
  }

  claim every door: Door { @occupancy.is_shut(door) or @heads.attends(door) }
  claim every method { identical(@occupancy.roster, old @occupancy.roster) }

pub fn Lobby.new(take roster: Roster) -> Lobby {
  proved require roster.is_sound()
  claim identical(result.occupancy.roster, old roster) and result.waiting.is_empty()
  claim every presence in result.occupancy.presences { presence is :expected }

  Lobby {
    lines: List.filled_by(roster.demands.size, _ => Heap<StepId>()),
    occupancy: Occupancy.new(roster),
    waiting: Set(),
    heads: Heads.new(),
  }
}

pub fn Lobby.add(edit self, step: StepId) {
  proved require if @occupancy.roster.user_from(step) is some(id) {
    @occupancy.presences[id] is :expected
  }

  claim never panics
  claim identical(@occupancy, old @occupancy)
  claim every other: StepId {
    @waiting.has(other) == (other == step or (old @waiting).has(other))
  }

  @waiting.add(step)
  edit line = @lines[@occupancy.roster.demand_at(step)]
  previous = line.peek()
  line.push(step, is_earlier)
  if line.peek() is some(head) and previous != head { @heads.call(head) }
}

// Takes a step out without giving it a turn.
pub fn Lobby.withdraw(edit self, step: StepId) {
  claim identical(@occupancy, old @occupancy)
  claim every other: StepId {
    @waiting.has(other) == (other != step and (old @waiting).has(other))
  }

  _ = @waiting.swap_remove(step)
}

// Takes out the earliest step that may go. If it's a user's first, that user is then inside.
pub fn Lobby.admit(edit self) -> StepId? {
  claim never panics
  claim terminates
  claim every step: StepId {
    @waiting.has(step) == (result != step and (old @waiting).has(step))
  }

  claim if result is some(step) { (old @waiting).has(step) }
  claim if result is some(step) and @occupancy.roster.user_from(step) is some(id) {
    @occupancy.presences == (old @occupancy.presences).with_item_at(id, :inside)
  } else {
    @occupancy.presences == old @occupancy.presences
  }

  // No step is kept waiting without a reason.
  claim if result is none {
    every step in @waiting { not @occupancy.has_room(@occupancy.roster.demand_at(step)) }
  }

  while @heads.has_calls() {
    invariant identical(@occupancy, old @occupancy)
    invariant every step: StepId { @waiting.has(step) == (old @waiting).has(step) }
    decreases (@line_total(), @heads.due_count(@occupancy))

    step = @try_head() else continue
    if @occupancy.roster.user_from(step) is some(id) { @occupancy.enter(id) }
    return step
  }

  none
}

// Tries the earliest head that has been called. It takes that step out and returns it, or else
// parks it.
fn Lobby.try_head(edit self) -> StepId? {
  proved require @heads.has_calls()
  claim never panics
  claim identical(@occupancy, old @occupancy)
  claim every step: StepId {
    @waiting.has(step) == (result != step and (old @waiting).has(step))
  }

  claim if result is some(step) {
    (old @waiting).has(step) and @occupancy.has_room(@occupancy.roster.demand_at(step))
  }

  claim @line_total() <= (old self).line_total()
  claim @line_total() < (old self).line_total()
    or @heads.due_count(@occupancy) < (old @heads).due_count(@occupancy)

  step = @heads.next(@occupancy)
  demand = @occupancy.roster.demand_at(step)
  if @lines[demand].peek() != step { return none }
  if @occupancy.obstacle(demand) is some(door) {
    @heads.park(step, door)
    return none
  }

  @lines[demand].pop(is_earlier)
  if @lines[demand].peek() is some(head) { @heads.call(head) }
  if @waiting.swap_remove(step) { step } else { none }
}

// Ends a user's turn, or gives up one that it never had.
pub fn Lobby.leave(edit self, id: UserId) {
  proved require id < @occupancy.presences.size
  proved require not @waiting.has(@occupancy.roster.users[id].first)
  claim never panics
  claim identical(@waiting, old @waiting)
  claim @occupancy.presences == (old @occupancy.presences).with_item_at(id, :gone)

  demand = @occupancy.roster.demands[@occupancy.roster.users[id].demand]
  for resource, _ in demand {
    invariant @heads.has_only_called(old @heads)
    invariant every door: Door {
      not demand.has(door.resource) or _rest.has(door.resource) or @heads.attends(door)
    }

    @heads.wake(resource)
  }

  @occupancy.leave(id)
}

fn is_earlier(a: StepId, b: StepId) -> Bool { a < b }

spec fn Lobby.line_total(self) -> Int { @lines.sum(line => line.size) }

spec fn is_on_way(door: Door, step: StepId, roster: Roster) -> Bool {
  require roster.is_sound()

  roster.demands[roster.demand_at(step)].get(door.resource) == door.access
}
