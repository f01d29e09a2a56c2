// Holds the steps that are ready, and admits the earliest one that may go.
//
// Trying every step after each report would take quadratic time. So steps with the same demand
// stand in one line, and only its head is tried. A head that's turned away is parked at the door
// that was shut, until a user of that resource leaves.
//
// A fixture for each test would make a line for each. So a step first stands in the line for just
// the common part of its demand. It only moves to the line for all of it if the rest keeps it out.

part proofs/lobby

import ../planning/layout { StepId }
import ../planning/roster { DemandId, Roster, UserId }
import ./heads { Heads, Place, is_earlier }
import ./occupancy { Door, Occupancy }

// A heap can't remove a step from its middle. So a line may have steps that aren't waiting any
// more, and `heads` may have some that are no longer heads. They're dropped when they come up.
pub type Lobby {
  pub readonly occupancy: Occupancy,
  pub readonly waiting: Set<StepId>,
  lines: List<Heap<Place>>,  // One for each demand.
  heads: Heads,
}
  claim @lines.size == @occupancy.roster.demands.size
  claim every step in @waiting {
    if @occupancy.roster.user_from(step) is some(id) { @occupancy.presences[id] is :expected }
  }

  // No waiting step is forgotten. It's in one of its lines, whose head is called or parked.
  claim every step in @waiting {
    @stands_in(@occupancy.roster.common_at(step), step)
      or @stands_in(@occupancy.roster.demand_at(step), step)
  }

  claim every line in 0..@lines.size {
    every place in @lines[line].items() { place.line == line }
  }

  claim every line in 0..@lines.size {
    if @lines[line].peek() is some(head) { @heads.lists(head) }
  }

  // A head is only parked at a door that its line has to pass, and that's shut or has a call out.
  claim every door: Door {
    every head in @heads.parked_at(door) {
      @occupancy.roster.demands.get(head.line) is some(demand)
        and demand.get(door.resource) == door.access
    }
  }

  claim every door: Door { @occupancy.is_shut(door) or @heads.attends(door) }
  claim every method { identical(@occupancy.roster, old @occupancy.roster) }

pub fn Lobby.new(take roster: Roster) -> Lobby {
  proved require roster.is_sound()
  claim identical(result.occupancy.roster, old roster) and result.waiting.is_empty()
  claim every presence in result.occupancy.presences { presence is :expected }

  Lobby {
    lines: List.filled_by(roster.demands.size, _ => Heap<Place>()),
    occupancy: Occupancy.new(roster),
    waiting: Set(),
    heads: Heads.new(),
  }
}

pub fn Lobby.add(edit self, step: StepId) {
  proved require if @occupancy.roster.user_from(step) is some(id) {
    @occupancy.presences[id] is :expected
  }

  claim never panics
  claim identical(@occupancy, old @occupancy)
  claim every other: StepId {
    @waiting.has(other) == (other == step or (old @waiting).has(other))
  }

  @waiting.add(step)
  line_up(Place { step, line: @occupancy.roster.common_at(step) }, edit @lines, edit @heads)
}

fn line_up(place: Place, edit lines: [Heap<Place>], edit heads: Heads) {
  edit line = lines[place.line]
  previous = line.peek()
  line.push(place, is_earlier)
  if line.peek() is some(head) and previous != head { heads.call(head) }
}

// Takes a step out without giving it a turn.
pub fn Lobby.withdraw(edit self, step: StepId) {
  claim identical(@occupancy, old @occupancy)
  claim every other: StepId {
    @waiting.has(other) == (other != step and (old @waiting).has(other))
  }

  _ = @waiting.swap_remove(step)
}

// Takes out the earliest step that may go. If it's a user's first, that user is then inside.
pub fn Lobby.admit(edit self) -> StepId? {
  claim never panics
  claim terminates
  claim every step: StepId {
    @waiting.has(step) == (result != step and (old @waiting).has(step))
  }

  claim if result is some(step) { (old @waiting).has(step) }
  claim if result is some(step) and @occupancy.roster.user_from(step) is some(id) {
    @occupancy.presences == (old @occupancy.presences).with_item_at(id, :inside)
  } else {
    @occupancy.presences == old @occupancy.presences
  }

  // No step is kept waiting without a reason.
  claim if result is none {
    every step in @waiting { not @occupancy.has_room(@occupancy.roster.demand_at(step)) }
  }

  while @heads.has_calls() {
    invariant every step: StepId { @waiting.has(step) == (old @waiting).has(step) }
    decreases (@exits_left(), @heads.due_count(@occupancy))

    step = @try_head() else continue
    if @occupancy.roster.user_from(step) is some(id) { @occupancy.enter(id) }
    return step
  }

  prove every step in @waiting { not @occupancy.has_room(@occupancy.roster.demand_at(step)) } by {
    parked_means_no_room(self, step)
  }

  none
}

// Tries the earliest head that has been called. It takes that step out and returns it, or else
// parks it or moves it to its other line.
fn Lobby.try_head(edit self) -> StepId? {
  proved require @heads.has_calls()
  claim never panics
  claim identical(@occupancy, old @occupancy)
  claim every step: StepId {
    @waiting.has(step) == (result != step and (old @waiting).has(step))
  }

  claim if result is some(step) {
    (old @waiting).has(step) and @occupancy.has_room(@occupancy.roster.demand_at(step))
  }

  claim @exits_left() <= (old self).exits_left()
  claim @exits_left() < (old self).exits_left()
    or @heads.due_count(@occupancy) < (old @heads).due_count(@occupancy)

  head = @heads.next(@occupancy)
  Place { step, line } = head
  if @lines.get(line)?.peek() != head { return none }
  if @occupancy.obstacle(line) is some(door) {
    @heads.park(head, door)
    return none
  }

  @lines[line].pop(is_earlier)
  proof one_more_place((old @lines)[line].items(), @lines[line].items(), head, @occupancy.roster)
  prove exits_in(@lines, @occupancy.roster)
    == (old self).exits_left() - exits_from(head, @occupancy.roster)
  prove every at in 0..@lines.size {
    every other in (old @lines)[at].items() { other == head or @lines[at].items().has(other) }
  }

  if @lines[line].peek() is some(following) { @heads.call(following) }
  demand = @occupancy.roster.demand_at(step)
  if line != demand and @occupancy.obstacle(demand) is not none {
    place = Place { step, line: demand }
    line_up(place, edit @lines, edit @heads)
    proof one_more_place(
      @lines[demand].items(),
      (old @lines)[demand].items(),
      place,
      @occupancy.roster,
    )
    prove exits_in(@lines, @occupancy.roster) == (old self).exits_left() - 1
    prove @lines[demand].items().has(place)
    prove every at in 0..@lines.size {
      every other in (old @lines)[at].items() { other == head or @lines[at].items().has(other) }
    }

    return none
  }

  if @waiting.swap_remove(step) { step } else { none }
}

// Ends a user's turn, or gives up one that it never had.
pub fn Lobby.leave(edit self, id: UserId) {
  proved require id < @occupancy.presences.size
  proved require not @waiting.has(@occupancy.roster.users[id].first)
  claim never panics
  claim identical(@waiting, old @waiting)
  claim @occupancy.presences == (old @occupancy.presences).with_item_at(id, :gone)

  demand = @occupancy.roster.demands[@occupancy.roster.users[id].demand]
  for resource, _ in demand {
    invariant @heads.has_only_called(old @heads)
    invariant every door: Door {
      not demand.has(door.resource) or _rest.has(door.resource) or @heads.attends(door)
    }

    @heads.wake(resource)
  }

  @occupancy.leave(id)
}

spec fn Lobby.stands_in(self, line: DemandId, step: StepId) -> Bool {
  line < @lines.size and @lines[line].items().has(Place { step, line })
}
