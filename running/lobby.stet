// Holds the steps that are ready, and admits the earliest one that may go.
//
// Trying every step after each report would take quadratic time. So steps with the same demand
// stand in one line, and only its head is tried. A head that's turned away is parked at the door
// that was shut, until a user of that resource leaves.
//
// That isn't enough if each test also has a contested fixture of its own. No two demands are then
// the same, so every step would be a head, and be tried again whenever a busy fixture had room. So
// a step first stands in the line for just the common part of its demand, which is `User.common`.
// It only moves to the line for all of it if the rest keeps it out.
//
// Of n demands, a resource is common if more than √n have it. Few resources can be, which keeps the
// first lines few, and any other resource can only turn a few lines away. Any part of a demand
// would give the same answers, so that choice only affects speed.

part proofs/lobby

import ../planning/layout { StepId }
import ../planning/roster { DemandId, Roster, UserId }
import ./heads { Heads, Place, is_earlier }
import ./occupancy { Door, Occupancy }

// A heap can't remove a step from its middle. So a line may have steps that aren't waiting any
// more, and `heads` may have some that are no longer heads. They're dropped when they come up.
pub type Lobby {
  pub readonly occupancy: Occupancy,
  pub readonly waiting: Set<StepId>,
  lines: List<Heap<Place>>,  // One for each demand.
  heads: Heads,
}
  claim @lines.size == @occupancy.roster.demands.size
  claim every step in @waiting {
    if @occupancy.roster.user_from(step) is some(id) { @occupancy.presences[id] is :expected }
  }

  claim @forgets_no_step() and @parks_rightly()
  claim every method { identical(@occupancy.roster, old @occupancy.roster) }

// What's to be done with a head that has been called.
type Verdict =
  | drop            // It's no longer the head of its line.
  | park(Door)      // This door keeps its whole line out.
  | move(DemandId)  // Its line may go, but the rest of this demand keeps it out.
  | let_in

pub fn Lobby.new(take roster: Roster) -> Lobby {
  proved require roster.is_sound()
  claim identical(result.occupancy.roster, old roster) and result.waiting.is_empty()
  claim every presence in result.occupancy.presences { presence is :expected }

  Lobby {
    lines: List.filled_by(roster.demands.size, _ => Heap<Place>()),
    occupancy: Occupancy.new(roster),
    waiting: Set(),
    heads: Heads.new(),
  }
}

pub fn Lobby.add(edit self, step: StepId) {
  proved require if @occupancy.roster.user_from(step) is some(id) {
    @occupancy.presences[id] is :expected
  }

  claim never panics
  claim identical(@occupancy, old @occupancy)
  claim every other: StepId {
    @waiting.has(other) == (other == step or (old @waiting).has(other))
  }

  @waiting.add(step)
  line_up(Place { step, line: @occupancy.roster.common_at(step) }, edit @lines, edit @heads)
}

// Takes a step out without giving it a turn.
pub fn Lobby.withdraw(edit self, step: StepId) {
  claim identical(@occupancy, old @occupancy)
  claim every other: StepId {
    @waiting.has(other) == (other != step and (old @waiting).has(other))
  }

  _ = @waiting.swap_remove(step)
}

// Takes out the earliest step that may go. If it's a user's first, that user is then inside.
pub fn Lobby.admit(edit self) -> StepId? {
  claim never panics
  claim terminates
  claim every step: StepId {
    @waiting.has(step) == (result != step and (old @waiting).has(step))
  }

  claim if result is some(step) { (old @waiting).has(step) }
  claim if result is some(step) and @occupancy.roster.user_from(step) is some(id) {
    @occupancy.presences == (old @occupancy.presences).with_item_at(id, :inside)
  } else {
    @occupancy.presences == old @occupancy.presences
  }

  // No step is kept waiting without a reason.
  claim if result is none {
    every step in @waiting { not @occupancy.has_room(@occupancy.roster.demand_at(step)) }
  }

  while @heads.has_calls() {
    invariant every step: StepId { @waiting.has(step) == (old @waiting).has(step) }
    invariant @forgets_no_step()
    invariant @parks_rightly()
    decreases (@exits_left(), @heads.due_count(@occupancy))

    head = @heads.next(@occupancy)
    match judge(head, @lines, @occupancy) {
      :drop => {}
      :park(door) => @heads.park(head, door)
      :move(line) => {
        leave_line(head, edit @lines, edit @heads)
        line_up(Place { ..head, line }, edit @lines, edit @heads)
      }
      :let_in => {
        leave_line(head, edit @lines, edit @heads)
        if not @waiting.swap_remove(head.step) { continue }  // It was withdrawn.
        if @occupancy.roster.user_from(head.step) is some(id) { @occupancy.enter(id) }
        return head.step
      }
    }
  }

  prove every step in @waiting { not @occupancy.has_room(@occupancy.roster.demand_at(step)) } by {
    parked_means_no_room(self, step)
  }

  none
}

fn judge(head: Place, lines: [Heap<Place>], occupancy: Occupancy) -> Verdict {
  proved require lines.size == occupancy.roster.demands.size
  claim never panics
  claim (result is :drop) == (lines.get(head.line)?.peek() != head)
  claim match result {
    :drop => true
    :park(door) => occupancy.is_shut(door)
      and occupancy.roster.demands[head.line].get(door.resource) == door.access
    :move(line) => line == occupancy.roster.demand_at(head.step) and line != head.line
    :let_in => occupancy.has_room(occupancy.roster.demand_at(head.step))
  }

  if lines.get(head.line)?.peek() != head { return :drop }
  if occupancy.obstacle(head.line) is some(door) { return :park(door) }

  demand = occupancy.roster.demand_at(head.step)
  if head.line != demand and occupancy.obstacle(demand) is not none {
    :move(demand)
  } else {
    :let_in
  }
}

// Puts a step in a line, and calls it if that makes it the head.
fn line_up(place: Place, edit lines: [Heap<Place>], edit heads: Heads) {
  proved require place.line < lines.size
  claim has_one_more(lines, old lines, place)
    and calls_new_heads(lines, old lines, heads, old heads)

  edit line = lines[place.line]
  previous = line.peek()
  line.push(place, is_earlier)
  if line.peek() is some(head) and previous != head { heads.call(head) }
  proof one_more_place(lines, old lines, place)
}

// Takes the head out of its line, and calls the step behind it.
fn leave_line(head: Place, edit lines: [Heap<Place>], edit heads: Heads) {
  proved require head.line < lines.size and lines[head.line].peek() == head
  claim has_one_more(old lines, lines, head) and calls_new_heads(lines, old lines, heads, old heads)
  claim if lines[head.line].peek() is some(following) { heads.lists(following) }

  edit line = lines[head.line]
  line.pop(is_earlier)
  if line.peek() is some(following) { heads.call(following) }
  proof one_more_place(old lines, lines, head)
}

// Ends a user's turn, or gives up one that it never had.
pub fn Lobby.leave(edit self, id: UserId) {
  proved require id < @occupancy.presences.size
  proved require not @waiting.has(@occupancy.roster.users[id].first)
  claim never panics
  claim identical(@waiting, old @waiting)
  claim @occupancy.presences == (old @occupancy.presences).with_item_at(id, :gone)

  demand = @occupancy.roster.demands[@occupancy.roster.users[id].demand]
  for resource, _ in demand {
    invariant @heads.has_only_called(old @heads)
    invariant every door: Door {
      not demand.has(door.resource) or _rest.has(door.resource) or @heads.attends(door)
    }

    @heads.wake(resource)
  }

  @occupancy.leave(id)
}

// Whether each waiting step is in one of its lines, whose head is called or parked.
spec fn Lobby.forgets_no_step(self) -> Bool {
  (every step in @waiting {
    @stands_in(@occupancy.roster.common_at(step), step)
      or @stands_in(@occupancy.roster.demand_at(step), step)
  })
    and (every line in 0..@lines.size {
      every place in @lines[line].items() { place.line == line }
    })
    and every line in 0..@lines.size {
      if @lines[line].peek() is some(head) { @heads.lists(head) }
    }
}

// Whether heads are only parked at doors that their lines have to pass, and that are shut or have a
// call out.
spec fn Lobby.parks_rightly(self) -> Bool {
  (every door: Door {
    every head in @heads.parked_at(door) {
      @occupancy.roster.demands.get(head.line) is some(demand)
        and demand.get(door.resource) == door.access
    }
  }) and every door: Door { @occupancy.is_shut(door) or @heads.attends(door) }
}

spec fn Lobby.stands_in(self, line: DemandId, step: StepId) -> Bool {
  line < @lines.size and @lines[line].items().has(Place { step, line })
}
