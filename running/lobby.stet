// Holds the steps that are ready, and admits the earliest one that may go.
//
// Trying every step after each report would take quadratic time. So steps with the same demand
// stand in one line, and only its head is tried. A head that's turned away is parked at the door
// that was shut, and a door that opens calls its heads back one at a time, until it shuts again.

import ../planning/layout { StepId }
import ../planning/roster { Access, DemandId, Roster, UserId }
import ./occupancy { Door, Occupancy }

// A head that's to be tried, and the door that called it back.
type Call { step: StepId, door: Door? = none }

// A heap can't remove a step from its middle. So a line may have steps that aren't waiting any
// more, and a door or a call may have one that's no longer a head. They're dropped when they come
// up.
pub type Lobby {
  pub readonly occupancy: Occupancy,
  pub readonly waiting: Set<StepId>,
  lines: List<Heap<StepId>>,  // One for each demand.
  parked: Map<Door, Heap<StepId>>,
  calls: Heap<Call>,
}

pub fn Lobby.new(take roster: Roster) -> Lobby {
  Lobby {
    lines: List.filled_by(roster.demands.size, _ => Heap<StepId>()),
    occupancy: Occupancy.new(roster),
    waiting: Set(),
    parked: Map(),
    calls: Heap(),
  }
}

pub fn Lobby.add(edit self, step: StepId) {
  @waiting.add(step)
  edit line = @lines[@occupancy.roster.demand_at(step)]
  previous = line.peek()
  line.push(step, is_earlier)
  if line.peek() != previous { call_head(line, edit @calls) }
}

// Takes a step out without giving it a turn.
pub fn Lobby.withdraw(edit self, step: StepId) { _ = @waiting.swap_remove(step) }

// Takes out the earliest step that may go. If it's a user's first, that user is then inside.
pub fn Lobby.admit(edit self) -> StepId? {
  while not @calls.is_empty() {
    step = @answer_call() else continue
    if not @waiting.has(step) { continue }

    @withdraw(step)
    if @occupancy.roster.user_from(step) is some(id) { @occupancy.enter(id) }
    return step
  }

  none
}

// Tries the earliest head that has been called. It takes that step off its line and returns it, or
// else parks it.
fn Lobby.answer_call(edit self) -> StepId? {
  call = @calls.pop(is_earlier_call) else panic("there's a call")
  if call.door is some(door) and @occupancy.is_open(door) {
    call_back(door, edit @parked, edit @calls)
  }

  demand = @occupancy.roster.demand_at(call.step)
  if @lines[demand].peek() != call.step { return none }
  if @occupancy.obstacle(demand) is some(shut) {
    @parked.get_or_insert(shut, Heap()).push(call.step, is_earlier)
    return none
  }

  @lines[demand].pop(is_earlier)
  call_head(@lines[demand], edit @calls)
  call.step
}

// Ends a user's turn, or gives up one that it never had.
pub fn Lobby.leave(edit self, id: UserId) {
  roster = @occupancy.roster
  for resource, _ in roster.demands[roster.users[id].demand] {
    for access in Access.all {
      call_back(Door { resource, access }, edit @parked, edit @calls)
    }
  }

  @occupancy.leave(id)
}

fn call_head(line: Heap<StepId>, edit calls: Heap<Call>) {
  if line.peek() is some(step) { calls.push(Call { step }, is_earlier_call) }
}

// Calls the earliest step that's parked at a door.
fn call_back(door: Door, edit parked: Map<Door, Heap<StepId>>, edit calls: Heap<Call>) {
  edit steps = parked.get(door) else return
  if steps.pop(is_earlier) is some(step) { calls.push(Call { step, door }, is_earlier_call) }
}

fn is_earlier(a: StepId, b: StepId) -> Bool { a < b }

fn is_earlier_call(a: Call, b: Call) -> Bool { a.step < b.step }
