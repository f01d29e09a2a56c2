// Keeps the steps that the lobby has yet to try, and those that it has turned away at a shut door.
//
// A door calls its steps back one at a time. Each calls the next as it's tried, unless the door is
// shut by then. So making room for one step only costs a few tries, however many are parked.

import ../planning/layout { StepId }
import ../planning/roster { ResourceId }
import ./occupancy { Door, Occupancy }

// A step that's to be tried, and the door that called it back.
type Call { step: StepId, door: Door? = none }

pub type Heads { calls: Heap<Call>, parked: Map<Door, Heap<StepId>> }

pub fn Heads.new() -> Heads {
  claim every door: Door { result.parked_at(door).is_empty() }

  Heads { calls: Heap(), parked: Map() }
}

pub fn Heads.has_calls(self) -> Bool { not @calls.is_empty() }

pub fn Heads.call(edit self, step: StepId) {
  claim never panics
  claim @lists(step) and @has_only_called(old self)

  @calls.push(Call { step }, is_earlier_call)
}

// Takes out the earliest step that has been called.
pub fn Heads.next(edit self, occupancy: Occupancy) -> StepId {
  proved require @has_calls()
  claim never panics
  claim @due_count(occupancy) < (old self).due_count(occupancy)
  claim @has_parked_nothing(old self)
  claim every step: StepId { step == result or not (old self).lists(step) or @lists(step) }
  claim every door: Door {
    occupancy.is_shut(door) or not (old self).attends(door) or @attends(door)
  }

  call = @calls.pop(is_earlier_call) else panic("there's a call")
  if call.door is some(door) and not occupancy.is_shut(door) { @call_back(door) }
  call.step
}

pub fn Heads.park(edit self, step: StepId, door: Door) {
  claim never panics
  claim @lists(step) and every other: StepId { not (old self).lists(other) or @lists(other) }
  claim every other: Door {
    other == door or @attends(other) == (old self).attends(other)
  }

  claim every other: Door {
    other == door or @parked_at(other) == (old self).parked_at(other)
  }

  claim every other in @parked_at(door) { other == step or (old self).parked_at(door).has(other) }
  claim every occupancy: Occupancy {
    if occupancy.is_shut(door) { @due_count(occupancy) == (old self).due_count(occupancy) }
  }

  @parked.get_or_insert(door, Heap()).push(step, is_earlier)
  prove @parked_at(door).has(step)
}

// Calls a step back at each of a resource's doors.
pub fn Heads.wake(edit self, resource: ResourceId) {
  claim never panics
  claim @has_only_called(old self)
  claim every door: Door { door.resource != resource or @attends(door) }

  @call_back(Door { resource, access: :together })
  @call_back(Door { resource, access: :alone })
  @call_back(Door { resource, access: :last })
}

fn Heads.call_back(edit self, door: Door) {
  claim never panics
  claim @has_only_called(old self) and @attends(door)
  claim every occupancy: Occupancy {
    occupancy.is_shut(door) or @due_count(occupancy) == (old self).due_count(occupancy)
  }

  edit steps = @parked.get(door) else return
  step = steps.pop(is_earlier) else return
  @calls.push(Call { step, door }, is_earlier_call)
}

fn is_earlier(a: StepId, b: StepId) -> Bool { a < b }

fn is_earlier_call(a: Call, b: Call) -> Bool { a.step < b.step }

pub spec fn Heads.parked_at(self, door: Door) -> [StepId] {
  if @parked.get(door) is some(steps) { steps.items() } else { [] }
}

// Whether the step is called or parked.
pub spec fn Heads.lists(self, step: StepId) -> Bool {
  (any call in @calls.items() { call.step == step })
    or any door: Door { @parked_at(door).has(step) }
}

// Whether a call is out that will reach any steps that are parked at this door.
pub spec fn Heads.attends(self, door: Door) -> Bool {
  @parked_at(door).is_empty() or any call in @calls.items() { call.door == door }
}

pub spec fn Heads.has_parked_nothing(self, before: Heads) -> Bool {
  every door: Door {
    every step in @parked_at(door) { before.parked_at(door).has(step) }
  }
}

pub spec fn Heads.has_only_called(self, before: Heads) -> Bool {
  @has_parked_nothing(before)
    and (every step: StepId { not before.lists(step) or @lists(step) })
    and every door: Door { not before.attends(door) or @attends(door) }
}

// How many steps are called, or are parked at an open door.
pub spec fn Heads.due_count(self, occupancy: Occupancy) -> Int {
  claim result >= 0

  @calls.size + @parked.entry_list()
    .sum(entry => if occupancy.is_shut(entry.key) { 0 } else { entry.value.size })
}
