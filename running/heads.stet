// Keeps the heads that the lobby has yet to try, and those that it has turned away at a shut door.
//
// A door calls its heads back one at a time. Each calls the next as it's tried, unless the door is
// shut by then. So making room for one step only costs a few tries, however many are parked.

import ../planning/layout { StepId }
import ../planning/roster { DemandId, ResourceId }
import ./occupancy { Door, Occupancy }

// A step, and the line that it stands in. A line's earliest place is its head.
pub data Place { step: StepId, line: DemandId }

// A head that's to be tried, and the door that called it back.
type Call { head: Place, door: Door? = none }

pub type Heads { calls: Heap<Call>, parked: Map<Door, Heap<Place>> }

pub fn Heads.new() -> Heads {
  claim every door: Door { result.parked_at(door).is_empty() }

  Heads { calls: Heap(), parked: Map() }
}

pub fn Heads.has_calls(self) -> Bool { not @calls.is_empty() }

pub fn Heads.call(edit self, head: Place) {
  claim never panics
  claim @lists(head) and @has_only_called(old self)

  @calls.push(Call { head }, is_earlier_call)
}

// Takes out the earliest head that has been called.
pub fn Heads.next(edit self, occupancy: Occupancy) -> Place {
  proved require @has_calls()
  claim never panics
  claim @due_count(occupancy) < (old self).due_count(occupancy)
  claim @has_parked_nothing(old self)
  claim every head: Place { head == result or not (old self).lists(head) or @lists(head) }
  claim every door: Door {
    occupancy.is_shut(door) or not (old self).attends(door) or @attends(door)
  }

  call = @calls.pop(is_earlier_call) else panic("there's a call")
  if call.door is some(door) and not occupancy.is_shut(door) { @call_back(door) }
  call.head
}

pub fn Heads.park(edit self, head: Place, door: Door) {
  claim never panics
  claim @lists(head) and every other: Place { not (old self).lists(other) or @lists(other) }
  claim every other: Door {
    other == door or @attends(other) == (old self).attends(other)
  }

  claim every other: Door {
    other == door or @parked_at(other) == (old self).parked_at(other)
  }

  claim every other in @parked_at(door) { other == head or (old self).parked_at(door).has(other) }
  claim every occupancy: Occupancy {
    if occupancy.is_shut(door) { @due_count(occupancy) == (old self).due_count(occupancy) }
  }

  @parked.get_or_insert(door, Heap()).push(head, is_earlier)
}

// Calls a head back at each of a resource's doors.
pub fn Heads.wake(edit self, resource: ResourceId) {
  claim never panics
  claim @has_only_called(old self)
  claim every door: Door { door.resource != resource or @attends(door) }

  @call_back(Door { resource, access: :together })
  @call_back(Door { resource, access: :alone })
  @call_back(Door { resource, access: :last })
}

fn Heads.call_back(edit self, door: Door) {
  claim never panics
  claim @has_only_called(old self) and @attends(door)
  claim every occupancy: Occupancy {
    occupancy.is_shut(door) or @due_count(occupancy) == (old self).due_count(occupancy)
  }

  edit heads = @parked.get(door) else return
  head = heads.pop(is_earlier) else return
  @calls.push(Call { head, door }, is_earlier_call)
}

pub fn is_earlier(a: Place, b: Place) -> Bool { a.step < b.step }

fn is_earlier_call(a: Call, b: Call) -> Bool { is_earlier(a.head, b.head) }

pub spec fn Heads.parked_at(self, door: Door) -> [Place] {
  if @parked.get(door) is some(heads) { heads.items() } else { [] }
}

// Whether the head is called or parked.
pub spec fn Heads.lists(self, head: Place) -> Bool {
  (any call in @calls.items() { call.head == head })
    or any door: Door { @parked_at(door).has(head) }
}

// Whether a call is out that will reach any heads that are parked at this door.
pub spec fn Heads.attends(self, door: Door) -> Bool {
  @parked_at(door).is_empty() or any call in @calls.items() { call.door == door }
}

pub spec fn Heads.has_parked_nothing(self, before: Heads) -> Bool {
  every door: Door {
    every head in @parked_at(door) { before.parked_at(door).has(head) }
  }
}

pub spec fn Heads.has_only_called(self, before: Heads) -> Bool {
  @has_parked_nothing(before)
    and (every head: Place { not before.lists(head) or @lists(head) })
    and every door: Door { not before.attends(door) or @attends(door) }
}

// How many heads are called, or are parked at an open door.
pub spec fn Heads.due_count(self, occupancy: Occupancy) -> Int {
  claim result >= 0

  @calls.size + @parked.entry_list()
    .sum(entry => if occupancy.is_shut(entry.key) { 0 } else { entry.value.size })
}
