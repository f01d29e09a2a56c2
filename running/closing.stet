// What the steps wait for once a run is closing.
//
// Only a run in which some teardown moved to the end ever closes, and it does so as soon as no test
// is out or still to run. Until then the schedule has the layout's waits, and defers the teardowns
// that moved. `Dispatcher.close` ends both at once.
//
// Only teardowns are performed from then on. The other steps that are still to come will be left
// out, so they stop waiting, and can't hold a teardown up behind work that doesn't use its fixture.

import ../planning/layout { Layout, StepId }
import ../planning/roster { Roster, adds_no_wait, has_cases_in, has_turns_in }
import ./schedule { only_looks_back }

pub fn closing_waits(layout: Layout, roster: Roster) -> List<List<StepId>> {
  proved require roster.is_sound(),
    has_turns_in(roster, layout.waits_for),
    has_cases_in(roster, layout)
  claim never panics
  claim only_looks_back(result) and has_turns_in(roster, result)
  claim guards_teardowns(result, layout) and adds_no_wait(result, layout.waits_for, roster)

  List.filled_by(layout.kinds.size, step => waits_of(step, layout, roster))
}

// A teardown waits for its own setup and that setup's users, which all come after it. A user's
// steps still come between its first and its last, since those begin and end its turn.
fn waits_of(step: StepId, layout: Layout, roster: Roster) -> List<StepId> {
  waits = layout.waits_for[step]
  if roster.by_step.get(step) is some(id) and step > roster.users[id].first {
    user = roster.users[id]
    if step == user.last { return waits.filter(earlier => earlier >= user.first) }
    if layout.kinds[step] is not :teardown(_) { return [user.first] }
  }

  :teardown(setup) = layout.kinds[step] else return []
  waits.filter(earlier => earlier >= setup)
}

// Whether every teardown waits for its setup, and for everything that uses it.
pub spec fn guards_teardowns(waits_for: [List<StepId>], layout: Layout) -> Bool {
  waits_for.size == layout.kinds.size and every step in 0..waits_for.size {
    if layout.kinds[step] is :teardown(setup) {
      waits_for[step].has(setup) and every user in layout.users[setup] { waits_for[step].has(user) }
    }
  }
}
