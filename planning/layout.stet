// The steps of a plan, and which of them have to wait for which. The planner decides what to add,
// and this module makes sure that no teardown can come before a step that needs its fixture.

// A step is known by its position. One that's a setup also stands for the value that it makes.
pub type StepId = Size

// A join does nothing, and a user never sees it. Waiting for it stands for waiting for many steps.
pub type Kind = setup | case | teardown(StepId) | join

// Each list has an item for each step.
pub type Layout {
  pub readonly kinds: List<Kind> = [],
  // The setups that have to stay up during the step. A case lists the indirect ones too.
  pub readonly uses: List<List<StepId>> = [],
  // The steps that list this one in `uses`.
  pub readonly users: List<List<StepId>> = [],
  // The steps that have to end before this one starts, unless the run is closing. It then keeps
  // only some of these waits, and running/closing.stet says which.
  pub readonly waits_for: List<List<StepId>> = [],
  // A setup's teardown, once that has been added.
  pub readonly teardowns: List<StepId?> = [],
  // Where the teardowns that moved to the end begin. A run defers them until the tests are over.
  pub readonly first_moved: StepId? = none,
}
  claim @uses.size == @kinds.size and @users.size == @kinds.size
  claim @waits_for.size == @kinds.size and @teardowns.size == @kinds.size

  // Steps only wait for earlier ones, so they can't wait in a circle.
  claim every step in 0..@kinds.size {
    every earlier in @waits_for[step] { earlier < step }
  }

  // A step waits for the setups that it uses, and they know about it.
  claim every step in 0..@kinds.size {
    every setup in @uses[step] {
      setup < step
        and @kinds[setup] is :setup
        and @waits_for[step].has(setup)
        and @users[setup].has(step)
    }
  }

  claim every setup in 0..@kinds.size {
    every user in @users[setup] { user < @kinds.size and @uses[user].has(setup) }
  }

  // A setup has at most one teardown.
  claim every setup in 0..@kinds.size {
    if @teardowns[setup] is some(step) { step < @kinds.size and @kinds[step] == :teardown(setup) }
  }

  // A teardown waits for its setup, and for everything that uses it.
  claim every step in 0..@kinds.size {
    if @kinds[step] is :teardown(setup) {
      setup < step
        and @kinds[setup] is :setup
        and @teardowns[setup] == step
        and @uses[step] == @uses[setup]
        and @waits_for[step].has(setup)
        and every user in @users[setup] { @waits_for[step].has(user) }
    }
  }

  // A case uses whatever its setups use.
  claim every step in 0..@kinds.size {
    if @kinds[step] is :case {
      every setup in @uses[step] {
        every needed in @uses[setup] { @uses[step].has(needed) }
      }
    }
  }

  // The teardowns that moved come after every case.
  claim if @first_moved is some(first) {
    first <= @kinds.size and every step in first..@kinds.size { @kinds[step] is not :case }
  }

pub fn Layout.new() -> Layout { Layout {} }

// Adds a setup, which also waits for the step `after` but doesn't depend on how that ends.
pub fn Layout.add_setup(edit self, uses: [StepId], after: StepId? = none) -> StepId {
  require uses.all(setup => @is_up(setup)), if after is some(step) { step < @kinds.size }

  step = @kinds.size
  add_user(edit @users, uses)
  @kinds.push(:setup)
  @uses.push(copy uses)
  @waits_for.push(if after is some(earlier) { uses + [earlier] } else { copy uses })
  @teardowns.push(none)
  step
}

pub fn Layout.add_join(edit self, steps: [StepId]) -> StepId {
  require steps.all(step => step < @kinds.size)

  step = @kinds.size
  @kinds.push(:join)
  @uses.push([])
  @users.push([])
  @waits_for.push(copy steps)
  @teardowns.push(none)
  step
}

// The teardowns that are added from now on are those that moved. They don't list the cases in
// `waits_for`, since one that's left out keeps its place, and could hold them up behind other work.
pub fn Layout.begin_moved_teardowns(edit self) {
  require @first_moved is none

  @first_moved = @kinds.size
}

pub fn Layout.add_case(edit self, uses: [StepId]) -> StepId {
  require uses.all(setup => @is_up(setup)), @includes_indirect_uses(uses), @first_moved is none
  claim result == old @kinds.size
  claim @kinds == old @kinds + [:case] and @uses == old @uses + [copy uses]

  step = @kinds.size
  add_user(edit @users, uses)
  @kinds.push(:case)
  @uses.push(copy uses)
  @waits_for.push(copy uses)
  @teardowns.push(none)
  step
}

// Adds a teardown, which uses the same fixtures as its setup did.
pub fn Layout.add_teardown(edit self, setup: StepId) -> StepId {
  require @is_up(setup), @uses[setup].all(needed => @is_up(needed))

  step = @kinds.size
  uses = @uses[setup]
  @waits_for.push(uses + [setup] + @users[setup])
  add_user(edit @users, uses)
  @kinds.push(:teardown(setup))
  @uses.push(uses)
  @teardowns.push(none)
  @teardowns[setup] = step
  step
}

// How many steps come before the teardowns that moved. That's all of them if none did.
pub fn Layout.unmoved_count(self) -> Size { @first_moved else @kinds.size }

// Whether every setup has its teardown.
pub fn Layout.is_complete(self) -> Bool {
  every step in 0..@kinds.size { not @is_up(step) }
}

// Whether the step is a setup whose teardown is yet to be added.
fn Layout.is_up(self, step: StepId) -> Bool {
  step < @kinds.size and @kinds[step] is :setup and @teardowns[step] is none
}

fn Layout.includes_indirect_uses(self, uses: [StepId]) -> Bool {
  listed = Set.of(uses)
  uses.all(setup => @uses[setup].all(needed => listed.has(needed)))
}

// Extends `users` with a new step that uses these setups.
fn add_user(edit users: List<List<StepId>>, uses: [StepId]) {
  step = users.size
  for setup in uses { users[setup].push(step) }
  users.push([])
}
