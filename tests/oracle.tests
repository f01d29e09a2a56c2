// A slow model of a run. It works out which step comes next from the declarations, the dry run and
// the words of NOTES.md and README.md, by trying every step in turn.

import fixtures { Action, Plan }
import ./suites { Suite }

type State = to_come | out | succeeded | failed | left_out

// Steps are known by their positions in the dry run.
type Entry {
  action: Action<Int>,
  name: Text,
  under: List<Int>,       // The setups that it depends on, directly or not.
  case: Int? = none,      // Its test, unless it's a shared fixture's step.
  previous: Int? = none,  // A teardown's setup, or the teardown before a shared setup.
  state: State = :to_come,
}

pub type Oracle {
  suite: Suite,
  steps: List<Entry>,
  moved: List<Int>,
  handed_out: List<Int> = [],
  is_canceled: Bool = false,
}

pub fn Oracle.new(take suite: Suite) -> Oracle {
  plan = Plan<Int>.new(suite.declared, suite.tests) catch refusal { panic("{refusal}") }
  actions = plan.actions()
  var steps = List<Entry>(), latest = Map<Text, Int>()
  for at, action in actions {
    name = match action {
      :setup(subject) | :test(subject) | :teardown(subject) => subject.name
    }

    others = suite.closure(name).keys().filter(other => other != name)
    var entry = Entry { action, name, under: others.map(other => latest[other]) }
    if action is :test(_) {
      entry.case = at
    } else if suite.fixture(name).scope is :shared {
      entry.previous = latest.get(name)
    } else if action is :teardown(_) {
      entry.previous = latest[name]
      entry.case = steps[latest[name]].case
    } else {
      entry.case = actions[at..].find_where(later => later is :test(_)).map(offset => at + offset)
    }

    latest[name] = at
    steps.push(entry)
  }

  Oracle { moved: suite.moved_teardowns(actions), suite, steps }
}

pub fn Oracle.cancel(edit self) { @is_canceled = true }

// `number` is how many steps were handed out before this one.
pub fn Oracle.report(edit self, number: Int, is_success: Bool) {
  @steps[@handed_out[number]].state = if is_success { :succeeded } else { :failed }
}

pub fn Oracle.next(edit self) -> Action<Int>? {
  are_tests_over =
    not @steps.any(step => @will_run(step) or (step.action is :test(_) and step.state is :out))

  // From then on, in a plan with a teardown that moved, no step waits just to be left out.
  is_closing = are_tests_over and not @moved.is_empty()
  var ready = List<Int>()
  for at in 0..@steps.size {
    if is_closing and @steps[at].state is :to_come and not @may_be_needed(at) {
      @steps[at].state = :left_out
    }

    if not @is_ready(at) or (@moved.has(at) and not are_tests_over) { continue }
    if @is_needed(at) { ready.push(at) } else { @steps[at].state = :left_out }
  }

  users = @users()
  at = try ready.first_where(step => @has_turn(step, users))
  @steps[at].state = :out
  @handed_out.push(at)
  @steps[at].action
}

fn Entry.has_ended(self) -> Bool { @state is not :to_come | :out }

fn Oracle.is_ready(self, at: Int) -> Bool {
  step = @steps[at]
  if step.state is not :to_come or step.under.any(setup => not @steps[setup].has_ended()) {
    return false
  }

  if step.previous is some(previous) and not @steps[previous].has_ended() { return false }
  if step.action is :teardown(_) and step.previous is some(setup) {
    return @steps[setup..at].all(other => other.has_ended() or not other.under.has(setup))
  }

  case = step.case else return true
  @steps[case].under.all(setup => @steps[setup].case == case or @steps[setup].has_ended())
}

fn Oracle.is_needed(self, at: Int) -> Bool {
  match @steps[at].action {
    :setup(_) => @steps[at..].any(other => other.under.has(at) and @will_run(other))
    :test(_) => @will_run(@steps[at])
    :teardown(_) => @steps[at].previous is some(setup) and @steps[setup].state is :succeeded
  }
}

// A teardown may yet be needed while its setup is out.
fn Oracle.may_be_needed(self, at: Int) -> Bool {
  step = @steps[at]
  @is_needed(at)
    or (step.action is :teardown(_)
      and step.previous is some(setup)
      and @steps[setup].state is :out)
}

fn Oracle.will_run(self, step: Entry) -> Bool {
  step.action is :test(_)
    and step.state is :to_come
    and not @is_canceled
    and step.under.all(setup => @steps[setup].state is not :failed)
}

// The cases that have begun and aren't over, and the shared fixtures' steps that are out.
fn Oracle.users(self) -> Set<Int> {
  begun = Set.of(@handed_out.map(at => @steps[at].case else at))
  var users = Set<Int>()
  for at, step in @steps {
    user = step.case else at
    if not step.has_ended() and begun.has(user) { users.add(user) }
  }

  users
}

fn Oracle.has_turn(self, at: Int, users: Set<Int>) -> Bool {
  user = @steps[at].case else at
  users.has(user) or @steps[user].under.all(setup => {
    name = @steps[setup].name
    others = users.filter(other => @steps[other].under.any(used => @steps[used].name == name))
    if @suite.fixture(name).limit is some(limit) and others.size >= limit { return false }
    if others.any(other => @has_alone(other, name) or @has_alone(user, name)) { return false }
    not @spoils(user, name)
      or not @steps.any(other => other.case != user and @will_run(other) and other.under.has(setup))
  })
}

fn Oracle.spoils(self, user: Int, fixture: Str) -> Bool {
  @steps[user].action is :test(case) and @suite.test_named(case.name).spoils.has(fixture)
}

fn Oracle.has_alone(self, user: Int, fixture: Str) -> Bool {
  @spoils(user, fixture)
    or (@steps[user].action is :test(case) and @suite.test_named(case.name).alone.has(fixture))
}
