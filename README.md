# fixtures
This Stet package is for programs that run tests. It plans and tracks the setup and teardown of *fixtures*, the things that tests need, such as a seeded database or a calibrated instrument. It orders the tests so that they share costly setups, and sees that whatever was set up is torn down, even if steps fail or you cancel the run.

You use it in three stages:
1. Declare your fixtures and tests, and make a `Plan` of them.
2. Start a `Run` of that plan. Ask it for the next setup, test or teardown, perform that step, and report how it went, until the run has finished.
3. Read the run's summary.

The package does no input or output itself, and you choose the types of the parameters, values and errors.

## A first run
You need `stet` on your PATH, and a copy of this package. Run these commands in an empty folder, with the path of that copy in place of `PATH_TO_FIXTURES`. They make a project called `first`, and add the package to it.

```sh
stet new first tool empty
cd first
stet add PATH_TO_FIXTURES local/fixtures
```
Replace all that's in `src/main.stet` with this program. It has one test, which needs a session on a database. The database has two variants, so the test has two cases.

```stet
import local/fixtures { Fixture, Plan, Run, SetupStep, Test, TestStep }

type Engine = postgres | sqlite
type Value = database(Text) | session(Text)
type Problem = not_installed | wrong_user

const declared: List<Fixture<Engine>> = [
  Fixture { name: "db", variants: [:postgres, :sqlite], scope: :shared, cost: 50 },
  Fixture { name: "session", needs: ["db"] },
]

fn set_up(step: SetupStep<Engine, Value>) -> Value fails Problem {
  if step.fixture.name == "session" {
    :database(url) = step.inputs["db"] else panic("db makes a database")
    return :session("{url}/ann")
  }

  if step.fixture.param("db") == :sqlite { fail :not_installed }
  :database("postgres://test")
}

fn run_test(step: TestStep<Engine, Value>) fails Problem {
  :session(url) = step.inputs["session"] else panic("session makes a session")
  if not url.ends_with("/ann") { fail :wrong_user }
}

fn main() -> u8 {
  plan = Plan<Engine>.new(declared, [Test { name: "login", needs: ["session"] }])
  var run = Run<Engine, Value, Problem>.new(plan)
  loop {
    match run.next() {
      :setup(step) => {
        value = set_up(step) catch problem { run.setup_failed(step, problem); continue }
        run.setup_succeeded(step, value)
      }
      :test(step) => {
        run_test(step) catch problem { run.test_failed(step, problem); continue }
        run.test_passed(step)
      }
      :teardown(step) => {
        Console.print("tear down {step.fixture}")  // step.value is what its setup made.
        run.teardown_succeeded(step)
      }
      :wait => panic("each step is reported before the next is asked for")
      :finished => break
    }
  }

  summary = run.summary()
  for entry in summary.results { Console.print("{entry.case}: {entry.outcome}") }
  if summary.is_success() { 0 } else { 1 }
}
```
Then run it.

```sh
stet run
```
It prints these lines.

```text
tear down session[db=postgres]
tear down db[db=postgres]
login[db=postgres]: passed
login[db=sqlite]: skipped, as db[db=sqlite] failed
```
**It exits with 1,** and is meant to. The example makes the setup of SQLite fail, so that case is skipped and the run isn't a success.

There's a longer example, with a seeded database and a dry run. To see it, run `stet run demo/main.stet` in this package's folder. That exits with 1 too.

## Planning
A fixture is `:per_test`, so that each case has its own setup of it, unless you make it `:shared`. It costs 1 unless you say otherwise. A fixture is *above* those that it needs, directly or not, and they're *under* it.

A test becomes one *case* for each combination of the variants of the fixtures that it needs, directly or not. A fixture that no test depends on changes no plan, cost, printed name or run, but is still refused if it's faulty.

| Call | What it does |
|-|-|
| `Plan.new(fixtures, tests)` | It makes a plan, or fails with a `Refusal` for a cycle, a missing fixture, a shared fixture that needs a per-test one, a repeated name, or a wrong `limit`, `late`, `alone` or `spoils`. An optional `max_cases` also refuses a plan with more cases than that. |
| `plan.actions()` | It lists the steps in order, without performing any. That's called the *dry run*. |
| `plan.cost()` | It adds up the costs of the setups. |

Only one variant of a shared fixture is up at a time, so the order of the cases matters. The fixture that costs most to switch, counting the shared ones that depend on it, goes through its variants once. Within each of those, the same is done for the next costliest, starting from the variant that it already has. That's repeatable, but may miss the cheapest order.

A test can also *spoil* a shared fixture, which then has to be set up afresh (see [Taking turns](#taking-turns)). A spoil weighs as much as a switch of that fixture. So the cases that spoil the costliest one come after its other cases in each variant, and a cheaper one may be spoiled and set up again for each variant of a costlier one.

**Grouping can cost more than the order declared.** Say `seed` costs 50 and needs `db`. Test `drop` needs and spoils `db`, `list` needs `seed`, and `wipe` needs `seed` and spoils `db`. In that order they would cost 52, but the plan runs `list` first, and costs 102.

Cases that need the same variants of the same shared fixtures, and spoil the same fixtures, stay in the order declared. Where two fixtures cost the same to switch, the first of these rules that applies says which is switched or spoiled first. **Only the third and fourth keep the order declared.**
1. One that depends on the other goes first. So a fixture that costs 0 waits for any above it that's switched or spoiled, and for whatever goes before that one.
2. One that's only spoiled goes before one with several variants.
3. If both have several variants, it's the one whose first test is declared earlier. That's the first test that depends on it, directly or not.
4. If both are only spoiled, it's the one whose first spoiling test is declared earlier.
5. If that's the same test, it's the one that the test would have set up later if neither were up.

A plan's size grows with the fixtures that each case depends on, directly or not, and with the parameters that each step lists. `max_cases` limits neither: 10,000 tests on a chain of 1,000 fixtures take about 1 GB. If the declarations aren't your own, plan them in `tasks.isolated` with a memory limit.

## Running
| Call | What it does |
|-|-|
| `run.next()` | It returns a `:setup`, `:test` or `:teardown` step, or `:wait` if a step that's out has to be reported first, or `:finished`. |
| `step.inputs[name]` | This is the value of a fixture in the step's own `needs`. The values of those further under it aren't given. A teardown also has its own `step.value`. |
| `step.fixture`, `step.case` | These have a `name`, and `param(fixture)` gives the step's own variant, or that of any fixture that it depends on. |
| `setup_succeeded`, `setup_failed`, `test_passed`, `test_failed`, `teardown_succeeded`, `teardown_failed` | Each of these reports a step. A setup that failed gets no teardown. Code that drops a step, or reports one twice, doesn't compile. |
| `run.cancel()` | The run hands out only teardowns from then on. |
| `run.summary()` | It gives each case's outcome, and the setups and teardowns that failed, in the plan's order. A skipped case names the first of its setups that was reported as failed. |
| `summary.is_success()` | It says whether the run has finished, with every case passed and no setup or teardown failed. So a run with no tests is a success, and a cancellation that cost no test doesn't count against a run. |

- **Keep going until `:finished`,** even after `cancel`, since that's how the teardowns reach you. Report a step that you interrupted as failed. If a step may panic, perform it in `tasks.isolated`, so that you can still report it.
- **To run steps at the same time,** take several before you report them. On `:wait`, ask again after the next report. Tests that are out together may share a fixture, unless they're declared to take turns. tests/workers.tests shows a pool of tasks.
- **Each summary lists every case,** so asking for one after each test is slow: about a minute for 20,000 cases. To show progress, count the tests that you report.
- **Values are shared and read-only,** and needn't be copyable. They can't hold anything that has a cleanup, such as an open file or a connection. Keep that, or any resource that steps change or use up, in a table of your own, and make its key the value.
- **Report each step to the run that it came from.** Two runs of one plan can't tell each other's steps apart, so a mix-up can give a wrong summary, or a teardown while a test is still running.

## Taking turns
Three optional declarations make sharing safe for tests that do more than read.

```stet
const declared: List<Fixture<Int>> = [
  Fixture { name: "db", scope: :shared, cost: 50 },
  Fixture { name: "seed", needs: ["db"], scope: :shared, cost: 20 },
  Fixture { name: "browser", limit: 3 },
]

const tests: List<Test> = [
  Test { name: "wipe", needs: ["seed"], spoils: ["db"] },
  Test { name: "migrate", needs: ["db"], alone: ["db"] },
  Test { name: "search", needs: ["seed", "browser"] },
]
```
Here nothing else uses `db` while `migrate` runs, and `wipe` waits until the other two are over, so `db` is only set up once.

| Declaration | What it does |
|-|-|
| `limit` | The fixture never has more users than that at once. For a per-test fixture, that's over all of its setups. |
| `alone` | While one of the test's cases is a user of these fixtures, they have no other. |
| `spoils` | The test has these alone. Each of its cases is the last on that setup, and begins once the others are over. Whatever its outcome, the fixture and the shared ones above it are then torn down, and set up afresh if they're needed. |

- **A case is a user** of every fixture that it depends on, from when its first per-test setup or its test is handed out until its test and its per-test teardowns have all been reported or left out. A shared fixture's setup or teardown is one user of every fixture under it while it's out.
- **A step that's waiting for its turn reserves nothing.** `next` hands out the earliest step that may go, so later ones can pass it.
- **Only `spoils` changes the dry run and the cost.**
- **`alone` and `spoils` name shared fixtures that the test depends on,** directly or not. Any other name is refused as `:exclusive_missing`, `:exclusive_per_test` or `:exclusive_unused`, and a limit below 1 as `:limit_below_one`.

Waiting usually costs little: 100,000 tests take about a second, even if each also spoils a fixture of its own, has it alone or uses it under a limit. These suites are still slow:
- **Tests keep being passed on two busy fixtures, and use many combinations of other widely used ones** that are spoiled, had alone or limited. Every combination is tried again after a report. 100,000 tests take about 5 seconds with 1,000 combinations, and about 90 if each has its own.
- **Tests keep being passed on two busy fixtures, after each really had to wait for a different third one.** With 50,000 of those, each spoiling a table that another test was still reading, a run takes about 30 seconds.
- **Thousands of setups fail while they all stand behind one fixture that a test has alone.** With 100,000 such tests, a run takes about 10 seconds.
- **A long chain of fixtures has a limit on each.** A chain of 10,000 takes about 6 seconds and 4 GB.

## Putting off a slow teardown
A fixture is normally torn down just after its last test. Mark a shared one as `late` to get the tests' results first.

```stet
const declared: List<Fixture<Int>> = [
  Fixture { name: "cloud", scope: :shared, cost: 50, late: true },
  Fixture { name: "cache", scope: :shared },
]

const tests: List<Test> = [
  Test { name: "a", needs: ["cloud"] },
  Test { name: "b", needs: ["cache"] },
]
```
The dry run is: set up `cloud`, `a`, set up `cache`, `b`, tear down `cache`, tear down `cloud`.

- **The teardown moves to the end of the plan,** after the last case's other teardowns. Those that move come in the reverse of the order of their setups. The setups, the order of the cases and the cost don't change.
- **In a run, it waits until every test has been reported or left out,** however many steps you take. After that it only waits for work that really uses its fixture, and for its turn on those under it. It never waits on account of a step that's left out.
- **Only the last setup's teardown moves,** if the fixture is set up several times, for variants or after a spoil. That's the last in the plan, even if a failure leaves it out.
- **The fixtures under a late one stay up for its teardown,** so theirs move too, even if they aren't marked.
- **It never moves past a case that spoils a fixture under it,** directly or not. It then stays where it is without the mark. If it would follow that case even unmarked, it moves as usual.
- **It can't move if a fixture under it is set up again afterwards,** in another variant or after a spoil, since only one setup of a fixture is up at a time. It then stays where it is without the mark, ahead of some tests. `plan.actions()` shows that.
- **A per-test fixture that's marked late is refused** as `:late_per_test`.

## What's proved, and what's only tested
The compiler has shown that the *proved* rules hold for any declarations, and for every order of reports, failures and cancellation, however many steps you take at once. The rules that are *only tested* have been tried on examples and random suites.

### Making a plan
These are proved:
- `Plan.new` never accepts a cycle, a missing fixture, a shared fixture that needs a per-test one, a repeated name, a limit below 1, or a per-test fixture that's late.
- It only lets a test spoil, or have alone, shared fixtures that the test depends on.
- If a refusal names one of those faults, the fault is really there. For a cycle, that's checked on each refusal.
- The plan has one case for each combination of each test's variants, and no others.
- A step's inputs are the fixtures in its declaration's `needs`, with none missing and none extra. A test *uses* one setup of each fixture that it depends on, directly or not, and no others. A setup or a teardown uses those of its inputs.
- A step's parameters are declared variants, and the setups that it uses have the same ones.
- No two cases use the same setup of a per-test fixture.

These are only tested:
- **Sound declarations get a plan.** Planning always comes back, and `max_cases` refuses no more and no less than it should.
- The cases come in the order described above, and it's repeatable. The compiler does see to it that planning can't read a clock or anything else outside.
- Fixtures that no test depends on change no plan and no run.
- A shared fixture is reused, its variants never overlap, and each fixture is set up and torn down just when it should be.
- `plan.actions()`, `plan.cost()`, `param` and the printed names give the right answers.

### Running it
These are proved, and hold with `limit`, `alone`, `spoils` and `late` too:
- `next`, `cancel` and `summary` never panic, and nor does reporting a step to the run that it came from.
- No step is handed out twice, and a setup has only one teardown.
- A teardown is only handed out if its setup succeeded. When a run finishes, each setup that succeeded has had its teardown reported.
- A setup's teardown isn't handed out while any step that uses that setup is out or still to come.
- A step is only handed out if the setups that it uses succeeded. It has the plan's name and parameters, and the values that those setups reported for its inputs. A teardown has its own setup's value too.
- A test is only left out if one of its setups failed, or the run was canceled. After a cancellation, only teardowns are handed out.
- `next` always answers, and only says to wait while a step is out. So neither taking turns nor a late teardown ever leaves you stuck.
- The summary has every case's outcome and every failed setup and teardown, with the errors that were reported. It's a success just when the run is over, every case passed and no step failed.

These are only tested:
- `next` hands out the earliest step that may go, and doesn't say to wait while one may.
- Code that drops a step, reports one twice or copies a run doesn't compile. test/misuse.sh gives such code to the compiler.

### Limits, having a fixture alone, and spoils
The plan works out from your declarations who is a user of each fixture, who has it alone or spoils it, and what its limit is. **That it gets those right is only tested.** Provided that it does, these are proved:
- A user is counted from when any of its steps is handed out until they've all been reported or left out.
- No fixture has more users than its limit, or another user while a case has it alone.
- A spoiling case only begins once every other case on that setup is over, or has been skipped and won't begin.

These are only tested:
- A spoiled fixture is replaced, and nothing is set up on it once the spoiling case has begun.
- `limit` and `alone` change neither the dry run nor the cost.

### Late teardowns
It's proved that a teardown which the plan has put off isn't handed out while a test is out or still to run.

These are only tested:
- **The plan puts off the right teardowns,** in the right order. That includes a late fixture's own, and leaving it in place if a fixture under it is spoiled or set up again afterwards.
- The mark changes nothing else in the dry run or the cost.
- Once the tests are over, those teardowns wait for no unrelated step.

### Where the proofs stop
- **They rest on checks that `Plan.new` and `Run.new` make on every call.** These check that no fixture is used after its teardown, that every setup has one, and that no test comes after a teardown that was put off. They also check that a case which has begun only waits for its own steps, that none of its steps is put off without the others, and that a spoiling case is the last on its setup. The checks aren't proved to pass, so a bug in the planner could panic there, but only before anything is set up.
- **They assume that you report each step to its own run.** A report panics unless a step of that kind and place in the plan is out. That catches some mix-ups, but not all.
- **They assume that memory doesn't run out,** and that the claims of Stet's `graph` and standard libraries hold.
- **Generic code is proved for the types that this package tries it with.** Your own program's first `stet prove` or release proves some of it again for your types, which takes a minute or so.
- **Time and memory are only tested.** test/large.stet plans and runs suites of up to 200,000 cases or 100,000 fixtures, each in a few seconds at most. test/parameters.stet checks that parameters add little to planning's time, and test/own_fixtures.stet that turns on a test's own fixtures add little to a run's.

The random suites are run with random overlaps, failures and cancellations, and audited against a separate model. A second model predicts every answer of `next`. To check it all yourself, run `stet prove` and then `stet test --scripts` in this package's folder.
