// A web service's tests share a seeded database, on two engines. SQLite can't be seeded today, so
// the tests that need it are skipped, and all that was set up is still torn down.
import fixtures { Fixture, Plan, Run, SetupStep, TeardownStep, Test, TestStep }

// Your own types for parameters, values and errors.
type Engine = postgres | sqlite
type Value = database(Text) | rows(Int) | session(Text)
type Problem = disk_full | wrong_url(Text)

const declared: List<Fixture<Engine>> = [
  Fixture { name: "db", variants: [:postgres, :sqlite], scope: :shared, cost: 10 },
  Fixture { name: "seed", needs: ["db"], scope: :shared, cost: 50 },
  Fixture { name: "session", needs: ["db"] },
]

const tests: List<Test> = [
  Test { name: "login", needs: ["session"] },
  Test { name: "search", needs: ["seed", "session"] },
]

fn set_up(step: SetupStep<Engine, Value>) -> Value fails Problem {
  Console.print("set up {step.fixture}")
  engine = step.fixture.param("db") else panic("every fixture here depends on db")
  match step.fixture.name {
    "db" => :database("{engine}://test")
    "seed" => if engine is :sqlite { fail :disk_full } else { :rows(1000) }
    "session" => {
      :database(url) = step.inputs["db"] else panic("db makes a database")
      :session("{url}/ann")
    }
    else => panic("no setup for {step.fixture}")
  }
}

fn run_test(step: TestStep<Engine, Value>) fails Problem {
  Console.print("test {step.case}")
  :session(url) = step.inputs["session"] else panic("session makes a session")
  if not url.ends_with("/ann") { fail :wrong_url(url) }
}

fn tear_down(step: TeardownStep<Engine, Value>) {
  Console.print("tear down {step.fixture}")
  if step.value is :database(url) { Console.print("drop {url}") }
}

fn main() -> u8 {
  plan = Plan<Engine>.new(declared, tests)
  var run = Run<Engine, Value, Problem>.new(plan)
  loop {
    match run.next() {
      :setup(step) => {
        value = set_up(step) catch problem {
          run.setup_failed(step, problem)
          continue
        }

        run.setup_succeeded(step, value)
      }
      :test(step) => {
        run_test(step) catch problem {
          run.test_failed(step, problem)
          continue
        }

        run.test_passed(step)
      }
      :teardown(step) => {
        tear_down(step)
        run.teardown_succeeded(step)
      }
      :wait => panic("each step is reported before the next is asked for")
      :finished => break
    }
  }

  summary = run.summary()
  Console.print("")
  for entry in summary.results { Console.print("{entry.case}: {entry.outcome}") }
  for failure in summary.fixture_failures {
    Console.print("couldn't {failure.action}: {failure.error}")
  }

  if summary.is_success() { 0 } else { 1 }
}
