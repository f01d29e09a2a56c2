import fixtures { Fixture, Inputs, Next, Plan, Run, Test }

// A value needn't be copyable.
unique type Handle { label: Text }

type SampleRun = Run<Int, Handle, Text>

fn sample_run() -> SampleRun {
  declared: List<Fixture<Int>> = [
    Fixture { name: "db", variants: [15, 16], scope: :shared },
    Fixture { name: "folder" },
    Fixture { name: "session", needs: ["db"] },
  ]

  tests = [Test { name: "export", needs: ["session", "folder"] }, Test { name: "parse" }]
  SampleRun.new(Plan<Int>.new(declared, tests))
}

fn labels(inputs: Inputs<Handle>) -> Text {
  inputs.map((name, handle) => " {name}: {handle.label}").join(",")
}

// Reports a step, as a failure if its description is `failing`, and returns that description.
fn perform(edit run: SampleRun, take next: Next<Int, Handle>, failing: Str = "") -> Text {
  match take next {
    :setup(step) => {
      line = "set up {step.fixture}{labels(step.inputs)}"
      handle = Handle { label: "<{step.fixture}>" }
      if line == failing {
        run.setup_failed(step, "no luck")
      } else {
        run.setup_succeeded(step, handle)
      }

      line
    }
    :test(step) => {
      line = "test {step.case}{labels(step.inputs)}"
      if line == failing { run.test_failed(step, "wrong") } else { run.test_passed(step) }
      line
    }
    :teardown(step) => {
      line = "tear down {step.value.label}{labels(step.inputs)}"
      if line == failing {
        run.teardown_failed(step, "stuck")
      } else {
        run.teardown_succeeded(step)
      }

      line
    }
    :wait => "wait"
    :finished => "finished"
  }
}

fn perform_next(edit run: SampleRun, failing: Str = "") -> Text {
  next = run.next()
  perform(edit run, next, failing)
}

fn perform_rest(edit run: SampleRun, failing: Str = "") -> List<Text> {
  var lines = List<Text>()
  loop {
    line = perform_next(edit run, failing)
    if line == "finished" { return lines }
    expect line != "wait"
    lines.push(line)
  }
}

const first_variant: List<Text> = [
  "set up db[db=15]",
  "set up folder",
  "set up session[db=15] db: <db[db=15]>",
  "test export[db=15] session: <session[db=15]>, folder: <folder>",
  "tear down <session[db=15]> db: <db[db=15]>",
  "tear down <folder>",
  "tear down <db[db=15]>",
]

fn second_variant() -> List<Text> { first_variant.map(line => line.replace("15", "16")) }

test "each step gets the values that it declared, whichever test or teardown fails" {
  var run = sample_run()
  failing = each("", first_variant[3], first_variant[4], first_variant[6])
  expect perform_rest(edit run, failing) == first_variant + ["test parse"] + second_variant()
  expect perform_next(edit run) == "finished"
}

test "a failed shared setup skips that variant's work alone" {
  var run = sample_run()
  expect perform_rest(edit run, failing: first_variant[0])
    == first_variant[..1] + ["test parse"] + second_variant()
}

test "a failed per-test setup leaves the test's other fixtures to be torn down" {
  var run = sample_run()
  expect perform_rest(edit run, failing: first_variant[2])
    == first_variant[..3] + first_variant[5..] + ["test parse"] + second_variant()
}

test "other work goes ahead during a shared setup, but not its tests' own fixtures" {
  var run = sample_run()
  slow_setup = run.next()
  lines = [perform_next(edit run), perform_next(edit run), perform(edit run, slow_setup)]
  expect lines == ["test parse", "wait", first_variant[0]]
  expect perform_rest(edit run) == first_variant[1..] + second_variant()
}

test "after a cancellation, teardowns wait for the test that's still running" {
  var run = sample_run()
  for _ in 0..3 { _ = perform_next(edit run) }
  slow_test = run.next()
  run.cancel()
  lines = [perform_next(edit run), perform(edit run, slow_test)]
  expect lines == ["wait", first_variant[3]]
  expect perform_rest(edit run) == first_variant[4..]
}

test "a run that's canceled before it starts does nothing" {
  var run = sample_run()
  run.cancel()
  expect perform_rest(edit run).is_empty()
}

fn summary_lines(run: SampleRun) -> List<Text> {
  summary = run.summary()
  summary.results.map(entry => "{entry.case} {entry.outcome}")
    + summary.fixture_failures.map(failure => "{failure.action}: {failure.error}")
}

test "a run is only a success once its last teardown has been reported" {
  var run = sample_run()
  for _ in 0..14 { _ = perform_next(edit run) }
  expect run.summary().results.all(entry => entry.outcome is :passed)
  expect not run.summary().is_success()

  expect perform_rest(edit run) == ["tear down <db[db=16]>"]
  expect run.summary().is_success()
}

test "the summary names the setup that a test was skipped for" {
  var run = sample_run()
  _ = perform_rest(edit run, failing: first_variant[0])
  expect summary_lines(run) == [
    "export[db=15] skipped, as db[db=15] failed",
    "parse passed",
    "export[db=16] passed",
    "set up db[db=15]: no luck",
  ]

  expect run.summary().is_finished and not run.summary().is_success()
}

test "a failed teardown spoils a run whose tests all passed" {
  var run = sample_run()
  _ = perform_rest(edit run, failing: first_variant[6])
  expect summary_lines(run)[3..] == ["tear down db[db=15]: stuck"]
  expect not run.summary().is_success()
}

test "the summary tells failed, unfinished and canceled tests apart" {
  var run = sample_run()
  for _ in 0..4 { _ = perform_next(edit run, failing: first_variant[3]) }
  expect run.summary().results.map(entry => entry.outcome)
    == [:failed("wrong"), :unfinished, :unfinished]

  run.cancel()
  _ = perform_rest(edit run)
  expect run.summary().results.map(entry => entry.outcome)
    == [:failed("wrong"), :canceled, :canceled]
  expect summary_lines(run)
    == ["export[db=15] failed: wrong", "parse canceled", "export[db=16] canceled"]
}
