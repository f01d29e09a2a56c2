import fixtures { Fixture, Test }
import ./caller { play }

const db = Fixture<Int> { name: "db", scope: :shared }

test "a setup that failed is tried again where the plan has it again" {
  declared = [
    Fixture { ..db, variants: [1, 2], cost: 100 },
    Fixture { name: "browser", variants: [1, 2], scope: :shared },
  ]

  summary = play(declared, [Test { name: "a", needs: ["db", "browser"] }], caller => {
    steps = caller.go_one_by_one(failing: "set up browser[browser=1]")
    expect steps.count(step => step == "set up browser[browser=1]") == 2
    expect not caller.is_success()
  })

  expect summary == [
    "a[db=1, browser=1] skipped, as browser[browser=1] failed",
    "a[db=1, browser=2] passed",
    "a[db=2, browser=2] passed",
    "a[db=2, browser=1] passed",
    "set up browser[browser=1]: botched",
  ]
}

test "a test is skipped for the first failure reported, and failures are listed as planned" {
  declared = ["x", "y"].map(name => Fixture<Int> { name, scope: :shared })
  summary = play(declared, [Test { name: "a", needs: ["x", "y"] }], caller => {
    expect caller.take_steps() == "set up x, set up y, wait"
    for step in ["set up y", "set up x"] { caller.report(step, is_success: false) }
    expect caller.cancel() == "finished"
  })

  expect summary == ["a skipped, as y failed", "set up x: botched", "set up y: botched"]
}

test "a cancellation that costs no test leaves the run a success" {
  _ = play([db], [Test { name: "a", needs: ["db"] }], caller => {
    expect caller.take_steps() == "set up db, wait"
    expect caller.pass("set up db") == "test a, wait"
    caller.report("test a", is_success: true)
    expect caller.cancel() == "tear down db, wait"
    caller.report("tear down db", is_success: true)
    expect caller.is_success()
  })
}

test "a run with no tests finishes at once, as a success" {
  _ = play([db], [], caller => {
    expect caller.take_steps() == "finished" and caller.is_success()
  })
}
