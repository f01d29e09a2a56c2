import random
import sim
import tasks
import ./audit { Audit }
import ./suites { random_suite_of_kind }

shared port Runner = Audit { next, report, cancel, check_summary }

const reported = tasks.Notify.new()

fn work() {
  loop {
    (number, step) = Runner.next()
    match take step {
      :finished => return
      :wait => _ = reported.wait()
      other => {
        _ = tasks.sleep(Duration.from_ms(Sim.below(20)))
        Runner.report(number, other, is_success: Sim.below(10) > 0)
        reported.wake_all()
      }
    }
  }
}

test "the rules hold when several tasks share a run, and another cancels it" {
  var rng = random.new(u64(Sim.below(1000)))
  with Runner = Audit.new(random_suite_of_kind(edit rng, is_contested: each(false, true))) {
    simulate(() => {
      _ = tasks.all(
        () => tasks.each_index(3, _ => work()),
        () => {
          _ = tasks.sleep(Duration.from_ms(Sim.below(200)))
          Runner.cancel()
        },
      )
    })

    Runner.check_summary()
  }
}
