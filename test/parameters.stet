// Giving each fixture one variant adds no case, so it mustn't make planning much slower. Each suite
// is timed with and without them, so that the machine's speed doesn't matter.
import fixtures { Fixture, Plan, Scope, Test }

const most_slowdown = 8  // It's about 2 at worst on a quiet machine.

// Each fixture needs the `reach` fixtures before it, and each test needs them all.
data Shape { scope: Scope, fixture_count: Size, reach: Size, test_count: Size }

fn time_to_plan(shape: Shape, variants: [Int]) -> Duration {
  names = List.filled_by(shape.fixture_count, n => "f{n}")
  declared = List.filled_by(names.size, n => Fixture<Int> {
    name: names[n],
    needs: copy names[..n].last_items(shape.reach),
    variants,
    scope: shape.scope,
  })

  tests = List.filled_by(shape.test_count, n => Test { name: "t{n}", needs: names })
  start = Clock.monotonic()
  _ = Plan<Int>.new(declared, tests)
  Clock.monotonic() - start
}

// A busy machine can spoil a timing, so it has three tries.
fn check(shape: Shape) {
  for _ in 0..3 {
    plain = time_to_plan(shape, [])
    with_parameters = time_to_plan(shape, [1])
    Console.print("{shape}: {plain}, and with parameters {with_parameters}")
    if with_parameters <= plain * most_slowdown { return }
  }

  panic("parameters slow down the planning of {shape}")
}

// A setup lists the parameter of every fixture under it. So where fixtures need each other, these
// suites reuse each setup enough for that not to count.
fn main() {
  for scope in Scope.all {
    check(Shape { scope, fixture_count: 200_000, reach: 0, test_count: 1 })
    check(Shape { scope, fixture_count: 20, reach: 0, test_count: 10_000 })
  }

  for reach in [Size(1), 3, 10] {
    check(Shape { scope: :shared, fixture_count: 50, reach, test_count: 10_000 })
    check(Shape { scope: :shared, fixture_count: 400, reach, test_count: 2_000 })
  }
}
