// Giving each fixture one variant adds no case, so it mustn't make planning much slower. Each suite
// is timed with and without them, so that the machine's speed doesn't matter.
import fixtures { Fixture, Plan, Test }

const most_slowdown = 8  // It's about 2 at worst on a quiet machine.

// Each fixture needs the `reach` fixtures before it, and each test needs them all.
data Shape { fixture_count: Size, reach: Size, test_count: Size }

fn time_to_plan(shape: Shape, variants: [Int]) -> Duration {
  names = List.filled_by(shape.fixture_count, n => "f{n}")
  declared = List.filled_by(names.size, n => Fixture<Int> {
    name: names[n],
    needs: copy names[..n].last_items(shape.reach),
    variants,
    scope: :shared,
  })

  tests = List.filled_by(shape.test_count, n => Test { name: "t{n}", needs: names })
  start = Clock.monotonic()
  _ = Plan<Int>.new(declared, tests)
  Clock.monotonic() - start
}

// A busy machine can spoil a timing, so it has three tries.
fn check(shape: Shape) {
  for _ in 0..3 {
    plain = time_to_plan(shape, [])
    with_parameters = time_to_plan(shape, [1])
    Console.print("{shape}: {plain}, and with parameters {with_parameters}")
    if with_parameters <= plain * most_slowdown { return }
  }

  panic("parameters slow down the planning of {shape}")
}

fn main() {
  check(Shape { fixture_count: 400, reach: 10, test_count: 500 })
}
