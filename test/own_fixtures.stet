// A fixture that a test has to itself mustn't make taking turns slow. Each suite is timed with and
// without the turns on those fixtures, so that the machine's speed doesn't matter.
import fixtures { Fixture, Plan, Scope, Test }
import random
import ./support/oldest_first { run_oldest_first }

const most_slowdown = 8  // It's about 2 at worst on a quiet machine.

// How a test takes turns on its own fixture.
type Turn = free | spoils | alone | limit

// The tests need each set of instruments in rotation, and an instrument has a limit of 1.
data Shape {
  turn: Turn,
  rotation: [List<Text>],
  test_count: Size,
  most_out: Size,
  variant_count: Size = 0,  // Of each test's own fixture.
  layers: [Scope] = [],     // It needs that fixture by way of these, which are its own too.
}

fn plan_of(shape: Shape) -> Plan<Int> {
  var declared = Set.of(shape.rotation.flat_map(names => names))
    .map(name => Fixture<Int> { name, scope: :shared, limit: 1 })
  var tests = List<Test>()
  for n in 0..shape.test_count {
    own = "own{n}"
    limit: Int? = if shape.turn is :limit { 1 } else { none }
    variants = List.filled_by(shape.variant_count, variant => variant)
    declared.push(Fixture { name: own, variants, scope: :shared, limit })
    var top = own
    for at, scope in shape.layers {
      declared.push(Fixture { name: "{own}.{at}", needs: [top], scope, limit })
      top = "{own}.{at}"
    }

    tests.push(Test {
      name: "t{n}",
      needs: shape.rotation[n % shape.rotation.size] + [top],
      alone: if shape.turn is :alone { [own] } else { [] },
      spoils: if shape.turn is :spoils { [own] } else { [] },
    })
  }

  Plan<Int>.new(declared, tests) catch refusal { panic("{refusal}") }
}

// Plans and runs a suite, and returns its steps and how long that took.
fn perform(shape: Shape, time_allowed: Duration) -> (List<Text>, Duration) {
  start = Clock.monotonic()
  steps = run_oldest_first(plan_of(shape), shape.most_out, deadline: start + time_allowed)
  (steps, Clock.monotonic() - start)
}

// A busy machine can spoil a timing, so it has three tries.
fn check(shape: Shape) {
  for _ in 0..3 {
    (expected, plain) = perform(Shape { ..shape, turn: :free }, time_allowed: 1h)
    (steps, elapsed) = perform(shape, time_allowed: plain * most_slowdown)
    Console.print("{shape}: {elapsed}, and {plain} without those turns")
    if elapsed > plain * most_slowdown { continue }

    // Grouping weighs a spoil against a switch, so together they give another plan.
    if shape.turn is :spoils and shape.variant_count > 1 { return }
    if steps != expected {
      panic("turns that nobody waits for change the steps of {shape}")
    }

    return
  }

  panic("the tests' own fixtures slow down {shape}")
}

// Some of the tests need one instrument each, and the others need several.
fn random_rotation(edit rng: random.Rng) -> List<List<Text>> {
  names = List.filled_by(2 + rng.below(3), n => "instrument{n}")
  var rotation = names.map(name => List<Text>.filled(1, name)) + [names]
  for _ in 0..rng.below(3) { rotation.push(names.filter(_ => rng.below(2) == 0)) }
  rng.shuffle(edit rotation)
  rotation
}

fn check_random_shapes() {
  var rng = random.new(1)
  for round in 0..18 {
    rotation = random_rotation(edit rng)
    layers = List.filled(rng.below(3), Scope.shared) + List.filled(rng.below(2), Scope.per_test)
    check(Shape {
      turn: [Turn.spoils, :alone, :limit][round % 3],
      rotation,
      test_count: 10_000,
      most_out: [Size.max_items(), 8, 1000][rng.below(3)],
      variant_count: rng.below(3),
      layers,
    })
  }
}

fn main() {
  check_random_shapes()
  rotation: List<List<Text>> = [["scope"], ["psu"], ["scope", "psu"]]
  for turn in [Turn.spoils, :alone, :limit] {
    for most_out in [Size.max_items(), 8] {
      check(Shape { turn, rotation, test_count: 100_000, most_out })
    }
  }
}
