// Shorthands for declarations. This isn't a .tests file, since the scripts in test/ import it too.

import fixtures { Cost, Fixture, Test }

pub fn shared_fixture(
  name: Str,
  needs: [Text] = [],
  variants: [Int] = [],
  cost: Cost = 1,
  limit: Int? = none,
) -> Fixture<Int> {
  Fixture { name, needs, variants, cost, scope: :shared, limit }
}

pub fn needing(name: Str, needs: [Text]) -> Test { Test { name, needs } }
