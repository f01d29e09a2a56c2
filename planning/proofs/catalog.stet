// The terms and lemmas that only the proofs in catalog.stet need.

part of catalog

// Each fixture of a cycle would come before the one that needs it, and so before itself.
proof fn order_rules_out_cycle<Param: Copy + Owned>(
  names: [Text],
  fixtures: [Fixture<Param>],
  positions: Map<Text, Size>,
  needs: [List<Size>],
  order: [Size],
  ids: [Size],
) {
  require is_index(positions, fixtures), needs.size == fixtures.size, are_needs_of(needs, fixtures)
  require is_order(order, needs), ids.size == order.size
  require every at in 0..order.size { ids[at] < order.size and order[ids[at]] == at }
  claim not is_cycle(names, fixtures)

  ranks = names.map(name => if positions.get(name) is some(at) { Int(ids[at]) } else { 0 })
  if is_cycle(names, fixtures) {
    prove every at in 1..names.size { ranks[at] < ranks[at - 1] }
    falls(ranks, names.size - 1)
  }
}

proof fn falls(ranks: [Int], last: Int) {
  require 0 <= last < ranks.size, every at in 1..ranks.size { ranks[at] < ranks[at - 1] }
  claim ranks[last] <= ranks[0]

  if last > 0 { falls(ranks, last - 1) }
}

spec fn has_sound_exclusives<Param: Copy + Owned>(user: Test, fixtures: [Fixture<Param>]) -> Bool {
  (every name in user.alone { may_be_exclusive(name, user, fixtures) })
    and every name in user.spoils { may_be_exclusive(name, user, fixtures) }
}

// What a test uses is enough for it, and anything that's enough for it has all that it uses.
proof fn uses_are_dependencies<Param: Copy + Owned>(
  used: List<Text>,
  entry: TestEntry,
  user: Test,
  entries: [FixtureEntry],
  fixtures: [Fixture<Param>],
) {
  require are_entries_of(entries, fixtures), are_in_order(entries)
  require is_entry_of(entry, user, entries), has_right_uses(entry, entries)
  require used == entry.uses.map(id => entries[id].name)
  claim every name: Text { used.has(name) == depends_on(user, name, fixtures) }

  prove is_enough(used, user, fixtures)
  prove every names: List<Text> {
    if is_enough(names, user, fixtures) {
      every name in used { names.has(name) }
    }
  } by {
    enough_has_uses(names, 0, entry, user, entries, fixtures)
  }
}

proof fn enough_has_uses<Param: Copy + Owned>(
  names: [Text],
  lowest: Int,
  entry: TestEntry,
  user: Test,
  entries: [FixtureEntry],
  fixtures: [Fixture<Param>],
) {
  require are_entries_of(entries, fixtures), are_in_order(entries)
  require is_entry_of(entry, user, entries), has_right_uses(entry, entries)
  require is_enough(names, user, fixtures), 0 <= lowest <= fixtures.size
  decreases fixtures.size - lowest
  claim every id in entry.uses { id < lowest or names.has(entries[id].name) }

  if lowest < fixtures.size {
    enough_has_uses(names, lowest + 1, entry, user, entries, fixtures)
  }
}
