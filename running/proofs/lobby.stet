// The terms and lemmas that only the proofs in lobby.stet need.

part of lobby

// Once every head is parked, each line is kept out by a door that all of its steps have to pass.
proof fn parked_means_no_room(lobby: Lobby, step: StepId) {
  spec roster = lobby.occupancy.roster

  require not lobby.heads.has_calls(), lobby.waiting.has(step)

  claim not lobby.occupancy.has_room(roster.demand_at(step))

  prove every line in 0..lobby.lines.size {
    if lobby.stands_in(line, step) { not lobby.occupancy.has_room(line) }
  }
}

// How many more times steps can leave a line, since one that moves does so twice.
spec fn Lobby.exits_left(self) -> Int { exits_in(@lines, @occupancy.roster) }

spec fn exits_in(lines: [Heap<Place>], roster: Roster) -> Int {
  claim result >= 0

  lines.sum(line => exits_of(line.items(), roster))
}

spec fn exits_of(places: [Place], roster: Roster) -> Int {
  claim result >= 0

  places.sum(place => exits_from(place, roster))
}

spec fn exits_from(place: Place, roster: Roster) -> Int {
  if roster.is_sound() and place.line == roster.demand_at(place.step) { 1 } else { 2 }
}

// Whether `more` has the places that `fewer` has, and this one too.
spec fn has_one_more(more: [Heap<Place>], fewer: [Heap<Place>], place: Place) -> Bool {
  more.size == fewer.size
    and place.line < more.size
    and more[place.line].items().has(place)
    and (every line in 0..more.size {
      (every other in more[line].items() {
        (other == place and line == place.line) or fewer[line].items().has(other)
      }) and every other in fewer[line].items() { more[line].items().has(other) }
    })
    and every roster: Roster {
      exits_in(more, roster) == exits_in(fewer, roster) + exits_from(place, roster)
    }
}

// Whether each line has the head that it had, or else one that has been called.
spec fn calls_new_heads(
  lines: [Heap<Place>],
  earlier: [Heap<Place>],
  heads: Heads,
  before: Heads,
) -> Bool {
  heads.has_only_called(before) and lines.size == earlier.size and every line in 0..lines.size {
    if lines[line].peek() is some(head) { earlier[line].peek() == head or heads.lists(head) }
  }
}

proof fn one_more_place(more: [Heap<Place>], fewer: [Heap<Place>], place: Place) {
  require more.size == fewer.size, place.line < more.size
  require every line in 0..more.size { line == place.line or identical(more[line], fewer[line]) }
  require is_permutation(more[place.line].items(), fewer[place.line].items() + [place])
  claim has_one_more(more, fewer, place)

  prove identical(more, fewer.with_item_at(place.line, more[place.line]))
}
