// The terms and lemmas that only the proofs in lobby.stet need.

part of lobby

// Once every head is parked, each line is kept out by a door that all of its steps have to pass.
proof fn parked_means_no_room(lobby: Lobby, step: StepId) {
  spec roster = lobby.occupancy.roster

  require not lobby.heads.has_calls(), lobby.waiting.has(step)

  claim not lobby.occupancy.has_room(roster.demand_at(step))

  prove every line in 0..lobby.lines.size {
    if lobby.stands_in(line, step) { not lobby.occupancy.has_room(line) }
  }
}

// How many more times steps can leave a line, since one that moves does so twice.
spec fn Lobby.exits_left(self) -> Int { exits_in(@lines, @occupancy.roster) }

spec fn exits_in(lines: [Heap<Place>], roster: Roster) -> Int {
  claim result >= 0

  lines.sum(line => exits_of(line.items(), roster))
}

spec fn exits_of(places: [Place], roster: Roster) -> Int {
  claim result >= 0

  places.sum(place => exits_from(place, roster))
}

spec fn exits_from(place: Place, roster: Roster) -> Int {
  if roster.is_sound() and place.line == roster.demand_at(place.step) { 1 } else { 2 }
}

proof fn one_more_place(more: [Place], fewer: [Place], place: Place, roster: Roster) {
  require is_permutation(more, fewer + [place])
  claim exits_of(more, roster) == exits_of(fewer, roster) + exits_from(place, roster)
}
