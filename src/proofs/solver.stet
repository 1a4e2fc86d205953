// Why the search's answer is a shortest one.
part of solver

// The first position is the start, each of the others is one turn on from an earlier one, and none
// of them is won.
spec fn is_tree(mound: Mound, start: Position, found: Found) -> Bool {
  found.size > 0
    and found.key_at(0) == start
    and found.value_at(0).turns == 0
    and (every at in 0..found.size {
      mound.fits(found.key_at(at)) and not mound.is_won(found.key_at(at))
    })
    and (every at in 1..found.size { has_parent(mound, found, at) })
}

spec fn has_parent(mound: Mound, found: Found, at: Int) -> Bool {
  arrival = found.value_at(at)
  arrival.from < at
    and arrival.turns == found.value_at(arrival.from).turns + 1
    and mound.turn(found.key_at(arrival.from), arrival.move) returns there
    and there == found.key_at(at)
}

// The positions come nearest first, and none is more than a turn further than the next to expand.
spec fn is_in_order(found: Found, next: Int) -> Bool {
  (every late in 0..found.size {
    every early in 0..late { found.value_at(early).turns <= found.value_at(late).turns }
  })
    and (next >= found.size
      or every at in 0..found.size { found.value_at(at).turns <= found.value_at(next).turns + 1 })
}

// If this move is allowed, where it leads has been found, and at most one turn further on.
spec fn is_followed(mound: Mound, found: Found, at: Int, move: Move) -> Bool {
  if mound.turn(found.key_at(at), move) returns there {
    found.get(there) is some(arrival) and arrival.turns <= found.value_at(at).turns + 1
  } else {
    true
  }
}

spec fn is_expanded(mound: Mound, found: Found, at: Int) -> Bool {
  every move: Move { is_followed(mound, found, at, move) }
}

// Any game that's short enough stays among the positions that have been found.
proof fn short_games_are_found(
  mound: Mound,
  start: Position,
  found: Found,
  next: Int,
  moves: [Move],
) {
  require 0 <= next <= found.size, is_tree(mound, start, found), is_in_order(found, next)
  require every at in 0..next { is_expanded(mound, found, at) }
  require next == found.size or moves.size <= found.value_at(next).turns
  claim if played(mound, start, moves) is some(end) {
    found.get(end) is some(arrival) and arrival.turns <= moves.size
  }

  last = moves.last() else return
  short_games_are_found(mound, start, found, next, moves[..moves.size - 1])
  before = played(mound, start, moves[..moves.size - 1]) else return
  at = found.position(before) else return
  prove at < next
  prove is_followed(mound, found, at, last)
}

proof fn no_win_is_nearer(mound: Mound, start: Position, found: Found, next: Int, turns: Int) {
  require 0 <= next <= found.size, is_tree(mound, start, found), is_in_order(found, next)
  require every at in 0..next { is_expanded(mound, found, at) }
  require next == found.size or turns <= found.value_at(next).turns
  claim needs_more_than(mound, start, turns)

  prove every moves: List<Move> {
    if moves.size <= turns { not wins(mound, start, moves) }
  } by {
    if moves.size <= turns { short_games_are_found(mound, start, found, next, moves) }
  }
}
