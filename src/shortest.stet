// What "shortest" means, in every claim about the solver, par and hints. A game's length is its
// number of turns, however many plugs are carried. Nothing here is run.
import ./game { Mound, Move, Position, comes_before, played, wins }

// It wins, no shorter list of moves does, and it's the first of those that are as short.
pub spec fn is_shortest_win(mound: Mound, start: Position, moves: [Move]) -> Bool {
  wins(mound, start, moves)
    and needs_more_than(mound, start, moves.size - 1)
    and is_first(mound, start, moves)
}

// The shortest win from here has just this many turns.
pub spec fn takes(mound: Mound, position: Position, turns: Int) -> Bool {
  needs_more_than(mound, position, turns - 1) and not cannot_win_in(mound, position, turns)
}

// No list of moves that's this short wins.
pub spec fn needs_more_than(mound: Mound, start: Position, turns: Int) -> Bool {
  every moves: List<Move> {
    if wins(mound, start, moves) { moves.size > turns }
  }
}

// No list of just this many moves wins.
pub spec fn cannot_win_in(mound: Mound, start: Position, turns: Int) -> Bool {
  every moves: List<Move> {
    if moves.size == turns { not wins(mound, start, moves) }
  }
}

// No win of the same length comes before the answer.
pub spec fn is_first(mound: Mound, start: Position, answer: [Move]) -> Bool {
  every moves: List<Move> {
    if wins(mound, start, moves) and moves.size == answer.size { is_no_later(answer, moves) }
  }
}

// Compares two games move by move, as a dictionary compares words.
pub spec fn is_no_later(one: [Move], other: [Move]) -> Bool {
  if one.size == 0 { return true }
  if other.size == 0 { return false }
  if one[0] == other[0] {
    is_no_later(one[1..], other[1..])
  } else {
    comes_before(one[0], other[0])
  }
}

// A game ends in the phase that it began in just when it has an even number of turns.
pub proof fn days_and_nights_alternate(mound: Mound, start: Position, moves: [Move]) {
  claim if played(mound, start, moves) is some(end) {
    (end.phase == start.phase) == (moves.size % 2 == 0)
  }

  if moves.size > 0 {
    days_and_nights_alternate(mound, start, moves[..moves.size - 1])
  }
}
