// Why the search's answer is a shortest one, and the first of those.
part of solver

spec fn were_in_vain(mound: Mound, tried: Tried) -> Bool {
  every position, turns in tried { needs_more_than(mound, position, turns) }
}

// No game that begins with this move wins within this many turns.
spec fn is_too_slow(mound: Mound, here: Position, move: Move, turns: Int) -> Bool {
  if mound.turn(here, move) returns there { needs_more_than(mound, there, turns - 1) } else { true }
}

proof fn no_move_is_quick_enough(mound: Mound, here: Position, turns: Int) {
  require mound.fits(here), not mound.is_won(here)
  require every move: Move { is_too_slow(mound, here, move, turns) }
  claim needs_more_than(mound, here, turns)

  prove every moves: List<Move> {
    if wins(mound, here, moves) { moves.size > turns }
  } by {
    if moves.size > 0 { game.games_begin_with_a_turn(mound, here, moves) }
  }
}

proof fn the_first_move_decides(
  mound: Mound,
  here: Position,
  move: Move,
  rest: [Move],
  turns: Int,
) {
  require mound.fits(here), not mound.is_won(here)
  require every other: Move {
    if comes_before(other, move) { is_too_slow(mound, here, other, turns) }
  }

  require mound.turn(here, move) returns there and is_first(mound, there, rest, turns - 1)
  claim is_first(mound, here, [move] + rest, turns)

  prove every moves: List<Move> {
    if wins(mound, here, moves) and moves.size <= turns { is_no_later([move] + rest, moves) }
  } by {
    if wins(mound, here, moves) and 0 < moves.size <= turns {
      game.games_begin_with_a_turn(mound, here, moves)
    }
  }
}

proof fn days_and_nights_alternate(mound: Mound, start: Position, moves: [Move]) {
  claim if played(mound, start, moves) is some(end) {
    (end.phase == start.phase) == (moves.size % 2 == 0)
  }

  if moves.size > 0 {
    days_and_nights_alternate(mound, start, moves[..moves.size - 1])
  }
}

// If `turns` ends at a dawn, one turn fewer ends at a dusk, which wins nothing.
proof fn wins_come_at_dawn(mound: Mound, start: Position, turns: Int) {
  require turns >= 1,
    (turns % 2 == 0) == (start.phase is :day),
    needs_more_than(mound, start, turns - 2)
  claim needs_more_than(mound, start, turns - 1)

  prove every moves: List<Move> {
    if wins(mound, start, moves) { moves.size > turns - 1 }
  } by {
    days_and_nights_alternate(mound, start, moves)
  }
}
