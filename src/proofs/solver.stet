// Why the search's answer is a shortest one, and the first of those.
part of solver

// No game wins that begins with this move, and has just this many turns left after it.
spec fn is_in_vain(mound: Mound, here: Position, move: Move, left: Int) -> Bool {
  if mound.turn(here, move) returns there { cannot_win_in(mound, there, left) } else { true }
}

spec fn are_in_vain(mound: Mound, carried: PositionSet, left: Int) -> Bool {
  every position: Position {
    if mound.fits(position) and carried.holds(mound, position) {
      is_in_vain(mound, position, :wait, left)
    }
  }
}

spec fn were_in_vain(mound: Mound, tried: [PositionSet]) -> Bool {
  every left, carried in tried { are_in_vain(mound, carried, left) }
}

proof fn choices_were_in_vain(
  mound: Mound,
  here: Position,
  choices: [Choice],
  left: Int,
  known: PositionSet,
  now: PositionSet,
) {
  require mound.fits(here),
    are_choices(mound, here.is_plugged, choices),
    are_in_vain(mound, known, left)
  require every choice in choices { is_in_vain(mound, here, choice.move, left) }
  require every position: Position {
    if now.holds(mound, position) and not known.holds(mound, position) {
      position.beads == here.beads
        and position.phase == here.phase
        and any choice in choices { mound.way_of(position.is_plugged) == choice.way }
    }
  }

  claim are_in_vain(mound, now, left)

  prove every position: Position {
    if mound.fits(position) and now.holds(mound, position) {
      is_in_vain(mound, position, :wait, left)
    }
  }
}

proof fn no_move_wins(mound: Mound, here: Position, choices: [Choice], left: Size) {
  require mound.fits(here), are_choices(mound, here.is_plugged, choices)
  require every choice in choices { is_in_vain(mound, here, choice.move, left) }
  claim cannot_win_in(mound, here, left + 1)

  prove every moves: List<Move> {
    if moves.size == left + 1 { not wins(mound, here, moves) }
  } by {
    if moves.size == left + 1 { game.games_begin_with_a_turn(mound, here, moves) }
  }
}

proof fn the_first_move_decides(
  mound: Mound,
  here: Position,
  choices: [Choice],
  at: Int,
  rest: [Move],
) {
  require mound.fits(here), are_choices(mound, here.is_plugged, choices), 0 <= at < choices.size
  require every earlier in choices[..at] { is_in_vain(mound, here, earlier.move, rest.size) }
  require mound.turn(here, choices[at].move) returns there and is_first(mound, there, rest)
  claim is_first(mound, here, [choices[at].move] + rest)

  prove every moves: List<Move> {
    if wins(mound, here, moves) and moves.size == rest.size + 1 {
      is_no_later([choices[at].move] + rest, moves)
    }
  } by {
    if wins(mound, here, moves) and moves.size == rest.size + 1 {
      game.games_begin_with_a_turn(mound, here, moves)
      choices_keep_the_rules(mound, here, moves[0])
      prove any other in at..choices.size { choices[other].move == moves[0] }
    }
  }
}

// If `turns` ends at a dawn, one turn fewer ends at a dusk, which wins nothing.
proof fn wins_come_at_dawn(mound: Mound, start: Position, turns: Int) {
  require turns >= 0,
    (turns % 2 == 0) == (start.phase is :day),
    needs_more_than(mound, start, turns - 2)
  claim needs_more_than(mound, start, turns - 1)

  prove every moves: List<Move> {
    if wins(mound, start, moves) { moves.size > turns - 1 }
  } by {
    shortest.days_and_nights_alternate(mound, start, moves)
  }
}
