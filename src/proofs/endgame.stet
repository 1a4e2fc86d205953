// Why the endgame never overlooks a win.
part of endgame

spec fn is_layout(mound: Mound, pockets: Int, fresh: Int, damp: Int, layout: [Air]) -> Bool {
  layout.size == pockets
    and layout.count(bead => bead is :fresh) == fresh
    and layout.count(bead => bead is :damp) == damp
    and every pocket, bead in layout { suits(mound, pocket, bead) }
}

// A won position that a turn could have led to.
spec fn is_win(mound: Mound, beads: [Air], position: Position) -> Bool {
  mound.fits(position)
    and is_permutation(position.beads, beads)
    and mound.open_loop(position.is_plugged) is not none
    and mound.is_won(position)
}

proof fn wins_are_layouts(mound: Mound, beads: [Air], position: Position) {
  require is_win(mound, beads, position)
  claim is_layout(
    mound,
    beads.size,
    beads.count(bead => bead is :fresh),
    beads.count(bead => bead is :damp),
    position.beads,
  )
}

spec fn has_every_win(mound: Mound, beads: [Air], turns_left: TurnsLeft) -> Bool {
  every position: Position {
    if is_win(mound, beads, position) { turns_left.get(position) == 0 }
  }
}

// Whatever leads here has been found, and is at most one turn further from a win.
spec fn is_worked_back(mound: Mound, turns_left: TurnsLeft, after: Position, turns: Int) -> Bool {
  every before: Position, move: Move {
    if mound.fits(before) and mound.turn(before, move) returns there and there == after {
      turns_left.get(before) is some(further) and further <= turns + 1
    }
  }
}

// The same, of this many of the first positions that were known.
spec fn are_worked_back(mound: Mound, now: TurnsLeft, known: TurnsLeft, count: Int) -> Bool {
  every at in 0..count {
    is_worked_back(mound, now, known.key_at(at), known.value_at(at))
  }
}

// All that was known is kept in its place, and what's new is this many turns from a win.
spec fn only_adds(mound: Mound, known: TurnsLeft, now: TurnsLeft, turns: Int) -> Bool {
  known.size <= now.size
    and (every at in 0..known.size {
      now.key_at(at) == known.key_at(at) and now.value_at(at) == known.value_at(at)
    })
    and (every position, left in known { now.get(position) == left })
    and (every position, left in now {
      known.has(position) or (mound.fits(position) and left == turns)
    })
}

// A position has been found if it has a win that's short enough, or any win once the endgame is
// complete.
proof fn short_wins_are_found(ending: Endgame, position: Position, moves: [Move]) {
  decreases moves.size
  claim if ending.covers(position)
      and wins(ending.mound, position, moves)
      and (moves.size > 0 or ending.mound.open_loop(position.is_plugged) is not none)
      and (moves.size <= ending.depth
        or every _, turns in ending.turns_left { turns < ending.depth }) {
    ending.turns_left.get(position) is some(turns) and turns <= moves.size
  }

  if moves.size == 0 or not ending.covers(position) { return }
  game.games_begin_with_a_turn(ending.mound, position, moves)
  if ending.mound.turn(position, moves[0]) returns there {
    short_wins_are_found(ending, there, moves[1..])
  }
}
