// Why the endgame never overlooks a win.
part of endgame

spec fn is_layout(mound: Mound, pockets: Int, fresh: Int, damp: Int, layout: [Air]) -> Bool {
  layout.size == pockets
    and layout.count(bead => bead is :fresh) == fresh
    and layout.count(bead => bead is :damp) == damp
    and every pocket, bead in layout { suits(mound, pocket, bead) }
}

// A won position that a turn could have led to.
spec fn is_win(mound: Mound, beads: [Air], position: Position) -> Bool {
  mound.fits(position)
    and is_permutation(position.beads, beads)
    and mound.open_loop(position.is_plugged) is not none
    and mound.is_won(position)
}

proof fn wins_are_layouts(mound: Mound, beads: [Air], position: Position) {
  require is_win(mound, beads, position)
  claim is_layout(
    mound,
    beads.size,
    beads.count(bead => bead is :fresh),
    beads.count(bead => bead is :damp),
    position.beads,
  )
}

spec fn has_every_win(mound: Mound, beads: [Air], won: PositionSet) -> Bool {
  every position: Position {
    if is_win(mound, beads, position) { won.holds(mound, position) }
  }
}

// Where the move leads, if it's allowed and a loop was open before it.
spec fn leads_to(mound: Mound, before: Position, move: Move) -> Position? {
  if not mound.fits(before) or mound.way_of(before.is_plugged) is none { return none }
  if mound.turn(before, move) returns after { after } else { none }
}

// The earlier set has every position that's a turn before one in the later set.
spec fn leads_into(mound: Mound, earlier: PositionSet, later: PositionSet) -> Bool {
  every before: Position, move: Move {
    if leads_to(mound, before, move) is some(after) and later.holds(mound, after) {
      earlier.holds(mound, before)
    }
  }
}

// The move leads to a position that's in the set, and comes before this row and way of it.
spec fn leads_to_the_first(
  mound: Mound,
  before: Position,
  move: Move,
  later: PositionSet,
  row: Int,
  way: Int,
) -> Bool {
  leads_to(mound, before, move) is some(after)
    and later.holds(mound, after)
    and later.rows.position((after.beads, after.phase)) is some(its_row)
    and mound.way_of(after.is_plugged) is some(its_way)
    and (its_row < row or (its_row == row and its_way < way))
}

// A position that wins is in the layer for that many turns. Once the layers repeat, it's in one of
// them however long the win is.
proof fn wins_are_found(ending: Endgame, position: Position, moves: [Move]) {
  decreases moves.size
  claim if ending.covers(position)
      and ending.mound.way_of(position.is_plugged) is not none
      and wins(ending.mound, position, moves) {
    (if moves.size < ending.layers.size { ending.layers[moves.size].holds(ending.mound, position) })
      and (if ending.is_complete() {
        any turns in 0..ending.layers.size - 1 {
          ending.layers[turns].holds(ending.mound, position)
        }
      })
  }

  if moves.size == 0 or not ending.covers(position) { return }
  game.games_begin_with_a_turn(ending.mound, position, moves)
  there = leads_to(ending.mound, position, moves[0]) else return
  wins_are_found(ending, there, moves[1..])
  prove every turns in 0..ending.layers.size - 1 {
    if ending.layers[turns].holds(ending.mound, there) {
      ending.layers[turns + 1].holds(ending.mound, position)
    }
  }
}
