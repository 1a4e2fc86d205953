// Why a player can never be stuck.
part of game

spec fn opposite(move: Move) -> Move {
  match move {
    :wait => :wait
    :carry(from, to) => :carry(to, from)
  }
}

// Waiting brings the beads home. Then the plug is carried back, and waiting undoes that flow too.
proof fn three_turns_take_one_back(mound: Mound, before: Position, move: Move, after: Position) {
  require mound.fits(before), mound.open_loop(before.is_plugged) is not none
  require mound.turn(before, move) returns moved and moved == after
  claim played(mound, after, [:wait, opposite(move), :wait]) == before

  waiting_undoes_a_turn(mound, before, move)
  home = mound.turn(after, :wait)
  prove if move is :carry(from, to) { home.is_plugged.swapped(to, from) == before.is_plugged }
  prove mound.turn(home, opposite(move)) returns _
  waiting_undoes_a_turn(mound, home, opposite(move))
}

proof fn games_join_up(
  mound: Mound,
  start: Position,
  first: [Move],
  middle: Position,
  rest: [Move],
) {
  require played(mound, start, first) == middle
  claim played(mound, start, first + rest) == played(mound, middle, rest)

  if rest.size > 0 {
    games_join_up(mound, start, first, middle, rest[..rest.size - 1])
  }
}
