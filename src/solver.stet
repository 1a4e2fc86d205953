// Finds a shortest win, by a breadth-first search over the positions that `Mound.turn` leads to.
import ./game { Game, Mound, Move, Position, can_be_won, played, wins }

part proofs/solver

// How the search first came to a position: by this move, from the position with this number, and
// this many turns from the start.
data Arrival { from: Size, move: Move, turns: Size }

// The positions that the search has found, nearest first. The first is the start.
type Found = Map<Position, Arrival>

// Returns a shortest list of moves that wins from `start`, or none if no list does. With
// `max_turns`, it doesn't look at longer lists.
pub fn solve(mound: Mound, start: Position, max_turns: Size? = none) -> List<Move>? {
  require mound.fits(start)
  claim if result is some(answer) { wins(mound, start, answer) }
  claim if result is some(answer) { needs_more_than(mound, start, answer.size - 1) }
  claim if result is some(answer) and max_turns is some(limit) { answer.size <= limit }
  claim if result is none and max_turns is some(limit) { needs_more_than(mound, start, limit) }
  claim if result is none and max_turns is none { not can_be_won(mound, start) }

  if mound.is_won(start) { return [] }
  var found = Found(), next: Size = 0
  found[start] = Arrival { from: 0, move: :wait, turns: 0 }
  while next < found.size {
    invariant next <= found.size and is_tree(mound, start, found)
    invariant is_in_order(found, next)
    invariant every at in 0..next { is_expanded(mound, found, at) }

    here = copy found.key_at(next)
    turns = found.value_at(next).turns + 1
    proof no_win_is_nearer(mound, start, found, next, turns - 1)
    if max_turns is some(limit) and turns > limit { return none }
    moves = moves_from(here)
    for tried, move in moves {
      invariant next < found.size and is_tree(mound, start, found)
      invariant found.key_at(next) == here and found.value_at(next).turns + 1 == turns
      invariant is_in_order(found, next)
      invariant every at in 0..next { is_expanded(mound, found, at) }
      invariant every earlier in moves[..tried] { is_followed(mound, found, next, earlier) }

      there = mound.turn(here, move) catch _ { continue }
      if found.has(there) { continue }
      if mound.is_won(there) { return route_to(mound, start, found, next) + [move] }

      found[there] = Arrival { from: next, move, turns }
    }

    next += 1
  }

  prove every game: Game { not wins(mound, start, game.moves) } by {
    short_games_are_found(mound, start, found, next, game.moves)
  }

  none
}

// No list of moves that's this short wins.
pub spec fn needs_more_than(mound: Mound, start: Position, turns: Int) -> Bool {
  every moves: List<Move> {
    if wins(mound, start, moves) { moves.size > turns }
  }
}

// Every move that might be allowed. Waiting comes first, so that the termites rest on a tie.
fn moves_from(position: Position) -> List<Move> {
  claim result.has(:wait)
  claim every from in 0..position.is_plugged.size {
    every to in 0..position.is_plugged.size {
      if position.is_plugged[from] and not position.is_plugged[to] { result.has(:carry(from, to)) }
    }
  }

  var moves: List<Move> = [:wait]
  for from, has_plug in position.is_plugged {
    if not has_plug { continue }
    for to, is_taken in position.is_plugged {
      if not is_taken { moves.push(:carry(from, to)) }
    }
  }

  moves
}

// The moves that lead from the start to the position with this number.
fn route_to(mound: Mound, start: Position, found: Found, at: Size) -> List<Move> {
  proved require at < found.size and is_tree(mound, start, found)
  claim played(mound, start, result) == found.key_at(at)
  claim result.size == found.value_at(at).turns

  if at == 0 { return [] }
  arrival = found.value_at(at)
  route_to(mound, start, found, arrival.from) + [arrival.move]
}
