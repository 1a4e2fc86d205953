// Finds a shortest win, by a breadth-first search over the positions that `Mound.turn` leads to.
import ./game { Mound, Move, Position }

// How the search first came to a position: by this move, from the position with this number, and
// this many turns from the start.
data Arrival { from: Size, move: Move, turns: Size }

// The positions that the search has found, nearest first. The first is the start.
type Found = Map<Position, Arrival>

// Returns a shortest list of moves that wins from `start`, or none if no list does. With
// `max_turns`, it doesn't look at longer lists.
pub fn solve(mound: Mound, start: Position, max_turns: Size? = none) -> List<Move>? {
  require mound.fits(start)

  if mound.is_won(start) { return [] }
  var found = Found(), next: Size = 0
  found[start] = Arrival { from: 0, move: :wait, turns: 0 }
  while next < found.size {
    here = copy found.key_at(next)
    turns = found.value_at(next).turns + 1
    if max_turns is some(limit) and turns > limit { return none }
    for move in moves_from(here) {
      there = mound.turn(here, move) catch _ { continue }
      if found.has(there) { continue }
      if mound.is_won(there) { return route_to(found, next) + [move] }
      found[there] = Arrival { from: next, move, turns }
    }

    next += 1
  }

  none
}

// Every move that might be allowed. Waiting comes first, so that the termites rest on a tie.
fn moves_from(position: Position) -> List<Move> {
  var moves: List<Move> = [:wait]
  for from, has_plug in position.is_plugged {
    if not has_plug { continue }
    for to, is_taken in position.is_plugged {
      if not is_taken { moves.push(:carry(from, to)) }
    }
  }

  moves
}

// The moves that lead from the start to the position with this number.
fn route_to(found: Found, at: Size) -> List<Move> {
  if at == 0 { return [] }
  arrival = found.value_at(at)
  route_to(found, arrival.from) + [arrival.move]
}
