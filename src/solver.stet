// Finds a shortest win, by a breadth-first search over the positions that `Mound.turn` leads to.
import ./game { Mound, Move, Position }

// How the search first came to a position: by this move, from the position with this number.
data Arrival { from: Size, move: Move }

// The positions that the search has found, nearest first. The first is the start.
type Found = Map<Position, Arrival>

// Returns a shortest list of moves that wins from `start`, or none if no list does.
pub fn solve(mound: Mound, start: Position) -> List<Move>? {
  require mound.fits(start)

  if mound.is_won(start) { return [] }
  moves = all_moves(mound.tunnels.vents.size)
  var found = Found(), next: Size = 0
  found[start] = Arrival { from: 0, move: :wait }
  while next < found.size {
    here = copy found.key_at(next)
    for move in moves {
      there = mound.turn(here, move) catch _ { continue }
      if found.has(there) { continue }
      if mound.is_won(there) { return route_to(found, next) + [move] }
      found[there] = Arrival { from: next, move }
    }

    next += 1
  }

  none
}

// Every move that might be allowed. Waiting comes first, so that the termites rest on a tie.
fn all_moves(vent_count: Size) -> List<Move> {
  var moves: List<Move> = [:wait]
  for from in 0..vent_count {
    for to in 0..vent_count { moves.push(:carry(from, to)) }
  }

  moves
}

// The moves that lead from the start to the position with this number.
fn route_to(found: Found, at: Size) -> List<Move> {
  if at == 0 { return [] }
  arrival = found.value_at(at)
  route_to(found, arrival.from) + [arrival.move]
}
