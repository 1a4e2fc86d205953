// Finds a shortest win, by searching from both ends. It plays ever longer games from the start, by
// `Mound.turn`, and gives one up as soon as the endgame shows that it can't be won in time. So
// neither search has to go much more than half of the way.
import ./endgame { Endgame }
import ./game { Mound, Move, Position, can_be_won, comes_before, moves_from, played, wins }

part proofs/solver

// Positions that have been searched in vain, and for how many turns.
type Tried = Map<Position, Size>

// Returns a shortest list of moves that wins from `start`, or none if no list does. Of several,
// it's the first in the order of `moves_from`. With `max_turns`, it doesn't look at longer lists.
pub fn solve(mound: Mound, start: Position, max_turns: Size? = none) -> List<Move>? {
  require mound.fits(start)
  claim if result is some(answer) { wins(mound, start, answer) }
  claim if result is some(answer) { needs_more_than(mound, start, answer.size - 1) }
  claim if result is some(answer) { is_first(mound, start, answer, answer.size) }
  claim if result is some(answer) and max_turns is some(limit) { answer.size <= limit }
  claim if result is none and max_turns is some(limit) { needs_more_than(mound, start, limit) }
  claim if result is none and max_turns is none { not can_be_won(mound, start) }

  if mound.is_won(start) { return [] }
  var ending = Endgame(mound, start.beads), tried = Tried()

  // A game is only won at a dawn, so each round allows one more day.
  var turns: Size = if start.phase is :day { 2 } else { 1 }
  loop {
    // The earlier rounds found nothing, so whatever this one finds is a shortest win.
    invariant needs_more_than(mound, start, turns - 2)

    proof wins_come_at_dawn(mound, start, turns)
    if max_turns is some(limit) and turns > limit { return none }
    if turns > 2 { ending.deepen() }
    if ending.is_hopeless(start) { return none }
    if first_win(ending, edit tried, start, turns) is some(answer) { return answer }
    turns += 2
  }
}

// No list of moves that's this short wins.
pub spec fn needs_more_than(mound: Mound, start: Position, turns: Int) -> Bool {
  every moves: List<Move> {
    if wins(mound, start, moves) { moves.size > turns }
  }
}

// No win of up to this many turns comes before the answer.
pub spec fn is_first(mound: Mound, start: Position, answer: [Move], turns: Int) -> Bool {
  every moves: List<Move> {
    if wins(mound, start, moves) and moves.size <= turns { is_no_later(answer, moves) }
  }
}

// Compares two games move by move, as a dictionary compares words.
pub spec fn is_no_later(one: [Move], other: [Move]) -> Bool {
  if one.size == 0 { return true }
  if other.size == 0 { return false }
  if one[0] == other[0] {
    is_no_later(one[1..], other[1..])
  } else {
    comes_before(one[0], other[0])
  }
}

// The first game that wins from here within this many turns.
fn first_win(ending: Endgame, edit tried: Tried, here: Position, turns: Size) -> List<Move>? {
  proved require ending.covers(here) and were_in_vain(ending.mound, tried)
  claim were_in_vain(ending.mound, tried)
  claim if result is some(answer) { wins(ending.mound, here, answer) and answer.size <= turns }
  claim if result is some(answer) { is_first(ending.mound, here, answer, turns) }
  claim if result is none { needs_more_than(ending.mound, here, turns) }

  if ending.mound.is_won(here) { return [] }
  if turns == 0 or turns < ending.fewest_turns(here) { return none }
  if tried.get(here) is some(searched) and turns <= searched { return none }
  moves = moves_from(here.is_plugged)
  for at, move in moves {
    invariant every earlier in moves[..at] { is_too_slow(ending.mound, here, earlier, turns) }

    there = ending.mound.turn(here, move) catch _ { continue }
    if first_win(ending, edit tried, there, turns - 1) is some(rest) {
      proof game.games_begin_with_a_turn(ending.mound, here, [move] + rest)
      proof the_first_move_decides(ending.mound, here, move, rest, turns)
      return [move] + rest
    }
  }

  proof no_move_is_quick_enough(ending.mound, here, turns)
  tried[here] = turns
  none
}
