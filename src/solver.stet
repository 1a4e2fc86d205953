// Finds a shortest win, by searching from both ends. It plays ever longer games from the start, by
// `Mound.turn`, and gives one up as soon as the endgame shows that it can't be won in time. So
// neither search has to go much more than half of the way.
import ./choices { Choice, are_choices, choices_from, choices_keep_the_rules }
import ./endgame { Endgame }
import ./game { Air, Mound, Move, Position, can_be_won, wins }
import ./position_set { PositionSet }
import ./shortest { cannot_win_in, is_first, is_no_later, is_shortest_win, needs_more_than }

part proofs/solver

// The turns that have been tried in vain, by how many turns were left after them. Each is recorded
// as things stood once its plug had been carried, since many different moves come to the same
// thing.
type Tried = List<PositionSet>

// A search of one mound. What it learns from one position saves it work on the next.
pub type Solver { pub readonly ending: Endgame, tried: Tried }
  claim were_in_vain(@ending.mound, @tried)

pub fn Solver.new(mound: Mound, beads: [Air]) -> Solver {
  require beads.size == mound.tunnels.sites.size
  claim identical(result.ending.mound, mound) and result.ending.beads == beads

  Solver { ending: Endgame(mound, beads), tried: [] }
}

// Returns a shortest list of moves that wins from `start`, or none if no list does. Of several,
// it's the first, comparing move by move. With `max_turns`, it doesn't look at longer lists.
pub fn solve(mound: Mound, start: Position, max_turns: Size? = none) -> List<Move>? {
  require mound.fits(start)
  claim if result is some(answer) { is_shortest_win(mound, start, answer) }
  claim if result is some(answer) and max_turns is some(limit) { answer.size <= limit }
  claim if result is none and max_turns is some(limit) { needs_more_than(mound, start, limit) }
  claim if result is none and max_turns is none { not can_be_won(mound, start) }

  var solver = Solver(mound, start.beads)
  solver.solve(start, max_turns)
}

// Gives the same answer as `solve`, whatever it's been asked before.
pub fn Solver.solve(edit self, start: Position, max_turns: Size? = none) -> List<Move>? {
  proved require @ending.covers(start)
  spec mound = (old @ending).mound
  claim identical(@ending.mound, old @ending.mound) and @ending.beads == old @ending.beads
  claim if result is some(answer) { is_shortest_win(mound, start, answer) }
  claim if result is some(answer) and max_turns is some(limit) { answer.size <= limit }
  claim if result is none and max_turns is some(limit) { needs_more_than(mound, start, limit) }
  claim if result is none and max_turns is none { not can_be_won(mound, start) }

  choices = choices_from(@ending.mound, start.is_plugged)

  // A game is only won at a dawn, so each round allows one more day.
  var turns: Size = if start.phase is :day { 0 } else { 1 }
  loop {
    // The earlier rounds found nothing, so whatever this one finds is a shortest win.
    invariant needs_more_than(mound, start, turns - 2)

    proof wins_come_at_dawn(mound, start, turns)
    if max_turns is some(limit) and turns > limit { return none }
    if @ending.depth() < turns / 2 { @ending.deepen() }
    @tried.grow_to(turns, PositionSet(@ending.mound))
    if first_win(@ending, edit @tried, start, choices, turns) is some(answer) { return answer }
    prove not wins(mound, start, [])
    if @ending.is_hopeless(start) { return none }
    turns += 2
  }
}

// The first game of just this many turns that wins from here.
fn first_win(
  ending: Endgame,
  edit tried: Tried,
  here: Position,
  choices: [Choice],
  turns: Size,
) -> List<Move>? {
  proved require ending.covers(here) and are_choices(ending.mound, here.is_plugged, choices)
  proved require turns <= tried.size and were_in_vain(ending.mound, tried)
  claim tried.size == old tried.size and were_in_vain(ending.mound, tried)
  claim if result is some(answer) { wins(ending.mound, here, answer) and answer.size == turns }
  claim if result is some(answer) { is_first(ending.mound, here, answer) }
  claim if result is none { cannot_win_in(ending.mound, here, turns) }

  mound = ending.mound
  if turns == 0 {
    return if mound.is_won(here) { [] } else { none }
  }

  left = turns - 1
  was_tried = tried[left].row(here.beads, here.phase)
  for at, choice in choices {
    invariant tried.size == old tried.size and were_in_vain(mound, tried)
    invariant every earlier in choices[..at] { is_in_vain(mound, here, earlier.move, left) }

    proof choices_keep_the_rules(mound, here, choice.move)
    proof game.a_turn_is_a_carry_and_a_wait(mound, here, choice.move)
    if was_tried[choice.way] { continue }
    there = mound.turn(here, choice.move) catch _ { panic("every choice is allowed") }
    if ending.rules_out(there, choice.way, left) { continue }
    rest = first_win(ending, edit tried, there, ending.choices[choice.way], left) else continue
    proof game.games_begin_with_a_turn(mound, here, [choice.move] + rest)
    proof the_first_move_decides(mound, here, choices, at, rest)
    return [choice.move] + rest
  }

  proof no_move_wins(mound, here, choices, left)
  spec so_far = tried[left]
  tried[left].add(here.beads, here.phase, choices.map(choice => choice.way))
  proof choices_were_in_vain(mound, here, choices, left, so_far, tried[left])
  none
}
