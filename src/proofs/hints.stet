// What it means for advice to be exact, and why the costs add up.
part of hints

// The search is of this story's mound and beads, so it can be asked about any position in the game.
spec fn is_search_of(search: Solver, tale: Story) -> Bool {
  identical(search.ending.mound, tale.mound) and search.ending.beads == tale.start.position.beads
}

// These are the lengths of the shortest wins from each of the story's dawns and dusks.
pub spec fn measures(tale: Story, turns_to_win: [Size]) -> Bool {
  turns_to_win.size == tale.turns.size + 1
    and every at, needed in turns_to_win { takes(tale.mound, tale.at(at).position, needed) }
}

// A move is offered just when the rules accept it, and the offers are in order.
pub spec fn are_the_moves(mound: Mound, here: Position, offers: [Offer]) -> Bool {
  mound.fits(here)
    and (every move: Move {
      (mound.turn(here, move) returns _) == (any offer in offers { offer.move == move })
    })
    and (every late in 0..offers.size {
      every early in 0..late { game.comes_before(offers[early].move, offers[late].move) }
    })
}

// After a best move, the win is one turn nearer. It's two turns further for each day of any cost.
pub spec fn is_fair(mound: Mound, here: Position, turns_left: Int, offer: Offer) -> Bool {
  days = offer.cost else return true
  days >= 0
    and mound.fits(here)
    and mound.turn(here, offer.move) returns there
    and takes(mound, there, turns_left - 1 + 2 * days)
}

pub spec fn points_to(nudge: Nudge, move: Move) -> Bool {
  match nudge {
    :rest => move is :wait
    :lift(vent) => move is :carry(from, _) and from == vent
    :carry(from, to) => move == :carry(from, to)
  }
}

proof fn choices_are_the_moves(mound: Mound, here: Position, allowed: [Choice], offers: [Offer]) {
  require mound.fits(here), are_choices(mound, here.is_plugged, allowed)
  require offers.size == allowed.size, every at, offer in offers { offer.move == allowed[at].move }
  claim are_the_moves(mound, here, offers)
}

// No move brings the earliest win forward, and `days_lost` never rounds.
proof fn a_move_loses_whole_days(
  mound: Mound,
  here: Position,
  move: Move,
  before: Size,
  after: Size,
) {
  require mound.fits(here), takes(mound, here, before)
  require mound.turn(here, move) returns moved and takes(mound, moved, after)
  claim days_lost(before, after) >= 0 and 2 * days_lost(before, after) == 1 + after - before

  there = mound.turn(here, move)
  prove every moves: List<Move> {
    if game.wins(mound, here, moves) { (moves.size % 2 == 0) == (here.phase is :day) }
  } by {
    shortest.days_and_nights_alternate(mound, here, moves)
  }

  prove every moves: List<Move> {
    if game.wins(mound, there, moves) { (moves.size % 2 == 0) == (there.phase is :day) }
  }

  prove every moves: List<Move> {
    if moves.size + 1 < before { not game.wins(mound, there, moves) }
  } by {
    if moves.size + 1 < before { game.games_begin_with_a_turn(mound, here, [move] + moves) }
  }
}

pub spec fn total_cost(advice: Advice, turns: Int) -> Int {
  if turns <= 0 or turns >= advice.turns_to_win.size { return 0 }
  total_cost(advice, turns - 1) + advice.cost_of(turns - 1)
}

// None of the player's first moves costs less than nothing, and between them they cost the days
// that the earliest win has been put off by.
pub proof fn costs_add_up(tale: Story, advice: Advice, turns: Int) {
  require measures(tale, advice.turns_to_win), 0 <= turns <= tale.turns.size
  claim every turn in 0..turns { advice.cost_of(turn) >= 0 }
  claim 2 * total_cost(advice, turns) == turns + advice.turns_to_win[turns] - advice.turns_to_win[0]

  if turns > 0 {
    costs_add_up(tale, advice, turns - 1)
    a_move_loses_whole_days(
      tale.mound,
      tale.at(turns - 1).position,
      tale.turns[turns - 1].move,
      advice.turns_to_win[turns - 1],
      advice.turns_to_win[turns],
    )
  }
}
