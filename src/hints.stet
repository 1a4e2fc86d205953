// What a hint tells the player about a game.
import ./choices { Choice, are_choices, choices_from, choices_keep_the_rules }
import ./game { Mound, Move, Position, Vent, can_be_won }
import ./shortest { is_shortest_win, takes }
import ./solver { Solver }
import ./story { Bead, Story }

part proofs/hints

// How much a hint gives away.
pub type Level = Int where 1 <= it <= 3

// A named bead that would flow, and whether it would land in the room that wants it.
pub data Stir { bead: Bead, is_home: Bool }

// A move that the player may make next. Only level 3 gives its cost, which is in days.
pub data Offer { move: Move, stirs: List<Stir>, cost: Int? }

// As much of the solver's next move as the level gives away.
pub type Nudge = rest | lift(from: Vent) | carry(from: Vent, to: Vent)

// It holds nothing that its level keeps back, so the words and the picture can't let that slip.
pub data Advice {
  turns_to_win: List<Size>,  // the shortest win's length at the start, and then after each turn
  offers: List<Offer>,       // empty if the mound is won
  nudge: Nudge?,             // none at level 1, or if the mound is won
}

pub fn advise(tale: Story, level: Level) -> Advice {
  proved require can_be_won(tale.mound, tale.start.position)
  claim measures(tale, result.turns_to_win)
  claim if tale.is_won() { result.offers.is_empty() and result.nudge is none }
  claim if not tale.is_won() {
    are_the_moves(tale.mound, tale.latest().position, result.offers)
  }

  // Level 3 gives every move's cost, and the others give none.
  claim every offer in result.offers { (offer.cost is not none) == (level == 3) }
  claim every offer in result.offers {
    is_fair(tale.mound, tale.latest().position, result.turns_left(), offer)
  }

  claim if level > 1 and not tale.is_won() {
    result.nudge is some(nudge) and any answer: List<Move> {
      is_shortest_win(tale.mound, tale.latest().position, answer)
        and answer.first() is some(move)
        and points_to(nudge, move)
    }
  }

  // Level 1 recommends nothing, and level 2 never says where the plug goes. Level 3 does.
  claim if level == 1 { result.nudge is none }
  claim if result.nudge is some(:carry(_, _)) { level == 3 }
  claim if result.nudge is some(:lift(_)) { level == 2 }

  var search = Solver(tale.mound, tale.start.position.beads), turns_to_win = List<Size>()
  for turns in 0..tale.turns.size + 1 {
    // One search serves the whole game.
    invariant is_search_of(search, tale)
    invariant turns_to_win.size == turns

    // Each position so far has the length of its shortest win.
    invariant every at, needed in turns_to_win { takes(tale.mound, tale.at(at).position, needed) }
    invariant turns == 0 or search.ending.covers(tale.at(turns - 1).position)

    turns_to_win.push(shortest_win(edit search, tale, tale.at(turns).position).size)
  }

  if tale.is_won() { return Advice { turns_to_win, offers: [], nudge: none } }

  answer = shortest_win(edit search, tale, tale.latest().position)
  var offers = List<Offer>()
  allowed = choices_from(tale.mound, tale.latest().position.is_plugged)
  for at, choice in allowed {
    invariant is_search_of(search, tale)
    invariant offers.size == at and every done, offer in offers { offer.move == allowed[done].move }

    // Each cost so far is exact.
    invariant every offer in offers {
      is_fair(tale.mound, tale.latest().position, answer.size, offer)
    }

    offers.push(offer_of(edit search, tale, choice.move, answer.size, level))
  }

  proof choices_are_the_moves(tale.mound, tale.latest().position, allowed, offers)
  Advice { turns_to_win, offers, nudge: nudge_toward(answer[0], level) }
}

// `turns_left` is the length of the shortest win before the move.
fn offer_of(edit search: Solver, tale: Story, move: Move, turns_left: Size, level: Level) -> Offer {
  proved require is_search_of(search, tale) and search.ending.covers(tale.latest().position)
  proved require can_be_won(tale.mound, tale.start.position)
  proved require takes(tale.mound, tale.latest().position, turns_left)
  claim is_search_of(search, tale)
  claim result.move == move and (result.cost is not none) == (level == 3)
  claim is_fair(tale.mound, tale.latest().position, turns_left, result)

  var sequel = copy tale
  sequel.play(move) catch _ { panic("every choice is allowed") }
  stirs = last_stirs(sequel)
  if level < 3 { return Offer { move, stirs, cost: none } }
  turns_after = shortest_win(edit search, tale, sequel.latest().position).size
  proof a_move_loses_whole_days(tale.mound, tale.latest().position, move, turns_left, turns_after)
  Offer { move, stirs, cost: days_lost(turns_left, turns_after) }
}

fn nudge_toward(move: Move, level: Level) -> Nudge? {
  if level == 1 { return none }
  :carry(from, to) = move else return :rest
  if level == 2 { :lift(from) } else { :carry(from, to) }
}

// The named beads that flowed in the story's last turn, in the order F1, F2, D1, D2.
fn last_stirs(tale: Story) -> List<Stir> {
  now = tale.latest()
  tale.named_beads().sorted_by(bead => tale.air_of(bead) is :damp).filter_map(bead => {
    pocket = story.pocket_of(now.beads, bead)
    room = if tale.air_of(bead) is :fresh { tale.mound.queen } else { tale.mound.garden }
    if now.ring.pockets.has(pocket) { some(Stir { bead, is_home: room.has(pocket) }) } else { none }
  })
}

fn shortest_win(edit search: Solver, tale: Story, position: Position) -> List<Move> {
  proved require is_search_of(search, tale) and search.ending.covers(position)
  proved require can_be_won(tale.mound, position)
  claim is_search_of(search, tale)
  claim is_shortest_win(tale.mound, position, result)
  claim takes(tale.mound, position, result.size)

  search.solve(position) else panic("the solver finds a win if there is one")
}

// The days that a move loses, given the turns that were needed before it and are needed after it.
fn days_lost(before: Size, after: Size) -> Int { (1 + after - before) / 2 }

// It's 0 if the mound is won.
pub fn Advice.turns_left(self) -> Size { @turns_to_win[@turns_to_win.size - 1] }

// How many days the best win that's left takes, counting from the first dawn.
pub fn Advice.best_days(self) -> Int { (@turns_to_win.size - 1 + @turns_left()) / 2 }

// The days by which the player's move with this index put off the earliest win.
pub fn Advice.cost_of(self, turn: Int) -> Int {
  days_lost(@turns_to_win[turn], @turns_to_win[turn + 1])
}
