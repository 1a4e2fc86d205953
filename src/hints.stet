// What a hint tells the player about a game.
import ./choices { choices_from }
import ./game { Move, Position, Vent, can_be_won }
import ./solver { Solver }
import ./story { Bead, Story }

// How much a hint gives away.
pub type Level = Int where 1 <= it <= 3

// A named bead that would flow, and whether it would land in the room that wants it.
pub data Stir { bead: Bead, is_home: Bool }

// A move that the player may make next. Only level 3 gives its cost, which is in days.
pub data Offer { move: Move, stirs: List<Stir>, cost: Int? }

// As much of the solver's next move as the level gives away.
pub type Nudge = rest | lift(from: Vent) | carry(from: Vent, to: Vent)

// It holds nothing that its level keeps back, so the words and the picture can't let that slip.
pub data Advice {
  turns_to_win: List<Size>,  // the shortest win's length at the start, and then after each turn
  offers: List<Offer>,       // empty if the mound is won
  nudge: Nudge?,             // none at level 1, or if the mound is won
}

pub fn advise(tale: Story, level: Level) -> Advice {
  proved require can_be_won(tale.mound, tale.start.position)

  var search = Solver(tale.mound, tale.start.position.beads), turns_to_win = List<Size>()
  for turns in 0..tale.turns.size + 1 {
    turns_to_win.push(shortest_win(edit search, tale.at(turns).position).size)
  }

  if tale.is_won() { return Advice { turns_to_win, offers: [], nudge: none } }

  answer = shortest_win(edit search, tale.latest().position)
  var offers = List<Offer>()
  for choice in choices_from(tale.mound, tale.latest().position.is_plugged) {
    var sequel = copy tale
    sequel.play(choice.move) catch _ { panic("every choice is allowed") }
    cost = if level == 3 {
      some(days_lost(answer.size, shortest_win(edit search, sequel.latest().position).size))
    } else {
      none
    }

    offers.push(Offer { move: choice.move, stirs: last_stirs(sequel), cost })
  }

  Advice { turns_to_win, offers, nudge: nudge_toward(answer[0], level) }
}

fn nudge_toward(move: Move, level: Level) -> Nudge? {
  if level == 1 { return none }
  :carry(from, to) = move else return :rest
  if level == 2 { :lift(from) } else { :carry(from, to) }
}

// The named beads that flowed in the story's last turn, in the order F1, F2, D1, D2.
fn last_stirs(tale: Story) -> List<Stir> {
  now = tale.latest()
  tale.named_beads().sorted_by(bead => tale.air_of(bead) is :damp).filter_map(bead => {
    pocket = story.pocket_of(now.beads, bead)
    room = if tale.air_of(bead) is :fresh { tale.mound.queen } else { tale.mound.garden }
    if now.ring.pockets.has(pocket) { some(Stir { bead, is_home: room.has(pocket) }) } else { none }
  })
}

fn shortest_win(edit search: Solver, position: Position) -> List<Move> {
  proved require search.ending.covers(position) and can_be_won(search.ending.mound, position)

  search.solve(position) else panic("the solver finds a win if there is one")
}

// The days that a move loses, given the turns that were needed before it and are needed after it.
fn days_lost(before: Size, after: Size) -> Int { (1 + after - before) / 2 }

// It's 0 if the mound is won.
pub fn Advice.turns_left(self) -> Size { @turns_to_win[@turns_to_win.size - 1] }

// How many days the best win that's left takes, counting from the first dawn.
pub fn Advice.best_days(self) -> Int { (@turns_to_win.size - 1 + @turns_left()) / 2 }

// The days by which the player's move with this index put off the earliest win.
pub fn Advice.cost_of(self, turn: Int) -> Int {
  days_lost(@turns_to_win[turn], @turns_to_win[turn + 1])
}
