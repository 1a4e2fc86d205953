// What a hint tells the player about a game.
import ./choices { choices_from }
import ./game { Move, Position, can_be_won }
import ./solver { Solver }
import ./story { Bead, Story }

// A named bead that would flow, and whether it would land in the room that wants it.
pub data Stir { bead: Bead, is_home: Bool }

// A move that the player may make next.
pub data Offer { move: Move, stirs: List<Stir> }

pub data Advice {
  turns_to_win: List<Size>,  // the shortest win's length at the start, and then after each turn
  offers: List<Offer>,       // empty if the mound is won
}

pub fn advise(tale: Story) -> Advice {
  proved require can_be_won(tale.mound, tale.start.position)

  var search = Solver(tale.mound, tale.start.position.beads), turns_to_win = List<Size>()
  for turns in 0..tale.turns.size + 1 {
    turns_to_win.push(turns_needed(edit search, tale.at(turns).position))
  }

  if tale.is_won() { return Advice { turns_to_win, offers: [] } }

  var offers = List<Offer>()
  for choice in choices_from(tale.mound, tale.latest().position.is_plugged) {
    var sequel = copy tale
    sequel.play(choice.move) catch _ { panic("every choice is allowed") }
    offers.push(Offer { move: choice.move, stirs: last_stirs(sequel) })
  }

  Advice { turns_to_win, offers }
}

// The named beads that flowed in the story's last turn, in the order F1, F2, D1, D2.
fn last_stirs(tale: Story) -> List<Stir> {
  now = tale.latest()
  tale.named_beads().sorted_by(bead => tale.air_of(bead) is :damp).filter_map(bead => {
    pocket = story.pocket_of(now.beads, bead)
    room = if tale.air_of(bead) is :fresh { tale.mound.queen } else { tale.mound.garden }
    if now.ring.pockets.has(pocket) { some(Stir { bead, is_home: room.has(pocket) }) } else { none }
  })
}

fn turns_needed(edit search: Solver, position: Position) -> Size {
  proved require search.ending.covers(position) and can_be_won(search.ending.mound, position)

  answer = search.solve(position) else panic("the solver finds a win if there is one")
  answer.size
}

// The days that a move loses, given the turns that were needed before it and are needed after it.
fn days_lost(before: Size, after: Size) -> Int { (1 + after - before) / 2 }

// It's 0 if the mound is won.
pub fn Advice.turns_left(self) -> Size { @turns_to_win[@turns_to_win.size - 1] }

// How many days the best win that's left takes, counting from the first dawn.
pub fn Advice.best_days(self) -> Int { (@turns_to_win.size - 1 + @turns_left()) / 2 }

// The days by which the player's move with this index put off the earliest win.
pub fn Advice.cost_of(self, turn: Int) -> Int {
  days_lost(@turns_to_win[turn], @turns_to_win[turn + 1])
}
