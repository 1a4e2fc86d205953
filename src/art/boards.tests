// Plays games and draws their storyboards, for the tests to read.
import random
import ../air { Breath }
import ../game { Air, Mound, Position }
import ../growing { Puzzle, Scale }
import ../hints { Advice, Level, Nudge }
import ../notation { read_move }
import ../plain { Scene }
import ../report { Telling }
import ../samples { aimless_game, each_mound, par_game, puzzle_of }
import ../story { Bead, Story }
import ./clay { Point }
import ./model { Plan }
import ./reading { Picture, Sheet, sheet_of }
import ./storyboard

// A storyboard as it was read back, and what it should show.
pub data Board {
  telling: Telling,
  scenes: List<Scene>,
  plan: Plan,
  heading: Picture,
  key: List<Picture>,
  panels: List<Picture>,
}

fn board_of(telling: Telling) -> Board {
  var rng = random.new(telling.seed)
  plan = Plan(edit rng, telling.tale.mound)
  Sheet { heading, key, panels } = sheet_of(storyboard.draw(telling))
  Board { telling, scenes: plain.scenes(telling.tale), plan, heading, key, panels }
}

// The last panel, which is the detour's unless there were no turns.
pub fn Board.detour(self) -> read Picture { @panels[@panels.size - 1] }

// Where the traced bead ends up.
pub fn Board.journeys_end(self) -> Point {
  @plan.pockets[@scenes[@scenes.size - 1].pocket_of(@telling.traced_name())]
}

// The turns in which a plain replay moves the traced bead, by index, with the pockets on its way.
pub fn Board.legs(self) -> List<(Int, List<Size>)> {
  var moving = List<(Int, List<Size>)>()
  for index, leg in plain.legs(@telling.tale, @telling.traced_name()) {
    if leg.size > 1 { moving.push((index, leg)) }
  }

  moving
}

// Path data for straight lines through these pockets.
pub fn Board.path(self, pockets: [Size]) -> Text {
  "M" + pockets.map(pocket => @plan.pockets[pocket].text()).join("L")
}

pub fn Board.halfway(self, a: Size, b: Size) -> Point {
  (from, to) = (@plan.pockets[a], @plan.pockets[b])
  Point { x: (from.x + to.x) / 2.0, y: (from.y + to.y) / 2.0 }
}

// The game that `play` makes of a grown puzzle, with the bead that's traced by default.
fn told(seed: u64, scale: Scale, breath: Breath?, play: fn(Puzzle) -> Story) -> Telling {
  puzzle = puzzle_of(seed, scale, breath)
  tale = play(puzzle)
  Telling { seed, scale, par_days: puzzle.par_days(), tale, traced: tale.wanderer() }
}

fn typed_game(puzzle: Puzzle, moves: Str) -> Story {
  var tale = Story(puzzle.mound, puzzle.start)
  for word in moves.words() { tale.play(read_move(word) else panic("it isn't a move")) }
  tale
}

// The same game, played on to a win by the solver.
fn finished(puzzle: Puzzle, so_far: Story) -> Story {
  var tale = copy so_far
  for move in puzzle.answer_from(so_far.latest().position) { tale.play(move) }
  tale
}

// What `play` draws for these moves.
pub fn played(seed: u64, scale: Scale, moves: Str = "") -> Board {
  board_of(told(seed, scale, none, puzzle => typed_game(puzzle, moves)))
}

// What `solve` draws for these moves.
pub fn solved(seed: u64, scale: Scale, moves: Str = "", breath: Breath? = none) -> Board {
  board_of(told(seed, scale, breath, puzzle => finished(puzzle, typed_game(puzzle, moves))))
}

// One of the wins at par, which the seed chooses.
pub fn at_par(seed: u64, scale: Scale, breath: Breath) -> Board {
  board_of(told(seed, scale, breath, puzzle => par_game(puzzle, seed)))
}

// This many turns at random, after which the solver wins if `is_finished`. The seed chooses the
// bead to trace, so it may be one that never moves.
pub fn aimless(
  seed: u64,
  scale: Scale,
  turns: Int,
  is_finished: Bool = false,
  breath: Breath? = none,
) -> Board {
  telling = told(seed, scale, breath, puzzle => {
    tale = aimless_game(puzzle, seed, turns)
    if is_finished { finished(puzzle, tale) } else { tale }
  })

  named = telling.tale.named_beads()
  board_of(Telling { ..telling, traced: named[Int(seed % u64(named.size))] })
}

// A one-panel storyboard with these plugs, and with the named beads in the first of these pockets.
pub fn staged(seed: u64, scale: Scale, mound: Mound, is_plugged: [Bool], pockets: [Size]) -> Board {
  var beads = List.filled(mound.tunnels.sites.size, Air.stale)
  for at, pocket in pockets.first_items(2 * scale.pairs) {
    beads[pocket] = if at % 2 == 0 { :fresh } else { :damp }
  }

  tale = Story(mound, Position { beads, is_plugged, phase: :day })
  board_of(Telling { seed, scale, par_days: 4, tale, traced: tale.wanderer() })
}

// The same game's storyboard, following this bead.
pub fn Board.tracing(self, traced: Bead) -> Board {
  if traced == @telling.traced { self } else { board_of(Telling { ..@telling, traced }) }
}

// The same game's storyboard, with advice.
pub fn Board.hinted(self, level: Level) -> Board {
  board_of(Telling { ..@telling, advice: hints.advise(@telling.tale, level) })
}

// The same game's storyboard with this nudge, whether or not it's good advice.
pub fn Board.nudged(self, nudge: Nudge) -> Board {
  turns_to_win = List.filled(@telling.tale.turns.size + 1, Size(1))
  board_of(Telling { ..@telling, advice: Advice { turns_to_win, offers: [], nudge } })
}

// A game that's drawn at random.
pub data Game { seed: u64, scale: Scale, breath: Breath, turns: Turns }
pub type Turns = Int where 0 <= it <= 6

// Its storyboards: with a nudge to carry each plug from where the moves end, and played on to a
// win. There are none if the mound can't be won at that breath.
pub fn Game.boards(self) -> List<Board> {
  if growing.grow(@seed, @scale).with_breath(@breath) is none { return [] }
  so_far = aimless(@seed, @scale, @turns, false, @breath)
  now = so_far.telling.tale.latest().position
  var all: List<Board> = [aimless(@seed, @scale, @turns, true, @breath)]
  for from, is_plugged in now.is_plugged {
    if not is_plugged { continue }
    to = now.is_plugged.find(false) else panic("some vent is free")
    all.push(so_far.nudged(:carry(from, to)))
  }

  all
}

// Games that crowd the picture: wins at par, long aimless games, and a bead that goes to and fro.
pub fn each_busy_board() -> Board {
  (seed, scale, breath) = each_mound(small_seeds: 12, medium_seeds: 4)
  (turns, is_aimless) = each((0, false), (24, false), (40, true))
  if is_aimless { return aimless(seed, scale, turns, false, breath) }
  solved(seed, scale, "wait ".repeat(turns), breath)
}

// The busy games, and three that once had something hidden. In mound 0, D1 leaves the garden on
// day 2 and ends up there again. In mound 1, a bead keeps to one small loop.
pub fn each_crowded_detour() -> Board {
  if each(true, false) { return each_busy_board() }
  (seed, scale, waits) = each((0, Scale.small, 0), (1, Scale.medium, 6), (213, Scale.medium, 0))
  solved(u64(seed), scale, "wait ".repeat(waits))
}

// Wins at par and over par, and aimless games that end at the first dawn, a dusk or a later dawn.
pub fn each_board() -> Board {
  if each(false, true) {
    (scale, seeds, moves) =
      each((Scale.small, 8, ""), (Scale.small, 8, "wait wait"), (Scale.medium, 2, "wait wait"))
    return solved(u64(each(0..seeds)), scale, moves)
  }

  (seed, scale, breath) = each_mound(small_seeds: 4, medium_seeds: 4)
  (turns, is_finished) = each((0, false), (5, false), (6, false), (2, true))
  aimless(seed, scale, turns, is_finished, breath)
}
