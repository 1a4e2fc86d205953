// A hand-made mound, and aimless games on grown ones, which several modules' tests share.
import random
import ./air { Breath }
import ./game { Air, Mound, Position }
import ./growing { Puzzle, Scale }
import ./solver { Solver }
import ./story { Story }
import ./tunnels { Passage, Site, Tunnels }

//       0 - a - 1
//      / \       \
//     /   e       b
//    /     \       \
//   2       3 - f - 4
//    \     /       /
//     d   g       c
//      \ /       /
//       5 ----- 6
pub fn wheel() -> Tunnels {
  sites: List<(Int, Int)> = [(0, 1), (0, 3), (1, 0), (1, 2), (1, 4), (2, 1), (2, 3)]
  Tunnels {
    sites: sites.map(((row, column)) => Site { row, column }),
    passages: passages([(0, 2), (5, 6)]),
    vents: passages([(0, 1), (1, 4), (4, 6), (2, 5), (0, 3), (3, 4), (3, 5)]),
  }
}

fn passages(ends: [(Size, Size)]) -> List<Passage> {
  ends.map(((one, other)) => Passage { one, other })
}

// The wheel's vents, with plugs in those that have these letters.
pub fn plugs(letters: Str) -> List<Bool> { "abcdefg".bytes.map(letter => letters.has(letter)) }

// The queen is at the bottom left, and the garden is on the right.
pub fn wheel_mound() -> Mound { Mound(wheel(), 1, queen: [5], garden: [4]) }

// Beads are written as F for fresh, D for damp and o for stale.
pub fn dawn(beads: Str, plugged: Str) -> Position {
  Position { beads: beads.bytes.map(air_of), is_plugged: plugs(plugged), phase: :day }
}

table air_of(letter: u8) -> Air {
  'F'  => :fresh
  'D'  => :damp
  else => :stale
}

// A grown puzzle, at its own breath unless it's given another.
pub fn puzzle_of(seed: u64, scale: Scale, breath: Breath?) -> Puzzle {
  grown = growing.grow(seed, scale)
  grown.with_breath(breath else grown.mound.breath) else panic("it can't be won at that breath")
}

// The first few small and medium mounds and a large one, at their own breaths. Then one of each
// size at the two breaths that aren't its own.
pub fn each_mound(small_seeds: Int, medium_seeds: Int) -> (u64, Scale, Breath?) {
  if each(true, false) {
    (seed, scale) = each(
      (u64(each(0..small_seeds)), Scale.small),
      (u64(each(0..medium_seeds)), Scale.medium),
      (u64(8), Scale.large),
    )
    return (seed, scale, none)
  }

  (seed, scale) = each((u64(7), Scale.small), (u64(1), Scale.medium), (u64(8), Scale.large))
  other: Breath = if growing.grow(seed, scale).mound.breath == 2 { 3 } else { 2 }
  (seed, scale, each(1, other))
}

// Plays this many turns at random. Most of them carry a plug.
pub fn aimless_game(puzzle: Puzzle, seed: u64, turns: Int) -> Story {
  var tale = Story(puzzle.mound, puzzle.start), rng = random.new(seed)
  vent_count = puzzle.mound.tunnels.vents.size
  while tale.turns.size < turns {
    (from, to) = (rng.below(vent_count), rng.below(vent_count))
    tale.play(if rng.chance(0.05) { :wait } else { :carry(from, to) }) catch _ {}
  }

  tale
}

// A win at par, with each move drawn from all of those that keep to it.
pub fn par_game(puzzle: Puzzle, seed: u64) -> Story {
  var tale = Story(puzzle.mound, puzzle.start), rng = random.new(seed)
  var search = Solver(puzzle.mound, puzzle.start.beads)
  for turns_left in reverse 0..2 * puzzle.par_days() {
    now = tale.latest().position
    var moves = game.moves_from(now.is_plugged)
    rng.shuffle(edit moves)
    best = moves.first_where(move => {
      next = puzzle.mound.turn(now, move) catch _ { return false }
      search.solve(next, turns_left) is not none
    }) else panic("some move keeps to par")

    tale.play(best) catch _ { panic("it was allowed") }
  }

  tale
}
