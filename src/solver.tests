import random
import ./growing { Scale }
import ./notation { read_move }
import ./samples { aimless_game, dawn, wheel, wheel_mound }

// Tries every list of up to this many moves, and remembers nothing.
fn can_win_within(mound: Mound, position: Position, turns: Int) -> Bool {
  if mound.is_won(position) { return true }
  if turns == 0 { return false }
  if can_win_within(mound, mound.turn(position, :wait), turns - 1) { return true }
  for from in 0..7 {
    for to in 0..7 {
      after = mound.turn(position, :carry(from, to)) catch _ { continue }
      if can_win_within(mound, after, turns - 1) { return true }
    }
  }

  false
}

// The wheel's loops all have an even length, so two pockets at a time, a bead only ever visits
// pockets 0, 4 and 5, or else the other four.
test "a mound whose air always skips the queen can't be won" {
  mound = game.Mound(wheel(), 2, queen: [5], garden: [4])
  expect solve(mound, dawn("DFooooo", "ef")) is none
  expect solve(mound, dawn("DoooFoo", "ef")) is not none
}

test "a mound that's already won needs no moves" {
  expect solve(wheel_mound(), dawn("ooooDFo", "ef")) == []
}

test "a mound with no damp bead can't be won" {
  expect solve(wheel_mound(), dawn("Foooooo", "ef")) is none
}

test "the answer wins, and trying everything finds nothing shorter" {
  var rng = random.new(each(0..40))
  mound = game.Mound(wheel(), rng.between(1, 3), queen: [5], garden: [4])
  var position = dawn("FDooooo", "ef")
  rng.shuffle(edit position.beads)
  position.phase = each(:day, :night)

  is_skipped = mound.breath == 2 and [0, 4, 5].count(pocket => position.beads[pocket] is :stale) > 1
  answer = solve(mound, position)
  expect (answer is none) == is_skipped
  moves = answer else return
  expect solve(mound, position, max_turns: moves.size) == moves
  if not moves.is_empty() {
    expect not can_win_within(mound, position, moves.size - 1)
    expect solve(mound, position, max_turns: moves.size - 1) is none
  }

  for move in moves { position = mound.turn(position, move) }
  expect mound.is_won(position)
}

// The beads are read here, and not by `Mound.is_won`, which the solver shares with the player.
test "the answer fills both pockets of each room, and no shorter game does" {
  var rng = random.new(each(0..12))
  mound = game.Mound(wheel(), 1, queen: [5, 6], garden: [3, 4])
  var start = dawn("FFDDooo", "ef")
  rng.shuffle(edit start.beads)
  goal = dawn("oooDDFF", "").beads

  var position = copy start, reached = Set.of([start])
  for move in solve(mound, start) else panic("with a breath of 1, the wheel can always be won") {
    expect not reached.any(other => other.beads == goal and other.phase is :day)
    reached = after_one_turn(mound, reached)
    position = mound.turn(position, move)
  }

  expect position.beads == goal and position.phase is :day
}

fn after_one_turn(mound: Mound, positions: Set<Position>) -> Set<Position> {
  var reached = Set<Position>()
  for position in positions {
    reached.add(mound.turn(position, :wait))
    for from in 0..7 {
      for to in 0..7 {
        reached.add(mound.turn(position, :carry(from, to)) catch _ { continue })
      }
    }
  }

  reached
}

// A breadth-first search from the start alone, which tries the moves as they're written in order.
// So the first game that it finds to each position is the first of the shortest.
fn plain_answer(mound: Mound, start: Position) -> List<Move>? {
  letters = "abcdefghi"[..start.is_plugged.size].char_list()
  carries = letters.flat_map(from => letters.map(to => "{from}-{to}")).sorted()
  moves = [Move.wait].list() + carries.filter_map(word => read_move(word))
  var games = Map.of_pairs([(start, List<Move>())]), next = 0
  while next < games.size {
    (here, so_far) = (copy games.key_at(next), copy games.value_at(next))
    if mound.is_won(here) { return so_far }
    for move in moves {
      there = mound.turn(here, move) catch _ { continue }
      if not games.has(there) { games[there] = so_far + [move] }
    }

    next += 1
  }

  none
}

// These have beads to spare, or too few. Some start with no loop open, or have rooms that overlap.
test "of the shortest wins from any position, the answer is the first" {
  var rng = random.new(each(0..30))
  beads = each("FDooooo", "FFDDooo", "FFFDDoo", "FDDoooo")
  rooms = rng.between(1, 2)
  pockets = List.filled_by(4, _ => Size(rng.below(7)))
  mound = game.Mound(wheel(), rng.between(1, 3), pockets[..rooms], pockets[2..2 + rooms])
  var start = Position { ..dawn(beads, "ef"), phase: if rng.chance(0.5) { :day } else { :night } }
  rng.shuffle(edit start.beads)
  rng.shuffle(edit start.is_plugged)
  expect solve(mound, start) == plain_answer(mound, start)
}

test "on grown mounds too, the answer is the first of the shortest wins" {
  set_time_limit(120s)
  (scale, seeds) = each((Scale.small, 20), (Scale.medium, 3))
  seed = u64(each(0..seeds))
  puzzle = growing.grow(seed, scale)
  position = copy aimless_game(puzzle, seed, each(0, 5, 12)).latest().position
  expect puzzle.answer_from(position) == plain_answer(puzzle.mound, position)
}

test "at any breath, a grown mound has the first of the shortest wins, or is refused if it has none" {
  set_time_limit(120s)
  (scale, seeds) = each((Scale.small, 60), (Scale.medium, 2))
  (grown, breath) = (growing.grow(u64(each(0..seeds)), scale), each(1, 2, 3))
  mound = game.Mound(grown.mound.tunnels, breath, grown.mound.queen, grown.mound.garden)
  expected = plain_answer(mound, grown.start)
  puzzle = grown.with_breath(breath)
  expect puzzle.map(it => it.answer_from(it.start)) == expected
  expect puzzle.map(it => 2 * it.par_days()) == expected.map(moves => moves.size)
}

// With a breath of 2, some of these positions can't be won, and others can.
test "a solver's answer doesn't depend on what it was asked before" {
  var rng = random.new(each(0..6))
  mound = game.Mound(wheel(), each(1, 2, 3), queen: [5], garden: [4])
  var start = dawn("FDooooo", "ef")
  var solver = Solver(mound, start.beads)
  for _ in 0..12 {
    rng.shuffle(edit start.beads)
    rng.shuffle(edit start.is_plugged)
    start.phase = if rng.chance(0.5) { :day } else { :night }
    expect solver.solve(start) == plain_answer(mound, start)
  }
}
