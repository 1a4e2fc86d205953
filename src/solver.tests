import random
import ./samples { dawn, wheel, wheel_mound }

// Tries every list of up to this many moves, and remembers nothing.
fn can_win_within(mound: Mound, position: Position, turns: Int) -> Bool {
  if mound.is_won(position) { return true }
  if turns == 0 { return false }
  if can_win_within(mound, mound.turn(position, :wait), turns - 1) { return true }
  for from in 0..7 {
    for to in 0..7 {
      after = mound.turn(position, :carry(from, to)) catch _ { continue }
      if can_win_within(mound, after, turns - 1) { return true }
    }
  }

  false
}

// The wheel's loops all have an even length, so two pockets at a time, a bead only ever visits
// pockets 0, 4 and 5, or else the other four.
test "a mound whose air always skips the queen can't be won" {
  mound = game.Mound(wheel(), 2, queen: [5], garden: [4])
  expect solve(mound, dawn("DFooooo", "ef")) is none
  expect solve(mound, dawn("DoooFoo", "ef")) is not none
}

test "a mound that's already won needs no moves" {
  expect solve(wheel_mound(), dawn("ooooDFo", "ef")) == []
}

test "a mound with no damp bead can't be won" {
  expect solve(wheel_mound(), dawn("Foooooo", "ef")) is none
}

test "the answer wins, and trying everything finds nothing shorter" {
  var rng = random.new(each(0..40))
  mound = game.Mound(wheel(), rng.between(1, 3), queen: [5], garden: [4])
  var position = dawn("FDooooo", "ef")
  rng.shuffle(edit position.beads)
  position.phase = each(:day, :night)

  is_skipped = mound.breath == 2 and [0, 4, 5].count(pocket => position.beads[pocket] is :stale) > 1
  answer = solve(mound, position)
  expect (answer is none) == is_skipped
  moves = answer else return
  expect solve(mound, position, max_turns: moves.size) == moves
  if not moves.is_empty() {
    expect not can_win_within(mound, position, moves.size - 1)
    expect solve(mound, position, max_turns: moves.size - 1) is none
  }

  for move in moves { position = mound.turn(position, move) }
  expect mound.is_won(position)
}

// The beads are read here, and not by `Mound.is_won`, which the solver shares with the player.
test "the answer fills both pockets of each room, and no shorter game does" {
  var rng = random.new(each(0..12))
  mound = game.Mound(wheel(), 1, queen: [5, 6], garden: [3, 4])
  var start = dawn("FFDDooo", "ef")
  rng.shuffle(edit start.beads)
  goal = dawn("oooDDFF", "").beads

  var position = copy start, reached = Set.of([start])
  for move in solve(mound, start) else panic("with a breath of 1, the wheel can always be won") {
    expect not reached.any(other => other.beads == goal and other.phase is :day)
    reached = after_one_turn(mound, reached)
    position = mound.turn(position, move)
  }

  expect position.beads == goal and position.phase is :day
}

fn after_one_turn(mound: Mound, positions: Set<Position>) -> Set<Position> {
  var reached = Set<Position>()
  for position in positions {
    reached.add(mound.turn(position, :wait))
    for from in 0..7 {
      for to in 0..7 {
        reached.add(mound.turn(position, :carry(from, to)) catch _ { continue })
      }
    }
  }

  reached
}
