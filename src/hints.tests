import ./growing { Puzzle, Scale }
import ./plain
import ./samples { aimless_game }

// Games that end at the first dawn, at a dusk and at a later dawn.
fn each_game() -> (Puzzle, Story) {
  (seed, scale) =
    each((u64(each(0..10)), Scale.small), (u64(each(0..3)), Scale.medium), (u64(8), Scale.large))
  puzzle = growing.grow(seed, scale)
  tale = aimless_game(puzzle, seed, each(0, 5, 12))
  (puzzle, tale)
}

// The day of the earliest win that's left, by a new search that remembers nothing.
fn winning_day(tale: Story) -> Int {
  answer = solver.solve(tale.mound, tale.latest().position) else panic("a player is never stuck")
  (tale.turns.size + answer.size) / 2
}

test "each move costs the days that it put the win off by, and they add up to the days over par" {
  (puzzle, tale) = each_game()
  advice = advise(tale)
  var so_far = Story(puzzle.mound, puzzle.start), day = puzzle.par_days()
  for index, turn in tale.turns {
    so_far.play(turn.move)
    day += advice.cost_of(index)
    expect day == winning_day(so_far)
  }

  expect advice.best_days() == day and tale.turns.size + advice.turns_left() == 2 * day
}

// Returns none if the move is refused.
fn continued(tale: Story, move: Move) -> Story? {
  var sequel = copy tale
  sequel.play(move) catch _ { return none }
  sequel
}

test "the moves that are offered are just those that are accepted, in order" {
  (_, tale) = each_game()
  var moves: List<Move> = [:wait]
  for from in 0..10 {
    for to in 0..10 { moves.push(:carry(from, to)) }
  }

  moves.retain(move => not tale.is_won() and continued(tale, move) is not none)
  expect advise(tale).offers.map(offer => offer.move) == moves
}

test "a move stirs the beads that a plain replay moves, and says which of them land at home" {
  (_, tale) = each_game()
  for offer in advise(tale).offers {
    sequel = continued(tale, offer.move) else panic("it's allowed")
    var expected = List<(Text?, Bool)>()
    for name in ["F1", "F2", "D1", "D2"] {
      if name.ends_with("2") and tale.mound.queen.size == 1 { continue }
      [_, .., end] = plain.legs(sequel, name)[tale.turns.size] else continue
      room = if name.starts_with("F") { tale.mound.queen } else { tale.mound.garden }
      expected.push(("{name}", room.has(end)))
    }

    expect offer.stirs.map(stir => (tale.name_of(stir.bead), stir.is_home)) == expected
  }
}
