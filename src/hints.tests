import ./growing { Puzzle, Scale }
import ./samples { aimless_game }

// Games that end at the first dawn, at a dusk and at a later dawn.
fn each_game() -> (Puzzle, Story) {
  (seed, scale) =
    each((u64(each(0..10)), Scale.small), (u64(each(0..3)), Scale.medium), (u64(8), Scale.large))
  puzzle = growing.grow(seed, scale)
  tale = aimless_game(puzzle, seed, each(0, 5, 12))
  (puzzle, tale)
}

// The day of the earliest win that's left, by a new search that remembers nothing.
fn winning_day(tale: Story) -> Int {
  answer = solver.solve(tale.mound, tale.latest().position) else panic("a player is never stuck")
  (tale.turns.size + answer.size) / 2
}

test "each move costs the days that it put the win off by, and they add up to the days over par" {
  (puzzle, tale) = each_game()
  advice = advise(tale)
  var so_far = Story(puzzle.mound, puzzle.start), day = puzzle.par_days()
  for index, turn in tale.turns {
    so_far.play(turn.move)
    day += advice.cost_of(index)
    expect day == winning_day(so_far)
  }

  expect advice.best_days() == day and tale.turns.size + advice.turns_left() == 2 * day
}
