import random
import ./growing { Puzzle }
import ./plain
import ./samples { aimless_game, each_mound, puzzle_of }

// Games that end at the first dawn, at a dusk and at a later dawn.
fn each_game() -> (Puzzle, Story) {
  (seed, scale, breath) = each_mound(small_seeds: 10, medium_seeds: 3)
  puzzle = puzzle_of(seed, scale, breath)
  tale = aimless_game(puzzle, seed, each(0, 5, 12))
  (puzzle, tale)
}

// The day of the earliest win that's left, by a new search that remembers nothing.
fn winning_day(tale: Story) -> Int {
  answer = solver.solve(tale.mound, tale.latest().position) else panic("a player is never stuck")
  (tale.turns.size + answer.size) / 2
}

test "each move costs the days that it put the win off by, and they add up to the days over par" {
  (puzzle, tale) = each_game()
  advice = advise(tale, 1)
  var so_far = Story(puzzle.mound, puzzle.start), day = puzzle.par_days()
  for index, turn in tale.turns {
    so_far.play(turn.move)
    day += advice.cost_of(index)
    expect day == winning_day(so_far)
  }

  expect advice.best_days() == day and tale.turns.size + advice.turns_left() == 2 * day
}

// Returns none if the move is refused.
fn continued(tale: Story, move: Move) -> Story? {
  var sequel = copy tale
  sequel.play(move) catch _ { return none }
  sequel
}

test "the moves that are offered are just those that are accepted, in order" {
  (_, tale) = each_game()
  var moves: List<Move> = [:wait]
  for from in 0..10 {
    for to in 0..10 { moves.push(:carry(from, to)) }
  }

  moves.retain(move => not tale.is_won() and continued(tale, move) is not none)
  expect advise(tale, 1).offers.map(offer => offer.move) == moves
}

test "a move stirs the beads that a plain replay moves, and says which of them land at home" {
  (_, tale) = each_game()
  for offer in advise(tale, 1).offers {
    sequel = continued(tale, offer.move) else panic("it's allowed")
    var expected = List<(Text?, Bool)>()
    for name in ["F1", "F2", "D1", "D2"] {
      if name.ends_with("2") and tale.mound.queen.size == 1 { continue }
      [_, .., end] = plain.legs(sequel, name)[tale.turns.size] else continue
      room = if name.starts_with("F") { tale.mound.queen } else { tale.mound.garden }
      expected.push(("{name}", room.has(end)))
    }

    expect offer.stirs.map(stir => (tale.name_of(stir.bead), stir.is_home)) == expected
  }
}

test "level 3 gives each move the days that it would put the win off by" {
  (_, tale) = each_game()
  day = winning_day(tale)
  for offer in advise(tale, 3).offers {
    sequel = continued(tale, offer.move) else panic("it's allowed")
    expect offer.cost == winning_day(sequel) - day
  }
}

test "playing any best move, turn after turn, wins in just the turns promised" {
  var (_, tale) = each_game()
  var rng = random.new(each(0..2))
  for left in reverse 1..advise(tale, 1).turns_left() + 1 {
    advice = advise(tale, 3)
    expect not tale.is_won() and advice.turns_left() == left
    best = rng.choice(advice.offers.filter(offer => offer.cost == 0)) else panic("one is best")
    tale.play(best.move)
  }

  expect tale.is_won()
}

test "the levels differ only in the costs, and in how much they say of the solver's next move" {
  (puzzle, tale) = each_game()
  (first, second, third) = (advise(tale, 1), advise(tale, 2), advise(tale, 3))
  unpriced = third.offers.map(offer => Offer { ..offer, cost: none })
  expect first == Advice { ..second, nudge: none }
  expect first == Advice { ..third, offers: unpriced, nudge: none }
  match puzzle.answer_from(tale.latest().position).first() {
    none => expect second.nudge is none and third.nudge is none
    some(:wait) => expect second.nudge == :rest and third.nudge == :rest
    some(:carry(from, to)) => {
      expect second.nudge == :lift(from) and third.nudge == :carry(from, to)

      // The list doesn't give the vent away either, since that plug could go to another.
      expect second.offers.count(offer => offer.move is :carry(plug, _) and plug == from) >= 2
    }
  }
}
