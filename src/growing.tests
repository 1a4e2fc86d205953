import ./samples { aimless_game }

test "a grown mound has its scale's beads and plugs, and is won at par" {
  set_time_limit(120s)
  (scale, seeds) = each((Scale.small, 40), (Scale.medium, 6), (Scale.large, 1))
  puzzle = grow(u64(each(0..seeds)), scale)
  expect scale.fewest_days <= puzzle.par_days() <= scale.most_days
  expect puzzle.start.beads.count(bead => bead is :fresh) == scale.pairs
  expect puzzle.start.beads.count(bead => bead is :damp) == scale.pairs
  expect puzzle.start.is_plugged.count(it => it) == scale.plugs
  expect puzzle.mound.open_loop(puzzle.start.is_plugged) is not none

  // It starts at a dawn, with the fresh beads at the top and the damp ones with the queen.
  (mound, sites) = (puzzle.mound, puzzle.mound.tunnels.sites)
  expect puzzle.start.phase is :day and mound.breath is 2 | 3
  expect mound.queen.size == scale.pairs and mound.garden.size == scale.pairs
  for pocket, bead in puzzle.start.beads {
    if bead is :fresh { expect sites[pocket].row == 0 }
    expect (bead is :damp) == mound.queen.has(pocket)
  }

  var position = puzzle.start
  for move in puzzle.answer {
    expect not puzzle.mound.is_won(position)
    position = puzzle.mound.turn(position, move)
  }

  expect puzzle.mound.is_won(position)
}

test "a seed always grows the same mound, and other seeds grow others" {
  seed = each(u64(0), 7, u64.max_value())
  expect grow(seed, :small) == grow(seed, :small)
  expect grow(seed, :small) != grow(1, :small)
}

// These are NOTES.md's numbers, written out so that a slip in `Scale` doesn't change them too.
test "each size has the par, beads and plugs that a player is promised" {
  expect Scale.all.map(scale => (scale.fewest_days, scale.most_days)) == [(2, 4), (4, 6), (4, 5)]
  expect Scale.all.map(scale => (scale.pairs, scale.plugs)) == [(1, 1), (2, 2), (2, 3)]
}

test "a grown mound can still be won after any moves, at dawn or at dusk" {
  set_time_limit(120s)
  (scale, seeds) = each((Scale.small, 20), (Scale.medium, 3))
  seed = u64(each(0..seeds))
  puzzle = grow(seed, scale)
  for turns in [1, 2, 7, 12] {
    var tale = aimless_game(puzzle, seed, turns)
    answer = puzzle.answer_from(tale.latest().position)
    for move in answer { tale.play(move) }
    expect tale.is_won()

    // At worst, each move is taken back in three turns, and then the start is solved.
    expect answer.size <= 3 * turns + puzzle.answer.size
  }
}

test "another breath keeps the mound and its first dawn, and its own changes nothing" {
  set_time_limit(120s)
  (scale, seeds) = each((Scale.small, 5), (Scale.medium, 3), (Scale.large, 1))
  (grown, breath) = (grow(u64(each(0..seeds)), scale), each(1, 2, 3))
  puzzle = grown.with_breath(breath) else panic("these can be won at any breath")
  expect puzzle.mound == Mound(grown.mound.tunnels, breath, grown.mound.queen, grown.mound.garden)
  expect puzzle.start == grown.start
  expect puzzle.with_breath(grown.mound.breath) == grown
}

test "par goes by the breath, even outside the size's range, and some breaths have none" {
  (seed, breath, par) = each(
    (7, 1, some(4)),
    (7, 2, some(2)),
    (7, 3, some(5)),
    (6, 3, some(1)),
    (5, 3, none),
    (39, 2, none),
  )
  expect grow(u64(seed), :small).with_breath(breath)?.par_days() == par
}
