test "a grown mound has its scale's beads and plugs, and is won at par" {
  set_time_limit(120s)
  (scale, seeds) = each((Scale.small, 40), (Scale.medium, 6), (Scale.large, 1))
  puzzle = grow(u64(each(0..seeds)), scale)
  expect scale.fewest_days <= puzzle.par_days() <= scale.most_days
  expect puzzle.start.beads.count(bead => bead is :fresh) == scale.pairs
  expect puzzle.start.beads.count(bead => bead is :damp) == scale.pairs
  expect puzzle.start.is_plugged.count(it => it) == scale.plugs
  expect puzzle.mound.open_loop(puzzle.start.is_plugged) is not none

  var position = puzzle.start
  for move in puzzle.answer {
    expect not puzzle.mound.is_won(position)
    position = puzzle.mound.turn(position, move)
  }

  expect puzzle.mound.is_won(position)
}

test "a seed always grows the same mound, and other seeds grow others" {
  seed = each(u64(0), 7, u64.max_value())
  expect grow(seed, :small) == grow(seed, :small)
  expect grow(seed, :small) != grow(1, :small)
}
