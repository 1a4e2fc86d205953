import ./samples { dawn, wheel, wheel_mound }
import ./solver

test "the endgame begins with every way to lay out the spare beads" {
  (beads, count) = each(("FDooooo", 1), ("FFDoooo", 5), ("FFDDooo", 20), ("Foooooo", 0))
  ending = Endgame(wheel_mound(), dawn(beads, "").beads)
  expect ending.turns_left.size == count * wheel_mound().pluggings().size
  expect ending.turns_left.all((position, turns) => wheel_mound().is_won(position) and turns == 0)
}

test "a position is at least a turn further off than the endgame has looked, until it's found" {
  start = dawn("FDooooo", "ef")
  answer = solver.solve(wheel_mound(), start) else panic("the wheel can be won")
  var ending = Endgame(wheel_mound(), start.beads)
  for depth in 0..12 {
    expect ending.fewest_turns(start) == min(depth + 1, answer.size)
    ending.deepen()
  }
}

// Two pockets at a time, the wheel's air never brings a bead from pocket 1 to a room.
test "a position is only hopeless once there's nothing left to work back from" {
  mound = game.Mound(wheel(), 2, queen: [5], garden: [4])
  (lost, winnable) = (dawn("DFooooo", "ef"), dawn("DoooFoo", "ef"))
  var ending = Endgame(mound, lost.beads)
  expect not ending.is_hopeless(lost)
  for _ in 0..20 {
    expect not ending.is_hopeless(winnable)
    ending.deepen()
  }

  expect ending.is_hopeless(lost)
}
