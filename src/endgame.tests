import ./samples { dawn, plugs, wheel, wheel_mound }
import ./solver

test "the endgame begins with every way to lay out the spare beads" {
  (beads, count) = each(("FDooooo", 1), ("FFDoooo", 5), ("FFDDooo", 20), ("Foooooo", 0))
  won = Endgame(wheel_mound(), dawn(beads, "").beads).layers[0]
  expect won.rows.size == count
  for (layout, phase), row in won.rows {
    expect wheel_mound().is_won(Position { beads: layout, is_plugged: plugs("ef"), phase })
    expect row.all(is_in => is_in)
  }
}

// Once it's won, a game can be drawn out by any number of idle days.
test "a length of game is ruled out just when it's too short or ends at dusk, if it's been reached" {
  (mound, start) = (wheel_mound(), dawn("FDooooo", "ef"))
  answer = solver.solve(mound, start) else panic("the wheel can be won")
  way = mound.way_of(start.is_plugged) else panic("a loop is open")
  var ending = Endgame(mound, start.beads)
  for depth in 0..12 {
    for turns in 0..12 {
      expect ending.rules_out(start, way, turns)
        == (turns <= depth and (turns < answer.size or turns % 2 == 1))
    }

    ending.deepen()
  }
}

// Two pockets at a time, the wheel's air never brings a bead from pocket 1 to a room.
test "a position is only hopeless once there's nothing left to work back from" {
  mound = game.Mound(wheel(), 2, queen: [5], garden: [4])
  (lost, winnable) = (dawn("DFooooo", "ef"), dawn("DoooFoo", "ef"))
  var ending = Endgame(mound, lost.beads)
  expect not ending.is_hopeless(lost)
  for _ in 0..20 {
    expect not ending.is_hopeless(winnable)
    ending.deepen()
  }

  expect ending.is_hopeless(lost)
}
