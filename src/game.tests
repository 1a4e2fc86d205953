import ./samples { dawn, wheel, wheel_mound }

test "an untended mound gets nowhere" {
  mound = wheel_mound()
  start = dawn("FooooDo", "ef")
  dusk = mound.turn(start, :wait)
  expect dusk == Position { ..dawn("oFDoooo", "ef"), phase: :night }
  expect mound.turn(dusk, :wait) == start
}

test "a plug moved at dusk sends the air back along another loop" {
  mound = wheel_mound()
  dusk = mound.turn(dawn("FooooDo", "ef"), :wait)
  expect mound.turn(dusk, :carry(4, 1)) == dawn("oFoooDo", "bf")
}

test "a move that breaks a rule is refused, with its reason" {
  mound = wheel_mound()
  start = dawn("FooooDo", "ae")
  expect mound.turn(start, :carry(0, 7)) fails :no_such_vent
  expect mound.turn(start, :carry(7, 1)) fails :no_such_vent
  expect mound.turn(start, :carry(1, 2)) fails :nothing_to_lift
  expect mound.turn(start, :carry(0, 4)) fails :already_plugged
  expect mound.turn(start, :carry(0, 0)) fails :already_plugged
  expect mound.turn(start, :carry(4, 1)) fails :walls_off
}

test "both the queen and the garden have to be served, and at dawn" {
  mound = wheel_mound()
  expect mound.is_won(dawn("ooooDFo", "ef"))
  expect not mound.is_won(dawn("DooooFo", "ef"))
  expect not mound.is_won(dawn("FoooDoo", "ef"))
  expect not mound.is_won(dawn("ooooFDo", "ef"))
  expect not mound.is_won(Position { ..dawn("ooooDFo", "ef"), phase: :night })
}

test "of all the ways to fill two rooms of two pockets, only one wins" {
  mound = Mound(wheel(), 1, queen: [5, 6], garden: [3, 4])
  beads = each("F", "D", "o") + each("F", "D", "o") + each("F", "D", "o") + each("F", "D", "o")
  position = Position { ..dawn("FDo{beads}", "ef"), phase: each(:day, :night) }
  expect mound.is_won(position) == (beads == "DDFF" and position.phase is :day)
}

test "the loops that are found in advance are the tunnels' own" (is_plugged: [Bool; 7]) {
  expect wheel_mound().open_loop(is_plugged) == wheel().open_loop(is_plugged)
}

test "the ways that the plugs may stand are numbered by their place in the list" {
  mound = wheel_mound()
  for way, is_plugged in mound.pluggings() { expect mound.way_of(is_plugged) == way }
  expect mound.way_of(samples.plugs("ab")) is none
}
