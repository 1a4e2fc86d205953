import ./notation { write_move }
import ./samples { dawn, plugs, wheel_mound }

test "waiting comes first, and then the carries in alphabetical order" {
  expect choices_from(wheel_mound(), plugs("ef")).map(choice => write_move(choice.move)).join(" ")
    == "wait e-a e-b e-c e-d e-g f-a f-b f-c f-d f-g"
}

test "the choices are the moves that a player may make" (is_plugged: [Bool; 7]) {
  set_time_limit(120s)
  mound = wheel_mound()
  here = Position { ..dawn("FDooooo", ""), is_plugged }
  move = each(Move.wait, :carry(each(0..8), each(0..8)))
  choice = choices_from(mound, is_plugged).first_where(other => other.move == move)
  there = mound.turn(here, move) catch _ {
    expect choice is none
    return
  }

  expect choice is some(allowed) and mound.pluggings()[allowed.way] == there.is_plugged
}
