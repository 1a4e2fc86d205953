import ./boards { each_board, each_crowded_detour }
import ./reading { points_in }

test "the detour starts at a hoop, and has an arrow for each leg, gold by day and blue by night" {
  board = each_board()
  if board.telling.tale.turns.is_empty() { return }
  (panel, pockets) = (board.detour(), board.plan.pockets)
  expect panel.places_of("hoop") == [pockets[board.telling.traced.home].text()]
  var darts = panel.figures("dart").reversed()
  for (index, leg) in board.legs() {
    dart = darts.pop() else panic("a leg wasn't drawn")
    expect dart.attribute("fill") == if index % 2 == 0 { "#ffe14d" } else { "#6f7dff" }

    // An arrow ends 18 short of its pocket, and in the widest lane it's 56 to one side.
    expect dart.point().distance(pockets[leg[leg.size - 1]]) < 59.0

    // Its shaft is drawn just before it, and leads up to it from the leg's first pocket.
    at = panel.elements.find(dart) else panic("the dart is in the panel")
    shaft = points_in(panel.elements[at - 1].attribute("d"))
    expect shaft.size == 3 * leg.size - 2 and shaft[0].distance(pockets[leg[0]]) < 57.0
    expect dart.heads(shaft[shaft.size - 4], shaft[shaft.size - 1])
  }

  expect darts.is_empty()
}

test "a detour's arrows are over the traced bead's halo, and under every bead's name" {
  set_time_limit(120s)
  board = each_crowded_detour()
  panel = board.detour()
  last_arrow = panel.elements.find_last_where(it => it.attribute("href") == "#dart") else return
  later = panel.elements[last_arrow..]
  expect not later.any(element => element.attribute("r") == "24")
  expect panel.bead_names().size == 2 * board.telling.scale.pairs
  expect panel.bead_names().all(name => later.has(name))
}
