import ./boards { aimless, each_board }

const pink = "#ff4fa3"

table paint(initial: u8) -> Str {
  'F'  => "#8fe6ff"
  'D'  => "#14267d"
  else => "#b3a398"
}

// A turn's panel shows the beads before they flow, and the last two panels both show the end.
test "every panel has each bead's colour and name in the right pocket, and rings the traced one" {
  board = each_board()
  (turns, traced) = (board.telling.tale.turns.size, board.telling.traced_name())
  expect board.panels.size == if turns == 0 { 1 } else { turns + 2 }
  for index, panel in board.panels {
    scene = board.scenes[min(index, turns)]
    expect panel.figures("bead").size == scene.names.size + Int(index > turns)
    for pocket, name in scene.names {
      here = board.plan.pockets[pocket]

      // The detour's panel draws the traced bead again, over the dimmed picture.
      copies = if index > turns and name == traced { 2 } else { 1 }
      drawn = panel.figures("bead").filter(bead => bead.place() == here.text())
      expect drawn.map(bead => bead.attribute("fill")) == List.filled(copies, "{paint(name[0])}")
      written = panel.words_at(here).filter(word => word.to_int() is none)
      expect written == List.filled(if name == "o" { 0 } else { 1 }, name)
      expect panel.discs_of(pink).has(here.text()) == (name == traced)
    }
  }
}

test "each vent has its letter, and each plug is in place or has a crew and a socket to go to" {
  board = each_board()
  (tale, turns) = (board.telling.tale, board.telling.tale.turns.size)
  for index, panel in board.panels {
    (before, after) = (board.scenes[min(index, turns)], board.scenes[min(index + 1, turns)])
    expect panel.figures("plug").size == board.telling.scale.plugs
    expect panel.figures("crew").size == Int(before.is_plugged != after.is_plugged)
    for vent, passage in tale.mound.tunnels.vents {
      middle = board.halfway(passage.one, passage.other)
      expect panel.words_at(middle).filter(word => word.to_int() is none)
        == ["abcdefghi"[vent..vent + 1]]
      has_plug = panel.figures("plug").any(plug => plug.point().distance(middle) < 0.2)
      expect has_plug == (before.is_plugged[vent] and after.is_plugged[vent])
      has_socket = panel.figures("socket").any(socket => socket.point().distance(middle) < 0.2)
      expect has_socket == (not before.is_plugged[vent] and after.is_plugged[vent])
    }
  }
}

// The luminance of a colour, with the allowance for glare that WCAG's contrast ratio makes.
fn brightness(colour: Str) -> F64 {
  var total = 0.05
  for at, weight in [0.2126, 0.7152, 0.0722] {
    channel = colour[1 + 2 * at..3 + 2 * at].parse_digits(16) else panic("it's written as #rrggbb")
    total += weight * (F64(channel) / 255.0).pow(2.2)
  }

  total
}

test "a damp bead stands out in the garden, and so does its name on it" {
  board = aimless(213, :medium, 0, true)
  won = board.panels[board.panels.size - 2]
  for pocket in board.telling.tale.mound.garden {
    here = board.plan.pockets[pocket].text()
    [.., bed] = board.heading.elements.filter(it => it.place() == here) else panic("it has a bed")
    [.., rim, bead, name] = won.elements.filter(it => it.place() == here) else panic("it's filled")
    expect brightness(bed.attribute("fill")) > 4.5 * brightness(bead.attribute("fill"))
    expect rim.attribute("href") == "#rim" and name.attribute("fill") == "#fff"
  }
}
