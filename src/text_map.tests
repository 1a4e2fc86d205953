import ./growing { Scale }
import ./plain
import ./samples { aimless_game, dawn, wheel_mound }

test "the map shows the beads, the rooms, the plugs and the open loop" {
  expect draw(Story(wheel_mound(), dawn("FooFoDo", "ce"))).lines() == [
    `       F1--a---o`,
    `      / .       \`,
    `     /  [e]      b`,
    `    /     .       \`,
    `   o       F2--f--{o}`,
    `    \     /       .`,
    `     d   g      [c]`,
    `      \ /       .`,
    `      (D1).....o`,
  ]
}

// Whether the map has this text, with its middle at this character of this line.
fn shows(map: Str, x: Int, y: Int, text: Str) -> Bool {
  map.lines()[y][x - (text.size - 1) / 2..].starts_with(text)
}

test "after any game, the map has each bead, plug and draught where a plain replay does" {
  (scale, seeds) = each((Scale.small, 6), (Scale.medium, 3))
  seed = u64(each(0..seeds))
  puzzle = growing.grow(seed, scale)
  (mound, sites) = (puzzle.mound, puzzle.mound.tunnels.sites)
  leftmost = sites.map(site => site.column).sorted()[0]
  spots = sites.map(site => (3 + 4 * (site.column - leftmost), 4 * site.row))
  for turns in 0..8 {
    tale = aimless_game(puzzle, seed, turns)
    (map, scene) = (draw(tale), plain.scenes(tale)[turns])
    for pocket, name in scene.names {
      (left, right) = if mound.queen.has(pocket) {
        ("(", ")")
      } else if mound.garden.has(pocket) {
        ("\{", "}")
      } else {
        ("", "")
      }

      expect shows(map, spots[pocket].0, spots[pocket].1, "{left}{name}{right}")
    }

    expect map.count("[") == scale.plugs
    for vent, passage in mound.tunnels.vents {
      ((x1, y1), (x2, y2)) = (spots[passage.one], spots[passage.other])
      letter = "abcdef"[vent..vent + 1]
      expect shows(
        map,
        (x1 + x2) / 2,
        (y1 + y2) / 2,
        if scene.is_plugged[vent] { "[{letter}]" } else { "{letter}" },
      )
    }

    // Labels can cover a level passage, so only those that slope are read.
    for passage in mound.tunnels.passages + mound.tunnels.vents {
      ((x1, y1), (x2, y2)) = (spots[passage.one], spots[passage.other])
      if y1 == y2 { continue }
      is_on_loop = scene.ring.has(passage.one) and scene.ring.has(passage.other)
      is_plugged = mound.tunnels.vents.find(passage) is some(vent) and scene.is_plugged[vent]
      expect shows(map, (3 * x1 + x2) / 4, (3 * y1 + y2) / 4, ".") == (is_plugged or not is_on_loop)
    }
  }
}
