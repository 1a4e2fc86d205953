import ./samples { dawn, wheel_mound }

type Layout = Int where 0 <= it < 3
type WheelWay = Int where 0 <= it < 12

test "a set has just what was added to it" (additions: List<(Layout, Phase, List<WheelWay>)>) {
  layouts = ["FDooooo", "DFooooo", "ooooDFo"].map(beads => dawn(beads, "").beads)
  var set = PositionSet(wheel_mound()), plain = Set<(Int, Phase, Int)>()
  for (layout, phase, ways) in additions {
    set.add(layouts[layout], phase, ways.map(way => Way(way)))
    for way in ways { plain.add((layout, phase, way)) }
  }

  for layout, beads in layouts {
    for phase in Phase.all {
      expected = List.filled_by(set.way_count, way => plain.has((layout, phase, way)))
      expect set.row(beads, phase) == expected
      expect List.filled_by(set.way_count, way => set.has(beads, phase, way)) == expected
    }
  }
}
