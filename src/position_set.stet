// A set of one mound's positions. A search meets the same beads with the plugs standing in dozens
// of ways, so those share a row, and one lookup serves them all.
import ./air { Phase }
import ./game { Air, Mound, Position, Way }

pub type PositionSet {
  pub readonly way_count: Size,
  pub readonly rows: Map<(List<Air>, Phase), List<Bool>>,  // whether it has each way
}
  claim every _, row in @rows { row.size == @way_count }

pub fn PositionSet.new(mound: Mound) -> PositionSet {
  PositionSet { way_count: mound.pluggings().size, rows: Map() }
}

pub fn PositionSet.has(self, beads: List<Air>, phase: Phase, way: Way) -> Bool {
  @rows.get((beads, phase)) is some(row) and row.get(way) == true
}

// Whether it has the position, whose plugs are numbered as this mound numbers them.
pub spec fn PositionSet.holds(self, mound: Mound, position: Position) -> Bool {
  mound.way_of(position.is_plugged) is some(way) and @has(position.beads, position.phase, way)
}

// Whether it has these beads with the plugs standing in each way.
pub fn PositionSet.row(self, beads: List<Air>, phase: Phase) -> List<Bool> {
  claim result.size == @way_count
  claim every way, is_in in result { is_in == @has(beads, phase, way) }

  @rows.get((beads, phase)) else List.filled(@way_count, false)
}

pub fn PositionSet.add(edit self, beads: List<Air>, phase: Phase, ways: [Way]) {
  require ways.all(way => way < @way_count)
  claim @way_count == old @way_count
  claim every other: List<Air>, time: Phase, way: Way {
    @has(other, time, way)
      == ((old self).has(other, time, way) or (other == beads and time == phase and ways.has(way)))
  }

  way_count = @way_count
  edit row = @rows.get_or_insert_by((beads, phase), () => List.filled(way_count, false))
  for way in ways { row[way] = true }
}
