// The positions that are near a win, found by working back from the wins a turn at a time.
import ./game { Air, Mound, Position }

pub type Endgame {
  pub readonly mound: Mound,
  pub readonly beads: List<Air>,    // the beads that are in play, in any order
  depth: Size,                      // how many turns it has worked back
  turns_left: Map<Position, Size>,  // how far each position that it has found is from a win
}

// Begins with the wins themselves, wherever their plugs stand.
pub fn Endgame.new(mound: Mound, beads: [Air]) -> Endgame {
  require beads.size == mound.tunnels.sites.size

  (fresh, damp) = (beads.count(bead => bead is :fresh), beads.count(bead => bead is :damp))
  var turns_left = Map<Position, Size>()
  for layout in winning_layouts(mound, beads.size, fresh, damp) {
    for is_plugged in mound.pluggings() {
      turns_left[Position { beads: layout, is_plugged, phase: :day }] = 0
    }
  }

  Endgame { mound, beads, depth: 0, turns_left }
}

// Every way to fill the first pockets that suits the rooms, with this many fresh and damp beads.
fn winning_layouts(mound: Mound, pockets: Size, fresh: Int, damp: Int) -> List<List<Air>> {
  if fresh < 0 or damp < 0 or fresh + damp > pockets { return [] }
  if pockets == 0 { return [[]] }
  var layouts = List<List<Air>>()
  for last in Air.all {
    if not suits(mound, pockets - 1, last) { continue }
    (fresh_left, damp_left) = (fresh - Int(last is :fresh), damp - Int(last is :damp))
    for rest in winning_layouts(mound, pockets - 1, fresh_left, damp_left) {
      layouts.push(rest + [last])
    }
  }

  layouts
}

fn suits(mound: Mound, pocket: Size, bead: Air) -> Bool {
  (bead is :fresh or not mound.queen.has(pocket))
    and (bead is :damp or not mound.garden.has(pocket))
}

// Works back one more turn.
pub fn Endgame.deepen(edit self) {
  for at in 0..@turns_left.size {
    if @turns_left.value_at(at) < @depth { continue }
    for before in take @mound.positions_before(@turns_left.key_at(at)) {
      _ = @turns_left.get_or_insert(before, @depth + 1)
    }
  }

  @depth += 1
}

// The fewest turns that a win from here might take. It's exact if the position has been found.
pub fn Endgame.fewest_turns(self, position: Position) -> Int {
  @turns_left.get(position) else @depth + 1
}

// Whether there's nothing left to work back from, and this position was never found.
pub fn Endgame.is_hopeless(self, position: Position) -> Bool {
  not @turns_left.has(position) and @turns_left.all((_, turns) => turns < @depth)
}
