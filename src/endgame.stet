// The positions that are near a win, found by working back from the wins a turn at a time.
import ./game { Air, Game, Mound, Move, Position, can_be_won, played, wins }

part proofs/endgame

// How far each position that has been found is from a win.
type TurnsLeft = Map<Position, Size>

pub type Endgame {
  pub readonly mound: Mound,
  pub readonly beads: List<Air>,  // the beads that are in play, in any order
  depth: Size,                    // how many turns it has worked back
  turns_left: TurnsLeft,
}
  claim every position, turns in @turns_left { @mound.fits(position) and turns <= @depth }
  claim has_every_win(@mound, @beads, @turns_left)
  claim every position, turns in @turns_left {
    if turns < @depth { is_worked_back(@mound, @turns_left, position, turns) }
  }

// Whether the position is one of this mound's, and has these beads.
pub spec fn Endgame.covers(self, position: Position) -> Bool {
  @mound.fits(position) and is_permutation(position.beads, @beads)
}

// Begins with the wins themselves, wherever their plugs stand.
pub fn Endgame.new(mound: Mound, beads: [Air]) -> Endgame {
  require beads.size == mound.tunnels.sites.size
  claim identical(result.mound, mound) and result.beads == beads

  (fresh, damp) = (beads.count(bead => bead is :fresh), beads.count(bead => bead is :damp))
  (layouts, pluggings) = (winning_layouts(mound, beads.size, fresh, damp), mound.pluggings())
  won = layouts.flat_map(layout => {
    pluggings.map(is_plugged => Position { beads: copy layout, is_plugged, phase: :day })
  })

  var turns_left = TurnsLeft()
  for at, position in won {
    invariant every known, turns in turns_left { won.has(known) and turns == 0 }
    invariant every earlier in won[..at] { turns_left.has(earlier) }

    turns_left[position] = 0
  }

  prove every position: Position {
    if is_win(mound, beads, position) { turns_left.get(position) == 0 }
  } by {
    if is_win(mound, beads, position) {
      wins_are_layouts(mound, beads, position)
      prove layouts.has(position.beads) and pluggings.has(position.is_plugged)
      prove position == Position { ..position, phase: :day }
    }
  }

  Endgame { mound, beads, depth: 0, turns_left }
}

// Every way to fill the first pockets that suits the rooms, with this many fresh and damp beads.
fn winning_layouts(mound: Mound, pockets: Size, fresh: Int, damp: Int) -> List<List<Air>> {
  claim every layout in result { layout.size == pockets }
  claim every layout: List<Air> {
    if is_layout(mound, pockets, fresh, damp, layout) { result.has(layout) }
  }

  if fresh < 0 or damp < 0 or fresh + damp > pockets { return [] }
  if pockets == 0 { return [[]] }
  var layouts = List<List<Air>>()
  for at, last in Air.all {
    invariant every layout: List<Air> {
      if is_layout(mound, pockets, fresh, damp, layout) and Air.all[..at].has(layout[pockets - 1]) {
        layouts.has(layout)
      }
    }

    if not suits(mound, pockets - 1, last) { continue }
    (fresh_left, damp_left) = (fresh - Int(last is :fresh), damp - Int(last is :damp))
    shorter = winning_layouts(mound, pockets - 1, fresh_left, damp_left)
    layouts.append(shorter.map(rest => rest + [last]))
    prove every layout: List<Air> {
      if is_layout(mound, pockets, fresh, damp, layout) and layout[pockets - 1] == last {
        layouts.has(layout)
      }
    } by {
      if is_layout(mound, pockets, fresh, damp, layout) and layout[pockets - 1] == last {
        prove shorter.has(layout[..pockets - 1])
      }
    }
  }

  layouts
}

fn suits(mound: Mound, pocket: Size, bead: Air) -> Bool {
  (bead is :fresh or not mound.queen.has(pocket))
    and (bead is :damp or not mound.garden.has(pocket))
}

// Works back one more turn.
pub fn Endgame.deepen(edit self) {
  claim identical(@mound, old @mound) and @beads == old @beads

  for at in 0..@turns_left.size {
    invariant only_adds(@mound, old @turns_left, @turns_left, @depth + 1)
    invariant are_worked_back(@mound, @turns_left, old @turns_left, at)

    if @turns_left.value_at(at) < @depth { continue }
    spec so_far = @turns_left
    earlier = @mound.positions_before(@turns_left.key_at(at))
    for added, before in earlier {
      invariant only_adds(@mound, so_far, @turns_left, @depth + 1)
      invariant every position in earlier[..added] { @turns_left.has(position) }

      if not @turns_left.has(before) { @turns_left[before] = @depth + 1 }
    }

    prove every _, turns in @turns_left { turns <= @depth + 1 }
    prove is_worked_back(@mound, @turns_left, so_far.key_at(at), @depth)
  }

  @depth += 1
}

// The fewest turns that a win from here might take. It's exact if the position has been found.
pub fn Endgame.fewest_turns(self, position: Position) -> Int {
  claim if @covers(position) and not @mound.is_won(position) {
    every moves: List<Move> {
      if wins(@mound, position, moves) { moves.size >= result }
    }
  } by {
    prove every moves: List<Move> {
      if @covers(position) and not @mound.is_won(position) and wins(@mound, position, moves) {
        moves.size >= result
      }
    } by {
      short_wins_are_found(self, position, moves)
    }
  }

  @turns_left.get(position) else @depth + 1
}

// Whether there's nothing left to work back from, and this position was never found.
pub fn Endgame.is_hopeless(self, position: Position) -> Bool {
  claim if result and @covers(position) and not @mound.is_won(position) {
    not can_be_won(@mound, position)
  } by {
    prove every game: Game {
      if result and @covers(position) and not @mound.is_won(position) {
        not wins(@mound, position, game.moves)
      }
    } by {
      short_wins_are_found(self, position, game.moves)
    }
  }

  not @turns_left.has(position) and @turns_left.all((_, turns) => turns < @depth)
}
