// The positions that are near a win, found by working back from the wins a turn at a time.
import ./choices {
  Choice, are_choices, choices_can_be_undone, choices_from, choices_keep_the_rules,
}
import ./game { Air, Game, Mound, Move, Position, Way, can_be_won, wins }
import ./position_set { PositionSet }
import ./shortest { cannot_win_in }

part proofs/endgame

pub type Endgame {
  pub readonly mound: Mound,
  pub readonly beads: List<Air>,             // the beads that are in play, in any order
  pub readonly choices: List<List<Choice>>,  // for each way that the plugs may stand
  layers: List<PositionSet>,                 // those that can win in just 0 turns, 1 turn and so on
}
  claim are_all_choices(@mound, @choices)
  claim @layers.size > 0 and has_every_win(@mound, @beads, @layers[0])
  claim every turns in 1..@layers.size { leads_into(@mound, @layers[turns], @layers[turns - 1]) }

pub spec fn are_all_choices(mound: Mound, choices: [List<Choice>]) -> Bool {
  every is_plugged: List<Bool> {
    if mound.way_of(is_plugged) is some(way) {
      way < choices.size and are_choices(mound, is_plugged, choices[way])
    }
  }
}

// Whether the position is one of this mound's, and has these beads.
pub spec fn Endgame.covers(self, position: Position) -> Bool {
  @mound.fits(position) and is_permutation(position.beads, @beads)
}

// Begins with the wins themselves, wherever their plugs stand.
pub fn Endgame.new(mound: Mound, beads: [Air]) -> Endgame {
  require beads.size == mound.tunnels.sites.size
  claim identical(result.mound, mound) and result.beads == beads

  choices = mound.pluggings().map(is_plugged => choices_from(mound, is_plugged))
  every_way = List.filled_by(choices.size, way => Way(way))
  (fresh, damp) = (beads.count(bead => bead is :fresh), beads.count(bead => bead is :damp))
  layouts = winning_layouts(mound, beads.size, fresh, damp)
  var won = PositionSet(mound)
  for at, layout in layouts {
    invariant every earlier in layouts[..at] {
      every way in every_way { won.has(earlier, :day, way) }
    }

    won.add(layout, :day, every_way)
  }

  prove every position: Position {
    if is_win(mound, beads, position) { won.holds(mound, position) }
  } by {
    if is_win(mound, beads, position) {
      wins_are_layouts(mound, beads, position)
      prove layouts.has(position.beads)
      prove mound.way_of(position.is_plugged) is some(way) and every_way[way] == way
    }
  }

  Endgame { mound, beads, choices, layers: [won] }
}

// Every way to fill the first pockets that suits the rooms, with this many fresh and damp beads.
fn winning_layouts(mound: Mound, pockets: Size, fresh: Int, damp: Int) -> List<List<Air>> {
  claim every layout in result { layout.size == pockets }
  claim every layout: List<Air> {
    if is_layout(mound, pockets, fresh, damp, layout) { result.has(layout) }
  }

  if fresh < 0 or damp < 0 or fresh + damp > pockets { return [] }
  if pockets == 0 { return [[]] }
  var layouts = List<List<Air>>()
  for at, last in Air.all {
    invariant every layout: List<Air> {
      if is_layout(mound, pockets, fresh, damp, layout) and Air.all[..at].has(layout[pockets - 1]) {
        layouts.has(layout)
      }
    }

    if not suits(mound, pockets - 1, last) { continue }
    (fresh_left, damp_left) = (fresh - Int(last is :fresh), damp - Int(last is :damp))
    shorter = winning_layouts(mound, pockets - 1, fresh_left, damp_left)
    layouts.append(shorter.map(rest => rest + [last]))
    prove every layout: List<Air> {
      if is_layout(mound, pockets, fresh, damp, layout) and layout[pockets - 1] == last {
        layouts.has(layout)
      }
    } by {
      if is_layout(mound, pockets, fresh, damp, layout) and layout[pockets - 1] == last {
        prove shorter.has(layout[..pockets - 1])
      }
    }
  }

  layouts
}

fn suits(mound: Mound, pocket: Size, bead: Air) -> Bool {
  (bead is :fresh or not mound.queen.has(pocket))
    and (bead is :damp or not mound.garden.has(pocket))
}

// How many turns it has worked back.
pub fn Endgame.depth(self) -> Int { @layers.size - 1 }

// Works back one more turn.
pub fn Endgame.deepen(edit self) {
  claim identical(@mound, old @mound) and @beads == old @beads

  @layers.push(one_turn_before(@mound, @choices, @layers[@layers.size - 1]))
}

fn one_turn_before(mound: Mound, choices: [List<Choice>], later: PositionSet) -> PositionSet {
  proved require are_all_choices(mound, choices)
  claim leads_into(mound, result, later)

  pluggings = mound.pluggings()
  ways_near = choices.map(some_choices => some_choices.map(choice => choice.way))
  var earlier = PositionSet(mound)
  for at in 0..later.rows.size {
    invariant every before: Position, move: Move {
      if leads_to_the_first(mound, before, move, later, at, 0) { earlier.holds(mound, before) }
    }

    (beads, phase) = later.rows.key_at(at)
    for way, is_in in later.rows.value_at(at) {
      invariant every before: Position, move: Move {
        if leads_to_the_first(mound, before, move, later, at, way) { earlier.holds(mound, before) }
      }

      if not is_in { continue }

      // Waiting takes the beads back, and then any plug may be the one that was carried.
      after = Position { beads: copy beads, is_plugged: pluggings[way], phase }
      undone = mound.turn(after, :wait) catch _ { panic("every way leaves a loop open") }
      spec so_far = earlier
      earlier.add(undone.beads, undone.phase, ways_near[way])
      prove every before: Position {
        if so_far.holds(mound, before) { earlier.holds(mound, before) }
      }

      prove every before: Position, move: Move {
        if leads_to(mound, before, move) == after { earlier.holds(mound, before) }
      } by {
        if leads_to(mound, before, move) == after {
          game.waiting_undoes_a_turn(mound, before, move)
          prove mound.way_of(after.is_plugged) == way
          choices_can_be_undone(mound, before, move, choices[way])
        }
      }

      prove every before: Position, move: Move {
        if leads_to_the_first(mound, before, move, later, at, way + 1) {
          leads_to_the_first(mound, before, move, later, at, way)
            or leads_to(mound, before, move) == after
        }
      }
    }
  }

  earlier
}

// Whether it has looked far enough back to tell that no game of just this many turns wins from
// here.
pub fn Endgame.rules_out(self, position: Position, way: Way, turns: Size) -> Bool {
  proved require @covers(position) and @mound.way_of(position.is_plugged) == way
  claim if result { cannot_win_in(@mound, position, turns) } by {
    prove every moves: List<Move> {
      if result and moves.size == turns { not wins(@mound, position, moves) }
    } by {
      wins_are_found(self, position, moves)
    }
  }

  @layers.get(turns) is some(layer) and not layer.has(position.beads, position.phase, way)
}

// Whether the layers have begun to repeat, so that working further back would find nothing new.
fn Endgame.is_complete(self) -> Bool {
  @layers.size >= 3 and @layers[@layers.size - 1].rows == @layers[@layers.size - 3].rows
}

// Whether it can tell that no move from here leads to a position that could ever be won.
pub fn Endgame.is_hopeless(self, here: Position) -> Bool {
  proved require @covers(here)
  claim if result and not @mound.is_won(here) { not can_be_won(@mound, here) } by {
    prove every attempt: Game {
      if result and attempt.moves.size > 0 { not wins(@mound, here, attempt.moves) }
    } by {
      if attempt.moves.size > 0 {
        game.games_begin_with_a_turn(@mound, here, attempt.moves)
        choices_keep_the_rules(@mound, here, attempt.moves[0])
        if @mound.turn(here, attempt.moves[0]) returns there {
          wins_are_found(self, there, attempt.moves[1..])
        }
      }
    }
  }

  @is_complete() and choices_from(@mound, here.is_plugged).all(choice => {
    there = @mound.turn(here, choice.move) catch _ { panic("every choice is allowed") }
    not @layers.any(layer => layer.has(there.beads, there.phase, choice.way))
  })
}
