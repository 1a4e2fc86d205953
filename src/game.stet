// The rules of the puzzle. The player and the solver both move by `Mound.turn`, and by nothing
// else.
import ./air { Breath, Phase, Pocket, Ring }
import ./tunnels { Tunnels }

part proofs/game

pub type Air = fresh | damp | stale

// A mound's vents are numbered from 0.
pub type Vent = Size

// The ways that a mound's plugs may stand are numbered too, by their place in `Mound.pluggings`.
pub type Way = Size

pub type Move = wait | carry(from: Vent, to: Vent)

pub table Refusal | reason: Str {
  no_such_vent    | "this mound has no such vent"
  nothing_to_lift | "there's no plug in the first vent"
  already_plugged | "there's already a plug in the second vent"
  walls_off       | "it would wall off a part of the mound"
}

// All that changes as the game is played.
pub data Position {
  beads: List<Air>,        // the bead in each pocket
  is_plugged: List<Bool>,  // whether each vent has a plug
  phase: Phase,            // what comes next, so it's :day at dawn
}

// All that doesn't change.
pub type Mound {
  pub readonly tunnels: Tunnels,
  pub readonly breath: Breath,
  pub readonly queen: List<Pocket>,   // the pockets that want fresh beads
  pub readonly garden: List<Pocket>,  // the pockets that want damp beads
  loops: Map<List<Bool>, Ring>,       // the open loop for each way that the plugs may stand
}
  claim every is_plugged, _ in @loops { is_plugged.size == @tunnels.vents.size }
  claim every _, ring in @loops { ring.fits(@tunnels.sites.size) }
  claim every pocket in @queen { pocket < @tunnels.sites.size }
  claim every pocket in @garden { pocket < @tunnels.sites.size }

  // Each stored loop runs along open tunnels, and is the only one that does.
  claim every is_plugged, ring in @loops { @tunnels.is_open_round(is_plugged, ring) }
  claim every is_plugged, ring in @loops { @tunnels.is_only_loop(is_plugged, ring) }

  // No loop that the tunnels have is left out of the store.
  claim every is_plugged: List<Bool> {
    if is_plugged.size == @tunnels.vents.size and @tunnels.open_loop(is_plugged) returns found {
      @loops.get(is_plugged) == found
    }
  }

// Finds every loop in advance, since the solver asks for millions of them.
pub fn Mound.new(tunnels: Tunnels, breath: Breath, queen: [Pocket], garden: [Pocket]) -> Mound {
  require queen.all(pocket => pocket < tunnels.sites.size)
  require garden.all(pocket => pocket < tunnels.sites.size)

  var loops = Map<List<Bool>, Ring>()
  ways = ways_to_plug(tunnels.vents.size)
  for at, is_plugged in ways {
    invariant every known, _ in loops { ways[..at].has(known) }
    invariant every done in ways[..at] { loops.get(done) == tunnels.open_loop(done) }

    ring = tunnels.open_loop(is_plugged) else continue
    if not ring.fits(tunnels.sites.size) { panic("a loop leaves the mound") }
    loops[is_plugged] = ring
  }

  Mound { tunnels, breath, queen, garden, loops }
}

// The same mound, with its air moving this far.
pub fn Mound.with_breath(self, breath: Breath) -> Mound {
  claim result.breath == breath
  claim result.tunnels == @tunnels and result.queen == @queen and result.garden == @garden

  Mound { ..self, breath }
}

// A seed chooses its mound's plugs by their place in this list, so the order has to stay.
fn ways_to_plug(vent_count: Size) -> List<List<Bool>> {
  claim every way in result { way.size == vent_count }
  claim every way: List<Bool> {
    if way.size == vent_count { result.has(way) }
  }

  if vent_count == 0 { return [[]] }
  fewer = ways_to_plug(vent_count - 1)
  all = fewer.map(way => way + [false]) + fewer.map(way => way + [true])
  prove every way: List<Bool> {
    if way.size == vent_count { all.has(way) }
  } by {
    if way.size == vent_count { prove fewer.has(way[..vent_count - 1]) }
  }

  all
}

pub fn Mound.open_loop(self, is_plugged: [Bool]) -> read Ring? {
  claim if result is some(ring) {
    @tunnels.is_open_round(is_plugged, ring) and @tunnels.is_only_loop(is_plugged, ring)
  }

  claim if is_plugged.size == @tunnels.vents.size and @tunnels.open_loop(is_plugged) returns found {
    result == found
  }

  @loops.get(is_plugged)
}

// Every way that the plugs may stand.
pub fn Mound.pluggings(self) -> List<List<Bool>> { @loops.keys() }

// Returns none if these plugs leave no loop open.
pub fn Mound.way_of(self, is_plugged: [Bool]) -> Way? { Way.of(try @loops.position(is_plugged)) }

// Whether the position has a bead for each of this mound's pockets, and covers each of its vents.
pub fn Mound.fits(self, position: Position) -> Bool {
  position.beads.size == @tunnels.sites.size and position.is_plugged.size == @tunnels.vents.size
}

// Makes the move at a dawn or a dusk, and then lets the air flow until the next.
pub fn Mound.turn(self, position: Position, move: Move) -> Position {
  require @fits(position)
  claim if succeeds { @fits(result) and result.phase == position.phase.next }

  // A move is allowed just when it takes a plug to a free vent, or waits, and leaves a loop open.
  claim if move is :wait { succeeds == (@open_loop(position.is_plugged) is not none) }
  claim if move is :carry(from, to) {
    succeeds
      == (position.is_plugged.get(from) == true
        and position.is_plugged.get(to) == false
        and @open_loop(position.is_plugged.swapped(from, to)) is not none)
  }

  // No bead and no plug is created or lost.
  claim if succeeds { is_permutation(result.beads, position.beads) }
  claim if succeeds { is_permutation(result.is_plugged, position.is_plugged) }

  // The air flows round the loop that the move leaves open, and nowhere else.
  claim if succeeds {
    @open_loop(result.is_plugged) is some(open)
      and air.has_flowed(open, position.phase, @breath, position.beads, result.beads)
  }

  // No plug moves but the one that was carried.
  claim if succeeds and move is :wait { result.is_plugged == position.is_plugged }
  claim if succeeds and move is :carry(from, to) {
    position.is_plugged[from]
      and not position.is_plugged[to]
      and result.is_plugged == position.is_plugged.with_item_at(from, false).with_item_at(to, true)
  }

  var is_plugged = copy position.is_plugged
  if move is :carry(from, to) {
    if max(from, to) >= is_plugged.size { fail Refusal.no_such_vent }
    if not is_plugged[from] { fail Refusal.nothing_to_lift }
    if is_plugged[to] { fail Refusal.already_plugged }
    is_plugged.swap(from, to)
  }

  ring = @open_loop(is_plugged) else fail Refusal.walls_off
  var beads = copy position.beads
  ring.flow(edit beads, position.phase, @breath)
  Position { beads, is_plugged, phase: position.phase.next }
}

// Waiting comes before any carry, and carries go in the order of their vents.
pub spec fn comes_before(one: Move, other: Move) -> Bool {
  match (one, other) {
    (_, :wait) => false
    (:wait, _) => true
    (:carry(a, b), :carry(c, d)) => a < c or (a == c and b < d)
  }
}

// Every move that might be allowed, in order.
pub fn moves_from(is_plugged: [Bool]) -> List<Move> {
  claim every late in 0..result.size {
    every early in 0..late { comes_before(result[early], result[late]) }
  }

  claim result.has(:wait)
  claim every from in 0..is_plugged.size {
    every to in 0..is_plugged.size {
      if is_plugged[from] and not is_plugged[to] { result.has(:carry(from, to)) }
    }
  }

  var moves: List<Move> = [:wait]
  for from, has_plug in is_plugged {
    invariant every move in moves { comes_before(move, :carry(from, 0)) }

    if not has_plug { continue }
    for to, is_taken in is_plugged {
      if not is_taken { moves.push(:carry(from, to)) }
    }
  }

  moves
}

// The goal only counts at dawn, once the night has had its chance to undo the day.
pub fn Mound.is_won(self, position: Position) -> Bool {
  require @fits(position)
  claim result
    == (position.phase is :day
      and (every pocket in @queen { position.beads[pocket] is :fresh })
      and (every pocket in @garden { position.beads[pocket] is :damp }))

  // Nobody wins while the queen breathes bad air, or while any of the garden is dry.
  claim every pocket, bead in position.beads {
    if @queen.has(pocket) and bead is :damp | :stale { not result }
  }

  claim every pocket, bead in position.beads {
    if @garden.has(pocket) and bead is :fresh | :stale { not result }
  }

  position.phase is :day
    and @queen.all(pocket => position.beads[pocket] is :fresh)
    and @garden.all(pocket => position.beads[pocket] is :damp)
}

// Where a player ends up after these moves, or none if one of them is refused.
pub spec fn played(mound: Mound, start: Position, moves: [Move]) -> Position? {
  last = moves.last() else return start
  before = try played(mound, start, moves[..moves.size - 1])
  if mound.fits(before) and mound.turn(before, last) returns after { after } else { none }
}

pub spec fn wins(mound: Mound, start: Position, moves: [Move]) -> Bool {
  played(mound, start, moves) is some(end) and mound.fits(end) and mound.is_won(end)
}

// A list of moves with no limit on its length, as taking moves back makes a game longer.
pub spec data Game { moves: List<Move> }

pub spec fn can_be_won(mound: Mound, position: Position) -> Bool {
  any game: Game { wins(mound, position, game.moves) }
}

// A turn ends as it would have if the plugs already stood so, and the termites had rested.
pub proof fn a_turn_is_a_carry_and_a_wait(mound: Mound, before: Position, move: Move) {
  require mound.fits(before)
  claim if mound.turn(before, move) returns after {
    mound.turn(Position { ..before, is_plugged: after.is_plugged }, :wait) == after
  }
}

// A game is its first move, and then the game that's played from there.
pub proof fn games_begin_with_a_turn(mound: Mound, start: Position, moves: [Move]) {
  require mound.fits(start), moves.size > 0
  claim if mound.turn(start, moves[0]) returns there {
    played(mound, start, moves) == played(mound, there, moves[1..])
  } else {
    played(mound, start, moves) is none
  }

  if moves.size > 1 {
    games_begin_with_a_turn(mound, start, moves[..moves.size - 1])
  }
}

// No move can spoil a game, since three more turns take it back.
pub proof fn no_turn_spoils_a_game(mound: Mound, before: Position, move: Move) {
  require mound.fits(before), mound.open_loop(before.is_plugged) is not none
  require can_be_won(mound, before)
  claim if mound.turn(before, move) returns after { can_be_won(mound, after) }

  if mound.turn(before, move) returns after {
    back = [Move.wait, opposite(move), :wait]
    three_turns_take_one_back(mound, before, move, after)
    prove every game: Game {
      if wins(mound, before, game.moves) { can_be_won(mound, after) }
    } by {
      games_join_up(mound, after, back, before, game.moves)
    }
  }
}

// The loop that the air flows round, and that the pictures light, never crosses a plug.
pub proof fn plugs_stop_the_air(mound: Mound, is_plugged: [Bool], vent: Vent) {
  require vent < mound.tunnels.vents.size, is_plugged.get(vent) == true
  claim if mound.open_loop(is_plugged) is some(ring) {
    not ring.runs_between(mound.tunnels.vents[vent].one, mound.tunnels.vents[vent].other)
  }

  // The loop only takes open steps, and no other passage runs beside a vent.
  prove not mound.tunnels.is_open(
    is_plugged,
    mound.tunnels.vents[vent].one,
    mound.tunnels.vents[vent].other,
  )
}

// Whatever move was just made, waiting out the next phase puts every bead back where it was. So a
// day and a night with no plug moved between them change nothing, in either order.
pub proof fn waiting_undoes_a_turn(mound: Mound, before: Position, move: Move) {
  require mound.fits(before)
  claim if mound.turn(before, move) returns after {
    mound.turn(after, :wait) == Position { ..before, is_plugged: after.is_plugged }
  } by {
    if mound.turn(before, move) returns after and mound.turn(after, :wait) returns again {
      if mound.open_loop(after.is_plugged) is some(ring) {
        air.flows_cancel(ring, before.phase, mound.breath, before.beads, after.beads, again.beads)
      }
    }
  }
}
