// A game as it was played, with each bead followed by name.
import ./air { Phase, Pocket, Ring }
import ./game { Air, Mound, Move, Position, can_be_won }

// A bead is known by the pocket that it started in.
pub data Bead { home: Pocket }

// The mound at one dawn or dusk.
pub data Snapshot {
  position: Position,
  beads: List<Bead>,  // which bead is in each pocket
  ring: Ring,         // the open loop
}

// A move, and the day or night that followed it.
pub data Turn { day: Int, phase: Phase, move: Move, after: Snapshot }

pub type Story {
  pub readonly mound: Mound,
  pub readonly start: Snapshot,
  pub readonly turns: List<Turn>,
}
  claim every pocket, bead in @start.beads { bead.home == pocket }
  claim is_faithful(@mound, @start, @start)
  claim every turn in @turns { is_faithful(@mound, @start, turn.after) }
  claim every at, turn in @turns {
    follows(@mound, if at == 0 { @start } else { @turns[at - 1].after }, turn)
  }

  // A player is never stuck.
  claim if can_be_won(@mound, @start.position) {
    every turn in @turns { can_be_won(@mound, turn.after.position) }
  }

// What's drawn is what the rules judge. Each of the start's beads is in one pocket, where the
// position has air of its colour, and the ring is the loop that the plugs leave open.
pub spec fn is_faithful(mound: Mound, start: Snapshot, now: Snapshot) -> Bool {
  mound.fits(now.position)
    and mound.open_loop(now.position.is_plugged) == now.ring
    and now.beads.size == now.position.beads.size
    and is_permutation(now.beads, start.beads)
    and (every pocket, bead in now.beads {
      start.position.beads.get(bead.home) == now.position.beads[pocket]
    })
}

// The turn is the one that the rules make of its move. The named beads flow too, so that two of one
// colour can't change places.
pub spec fn follows(mound: Mound, before: Snapshot, turn: Turn) -> Bool {
  mound.fits(before.position)
    and mound.turn(before.position, turn.move) returns position
    and position == turn.after.position
    and turn.phase == before.position.phase
    and turn.after.ring.fits(before.beads.size)
    and before.beads.size == turn.after.beads.size
    and air.has_flowed(turn.after.ring, turn.phase, mound.breath, before.beads, turn.after.beads)
}

pub fn Story.new(mound: Mound, position: Position) -> Story {
  require mound.fits(position)
  claim identical(result.mound, mound) and result.start.position == position
  claim result.turns.is_empty()

  beads = List.filled_by(position.beads.size, home => Bead { home })
  Story { mound, start: Snapshot { position, beads, ring: ring_of(mound, position) }, turns: [] }
}

fn ring_of(mound: Mound, position: Position) -> Ring {
  mound.open_loop(position.is_plugged) else panic("a loop is open at the start and after any turn")
}

// The mound after this many turns.
pub fn Story.at(self, turns: Int) -> read Snapshot {
  if turns == 0 { @start } else { @turns[turns - 1].after }
}

pub fn Story.latest(self) -> read Snapshot {
  claim result == (@turns.last()?.after else @start)

  @at(@turns.size)
}

pub fn Story.is_won(self) -> Bool { @mound.is_won(@latest().position) }

// Fails with the rules' refusal, and then changes nothing.
pub fn Story.play(edit self, move: Move) {
  claim succeeds == (@mound.turn((old self).latest().position, move) returns _)
  claim if fails { identical(self, old self) }
  claim identical(@mound, old @mound) and @start == old @start
  claim if succeeds {
    @turns.last() is some(turn) and turn.move == move and @turns == old @turns + [turn]
  }

  phase = @latest().position.phase
  position = @mound.turn(@latest().position, move)
  ring = ring_of(@mound, position)
  var beads = copy @latest().beads
  ring.flow(edit beads, phase, @mound.breath)
  prove every pocket, bead in beads {
    @start.position.beads.get(bead.home) == position.beads[pocket]
  } by {
    before = @latest()
    air.flows_keep_step(
      ring, phase, @mound.breath, before.beads, beads, before.position.beads, position.beads,
      pocket,
    )
  }

  prove if can_be_won(@mound, @start.position) { can_be_won(@mound, position) } by {
    game.no_turn_spoils_a_game(@mound, @latest().position, move)
  }

  @turns.push(Turn {
    day: @turns.size / 2 + 1,
    phase,
    move,
    after: Snapshot { position, beads, ring },
  })
}

pub fn Turn.title(self) -> Text { "{@phase.title} {@day}" }

pub fn Story.air_of(self, bead: Bead) -> Air { @start.position.beads[bead.home] }

// Fresh beads are F1, F2 and so on, and damp ones D1, D2. Stale beads have no names.
pub fn Story.name_of(self, bead: Bead) -> Text? {
  air = @air_of(bead)
  number = @start.position.beads[..bead.home].count(other => other == air) + 1
  match air {
    :fresh => "F{number}"
    :damp => "D{number}"
    :stale => none
  }
}

pub fn Story.named_beads(self) -> List<Bead> {
  @start.beads.filter(bead => @name_of(bead) is not none)
}

pub fn pocket_of(beads: [Bead], bead: Bead) -> Pocket {
  beads.find(bead) else panic("a bead was lost")
}

// The pockets that the bead passes through in the turn with this index, including the first and
// the last. There's just one if it's off the loop.
pub fn Story.leg(self, bead: Bead, turn: Int) -> List<Pocket> {
  var beads = copy @at(turn).beads
  var pockets: List<Pocket> = [pocket_of(beads, bead)]
  for _ in 0..@mound.breath {
    @turns[turn].after.ring.flow(edit beads, @turns[turn].phase, 1)
    pockets.push(pocket_of(beads, bead))
  }

  pockets.dedup()
  pockets
}

// Every pocket that the bead has passed through, in order.
pub fn Story.journey(self, bead: Bead) -> List<Pocket> {
  var pockets: List<Pocket> = [bead.home]
  for turn in 0..@turns.size { pockets.extend(@leg(bead, turn)[1..]) }
  pockets
}

// How many steps the bead has taken, and how few would have brought it to the same pocket.
pub data Detour { steps: Size, needed: Size } where needed <= steps

pub fn Detour.wasted(self) -> Size { @steps - @needed }

pub fn Story.detour(self, bead: Bead) -> Detour {
  journey = @journey(bead)
  Detour {
    steps: journey.size - 1,
    needed: @mound.tunnels.distance(bead.home, journey[journey.size - 1]),
  }
}

// The named bead that has wasted the most steps. A tie goes to the one that has taken more, and
// then to the first of F1, F2, D1 and D2.
pub fn Story.wanderer(self) -> Bead {
  claim @named_beads().has(result)
  claim every bead in @named_beads() { @detour(bead).wasted() <= @detour(result).wasted() }

  // A bead that hasn't stirred is never chosen over one that has.
  claim every bead in @named_beads() {
    if @detour(bead).steps > 0 { @detour(result).steps > 0 }
  }

  // Beads of one colour are listed in the order of their names, and `max_by` keeps the first.
  @named_beads().max_by(bead => {
    detour = @detour(bead)
    (detour.wasted(), detour.steps, @air_of(bead) is :fresh)
  }) else panic("every bead is stale")
}
