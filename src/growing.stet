// Grows a puzzle from a seed.
import random { Rng }
import ./air { Breath, Pocket }
import ./digging
import ./game { Air, Mound, Move, Position }
import ./shortest { is_shortest_win, takes }
import ./solver
import ./tunnels { Tunnels }

// `pairs` counts the fresh beads, and so the damp ones too.
pub table Scale | rows: Int | plugs: Int | pairs: Int | fewest_days: Int | most_days: Int {
  small         | 4         | 1          | 1          | 2                | 4
  medium        | 5         | 2          | 2          | 4                | 6
  large         | 6         | 3          | 2          | 4                | 5
}

// There's no way to make a puzzle that can't be won.
pub type Puzzle { pub readonly mound: Mound, pub readonly start: Position, answer: List<Move> }
  claim is_shortest_win(@mound, @start, @answer)
  claim game.can_be_won(@mound, @start)
  claim @start.phase is :day

pub fn Puzzle.par_days(self) -> Int {
  claim takes(@mound, @start, 2 * result)

  // A game begins and is won at a dawn, so it takes whole days.
  proof shortest.days_and_nights_alternate(@mound, @start, @answer)
  @answer.size / 2
}

// A shortest win from a position that the player has come to.
pub fn Puzzle.answer_from(self, position: Position) -> List<Move> {
  proved require game.can_be_won(@mound, position)
  claim is_shortest_win(@mound, position, result)

  if position == @start { return @answer }
  answer = solver.solve(@mound, position)

  // This is what rules out the panic below.
  prove answer is not none
  answer else panic("the solver finds a win if there is one")
}

// The same mound and first dawn, with the air moving this far. Returns none if it then can't be
// won, as when every loop's length is a multiple of the breath, and a bead always skips its room.
pub fn Puzzle.with_breath(self, breath: Breath) -> Puzzle? {
  claim (result is not none) == game.can_be_won(@mound.with_breath(breath), @start)
  claim if result is some(puzzle) {
    identical(puzzle.mound, @mound.with_breath(breath)) and puzzle.start == @start
  }

  claim if breath == @mound.breath { identical(result, some(self)) }

  if breath == @mound.breath { return self }
  mound = @mound.with_breath(breath)
  Puzzle { mound, start: @start, answer: try solver.solve(mound, @start) }
}

// Tries one mound after another, until the solver finds one that's neither trivial nor tedious.
pub fn grow(seed: u64, scale: Scale) -> Puzzle {
  claim 2 * scale.fewest_days <= result.answer.size <= 2 * scale.most_days

  var rng = random.new(seed)
  loop {
    tunnels = digging.dig(edit rng, scale.rows, scale.plugs) else continue
    mound = furnish(edit rng, tunnels, scale) else continue
    start = first_dawn(edit rng, mound)
    answer = solver.solve(mound, start, max_turns: 2 * scale.most_days) else continue
    puzzle = Puzzle { mound, start, answer }
    if puzzle.par_days() >= scale.fewest_days { return puzzle }
  }
}

// Puts the queen on the bottom row, and the garden somewhere between her and the chimney.
fn furnish(edit rng: Rng, tunnels: Tunnels, scale: Scale) -> Mound? {
  sites = tunnels.sites
  bottom = sites[sites.size - 1].row
  rooms = if scale.pairs == 1 {
    List.filled_by(sites.size, pocket => [Pocket(pocket)].list())
  } else {
    tunnels.passages.map(passage => [passage.one, passage.other].sorted())
  }

  queen = try rng.choice(rooms.filter(room => room.all(pocket => sites[pocket].row == bottom)))
  garden =
    try rng.choice(rooms.filter(room => room.all(pocket => 0 < sites[pocket].row < bottom - 1)))

  // With a breath of 1, the answer is mostly one plug carried to and fro, and it's slow to find.
  Mound(tunnels, rng.between(2, 3), queen, garden)
}

// Fresh air has just come in at the chimney, and the queen has breathed her own air damp.
fn first_dawn(edit rng: Rng, mound: Mound) -> Position {
  var beads = List.filled(mound.tunnels.sites.size, Air.stale)
  for chimney, pocket in mound.queen {
    beads[chimney] = :fresh
    beads[pocket] = :damp
  }

  is_plugged = rng.choice(mound.pluggings()) else panic("any network with a fork can be plugged")
  Position { beads, is_plugged, phase: :day }
}
