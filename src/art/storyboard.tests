import ../game { Air, Move }
import ../growing { Scale }
import ../story { Story }

// Plays the solver's answer after these moves.
fn solved(seed: u64, scale: Scale, first: [Move]) -> Telling {
  puzzle = growing.grow(seed, scale)
  var tale = Story(puzzle.mound, puzzle.start)
  for move in first { tale.play(move) }
  for move in puzzle.answer_from(tale.latest().position) { tale.play(move) }
  Telling { seed, scale, par_days: puzzle.par_days(), tale, traced: tale.wanderer() }
}

fn panels_in(svg: Str) -> List<Text> {
  svg.split_text(`<g class="panel"`).map(panel => "{panel}").split_off(1)
}

// The rest of the element that puts this figure at this point.
fn figure_at(panel: Str, figure: Str, point: Point) -> Text? {
  rest = try panel.cut_text("href='#{figure}' transform='translate({point.text()})").1
  "{rest.cut('>').0}"
}

table paint(air: Air) -> Str {
  :fresh => "#8fe6ff"
  :damp  => "#86cf45"
  :stale => "#b3a398"
}

test "each panel shows the beads and plugs where the rules put them" {
  (seed, scale) = each((u64(each(0..8)), Scale.small), (u64(each(0..2)), Scale.medium))
  telling = solved(seed, scale, [:wait, :wait])
  mound = telling.tale.mound
  var rng = random.new(seed), position = telling.tale.start.position
  plan = Plan(edit rng, mound)
  var drawn = panels_in(draw(telling))
  _ = drawn.pop()  // The detour has a test of its own.
  expect drawn.size == telling.tale.turns.size + 1

  for at, panel in drawn {
    move = telling.tale.turns.get(at)?.move
    expect panel.count("'#bead'") == position.beads.size
    for pocket, air in position.beads {
      expect (figure_at(panel, "bead", plan.pockets[pocket]) else "").contains(paint(air))
    }

    expect panel.count("'#plug'") == scale.plugs
    expect panel.contains("'#crew'") == (move is some(:carry(_, _)))
    for vent, passage in mound.tunnels.vents {
      is_lifted = move is some(:carry(from, _)) and from == vent
      is_awaited = move is some(:carry(_, to)) and to == vent
      has_plug = figure_at(panel, "plug", plan.middle(passage)) is not none
      expect has_plug == (position.is_plugged[vent] and not is_lifted)
      expect (figure_at(panel, "socket", plan.middle(passage)) is not none) == is_awaited
    }

    if move is some(next) { position = mound.turn(position, next) }
  }
}

test "the traced bead's legs are marked turn by turn, and then all together" {
  telling = solved(u64(each(0..8)), :small, [])
  (tale, traced) = (telling.tale, telling.traced)
  var rng = random.new(telling.seed), moved = 0
  plan = Plan(edit rng, tale.mound)
  drawn = panels_in(draw(telling))
  for at, turn in tale.turns {
    pocket = story.pocket_of(turn.after.beads, traced)
    has_moved = turn.after.ring.pockets.has(pocket)
    expect (figure_at(drawn[at], "hoop", plan.pockets[pocket]) is not none) == has_moved
    if has_moved { moved += 1 }
  }

  detour = drawn[tale.turns.size + 1]
  expect figure_at(detour, "hoop", plan.pockets[traced.home]) is not none
  expect detour.count("'#dart'") == moved
  expect detour.contains(telling.detour())
}

test "the last row has as few gaps as it can" {
  expect [1, 4, 5, 6, 8, 10, 12, 14].map(columns_for) == [1, 4, 5, 3, 4, 5, 4, 5]
}
