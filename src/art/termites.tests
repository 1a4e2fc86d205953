import random
import ../growing { Scale }
import ../samples { puzzle_of }
import ./boards { Board, Game, aimless, each_board, each_busy_board, played, solved, staged }
import ./model { Plan }
import ./reading { Element, Picture, is_in_frame, trodden }

fn expect_names_untrodden(board: Board) {
  for panel in board.panels {
    points = trodden(panel)
    for name in panel.bead_names() { expect points.all(point => name.gap_to(point) > 0.0) }
  }
}

test "the crews of mound 213 keep off the names" { expect_names_untrodden(solved(213, :medium)) }

test "no termite treads on a bead's name" {
  set_time_limit(120s)
  expect_names_untrodden(each_busy_board())
}

fn gatherers(panel: Picture) -> List<Element> {
  panel.figures("gatherer") + panel.figures("flipped-gatherer")
}

test "termites can gather at any vent, facing it and off the names" {
  set_time_limit(120s)
  board = aimless(u64(each(0..10)), each(Scale.all), each(0, 3))
  tale = board.telling.tale
  for vent, passage in tale.mound.tunnels.vents {
    nudged = board.nudged(:lift(vent))
    expect_names_untrodden(nudged)
    (crowd, plug) = (gatherers(nudged.panels[tale.turns.size]), board.plan.middle(passage))
    expect not crowd.is_empty()
    expect crowd.all(termite => termite.applied_to(Point { x: 20.0, y: 0.0 }).distance(plug) < 20.0)
  }
}

// Some termites are round the plug in this vent, and none could be taken to be at another.
fn expect_gathered_at(board: Board, vent: Int) {
  tale = board.telling.tale
  (panel, plug) = (board.panels[tale.turns.size], board.plan.middle(tale.mound.tunnels.vents[vent]))
  expect not gatherers(panel).is_empty()
  for other in panel.figures("plug").filter(it => it.place() != plug.text()) {
    expect gatherers(panel)
      .all(it => it.point().distance(plug) < it.point().distance(other.point()))

    // A plug is 28 by 42.
    (middle, along) = (other.point(), other.applied_to(Point { x: 1.0, y: 0.0 }))
    expect trodden(panel).all(point => {
      angle = (middle.bearing(point) - middle.bearing(along)).to_radians()
      reach = middle.distance(point)
      (reach * angle.cos()).abs() > 14.0 or (reach * angle.sin()).abs() > 21.0
    })
  }
}

test "a hint's termites keep off the plug that's next to the one to lift" {
  expect_gathered_at(played(1096, :large, "g-f b-h").hinted(each(2, 3)), 5)
}

test "in any game, a hint's termites are at the plug to lift, and at no other" (game: Game) {
  set_time_limit(120s)
  for board in game.boards() {
    if board.telling.advice?.nudge is some(:carry(from, _)) { expect_gathered_at(board, from) }
  }
}

test "termites find room at a plug that's hemmed in by other plugs and named beads" (seed: u64) {
  set_time_limit(120s)
  var rng = random.new(seed)
  mound = growing.grow(seed, :large).mound
  plan = Plan(edit rng, mound)
  vents = mound.tunnels.vents.map(passage => plan.middle(passage))
  for vent, plug in vents {
    is_plugged = mound.pluggings().filter(it => it[vent]).min_by(it => {
      List.filled_by(it.size, other => F64(Int(it[other])) * vents[other].distance(plug)).sum()
    }) else panic("any vent can be plugged")

    nearest = List
      .filled_by(plan.pockets.size, pocket => Size(pocket))
      .sorted_by(pocket => plan.pockets[pocket].distance(plug))
    board = staged(seed, :large, mound, is_plugged, nearest).nudged(:lift(vent))
    expect_gathered_at(board, vent)
    expect_names_untrodden(board)
  }
}

test "termites are smaller only where no full-grown one fits" {
  (distance, scale) = each((80.0, 1.0), (70.0, 0.75), (58.0, 0.5))
  plug = Point { x: 200.0, y: 200.0 }
  ring =
    List.filled_by(36, at => Disc { middle: plug.stepped(10.0 * F64(at), distance), radius: 17 })
  expect stances(plug, [], ring).all(it => it.scale == scale)
}

// All that's painted in the panel where the moves end, apart from its caption.
fn ending(board: Board) -> List<Element> {
  var painted = board.panels[board.telling.tale.turns.size].elements[1..].filter(
    it => not it.source.starts_with("/") and not it.source.starts_with("g ")
  )
  _ = painted.pop()
  painted
}

// What the second board adds to the first one's ending. It may not change or remove anything.
fn added(plainer: Board, fuller: Board) -> Picture {
  (before, after) = (ending(plainer), ending(fuller))
  expect after.filter(element => before.has(element)) == before
  Picture { elements: after.filter(element => not before.has(element)) }
}

test "level 1 adds nothing to the ending, level 2 just termites, and level 3 the way to go" {
  set_time_limit(120s)
  board = each_board()
  tale = board.telling.tale
  (first, second, third) = (board.hinted(1), board.hinted(2), board.hinted(3))
  (crowd, marks) = (added(first, second), added(second, third))
  expect added(board, first).elements == []
  expect_names_untrodden(third)

  puzzle = puzzle_of(board.telling.seed, board.telling.scale, tale.mound.breath)
  vents = tale.mound.tunnels.vents.map(vent => board.plan.middle(vent))
  match puzzle.answer_from(tale.latest().position).first() {
    none => expect crowd.elements == [] and marks.elements == []
    some(:wait) => {
      expect crowd.elements.map(it => it.attribute("href")) == ["#sleeper", "#sleeper"]
      expect marks.elements == []
    }
    some(:carry(from, to)) => {
      expect crowd.elements.size == gatherers(crowd).size and crowd.elements.size >= 2
      expect crowd.elements.all(termite => termite.point().distance(vents[from]) < 39.0)
      expect marks.elements.size == 3 and marks.places_of("socket") == [vents[to].text()]
      expect marks.places_of("patch") == [vents[to].text()]
      [trail] = marks.lines_of("#c4231a") else panic("footprints lead the way")
      expect trail.starts_with("M{vents[from].text()}C") and trail.ends_with(" {vents[to].text()}")
    }
  }
}

fn expect_termites_in_frame(board: Board) {
  for panel in board.panels {
    expect trodden(panel).first_where(point => not is_in_frame(point, 0.0)) is none
    expect panel.figures("plug").all(plug => is_in_frame(plug.point(), 22.5))
  }
}

test "a crew whose vents are at the mound's side stays inside its panel" {
  (seed, scale) = each((u64(27), Scale.medium), (u64(478), Scale.large))
  expect_termites_in_frame(solved(seed, scale))
}

test "in any game, every termite and plug is inside its panel, and off the names" (game: Game) {
  set_time_limit(120s)
  for board in game.boards() {
    expect_termites_in_frame(board)
    expect_names_untrodden(board)
  }
}
