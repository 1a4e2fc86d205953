import ../growing { Scale }
import ../hints { Advice }
import ../report { Telling }
import ../samples { puzzle_of }
import ./reading {
  Board, Element, Game, Picture, board_of, each_board, each_busy_board, is_in_frame, solved,
}

// The left, top, right and bottom of each figure in materials.svg that has a termite in it.
table bounds(href: Str) -> (Int, Int, Int, Int)? {
  "#termite"                         => (-20, -22, 23, 1)
  "#gatherer" or "#flipped-gatherer" => (-20, -12, 23, 12)
  "#sleeper"                         => (-20, -41, 33, 7)
  "#crew"                            => (-39, -14, 37, 29)
  else                               => none
}

// Closely spaced points all over the picture's termites, and the plug that they carry.
fn trodden(panel: Picture) -> List<Point> {
  var points = List<Point>()
  for at, element in panel.elements {
    (left, top, right, bottom) = bounds(element.attribute("href")) else continue
    for across in 0..=8 {
      for down in 0..=4 {
        point = element.applied_to(Point {
          x: F64(left + (right - left) * across / 8),
          y: F64(top + (bottom - top) * down / 4),
        })

        // A crew is placed by the group that it's in.
        is_crew = element.attribute("href") == "#crew"
        points.push(if is_crew { panel.elements[at - 1].applied_to(point) } else { point })
      }
    }
  }

  points
}

fn expect_names_untrodden(board: Board) {
  for panel in board.panels {
    points = trodden(panel)
    for name in panel.bead_names() { expect points.all(point => name.gap_to(point) > 0.0) }
  }
}

test "the crews of mound 213 keep off the names" {
  expect_names_untrodden(board_of(solved(213, :medium, [])))
}

test "no termite treads on a bead's name" {
  set_time_limit(120s)
  expect_names_untrodden(each_busy_board())
}

fn gatherers(panel: Picture) -> List<Element> {
  panel.figures("gatherer") + panel.figures("flipped-gatherer")
}

test "termites can gather at any vent, facing it and off the names" {
  set_time_limit(120s)
  board = reading.board(u64(each(0..10)), each(Scale.all), each(0, 3), false)
  tale = board.telling.tale
  advice = hints.advise(tale, 1)
  for vent, passage in tale.mound.tunnels.vents {
    nudged = board_of(Telling { ..board.telling, advice: Advice { ..advice, nudge: :lift(vent) } })
    expect_names_untrodden(nudged)
    (crowd, plug) = (gatherers(nudged.panels[tale.turns.size]), board.plan.middle(passage))
    expect crowd.size >= 2
    expect crowd.all(termite => termite.applied_to(Point { x: 20.0, y: 0.0 }).distance(plug) < 20.0)
  }
}

// All that's painted in the panel where the moves end, apart from its caption.
fn ending(board: Board) -> List<Element> {
  var painted = board.panels[board.telling.tale.turns.size].elements[1..].filter(
    it => not it.source.starts_with("/") and not it.source.starts_with("g ")
  )
  _ = painted.pop()
  painted
}

// What the second board adds to the first one's ending. It may not change or remove anything.
fn added(plainer: Board, fuller: Board) -> Picture {
  (before, after) = (ending(plainer), ending(fuller))
  expect after.filter(element => before.has(element)) == before
  Picture { elements: after.filter(element => not before.has(element)) }
}

test "level 1 adds nothing to the ending, level 2 just termites, and level 3 the way to go" {
  set_time_limit(120s)
  board = each_board()
  tale = board.telling.tale
  (first, second, third) = (board.hinted(1), board.hinted(2), board.hinted(3))
  (crowd, marks) = (added(first, second), added(second, third))
  expect added(board, first).elements == []
  expect_names_untrodden(third)

  puzzle = puzzle_of(board.telling.seed, board.telling.scale, tale.mound.breath)
  vents = tale.mound.tunnels.vents.map(vent => board.plan.middle(vent))
  match puzzle.answer_from(tale.latest().position).first() {
    none => expect crowd.elements == [] and marks.elements == []
    some(:wait) => {
      expect crowd.elements.map(it => it.attribute("href")) == ["#sleeper", "#sleeper"]
      expect marks.elements == []
    }
    some(:carry(from, to)) => {
      expect crowd.elements.size == gatherers(crowd).size and crowd.elements.size >= 2
      expect crowd.elements.all(termite => termite.point().distance(vents[from]) < 39.0)
      expect marks.elements.size == 3 and marks.places_of("socket") == [vents[to].text()]
      expect marks.places_of("patch") == [vents[to].text()]
      [trail] = marks.lines_of("#c4231a") else panic("footprints lead the way")
      expect trail.starts_with("M{vents[from].text()}C") and trail.ends_with(" {vents[to].text()}")
    }
  }
}

fn expect_termites_in_frame(board: Board) {
  for panel in board.panels {
    expect trodden(panel).first_where(point => not is_in_frame(point, 0.0)) is none
    expect panel.figures("plug").all(plug => is_in_frame(plug.point(), 22.5))
  }
}

test "a crew whose vents are at the mound's side stays inside its panel" {
  (seed, scale) = each((u64(27), Scale.medium), (u64(478), Scale.large))
  expect_termites_in_frame(board_of(solved(seed, scale, [])))
}

test "in any game, every termite and plug is inside its panel, and off the names" (game: Game) {
  set_time_limit(120s)
  for board in game.boards() {
    expect_termites_in_frame(board)
    expect_names_untrodden(board)
  }
}
