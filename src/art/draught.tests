import random
import ../growing
import ../plain { in_flow_order }
import ./boards { Board, Game, each_board, played, staged }
import ./reading { Element, Picture, dotted, gap, trodden }

const orange = "#f08a24"
const pink = "#ff4fa3"

// The arrows that lie on top of the line of this colour.
fn arrows_on(panel: Picture, colour: Str) -> List<Element> {
  line = panel.elements.find_where(element => element.attribute("stroke") == colour) else return []
  panel.elements[line + 1..]
    .chunks_by(it => it.attribute("href"))[0]
    .filter(it => it.attribute("href") == "#arrow")
}

fn expect_arrows(board: Board, arrows: [Element], steps: [(Size, Size)]) {
  expect arrows.size == steps.size
  for (from, to) in steps {
    expect arrows.any(arrow => {
      arrow.point().distance(board.halfway(from, to)) < 0.2
        and arrow.heads(board.plan.pockets[from], board.plan.pockets[to])
    })
  }
}

fn steps_along(way: [Size]) -> List<(Size, Size)> {
  List.filled_by(way.size - 1, at => (way[at], way[at + 1]))
}

test "the loop that's lit is the one the move leaves open, and its arrows go the air's way" {
  board = each_board()
  (turns, vents) = (board.telling.tale.turns.size, board.telling.tale.mound.tunnels.vents)
  for index, panel in board.panels[..turns + 1] {
    ring = in_flow_order(board.scenes[min(index + 1, turns)].ring, index)

    // The line may start anywhere on the loop, and be drawn in either direction.
    [lit] = panel.lines_of(orange) else panic("one loop is lit")
    rounds = List.filled_by(ring.size, first => (copy ring[first..]) + ring[..first + 1])
    expect rounds.any(round => lit == board.path(round) or lit == board.path(round.reversed()))

    // A vent has its letter in place of an arrow.
    steps = steps_along(ring + [ring[0]]).filter(((a, b)) => not vents.any(it => it.joins(a, b)))
    expect_arrows(board, arrows_on(panel, orange), steps)
  }
}

// Whether an arrow is big enough to make out, and is clear of the beads, plugs, termites and words.
fn is_plain_to_see(panel: Picture, at: Int) -> Bool {
  arrow = panel.elements[at]
  corners =
    [(-4.0, -6.0), (4.0, 0.0), (-4.0, 6.0)].map(((x, y)) => arrow.applied_to(Point { x, y }))
  (line, scale) = (dotted(corners), corners[0].distance(corners[2]) / 12.0)
  var discs = panel.figures("plug").map(plug => (plug.point(), 21.0))
  discs.extend(trodden(panel).map(point => (point, 3.0)))
  for element in panel.elements {
    if element.attribute("fill") == pink { discs.push((element.point(), element.number("r"))) }
    radius = match element.attribute("href") {
      "#bead" => 15.0
      "#rim" => 17.4
      else => continue
    }

    discs.push(
      (element.point(), element.applied_to(Point { x: radius, y: 0.0 }).distance(element.point()))
    )
  }

  // The pink line or the footprints may be painted over it.
  for later in panel.elements[at..].filter(element => element.source.starts_with("path ")) {
    discs.extend(later.course().map(point => (point, later.number("stroke-width") / 2.0)))
  }

  scale > 0.69
    and discs.all(((middle, radius)) => gap(middle, line) > radius + 2.25 * scale)
    and panel.labels().all(label => line.all(point => label.gap_to(point) > 2.25 * scale))
}

fn expect_air_shown(board: Board) {
  turns = board.telling.tale.turns.size
  for index, panel in board.panels[..turns + 1] {
    ring = in_flow_order(board.scenes[min(index + 1, turns)].ring, index)
    var is_shown = false
    for at, arrow in panel.elements {
      if arrow.attribute("href") != "#arrow" { continue }
      expect steps_along(ring + [ring[0]]).any(((a, b)) => {
        (from, to) = (board.plan.pockets[a], board.plan.pockets[b])
        slack = from.distance(arrow.point()) + arrow.point().distance(to) - from.distance(to)
        slack < 0.01 and arrow.heads(from, to)
      })

      is_shown = is_shown or is_plain_to_see(panel, at)
    }

    expect is_shown
  }
}

test "a loop that's all vents shows the air's way" { expect_air_shown(played(26, :large)) }

test "in any game, each lit loop has an arrow in plain view, and none points wrong" (game: Game) {
  set_time_limit(120s)
  for board in game.boards() { expect_air_shown(board) }
}

test "the tightest loops have an arrow in plain view, with every named bead on them" (seed: u64) {
  set_time_limit(120s)
  mound = growing.grow(seed, :large).mound
  var rng = random.new(seed)
  for is_plugged in mound.pluggings() {
    var pockets = copy (mound.open_loop(is_plugged) else panic("it has a loop")).pockets
    if pockets.size > 5 { continue }
    rng.shuffle(edit pockets)
    board = staged(seed, :large, mound, is_plugged, pockets)
    expect_air_shown(board)
    for vent in 0..is_plugged.size {
      if is_plugged[vent] { expect_air_shown(board.nudged(:lift(vent))) }
    }
  }
}

test "the pink thread is the traced bead's next steps" {
  board = each_board()
  for index, leg in plain.legs(board.telling.tale, board.telling.traced_name()) {
    panel = board.panels[index]
    expect_arrows(board, arrows_on(panel, pink), steps_along(leg))
    if leg.size == 1 {
      expect panel.lines_of(pink) == [] and panel.places_of("hoop") == []
    } else {
      expect panel.lines_of(pink) == [board.path(leg)]
      expect panel.places_of("hoop") == [board.plan.pockets[leg[leg.size - 1]].text()]
    }
  }
}
