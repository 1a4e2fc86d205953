import ../air { Breath }
import ../growing { Scale }
import ../plain
import ./boards { Board, at_par, each_busy_board, solved }
import ./reading { Picture, dotted, gap, is_in_frame }

test "a detour that doubles back has a pin for each of its arrows" {
  (seed, scale, breath, arrows) = each((u64(6), Scale.large, 1, 9), (u64(490), Scale.medium, 2, 7))
  [.., detour] = solved(seed, scale, breath: breath).panels else panic("it has panels")
  expect detour.figures("dart").size == arrows
  expect detour.labels().count(label => label.words().to_int() is not none) == arrows
}

data DrawnArrow { colour: Text, shaft: List<Point>, head: List<Point> }
data DrawnPin { colour: Text, day: Text, middle: Point }

fn arrows_in(detour: Picture) -> List<DrawnArrow> {
  var all = List<DrawnArrow>()
  for at, dart in detour.elements {
    if dart.attribute("href") != "#dart" { continue }
    head = [(9.0, 0.0), (-7.0, -10.0), (-7.0, 10.0), (9.0, 0.0)]
    all.push(DrawnArrow {
      colour: dart.attribute("fill"),
      shaft: detour.elements[at - 1].course(),
      head: dotted(head.map(((x, y)) => dart.applied_to(Point { x, y }))),
    })
  }

  all
}

fn pins_in(detour: Picture) -> List<DrawnPin> {
  detour.elements.filter(it => it.attribute("r") == "11").map(disc => DrawnPin {
    colour: disc.attribute("fill"),
    day: detour.words_at(disc.point()).join(" "),
    middle: disc.point(),
  })
}

// The thin white lines, each from a pin to an arrow.
fn tethers_in(detour: Picture) -> List<List<Point>> {
  detour.lines_of("#fff").map(path => reading.points_in(path))
}

fn Board.detour(self) -> read Picture { @panels[@panels.size - 1] }

fn expect_pins_clear(board: Board) {
  (arrows, pins) = (arrows_in(board.detour()), pins_in(board.detour()))
  end = board.scenes[board.scenes.size - 1].pocket_of(board.telling.traced_name())
  for at, pin in pins {
    expect is_in_frame(pin.middle, 11.0)
    expect arrows.all(arrow => gap(pin.middle, arrow.head) > 11.0)
    expect pins[..at].all(other => other.middle.distance(pin.middle) > 22.0)
    expect board.plan.pockets[end].distance(pin.middle) > 35.0
    expect board.detour().bead_names().all(name => name.gap_to(pin.middle) > 12.5)
  }
}

// Each arrow has its day's pin, and there's no doubt about which arrow a pin is for.
fn expect_every_day(board: Board) {
  (arrows, pins) = (arrows_in(board.detour()), pins_in(board.detour()))
  var days = List<Text>(), tethers = tethers_in(board.detour())
  for index, leg in plain.legs(board.telling.tale, board.telling.traced_name()) {
    if leg.size > 1 { days.push("{index / 2 + 1}") }
  }

  expect pins.map(pin => pin.day) == days
  expect pins.map(pin => pin.colour) == arrows.map(arrow => arrow.colour)
  for at, pin in pins {
    var foot = pin.middle
    if tethers.find_where(tether => tether[0] == pin.middle) is some(found) {
      foot = tethers.remove(found)[1]
      expect 20.0 < foot.distance(pin.middle) < 100.0
      for point in dotted([pin.middle, foot]) {
        expect pins.all(other => other == pin or other.middle.distance(point) > 11.0)
        expect board.detour().bead_names().all(name => name.gap_to(point) > 1.0)
      }
    }

    expect gap(foot, arrows[at].shaft) < 0.3

    // A shaft is 7 thick, and a tether's white knot is 6 across.
    for other, arrow in arrows {
      if other == at or arrow.colour != pin.colour { continue }
      expect gap(foot, arrow.shaft) > 6.5 and gap(pin.middle, arrow.shaft) > 7.0
    }
  }

  expect tethers == []
  expect_pins_clear(board)
}

fn expect_days_of_every_bead(board: Board) {
  for bead in board.telling.tale.named_beads() { expect_every_day(board.tracing(bead)) }
}

test "in any win at par, each arrow of any bead's detour has its day" (
  seed: u64,
  scale: Scale,
  breath: Breath,
) {
  set_time_limit(120s)
  if growing.grow(seed, scale).with_breath(breath) is none { return }
  expect_days_of_every_bead(at_par(seed, scale, breath))
}

// In 286 and 142 a bead takes the same step five times, and in 194 two arrows leave the same spot.
// Mound 1230 has nine tethers, and 16 and 1977 have the least room for one.
test "the most crowded wins at par have all their days" {
  set_time_limit(120s)
  (seed, scale, breath) = each(
    (u64(each(286, 849)), Scale.medium, 1),
    (u64(490), Scale.medium, 2),
    (u64(each(6, 16, 142, 194, 1230, 1977)), Scale.large, 1),
  )
  expect_days_of_every_bead(solved(seed, scale, breath: breath))
}

test "a tether doesn't run under another pin, where a bead circles one small loop" {
  expect_days_of_every_bead(at_par(192922266741515, :large, 1))
}

test "in any game, a pin is inside the panel, and off the arrowheads, names and traced bead" {
  set_time_limit(120s)
  expect_pins_clear(each_busy_board())
}
