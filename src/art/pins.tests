import ../air { Breath }
import ../growing { Scale }
import ./boards { Board, at_par, each_board, each_crowded_detour, solved }
import ./reading { dotted, gap, is_in_frame }

test "a detour that doubles back, or keeps to one small loop, has a pin for each of its arrows" {
  (seed, scale, breath, waits, arrows) =
    each((6, Scale.large, 1, 0, 9), (490, Scale.medium, 2, 0, 7), (1, Scale.medium, 3, 6, 10))
  board = solved(u64(seed), scale, "wait ".repeat(waits), breath)
  expect board.detour().arrows().size == arrows and board.detour().pins().size == arrows
}

test "in any game, an arrow that has room for its day's pin has the pin on it" {
  board = each_board()
  (panel, arrows) = (board.detour(), board.detour().arrows())
  var pins = panel.pins().reversed()

  // What a pin has to keep clear of, and by how far.
  var obstacles = panel.figures("dart").map(dart => (dart.point(), 21.0))
  obstacles.extend(panel.bead_names().map(name => (name.point(), 27.0)))
  obstacles.push((board.journeys_end(), 37.0))
  for at, (index, leg) in board.legs() {
    // In these games, only an arrow of a single step is ever too short to have room for a pin.
    spots = arrows[at].shaft
    has_room = spots.any(spot => obstacles.all(((middle, reach)) => middle.distance(spot) > reach))
    if leg.size == 2 and not has_room { continue }

    // The pin is on this arrow, and not on one beside it.
    pin = pins.pop() else panic("a leg wasn't numbered")
    expect pin.number.words() == "{index / 2 + 1}" and gap(pin.middle, spots) < 0.3
    obstacles.push((pin.middle, 24.0))
  }

  expect pins.is_empty()
}

fn expect_pins_clear(board: Board) {
  (arrows, pins) = (board.detour().arrows(), board.detour().pins())
  for at, pin in pins {
    expect is_in_frame(pin.middle, 11.0)
    expect arrows.all(arrow => gap(pin.middle, arrow.head) > 11.0)
    expect pins[..at].all(other => other.middle.distance(pin.middle) > 22.0)
    expect board.journeys_end().distance(pin.middle) > 35.0
    expect board.detour().bead_names().all(name => name.gap_to(pin.middle) > 12.5)
  }
}

// Each arrow has its day's pin, and there's no doubt about which arrow a pin is for.
fn expect_every_day(board: Board) {
  (arrows, pins) = (board.detour().arrows(), board.detour().pins())
  var tethers = board.detour().tethers()
  expect pins.map(pin => board.detour().words_at(pin.middle).join(" "))
    == board.legs().map(((index, _)) => "{index / 2 + 1}")
  expect pins.map(pin => pin.colour) == arrows.map(arrow => arrow.colour)
  for at, pin in pins {
    var foot = pin.middle
    if tethers.find_where(tether => tether[0] == pin.middle) is some(found) {
      foot = tethers.remove(found)[1]
      expect 20.0 < foot.distance(pin.middle) < 100.0
      for point in dotted([pin.middle, foot]) {
        expect pins.all(other => other == pin or other.middle.distance(point) > 11.0)
        expect board.detour().bead_names().all(name => name.gap_to(point) > 1.0)
      }
    }

    expect gap(foot, arrows[at].shaft) < 0.3

    // A shaft is 7 thick, and a tether's white knot is 6 across.
    for other, arrow in arrows {
      if other == at or arrow.colour != pin.colour { continue }
      expect gap(foot, arrow.shaft) > 6.5 and gap(pin.middle, arrow.shaft) > 7.0
    }
  }

  expect tethers == []
  expect_pins_clear(board)
}

fn expect_days_of_every_bead(board: Board) {
  for bead in board.telling.tale.named_beads() { expect_every_day(board.tracing(bead)) }
}

test "in any win at par, each arrow of any bead's detour has its day" (
  seed: u64,
  scale: Scale,
  breath: Breath,
) {
  set_time_limit(120s)
  if growing.grow(seed, scale).with_breath(breath) is none { return }
  expect_days_of_every_bead(at_par(seed, scale, breath))
}

// In 286 and 142 a bead takes the same step five times, and in 194 two arrows leave the same spot.
// Mound 1230 has nine tethers, and 16 and 1977 have the least room for one.
test "the most crowded wins at par have all their days" {
  set_time_limit(120s)
  (seed, scale, breath) = each(
    (u64(each(286, 849)), Scale.medium, 1),
    (u64(490), Scale.medium, 2),
    (u64(each(6, 16, 142, 194, 1230, 1977)), Scale.large, 1),
  )
  expect_days_of_every_bead(solved(seed, scale, breath: breath))
}

test "a tether doesn't run under another pin, where a bead circles one small loop" {
  expect_days_of_every_bead(at_par(192922266741515, :large, 1))
}

test "in any game, a pin is inside the panel, and off the arrowheads, pins, names and traced bead" {
  set_time_limit(120s)
  expect_pins_clear(each_crowded_detour())
}
