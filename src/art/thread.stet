// Marks the way that the traced bead goes.
import markup
import ../air { Phase, Pocket }
import ../story { Bead, Story }
import ./clay { Point, coil, curve, disc, fitted_label, rolled, stamp }
import ./model { Plan }

pub const pink = "#ff4fa3"

const halo_radius = 24
const name_radius = 14
const pin_radius = 11
const dart_radius = 8

table colours(phase: Phase) -> (Str, Str) {
  :day   => ("#ffe14d", "#2b1a12")
  :night => ("#6f7dff", "#fff")
}

// Goes under the traced bead, to ring it.
pub fn halo(at: Point) -> Html { disc(at, halo_radius, pink) }

// Where the bead is about to go in the turn with this index. This goes under the beads too.
pub fn next_leg(tale: Story, plan: Plan, bead: Bead, turn: Int) -> Html {
  leg = tale.leg(bead, turn)
  if leg.size == 1 { return "" }
  var pieces: List<Html> = [coil(plan.line(leg), pink, 17)]
  for step in 1..leg.size {
    (from, to) = (plan.pockets[leg[step - 1]], plan.pockets[leg[step]])
    pieces.push(stamp("arrow", from.toward(to, 0.5), from.bearing(to)))
  }

  pieces.push(stamp("hoop", plan.pockets[leg[leg.size - 1]]))
  rolled(pieces)
}

// A point beside each of a leg's pockets, this far to the left. So the way out and the way back
// are on opposite sides of the tunnel.
fn alongside(plan: Plan, leg: [Pocket], clearance: F64) -> List<Point> {
  points = leg.map(pocket => plan.pockets[pocket])
  last = leg.size - 1
  List.filled_by(leg.size, at => {
    heading = points[max(at - 1, 0)].bearing(points[min(at + 1, last)])

    // The ends are drawn in, to leave a gap between one leg and the next.
    along = if at == 0 { 8.0 } else if at == last { -18.0 } else { 0.0 }
    points[at].stepped(heading - 90.0, clearance).stepped(heading, along)
  })
}

// One day's or one night's part of a journey, as the points that its arrow runs through.
pub type Leg { day: Int, phase: Phase, points: List<Point> }

fn Leg.tip(self) -> Point { @points[@points.size - 1] }

// A leg for each turn in which the bead moved.
pub fn whole_journey(tale: Story, plan: Plan, bead: Bead) -> List<Leg> {
  var legs = List<Leg>(), passes = Map<(Pocket, Pocket), Int>()
  for index, turn in tale.turns {
    leg = tale.leg(bead, index)
    if leg.size == 1 { continue }

    // A leg that repeats a step swings wider than the last did. A long game reuses the four lanes.
    steps = List.filled_by(leg.size - 1, at => (leg[at], leg[at + 1]))
    var lane = 0
    for step in steps { lane = max(lane, passes.get_or_insert(step, 0)) }
    for step in steps { passes[step] = lane + 1 }
    points = alongside(plan, leg, 11.0 + 15.0 * F64(lane % 4))
    legs.push(Leg { day: turn.day, phase: turn.phase, points })
  }

  legs
}

// Gold by day, and blue by night.
pub fn arrow(points: [Point], phase: Phase) -> Html {
  (colour, tip) = (colours(phase).0, points[points.size - 1])
  heading = points[points.size - 2].bearing(tip)
  rolled([coil(curve(points), colour, 7), stamp("dart", tip, heading, 1.2, colour)])
}

pub fn arrows(legs: [Leg]) -> Html { Html.join(legs.map(leg => arrow(leg.points, leg.phase))) }

pub fn pin(spot: Point, day: Int, phase: Phase) -> Html {
  (colour, ink) = colours(phase)
  number = fitted_label("{day}", spot, 15, ink, 2 * pin_radius)
  "<g class='pin'>{rolled([disc(spot, pin_radius, colour)])}{number}</g>"
}

// Pins each leg's day on its arrow, at the first spot that's clear of the arrowheads, the other
// pins, the `named` beads' names and the halo at the journey's `end`. In a long game an arrow may
// have no such spot, and then it goes without.
pub fn pins(legs: [Leg], named: [Point], end: Point) -> Html {
  var taken: List<(Point, Int)> = [(end, halo_radius)], all = List<Html>()
  for bead in named { taken.push((bead, name_radius)) }
  for leg in legs { taken.push_unique((leg.tip(), dart_radius)) }
  for leg in legs {
    spot = clay.spots_along(leg.points).first_where(it => has_room(it, taken)) else continue
    taken.push((spot, pin_radius))
    all.push(pin(spot, leg.day, leg.phase))
  }

  Html.join(all)
}

// Whether a pin here would leave a gap round each of these discs, given by middle and radius.
fn has_room(spot: Point, taken: [(Point, Int)]) -> Bool {
  taken.all(((middle, radius)) => middle.distance(spot) > F64(radius + pin_radius + 2))
}
