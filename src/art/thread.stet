// Marks the way that the traced bead goes.
import markup
import ../air { Phase, Pocket }
import ../story { Bead, Story }
import ./clay { Point, coil, curve, disc, label, rolled, stamp }
import ./model { Plan }

const pink = "#ff4fa3"

table colours(phase: Phase) -> (Str, Str) {
  :day   => ("#ffe14d", "#2b1a12")
  :night => ("#6f7dff", "#fff")
}

// Goes under the traced bead, to ring it.
pub fn halo(at: Point) -> Html { disc(at, 24, pink) }

// Where the bead is about to go in the turn with this index. This goes under the beads too.
pub fn next_leg(tale: Story, plan: Plan, bead: Bead, turn: Int) -> Html {
  leg = tale.leg(bead, turn)
  if leg.size == 1 { return "" }
  var pieces: List<Html> = [coil(plan.line(leg), pink, 17)]
  for step in 1..leg.size {
    (from, to) = (plan.pockets[leg[step - 1]], plan.pockets[leg[step]])
    pieces.push(stamp("arrow", from.toward(to, 0.5), from.bearing(to)))
  }

  pieces.push(stamp("hoop", plan.pockets[leg[leg.size - 1]]))
  rolled(pieces)
}

// A point beside each of a leg's pockets, this far to the left. So the way out and the way back
// are on opposite sides of the tunnel.
fn alongside(plan: Plan, leg: [Pocket], clearance: F64) -> List<Point> {
  points = leg.map(pocket => plan.pockets[pocket])
  last = leg.size - 1
  List.filled_by(leg.size, at => {
    heading = points[max(at - 1, 0)].bearing(points[min(at + 1, last)])

    // The ends are drawn in, to leave a gap between one leg and the next.
    along = if at == 0 { 8.0 } else if at == last { -18.0 } else { 0.0 }
    points[at].stepped(heading - 90.0, clearance).stepped(heading, along)
  })
}

fn arrow(points: [Point], colour: Str) -> Html {
  tip = points[points.size - 1]
  heading = points[points.size - 2].bearing(tip)
  rolled([coil(curve(points), colour, 7), stamp("dart", tip, heading, 1.2, colour)])
}

// Slides a pin along its arrow until it's clear of the others, if there's room.
fn clear_spot(from: Point, to: Point, taken: [Point]) -> Point {
  spots = [0.0, 0.25, 0.5, 0.75].map(fraction => from.toward(to, fraction))
  spots.first_where(spot => taken.all(other => other.distance(spot) > 22.0)) else from
}

// Every leg of the bead's journey, gold by day and blue by night, each with its day's number.
pub fn whole_journey(tale: Story, plan: Plan, bead: Bead) -> Html {
  var arrows = List<Html>(), pins = List<Html>(), taken = List<Point>()
  var passes = Map<(Pocket, Pocket), Int>()
  for index, turn in tale.turns {
    leg = tale.leg(bead, index)
    if leg.size == 1 { continue }

    // A leg that repeats a step swings wider than the last did. A long game reuses the four lanes.
    steps = List.filled_by(leg.size - 1, at => (leg[at], leg[at + 1]))
    var lane = 0
    for step in steps { lane = max(lane, passes.get_or_insert(step, 0)) }
    for step in steps { passes[step] = lane + 1 }
    points = alongside(plan, leg, 11.0 + 15.0 * F64(lane % 4))

    (colour, ink) = colours(turn.phase)
    pin = clear_spot(points[0], points[1], taken)
    taken.push(pin)
    arrows.push(arrow(points, colour))
    pins.push(
      "<g class='pin'>{rolled([disc(pin, 11, colour)])}{label("{turn.day}", pin, 15, ink)}</g>"
    )
  }

  "{arrows}{pins}"
}
