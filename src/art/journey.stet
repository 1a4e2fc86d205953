// Lays out the arrows of a bead's whole journey, one for each turn in which it moved.
import markup
import ../air { Phase, Pocket }
import ../story { Bead, Story }
import ./clay { Disc, Point, coil, curve, rolled, stamp }
import ./model { Plan }
import ./palette

const dart_radius = 8

pub table colour_of(phase: Phase) -> Str {
  :day   => palette.gold
  :night => palette.blue
}

// One day's or one night's part of a journey, as the points that its arrow runs through.
pub data Leg { day: Int, phase: Phase, points: List<Point> }

fn Leg.tip(self) -> Point { @points[@points.size - 1] }

pub fn Leg.spots(self) -> List<Point> { clay.spots_along(@points) }

// What the arrowhead covers, as a disc and its three corners.
pub fn Leg.head(self) -> List<Disc> {
  heading = @points[@points.size - 2].bearing(@tip())
  corners = [(0.0, 10.8), (125.0, 14.7), (-125.0, 14.7)]
  corners.map(((angle, reach)) => Disc {
    middle: @tip().stepped(heading + angle, reach),
    radius: 0,
  }) + [Disc { middle: @tip(), radius: dart_radius }]
}

// With `max_lanes`, a leg that would swing wider than that starts again from the first lane.
pub fn lay_out(tale: Story, plan: Plan, bead: Bead, max_lanes: Int? = none) -> List<Leg> {
  var laned = List<(Int, Int)>(), passes = Map<(Pocket, Pocket), Int>(), lanes = 0
  for index in 0..tale.turns.size {
    leg = tale.leg(bead, index)
    if leg.size == 1 { continue }

    // A leg that repeats a step swings wider than the last did.
    steps = List.filled_by(leg.size - 1, at => (leg[at], leg[at + 1]))
    var lane = 0
    for step in steps { lane = max(lane, passes.get_or_insert(step, 0)) }
    for step in steps { passes[step] = lane + 1 }
    if max_lanes is some(limit) { lane %= limit }
    laned.push((index, lane))
    lanes = max(lanes, lane + 1)
  }

  // The picture has room for five lanes beside any tunnel, so more than that are squeezed.
  spacing = if lanes <= 5 { 15.0 } else { 60.0 / F64(lanes - 1) }
  laned.map(((index, lane)) => Leg {
    day: tale.turns[index].day,
    phase: tale.turns[index].phase,
    points: alongside(plan, tale.leg(bead, index), 11.0 + spacing * F64(lane)),
  })
}

// A point beside each of a leg's pockets, this far to the left. So the way out and the way back
// are on opposite sides of the tunnel.
fn alongside(plan: Plan, leg: [Pocket], clearance: F64) -> List<Point> {
  points = leg.map(pocket => plan.pockets[pocket])
  last = leg.size - 1
  List.filled_by(leg.size, at => {
    heading = points[max(at - 1, 0)].bearing(points[min(at + 1, last)])

    // The ends are drawn in, to leave a gap between one leg and the next.
    along = if at == 0 { 8.0 } else if at == last { -18.0 } else { 0.0 }
    points[at].stepped(heading - 90.0, clearance).stepped(heading, along)
  })
}

pub fn arrow(points: [Point], phase: Phase) -> Html {
  (colour, tip) = (colour_of(phase), points[points.size - 1])
  heading = points[points.size - 2].bearing(tip)
  rolled([coil(curve(points), colour, 7), stamp("dart", tip, heading, 1.2, colour)])
}

pub fn arrows(legs: [Leg]) -> Html { Html.join(legs.map(leg => arrow(leg.points, leg.phase))) }
