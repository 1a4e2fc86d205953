// Marks the way that the traced bead goes.
import markup
import ../air { Phase, Pocket }
import ../story { Bead, Story }
import ./beads
import ./clay { Disc, Point, coil, curve, disc, fitted_label, rolled, stamp }
import ./model { Plan }
import ./palette

const pin_radius = 11
const dart_radius = 8
const shaft_radius = 4
const tether_radius = 3
const knot_radius = 5

table colours(phase: Phase) -> (Str, Str) {
  :day   => (palette.gold, palette.ink)
  :night => (palette.blue, palette.white)
}

// Where the bead is about to go in the turn with this index. This goes under the beads too.
pub fn next_leg(tale: Story, plan: Plan, bead: Bead, turn: Int) -> Html {
  leg = tale.leg(bead, turn)
  if leg.size == 1 { return "" }
  var pieces: List<Html> = [coil(plan.line(leg), palette.pink, 17)]
  for step in 1..leg.size {
    (from, to) = (plan.pockets[leg[step - 1]], plan.pockets[leg[step]])
    pieces.push(stamp("arrow", from.toward(to, 0.5), from.bearing(to)))
  }

  pieces.push(stamp("hoop", plan.pockets[leg[leg.size - 1]]))
  rolled(pieces)
}

// A point beside each of a leg's pockets, this far to the left. So the way out and the way back
// are on opposite sides of the tunnel.
fn alongside(plan: Plan, leg: [Pocket], clearance: F64) -> List<Point> {
  points = leg.map(pocket => plan.pockets[pocket])
  last = leg.size - 1
  List.filled_by(leg.size, at => {
    heading = points[max(at - 1, 0)].bearing(points[min(at + 1, last)])

    // The ends are drawn in, to leave a gap between one leg and the next.
    along = if at == 0 { 8.0 } else if at == last { -18.0 } else { 0.0 }
    points[at].stepped(heading - 90.0, clearance).stepped(heading, along)
  })
}

// One day's or one night's part of a journey, as the points that its arrow runs through.
pub type Leg { day: Int, phase: Phase, points: List<Point> }

fn Leg.tip(self) -> Point { @points[@points.size - 1] }

fn Leg.spots(self) -> List<Point> { clay.spots_along(@points) }

// What the arrowhead covers, as a disc and its three corners.
fn Leg.head(self) -> List<Disc> {
  heading = @points[@points.size - 2].bearing(@tip())
  corners = [(0.0, 10.8), (125.0, 14.7), (-125.0, 14.7)]
  corners.map(((angle, reach)) => Disc {
    middle: @tip().stepped(heading + angle, reach),
    radius: 0,
  }) + [Disc { middle: @tip(), radius: dart_radius }]
}

// A leg for each turn in which the bead moved.
pub fn whole_journey(tale: Story, plan: Plan, bead: Bead, is_at_par: Bool) -> List<Leg> {
  var laned = List<(Int, Int)>(), passes = Map<(Pocket, Pocket), Int>(), lanes = 0
  for index in 0..tale.turns.size {
    leg = tale.leg(bead, index)
    if leg.size == 1 { continue }

    // A leg that repeats a step swings wider than the last did. A long game reuses four lanes, but
    // in a win at par no arrow may hide another.
    steps = List.filled_by(leg.size - 1, at => (leg[at], leg[at + 1]))
    var lane = 0
    for step in steps { lane = max(lane, passes.get_or_insert(step, 0)) }
    for step in steps { passes[step] = lane + 1 }
    if not is_at_par { lane %= 4 }
    laned.push((index, lane))
    lanes = max(lanes, lane + 1)
  }

  // The picture has room for five lanes beside any tunnel, so more than that are squeezed.
  spacing = if lanes <= 5 { 15.0 } else { 60.0 / F64(lanes - 1) }
  laned.map(((index, lane)) => Leg {
    day: tale.turns[index].day,
    phase: tale.turns[index].phase,
    points: alongside(plan, tale.leg(bead, index), 11.0 + spacing * F64(lane)),
  })
}

// Gold by day, and blue by night.
pub fn arrow(points: [Point], phase: Phase) -> Html {
  (colour, tip) = (colours(phase).0, points[points.size - 1])
  heading = points[points.size - 2].bearing(tip)
  rolled([coil(curve(points), colour, 7), stamp("dart", tip, heading, 1.2, colour)])
}

pub fn arrows(legs: [Leg]) -> Html { Html.join(legs.map(leg => arrow(leg.points, leg.phase))) }

pub fn pin(spot: Point, day: Int, phase: Phase) -> Html {
  (colour, ink) = colours(phase)
  number = fitted_label("{day}", spot, 15, ink, 2 * pin_radius)
  "<g class='pin'>{rolled([disc(spot, pin_radius, colour)])}{number}</g>"
}

// Ties the pin at this spot to its arrow, with a knot at the tether's foot.
pub fn tether(spot: Point, foot: Point) -> Html {
  line = "M{spot.text()}L{foot.text()}"
  edging = [coil(line, palette.ink, 5), disc(foot, knot_radius, palette.ink)]
  "<g class='tether'>{edging}{coil(line, palette.white, 2)}{disc(foot, 3, palette.white)}</g>"
}

// Pins each leg's day on its arrow, clear of the arrowheads, the other pins, the `named` beads'
// names and the halo at the journey's `end`. If an arrow has no such spot, then in a win at par its
// pin stands nearby on a tether, and in any other game it goes without.
// Returns the tethers, which go under the names, and then the pins.
pub fn pins(legs: [Leg], named: [Point], end: Point, is_at_par: Bool) -> (Html, Html) {
  var taken = named.map(middle => Disc { middle, radius: beads.name_radius })
  taken.push(Disc { middle: end, radius: beads.halo_radius })
  for part in legs.flat_map(leg => leg.head()) { taken.push_unique(part) }

  var spots = List<Point?>()
  for leg in legs {
    free = leg.spots().filter(spot => has_room(spot, taken))
    spot = if is_at_par { plainest(free, rivals_of(leg, legs)) } else { free.first() }
    if spot is some(middle) { taken.push(Disc { middle, radius: pin_radius }) }
    spots.push(spot)
  }

  var tethers = List<Html>(), all = List<Html>()
  for at, leg in legs {
    if spots[at] is some(spot) {
      all.push(pin(spot, leg.day, leg.phase))
    } else if is_at_par {
      (spot, foot) = place_nearby(leg, legs, taken)
      taken.push(Disc { middle: spot, radius: pin_radius })
      for step in 0..8 {
        taken.push(Disc { middle: foot.toward(spot, F64(step) / 8.0), radius: tether_radius })
      }

      tethers.push(tether(spot, foot))
      all.push(pin(spot, leg.day, leg.phase))
    }
  }

  (Html.join(tethers), Html.join(all))
}

// Whether a pin here would be inside the picture, and leave a gap round all that's taken.
fn has_room(spot: Point, taken: [Disc]) -> Bool {
  reach = F64(pin_radius + 2)
  spot.gap_to_edge() > reach and taken.all(disc => disc.gap_to(spot) > reach)
}

// The spots on the other arrows of a leg's colour, which its pin might seem to be for.
fn rivals_of(leg: Leg, legs: [Leg]) -> List<Point> {
  legs.filter(other => other.phase == leg.phase and other != leg).flat_map(other => other.spots())
}

// How deeply a disc cuts into the arrows that run through these spots.
fn overlap(middle: Point, radius: Int, shafts: [Point]) -> F64 {
  var deepest = 0.0
  for spot in shafts {
    deepest = max(deepest, F64(radius + shaft_radius) - spot.distance(middle))
  }

  deepest
}

// The spot where a pin cuts least into its rivals, unless it would seem to be on one even there.
fn plainest(spots: [Point], rivals: [Point]) -> Point? {
  best = try spots.min_by(spot => overlap(spot, pin_radius, rivals))
  if overlap(best, pin_radius, rivals) < 6.0 { some(best) } else { none }
}

// A spot for a pin that has no room on its leg, and the foot of its tether. It weighs the tether's
// length against all that would make it hard to follow, and above all against touching a rival.
fn place_nearby(leg: Leg, legs: [Leg], taken: [Disc]) -> (Point, Point) {
  rivals = rivals_of(leg, legs)
  others = legs.filter(other => other != leg).flat_map(other => other.spots())
  var best: (Point, Point)? = none, least = F64.infinity()
  for foot in leg.spots() {
    doubt = 100.0 * overlap(foot, knot_radius, rivals) + 20.0 * overlap(foot, knot_radius, others)
    for length in 26..200 by 6 {
      if doubt + F64(length) >= least { break }
      for bearing in 0..360 by 10 {
        spot = foot.stepped(F64(bearing), F64(length))
        if not has_room(spot, taken) { continue }
        cost = doubt + F64(length) + clutter(spot, foot, others, taken)
        if cost < least { (best, least) = (some((spot, foot)), cost) }
      }
    }
  }

  best else panic("a win at par has far too few arrows to fill the picture")
}

// How badly a pin and its tether would run over other arrows, and into all that's taken.
fn clutter(spot: Point, foot: Point, shafts: [Point], taken: [Disc]) -> F64 {
  crossed = shafts.count(it => it.gap_to_line(spot, foot) < F64(shaft_radius))
  grazed =
    taken.sum(it => max(F64(it.radius + tether_radius) - it.middle.gap_to_line(spot, foot), 0.0))

  // A tether is drawn over the arrowheads, but would be lost under anything as big as a pin.
  is_hidden = taken.any(
    it => it.radius >= pin_radius and it.middle.gap_to_line(spot, foot) < F64(it.radius + 1)
  )
  5.0 * F64(crossed)
    + 40.0 * grazed
    + 20.0 * overlap(spot, pin_radius, shafts)
    + if is_hidden { 2000.0 } else { 0.0 }
}
