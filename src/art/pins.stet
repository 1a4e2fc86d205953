// Finds a place for each day's number in a detour, and draws it there.
import markup
import ../air { Phase }
import ./beads
import ./clay { Disc, Point, coil, disc, fitted_label, rolled }
import ./journey { Leg }
import ./palette

const pin_radius = 11
const shaft_radius = 4
const tether_radius = 3
const knot_radius = 5

// A pin that's not on its arrow has a tether, which is tied to the arrow at `foot`.
pub data Pin { day: Int, phase: Phase, spot: Point, foot: Point? = none }

pub fn Pin.head(self) -> Html {
  ink = if @phase is :day { palette.ink } else { palette.white }
  number = fitted_label("{@day}", @spot, 15, ink, 2 * pin_radius)
  "<g class='pin'>{rolled([disc(@spot, pin_radius, journey.colour_of(@phase))])}{number}</g>"
}

pub fn Pin.tether(self) -> Html {
  foot = @foot else return ""
  line = "M{@spot.text()}L{foot.text()}"
  edging = [coil(line, palette.ink, 5), disc(foot, knot_radius, palette.ink)]
  "<g class='tether'>{edging}{coil(line, palette.white, 2)}{disc(foot, 3, palette.white)}</g>"
}

// What no pin may cover: the `named` beads' names, the halo at the journey's `end`, and the
// arrowheads.
fn obstacles(legs: [Leg], named: [Point], end: Point) -> List<Disc> {
  var taken = named.map(middle => Disc { middle, radius: beads.name_radius })
  taken.push(Disc { middle: end, radius: beads.halo_radius })
  for part in legs.flat_map(leg => leg.head()) { taken.push_unique(part) }
  taken
}

// Pins each leg's day at the first free spot on its arrow. An arrow that has none goes without.
pub fn where_there_is_room(legs: [Leg], named: [Point], end: Point) -> List<Pin> {
  var taken = obstacles(legs, named, end), pins = List<Pin>()
  for leg in legs {
    spot = leg.spots().first_where(it => has_room(it, taken)) else continue
    taken.push(Disc { middle: spot, radius: pin_radius })
    pins.push(Pin { day: leg.day, phase: leg.phase, spot })
  }

  pins
}

// Pins every leg's day where there's no doubt which arrow it's for. If an arrow has no such spot,
// its pin stands nearby on a tether, once the other arrows have had their choice.
pub fn on_every_leg(legs: [Leg], named: [Point], end: Point) -> List<Pin> {
  var taken = obstacles(legs, named, end), spots = List<Point?>()
  for leg in legs {
    spot = plainest(leg.spots().filter(it => has_room(it, taken)), rivals_of(leg, legs))
    if spot is some(middle) { taken.push(Disc { middle, radius: pin_radius }) }
    spots.push(spot)
  }

  var pins = List<Pin>()
  for at, leg in legs {
    if spots[at] is some(spot) {
      pins.push(Pin { day: leg.day, phase: leg.phase, spot })
      continue
    }

    (spot, foot) = place_nearby(leg, legs, taken)
    taken.push(Disc { middle: spot, radius: pin_radius })
    for step in 0..8 {
      taken.push(Disc { middle: foot.toward(spot, F64(step) / 8.0), radius: tether_radius })
    }

    pins.push(Pin { day: leg.day, phase: leg.phase, spot, foot })
  }

  pins
}

// Whether a pin here would be inside the picture, and leave a gap round all that's taken.
fn has_room(spot: Point, taken: [Disc]) -> Bool {
  reach = F64(pin_radius + 2)
  spot.gap_to_edge() > reach and taken.all(disc => disc.gap_to(spot) > reach)
}

// The spots on the other arrows of a leg's colour, which its pin might seem to be for.
fn rivals_of(leg: Leg, legs: [Leg]) -> List<Point> {
  legs.filter(other => other.phase == leg.phase and other != leg).flat_map(other => other.spots())
}

// How deeply a disc cuts into the arrows that run through these spots.
fn overlap(middle: Point, radius: Int, shafts: [Point]) -> F64 {
  var deepest = 0.0
  for spot in shafts {
    deepest = max(deepest, F64(radius + shaft_radius) - spot.distance(middle))
  }

  deepest
}

// The spot where a pin cuts least into its rivals, unless it would seem to be on one even there.
fn plainest(spots: [Point], rivals: [Point]) -> Point? {
  best = try spots.min_by(spot => overlap(spot, pin_radius, rivals))
  if overlap(best, pin_radius, rivals) < 6.0 { some(best) } else { none }
}

// A spot for a pin that has no room on its leg, and the foot of its tether. It weighs the tether's
// length against all that would make it hard to follow, and above all against touching a rival.
fn place_nearby(leg: Leg, legs: [Leg], taken: [Disc]) -> (Point, Point) {
  rivals = rivals_of(leg, legs)
  others = legs.filter(other => other != leg).flat_map(other => other.spots())
  var best: (Point, Point)? = none, least = F64.infinity()
  for foot in leg.spots() {
    doubt = 100.0 * overlap(foot, knot_radius, rivals) + 20.0 * overlap(foot, knot_radius, others)
    for length in 26..200 by 6 {
      if doubt + F64(length) >= least { break }
      for bearing in 0..360 by 10 {
        spot = foot.stepped(F64(bearing), F64(length))
        if not has_room(spot, taken) { continue }
        cost = doubt + F64(length) + clutter(spot, foot, others, taken)
        if cost < least { (best, least) = (some((spot, foot)), cost) }
      }
    }
  }

  best else panic("a win at par has far too few arrows to fill the picture")
}

// How badly a pin and its tether would run over other arrows, and into all that's taken.
fn clutter(spot: Point, foot: Point, shafts: [Point], taken: [Disc]) -> F64 {
  crossed = shafts.count(it => it.gap_to_line(spot, foot) < F64(shaft_radius))
  grazed =
    taken.sum(it => max(F64(it.radius + tether_radius) - it.middle.gap_to_line(spot, foot), 0.0))

  // A tether is drawn over the arrowheads, but would be lost under anything as big as a pin.
  is_hidden = taken.any(
    it => it.radius >= pin_radius and it.middle.gap_to_line(spot, foot) < F64(it.radius + 1)
  )
  5.0 * F64(crossed)
    + 40.0 * grazed
    + 20.0 * overlap(spot, pin_radius, shafts)
    + if is_hidden { 2000.0 } else { 0.0 }
}
