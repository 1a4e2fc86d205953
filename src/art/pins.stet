// Finds a place for each day's number in a detour, and draws it there.
import markup
import ../air { Phase }
import ./beads
import ./clay { Disc, Point, coil, disc, fitted_label, rolled }
import ./journey { Leg }
import ./palette

const pin_radius = 11
const knot_radius = 5

// These are half of a line's thickness, rounded up.
const shaft_radius = 4
const tether_radius = 3

// The gap that's left round a pin, and between a tether's middle and anything that could hide it.
const pin_gap = 2
const tether_gap = 1

// A pin that cuts this deeply into another arrow of its colour seems to be for that arrow.
const misleading_depth = 6.0

// The tethers that are tried, by their length in pixels and their bearing in degrees.
const shortest_tether = 26
const longest_tether = 200
const length_step = 6
const bearing_step = 10

// What makes a tether hard to follow. A fault's cost is how many pixels longer a tether may be, if
// that avoids it.
table Fault        | cost: F64 {
  hidden           | 2000.0  // once, if it runs under a pin, a name or the halo
  knot_on_rival    | 100.0   // for each pixel that its knot cuts into another arrow of its colour
  grazing          | 40.0    // for each pixel that it cuts into an obstacle
  knot_on_an_arrow | 20.0    // for each pixel that its knot cuts into any other arrow
  pin_on_an_arrow  | 20.0    // for each pixel that its pin does
  crossing         | 5.0     // for each spot of another arrow that it runs over
}

// A pin that's not on its arrow has a tether, which is tied to the arrow at `foot`.
pub data Pin { day: Int, phase: Phase, spot: Point, foot: Point? = none }

pub fn Pin.head(self) -> Html {
  ink = if @phase is :day { palette.ink } else { palette.white }
  number = fitted_label("{@day}", @spot, 15, ink, 2 * pin_radius)
  "<g class='pin'>{rolled([disc(@spot, pin_radius, journey.colour_of(@phase))])}{number}</g>"
}

pub fn Pin.tether(self) -> Html {
  foot = @foot else return ""
  line = "M{@spot.text()}L{foot.text()}"
  edging = [coil(line, palette.ink, 5), disc(foot, knot_radius, palette.ink)]
  "<g class='tether'>{edging}{coil(line, palette.white, 2)}{disc(foot, 3, palette.white)}</g>"
}

// Something that no pin may cover. A tether shows over an arrowhead or another tether, but would be
// lost under a pin, a name or the halo.
data Obstacle { room: Disc, hides_tethers: Bool }

fn hiding(middle: Point, radius: Int) -> Obstacle {
  Obstacle { room: Disc { middle, radius }, hides_tethers: true }
}

// What's there before any pin: the `named` beads' names, the halo at the journey's `end`, and the
// arrowheads.
fn obstacles(legs: [Leg], named: [Point], end: Point) -> List<Obstacle> {
  var taken = named.map(middle => hiding(middle, beads.name_radius))
  taken.push(hiding(end, beads.halo_radius))
  for room in legs.flat_map(leg => leg.head()) {
    taken.push_unique(Obstacle { room, hides_tethers: false })
  }

  taken
}

// A tether takes up a row of small discs.
fn along_tether(spot: Point, foot: Point) -> List<Obstacle> {
  count = 8
  List.filled_by(count, step => Obstacle {
    room: Disc { middle: foot.toward(spot, F64(step) / F64(count)), radius: tether_radius },
    hides_tethers: false,
  })
}

// Pins each leg's day at the first free spot on its arrow. An arrow that has none goes without.
pub fn where_there_is_room(legs: [Leg], named: [Point], end: Point) -> List<Pin> {
  var taken = obstacles(legs, named, end), pins = List<Pin>()
  for leg in legs {
    spot = leg.spots().first_where(it => has_room(it, taken)) else continue
    taken.push(hiding(spot, pin_radius))
    pins.push(Pin { day: leg.day, phase: leg.phase, spot })
  }

  pins
}

// Pins every leg's day where there's no doubt which arrow it's for. If an arrow has no such spot,
// its pin stands nearby on a tether, once the other arrows have had their choice.
pub fn on_every_leg(legs: [Leg], named: [Point], end: Point) -> List<Pin> {
  var taken = obstacles(legs, named, end), spots = List<Point?>()
  for leg in legs {
    spot = plainest(leg.spots().filter(it => has_room(it, taken)), rivals_of(leg, legs))
    if spot is some(middle) { taken.push(hiding(middle, pin_radius)) }
    spots.push(spot)
  }

  var pins = List<Pin>()
  for at, leg in legs {
    if spots[at] is some(spot) {
      pins.push(Pin { day: leg.day, phase: leg.phase, spot })
      continue
    }

    (spot, foot) = place_nearby(leg, legs, taken)
    taken.push(hiding(spot, pin_radius))
    taken.extend(along_tether(spot, foot))
    pins.push(Pin { day: leg.day, phase: leg.phase, spot, foot })
  }

  pins
}

// Whether a pin here would be inside the picture, and leave a gap round all that's taken.
fn has_room(spot: Point, taken: [Obstacle]) -> Bool {
  reach = F64(pin_radius + pin_gap)
  spot.gap_to_edge() > reach and taken.all(it => it.room.gap_to(spot) > reach)
}

// The spots on the other arrows of a leg's colour, which its pin might seem to be for.
fn rivals_of(leg: Leg, legs: [Leg]) -> List<Point> {
  legs.filter(other => other.phase == leg.phase and other != leg).flat_map(other => other.spots())
}

// How deeply a disc cuts into the arrows that run through these spots.
fn overlap(middle: Point, radius: Int, shafts: [Point]) -> F64 {
  var deepest = 0.0
  for spot in shafts {
    deepest = max(deepest, F64(radius + shaft_radius) - spot.distance(middle))
  }

  deepest
}

// The spot where a pin cuts least into its rivals, unless it would seem to be on one even there.
fn plainest(spots: [Point], rivals: [Point]) -> Point? {
  best = try spots.min_by(spot => overlap(spot, pin_radius, rivals))
  if overlap(best, pin_radius, rivals) < misleading_depth { some(best) } else { none }
}

// A spot for a pin that has no room on its leg, and the foot of its tether. They're chosen for the
// least sum of the tether's length and its faults' costs.
fn place_nearby(leg: Leg, legs: [Leg], taken: [Obstacle]) -> (Point, Point) {
  rivals = rivals_of(leg, legs)
  others = legs.filter(other => other != leg).flat_map(other => other.spots())
  var best: (Point, Point)? = none, least = F64.infinity()
  for foot in leg.spots() {
    doubt = Fault.knot_on_rival.cost * overlap(foot, knot_radius, rivals)
      + Fault.knot_on_an_arrow.cost * overlap(foot, knot_radius, others)
    for length in shortest_tether..longest_tether by length_step {
      if doubt + F64(length) >= least { break }
      for bearing in 0..360 by bearing_step {
        spot = foot.stepped(F64(bearing), F64(length))
        if not has_room(spot, taken) { continue }
        cost = doubt + F64(length) + clutter(spot, foot, others, taken)
        if cost < least { (best, least) = (some((spot, foot)), cost) }
      }
    }
  }

  best else panic("a win at par has far too few arrows to fill the picture")
}

// The cost of a pin and its tether running over other arrows, and into all that's taken.
fn clutter(spot: Point, foot: Point, shafts: [Point], taken: [Obstacle]) -> F64 {
  crossed = shafts.count(it => it.gap_to_line(spot, foot) < F64(shaft_radius))
  var grazed = 0.0, is_hidden = false
  for obstacle in taken {
    (gap, radius) = (obstacle.room.middle.gap_to_line(spot, foot), obstacle.room.radius)
    grazed += max(F64(radius + tether_radius) - gap, 0.0)
    if obstacle.hides_tethers and gap < F64(radius + tether_gap) { is_hidden = true }
  }

  Fault.crossing.cost * F64(crossed)
    + Fault.grazing.cost * grazed
    + Fault.pin_on_an_arrow.cost * overlap(spot, pin_radius, shafts)
    + if is_hidden { Fault.hidden.cost } else { 0.0 }
}
