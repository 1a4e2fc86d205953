// The workers, who lug plugs, nap, and dance when the mound is won.
import markup
import ../game { Mound, Vent }
import ./clay { Disc, Point, curve, rolled, stamp }
import ./model { Plan }

// How far a crew and the plug on their backs reach from their spot.
const crew_side = 47.0
const crew_top = 17.0
const crew_bottom = 35.0

// How far the point is from a crew that's at this spot.
fn gap_to_crew(spot: Point, point: Point) -> F64 {
  across = (point.x - spot.x).abs() - crew_side
  down = max(spot.y - crew_top - point.y, point.y - spot.y - crew_bottom)
  max(across, 0.0).hypot(max(down, 0.0))
}

// Whether a crew at this spot is wholly in the picture, with room for its shadow.
fn is_crew_inside(spot: Point) -> Bool {
  [-crew_side, crew_side].all(x => {
    [-crew_top, crew_bottom].all(y => spot.shifted(x, y).gap_to_edge() > 4.0)
  })
}

// Where the crew is caught on its way. It's inside the picture and never on what's `off_limits`,
// and it keeps clear of the other beads and the vents if that isn't far off its course.
fn resting_place(mound: Mound, plan: Plan, off_limits: [Disc], from: Point, to: Point) -> Point {
  obstacles = plan.pockets + mound.tunnels.vents.map(vent => plan.middle(vent))
  var spots = List<Point>()
  for row in 1..plan.rows.size {
    (above, below) = (plan.rows[row - 1], plan.rows[row])
    for down in 0..4 {
      left = above.0.toward(below.0, F64(down) / 4.0).shifted(-56.0, 0.0)
      right = above.1.toward(below.1, F64(down) / 4.0).shifted(56.0, 0.0)
      spots.extend(List.filled_by(31, across => left.toward(right, F64(across) / 30.0)))
    }
  }

  spots.retain(is_crew_inside)
  spots.retain(spot => off_limits.all(it => gap_to_crew(spot, it.middle) > F64(it.radius)))
  spots.min_by(spot => {
    crowding = obstacles.sum(obstacle => max(56.0 - obstacle.distance(spot), 0.0))
    10.0 * crowding + from.distance(spot).hypot(spot.distance(to))
  }) else panic("a few beads and an arrow can't fill a mound")
}

pub fn footprints(way: [Point]) -> Html {
  dots: Html = """
    <path d='{curve(way)}' fill='none' stroke='#c4231a' stroke-width='5' stroke-dasharray='1 10'/>
    """
  rolled([dots])
}

// A plug on its way between two vents, with footprints to show where from and where to.
// Returns the footprints, which go under the beads, and then the rest.
pub fn lugging(mound: Mound, plan: Plan, off_limits: [Disc], from: Vent, to: Vent) -> (Html, Html) {
  socket = mound.tunnels.vents[to]
  (start, end) = (plan.middle(mound.tunnels.vents[from]), plan.middle(socket))
  spot = resting_place(mound, plan, off_limits, start, end)

  // The crew faces the way that it's going.
  facing = if end.x < spot.x { -1 } else { 1 }
  crew: Html = """
    <g transform='translate({spot.text()}) scale({facing} 1)'><use href='#crew' transform='scale(1.2)'/></g>
    """

  workers = rolled([
    stamp("socket", end, plan.bearing(socket)),
    crew,
    stamp("plug", spot.shifted(0.0, -1.0), 90.0 - 8.0 * F64(facing)),
  ])
  (footprints([start, spot, end]), workers)
}

// Up to four termites round a plug, facing it. They stand where there's most room, and never on
// what's `off_limits`.
pub fn gathering(mound: Mound, plan: Plan, off_limits: [Disc], vent: Vent) -> Html {
  var obstacles = mound.tunnels.vents.map(passage => plan.middle(passage)) + plan.pockets
  plug = obstacles.remove(vent)
  var free = List.filled_by(36, step => 10 * step), figures = List<Html>()
  free.retain(
    bearing => off_limits.all(it => gap_to_gatherer(plug, bearing, [it.middle]) > F64(it.radius))
  )
  for _ in 0..4 {
    bearing = free.max_by(it => gap_to_gatherer(plug, it, obstacles)) else break
    free.retain(other => 40 <= (other - bearing).abs() <= 320)
    figures.push(gatherer(plug, bearing))
  }

  rolled(figures)
}

// A termite that's at this bearing from the plug, in degrees.
pub fn gatherer(plug: Point, bearing: Int) -> Html {
  (spot, heading) = (plug.stepped(F64(bearing), 38.0), F64(bearing - 180))
  if 90 <= bearing < 270 {
    stamp("gatherer", spot, heading)
  } else {
    stamp("flipped-gatherer", spot, heading)
  }
}

// How far that termite is from the nearest of these points, taking it as three discs in a row.
fn gap_to_gatherer(plug: Point, bearing: Int, points: [Point]) -> F64 {
  var gap = F64.infinity()
  for along in [26.0, 38.0, 50.0] {
    middle = plug.stepped(F64(bearing), along)
    for point in points { gap = min(gap, middle.distance(point) - 11.0) }
  }

  gap
}

// Marks the vent that a plug should go to. Like `lugging`, it returns the lower layer first.
pub fn pointing(mound: Mound, plan: Plan, from: Vent, to: Vent) -> (Html, Html) {
  socket = mound.tunnels.vents[to]
  (start, end) = (plan.middle(mound.tunnels.vents[from]), plan.middle(socket))
  beneath = Html.join([footprints([start, end]), rolled([stamp("patch", end)])])
  (beneath, rolled([stamp("socket", end, plan.bearing(socket))]))
}

// The floor on each side of the queen's chamber.
fn beside_the_queen(mound: Mound, plan: Plan) -> List<Point> {
  throne = model.throne(mound, plan)
  [throne.shifted(-96.0, 4.0), throne.shifted(96.0, 4.0)]
}

pub fn napping(mound: Mound, plan: Plan) -> Html {
  rolled(beside_the_queen(mound, plan).map(spot => stamp("sleeper", spot, scale: 1.2)))
}

pub fn dancing(mound: Mound, plan: Plan) -> Html {
  var figures = List<Html>()
  for spot in beside_the_queen(mound, plan) {
    figures.push(stamp("termite", spot.shifted(8.0, -8.0), -60.0, 1.2))
    figures.push(stamp("heart", spot.shifted(-18.0, -30.0), -15.0))
  }

  rolled(figures)
}
