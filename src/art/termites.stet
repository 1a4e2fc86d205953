// The workers, who lug plugs, nap, and dance when the mound is won.
import markup
import ../game { Mound, Vent }
import ./clay { Disc, Point, curve, rolled, stamp }
import ./layers { Layers }
import ./model { Plan }

// How far a crew and the plug on their backs reach from their spot.
const crew_side = 47.0
const crew_top = 17.0
const crew_bottom = 35.0

// How far a plug reaches from its middle, with its shadow.
const plug_reach = 25.5

// How far the point is from a crew that's at this spot.
fn gap_to_crew(spot: Point, point: Point) -> F64 {
  across = (point.x - spot.x).abs() - crew_side
  down = max(spot.y - crew_top - point.y, point.y - spot.y - crew_bottom)
  max(across, 0.0).hypot(max(down, 0.0))
}

// Whether a crew at this spot is wholly in the picture, with room for its shadow.
fn is_crew_inside(spot: Point) -> Bool {
  [-crew_side, crew_side].all(x => {
    [-crew_top, crew_bottom].all(y => spot.shifted(x, y).gap_to_edge() > 4.0)
  })
}

// Where the crew is caught on its way. It's inside the picture and never on what's `off_limits`,
// and it keeps clear of the other beads and the vents if that isn't far off its course.
fn resting_place(mound: Mound, plan: Plan, off_limits: [Disc], from: Point, to: Point) -> Point {
  obstacles = plan.pockets + mound.tunnels.vents.map(vent => plan.middle(vent))
  var spots = List<Point>()
  for row in 1..plan.rows.size {
    (above, below) = (plan.rows[row - 1], plan.rows[row])
    for down in 0..4 {
      left = above.0.toward(below.0, F64(down) / 4.0).shifted(-56.0, 0.0)
      right = above.1.toward(below.1, F64(down) / 4.0).shifted(56.0, 0.0)
      spots.extend(List.filled_by(31, across => left.toward(right, F64(across) / 30.0)))
    }
  }

  spots.retain(is_crew_inside)
  spots.retain(spot => off_limits.all(it => gap_to_crew(spot, it.middle) > F64(it.radius)))
  spots.min_by(spot => {
    crowding = obstacles.sum(obstacle => max(56.0 - obstacle.distance(spot), 0.0))
    10.0 * crowding + from.distance(spot).hypot(spot.distance(to))
  }) else panic("a few beads and an arrow can't fill a mound")
}

pub fn footprints(way: [Point]) -> Html {
  dots: Html = """
    <path d='{curve(way)}' fill='none' stroke='#c4231a' stroke-width='5' stroke-dasharray='1 10'/>
    """
  rolled([dots])
}

// A plug on its way between two vents, with footprints to show where from and where to.
pub fn lugging(mound: Mound, plan: Plan, off_limits: [Disc], from: Vent, to: Vent) -> Layers {
  socket = mound.tunnels.vents[to]
  (start, end) = (plan.middle(mound.tunnels.vents[from]), plan.middle(socket))
  spot = resting_place(mound, plan, off_limits, start, end)

  // The crew faces the way that it's going.
  facing = if end.x < spot.x { -1 } else { 1 }
  crew: Html = """
    <g transform='translate({spot.text()}) scale({facing} 1)'><use href='#crew' transform='scale(1.2)'/></g>
    """

  workers = rolled([
    stamp("socket", end, plan.bearing(socket)),
    crew,
    stamp("plug", spot.shifted(0.0, -1.0), 90.0 - 8.0 * F64(facing)),
  ])
  Layers { under_beads: footprints([start, spot, end]), over_plugs: workers }
}

// A termite with its head at a plug. The bearing is from the plug, in degrees.
type Gatherer { plug: Point, bearing: Int, scale: F64 }

fn Gatherer.middle(self) -> Point { @plug.stepped(F64(@bearing), 15.0 + 23.0 * @scale) }

// How far the point is from a box round the termite.
fn Gatherer.gap_to(self, point: Point) -> F64 {
  offset = Point { x: 0.0, y: 0.0 }.stepped(
    @middle().bearing(point) - F64(@bearing),
    @middle().distance(point),
  )
  along = max(offset.x - 20.0 * @scale, -offset.x - 23.0 * @scale)
  max(along, 0.0).hypot(max(offset.y.abs() - 12.0 * @scale, 0.0))
}

// Whether it's plainly at its own plug and none of the others, and keeps off what it should.
fn Gatherer.fits(self, other_plugs: [Point], off_limits: [Disc]) -> Bool {
  other_plugs.all(other => @middle().distance(other) > @middle().distance(@plug) + 3.0)
    and other_plugs.all(other => @gap_to(other) > plug_reach)
    and off_limits.all(it => @gap_to(it.middle) > F64(it.radius))
}

fn Gatherer.figure(self) -> Html {
  heading = F64(@bearing - 180)
  if 90 <= @bearing < 270 {
    stamp("gatherer", @middle(), heading, @scale)
  } else {
    stamp("flipped-gatherer", @middle(), heading, @scale)
  }
}

// Every way for a termite to stand at a plug. They're smaller if no full-grown one would fit.
fn stances(plug: Point, other_plugs: [Point], off_limits: [Disc]) -> List<Gatherer> {
  for scale in [1.0, 0.75, 0.5] {
    var free = List.filled_by(72, step => Gatherer { plug, bearing: 5 * step, scale })
    free.retain(it => it.fits(other_plugs, off_limits))
    if not free.is_empty() { return free }
  }

  panic("two plugs and a few beads can't close off every side of a vent")
}

// From one to four termites round a plug, facing it. They stand where there's most room.
pub fn gathering(
  mound: Mound,
  plan: Plan,
  is_plugged: [Bool],
  off_limits: [Disc],
  vent: Vent,
) -> Layers {
  var obstacles = copy plan.pockets, other_plugs = List<Point>()
  for other, passage in mound.tunnels.vents {
    if other == vent { continue }
    obstacles.push(plan.middle(passage))
    if is_plugged[other] { other_plugs.push(plan.middle(passage)) }
  }

  var free = stances(plan.middle(mound.tunnels.vents[vent]), other_plugs, off_limits)
  var figures = List<Html>()
  for _ in 0..4 {
    best = free.max_by(
      it => obstacles.map(point => it.gap_to(point)).min() else panic("a mound has pockets")
    ) else break
    free.retain(other => 40 <= (other.bearing - best.bearing).abs() <= 320)
    figures.push(best.figure())
  }

  Layers { over_plugs: rolled(figures) }
}

// Marks the vent that a plug should go to.
pub fn pointing(mound: Mound, plan: Plan, from: Vent, to: Vent) -> Layers {
  socket = mound.tunnels.vents[to]
  (start, end) = (plan.middle(mound.tunnels.vents[from]), plan.middle(socket))
  Layers {
    under_loop: Html.join([footprints([start, end]), rolled([stamp("patch", end)])]),
    over_plugs: rolled([stamp("socket", end, plan.bearing(socket))]),
  }
}

// The floor on each side of the queen's chamber.
fn beside_the_queen(mound: Mound, plan: Plan) -> List<Point> {
  throne = model.throne(mound, plan)
  [throne.shifted(-96.0, 4.0), throne.shifted(96.0, 4.0)]
}

pub fn napping(mound: Mound, plan: Plan) -> Layers {
  figures = beside_the_queen(mound, plan).map(spot => stamp("sleeper", spot, scale: 1.2))
  Layers { over_plugs: rolled(figures) }
}

pub fn dancing(mound: Mound, plan: Plan) -> Layers {
  var figures = List<Html>()
  for spot in beside_the_queen(mound, plan) {
    figures.push(stamp("termite", spot.shifted(8.0, -8.0), -60.0, 1.2))
    figures.push(stamp("heart", spot.shifted(-18.0, -30.0), -15.0))
  }

  Layers { over_plugs: rolled(figures) }
}
