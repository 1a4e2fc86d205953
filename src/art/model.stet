// The part of the picture that never moves: the mound, its tunnels and its rooms.
import markup
import random { Rng }
import ../air { Pocket }
import ../game { Mound }
import ../tunnels { Passage }
import ./clay { Point, coil, curve, disc, gouged, rolled, slab, stamp }

// The height of the lowest row of pockets, which is underground, and of the ground.
const cellar = 522.0
pub const ground = 490.0

// Where a mound's pockets are in the picture.
pub data Plan {
  pockets: List<Point>,
  rows: List<(Point, Point)>,  // the left and right ends of each row, from the top down
}

// Fits the grid into the picture, and nudges each pocket so that it looks made by hand.
pub fn Plan.new(edit rng: Rng, mound: Mound) -> Plan {
  sites = mound.tunnels.sites
  columns = sites.map(site => site.column).sorted()
  (left, right) = (columns[0], columns[columns.size - 1])
  bottom = sites[sites.size - 1].row
  across = min(380.0 / F64(right - left), 56.0)
  down = min(350.0 / F64(bottom), 100.0)

  var pockets = List<Point>(), rows = List<(Point, Point)>()
  for site in sites {
    x = F64(clay.width) / 2.0 + F64(2 * site.column - left - right) * across / 2.0
    point = nudged(edit rng, Point { x, y: cellar - F64(bottom - site.row) * down }, 4.0)
    pockets.push(point)
    if site.row == rows.size { rows.push((point, point)) } else { rows[site.row].1 = point }
  }

  Plan { pockets, rows }
}

pub fn Plan.middle(self, passage: Passage) -> Point {
  @pockets[passage.one].toward(@pockets[passage.other], 0.5)
}

pub fn Plan.bearing(self, passage: Passage) -> F64 {
  @pockets[passage.one].bearing(@pockets[passage.other])
}

// Path data for straight lines through these pockets.
pub fn Plan.line(self, pockets: [Pocket]) -> Text {
  "M" + pockets.map(pocket => @pockets[pocket].text()).join("L")
}

fn between(edit rng: Rng, low: F64, high: F64) -> F64 { low + (high - low) * rng.float() }

fn nudged(edit rng: Rng, point: Point, most: F64) -> Point {
  point.shifted(between(edit rng, -most, most), between(edit rng, -most, most))
}

pub fn sculpt(edit rng: Rng, mound: Mound, plan: Plan) -> Html {
  Html.join([
    turrets(edit rng, plan),
    slab(curve(crust(edit rng, plan)), "#b9582b"),
    soil(edit rng),
    slab(curve(cut_face(edit rng, mound, plan)), "#eaa95a"),
    thumbprints(edit rng, plan),
    hollows(mound, plan),
  ])
}

// The points that stand this far out from the rows' ends, going up the left and down the right.
fn flanks(edit rng: Rng, plan: Plan, margin: F64) -> (List<Point>, List<Point>) {
  var left = List<Point>(), right = List<Point>()
  for (first, last) in plan.rows {
    left.insert(0, nudged(edit rng, first.shifted(-margin, -6.0), 4.0))
    right.push(nudged(edit rng, last.shifted(margin, -6.0), 4.0))
  }

  (left, right)
}

// Adds a bulge between each point and the next, on the outer side of a clockwise outline.
fn lumpy(edit rng: Rng, points: [Point]) -> List<Point> {
  var bulging: List<Point> = [points[0]]
  for to in points[1..] {
    from = bulging[bulging.size - 1]
    bulge = from.toward(to, 0.5).stepped(from.bearing(to) - 90.0, between(edit rng, 3.0, 15.0))
    bulging.extend([bulge, to])
  }

  bulging
}

// The outside of the mound, which rises to a chimney over each of the top two pockets.
fn crust(edit rng: Rng, plan: Plan) -> List<Point> {
  var (left, right) = flanks(edit rng, plan, 72.0)

  // The tunnels may lean, but the crust never overhangs.
  for at in 1..right.size { right[at].x = max(right[at].x, right[at - 1].x + 6.0) }
  for at in reverse 1..left.size { left[at - 1].x = min(left[at - 1].x, left[at].x - 6.0) }

  (first, last) = plan.rows[0]
  var top = List<Point>()
  for at, foot in [first.shifted(-6.0, 0.0), last.shifted(6.0, 0.0)] {
    rise = between(edit rng, 92.0, 148.0)
    top.extend([foot.shifted(-30.0, -rise * 0.55), foot.shifted(-15.0, -rise)])
    top.extend([foot.shifted(13.0, -rise), foot.shifted(30.0, -rise * 0.55)])
    if at == 0 { top.push(first.toward(last, 0.5).shifted(0.0, -54.0)) }
  }

  // The lowest row is underground, so the crust spreads into a skirt from the row above it.
  var outline: List<Point> = [Point { x: left[1].x - 30.0, y: ground + 20.0 }]
  outline.extend(lumpy(edit rng, left[1..]) + top + lumpy(edit rng, right[..right.size - 1]))
  outline + [Point { x: right[right.size - 2].x + 30.0, y: ground + 20.0 }]
}

// Smaller spires, which stand behind the mound's shoulders.
fn turrets(edit rng: Rng, plan: Plan) -> Html {
  (left, right) = plan.rows[plan.rows.size / 2]
  var spires = List<Html>()
  for foot in [left.shifted(-84.0, 0.0), right.shifted(84.0, 0.0)] {
    tip = nudged(edit rng, foot.shifted(0.0, -between(edit rng, 70.0, 150.0)), 8.0)
    outline: List<Point> = [
      Point { x: foot.x - 52.0, y: ground + 20.0 },
      foot.shifted(-33.0, 0.0),
      tip.shifted(-13.0, 0.0),
      tip.shifted(11.0, 2.0),
      foot.shifted(33.0, 0.0),
      Point { x: foot.x + 52.0, y: ground + 20.0 },
    ]

    spires.push(slab(curve(outline), "#9c4622"))
  }

  Html.join(spires)
}

fn soil(edit rng: Rng) -> Html {
  var layers = List<Html>(), litter = List<Html>()
  for at, colour in ["#8a5a35", "#6f452b", "#573623"] {
    level = ground + 52.0 * F64(at)
    top = List.filled_by(9, i => nudged(edit rng, Point { x: 80.0 * F64(i) - 40.0, y: level }, 7.0))
    layers.push(slab("{curve(top)}V{clay.height + 30}H-40", colour))
  }

  for x in [18.0, 52.0, 506.0, 540.0] {
    litter.push(stamp("grass", nudged(edit rng, Point { x, y: ground + 4.0 }, 5.0)))
  }

  for _ in 0..14 {
    at = Point { x: between(edit rng, 10.0, 550.0), y: between(edit rng, ground + 24.0, 630.0) }
    litter.push(stamp("lump", at, at.x, between(edit rng, 0.25, 0.55), "#b08d6a"))
  }

  "{layers}{rolled(litter)}"
}

// Where the knife went through.
fn cut_face(edit rng: Rng, mound: Mound, plan: Plan) -> List<Point> {
  (left, right) = flanks(edit rng, plan, 50.0)
  (first, last) = plan.rows[0]
  top: List<Point> = [first.shifted(-14.0, -44.0), last.shifted(14.0, -44.0)]

  // It reaches down round the queen's chamber.
  bed = throne(mound, plan)
  low_left = Point { x: min(left[0].x + 16.0, bed.x - 84.0), y: bed.y + 14.0 }
  low_right = Point { x: max(right[right.size - 1].x - 16.0, bed.x + 84.0), y: bed.y + 14.0 }
  floor = low_left.toward(low_right, 0.5).shifted(0.0, 16.0)
  [floor, low_left] + left + top + right + [low_right, floor]
}

fn thumbprints(edit rng: Rng, plan: Plan) -> Html {
  var spots: List<Point> = [plan.rows[0].0.shifted(-6.0, -70.0), plan.rows[0].1.shifted(6.0, -70.0)]
  for x in [34.0, 528.0] { spots.push(nudged(edit rng, Point { x, y: 585.0 }, 22.0)) }
  for (first, last) in plan.rows {
    for _ in 0..6 {
      spot = nudged(edit rng, first.toward(last, rng.float()).shifted(0.0, 42.0), 12.0)
      if spots.all(other => other.distance(spot) > 56.0) { spots.push(spot) }
    }
  }

  Html.join(
    spots.map(spot => stamp("thumb", spot, 360.0 * rng.float(), between(edit rng, 0.9, 1.25)))
  )
}

// The middle of a room's one or two pockets.
fn centre(plan: Plan, room: [Pocket]) -> Point {
  plan.pockets[room[0]].toward(plan.pockets[room[room.size - 1]], 0.5)
}

// Where the queen lies.
pub fn throne(mound: Mound, plan: Plan) -> Point { centre(plan, mound.queen).shifted(0.0, 66.0) }

// The tunnels go over the rooms, so that a player can see which pockets are joined.
fn hollows(mound: Mound, plan: Plan) -> Html {
  (earth, purple, green) = ("#63361e", "#7a3f80", "#47803c")
  bed = throne(mound, plan).shifted(0.0, -22.0)

  // A room's pockets are listed twice, since a line needs two points even if they're the same.
  var holes: List<Html> = [
    coil(curve([bed.shifted(-40.0, 0.0), bed.shifted(40.0, 0.0)]), purple, 54),
    coil(plan.line(mound.queen + mound.queen), purple, 62),
    coil(plan.line(mound.garden + mound.garden), green, 76),
  ]

  for passage in mound.tunnels.passages + mound.tunnels.vents {
    holes.push(coil(plan.line([passage.one, passage.other]), earth, 31))
  }

  holes.extend(plan.pockets.map(pocket => disc(pocket, 20, earth)))
  holes.extend(mound.queen.map(pocket => disc(plan.pockets[pocket], 23, "#b565bd")))
  holes.extend(mound.garden.map(pocket => disc(plan.pockets[pocket], 23, "#63b04f")))
  gouged(holes)
}

// The queen, and the fungus, which grows wherever the garden's rim is clear of tunnels.
pub fn residents(mound: Mound, plan: Plan) -> List<Html> {
  var taken = (mound.tunnels.passages + mound.tunnels.vents).map(passage => plan.middle(passage))
  var figures: List<Html> = [stamp("queen", throne(mound, plan))]
  for pocket in mound.garden {
    for step in 0..18 {
      spot = plan.pockets[pocket].stepped(20.0 * F64(step), 32.0)
      if taken.any(other => other.distance(spot) < 27.0) { continue }
      taken.push(spot)
      colour = ["#ffd9e8", "#c98be0", "#ff9d5c"][taken.size % 3]
      figures.push(
        stamp("mushroom", spot.shifted(0.0, 10.0), F64(step % 5) * 9.0 - 18.0, 1.2, colour)
      )
    }
  }

  figures
}
