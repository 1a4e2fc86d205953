// Points, curves and the few kinds of SVG element that the pictures are modelled from.
import markup

// The filters, and the figures that `stamp` places.
pub const materials: Html = embed "materials.svg"

// The size of one picture. The filters in materials.svg cover the same area.
pub const width = 560
pub const height = 640
pub const corner_radius = 26

pub data Point { x: F64, y: F64 }

pub fn Point.shifted(self, x: F64, y: F64) -> Point { Point { x: @x + x, y: @y + y } }

// The point that's this fraction of the way to the other.
pub fn Point.toward(self, other: Point, fraction: F64) -> Point {
  @shifted((other.x - @x) * fraction, (other.y - @y) * fraction)
}

pub fn Point.distance(self, other: Point) -> F64 { (other.x - @x).hypot(other.y - @y) }

// The direction of the other point, in degrees clockwise from the right.
pub fn Point.bearing(self, other: Point) -> F64 { (other.y - @y).atan2(other.x - @x).to_degrees() }

pub fn Point.stepped(self, bearing: F64, length: F64) -> Point {
  @shifted(length * bearing.to_radians().cos(), length * bearing.to_radians().sin())
}

pub fn Point.text(self) -> Text { "{@x.to_fixed(1)} {@y.to_fixed(1)}" }

// How far inside the picture's edge this is. It's negative outside.
pub fn Point.gap_to_edge(self) -> F64 {
  corner = F64(corner_radius)
  across = corner - min(@x, F64(width) - @x)
  down = corner - min(@y, F64(height) - @y)
  corner - if across > 0.0 and down > 0.0 { across.hypot(down) } else { max(across, down) }
}

// How far this is from the straight line between two other points.
pub fn Point.gap_to_line(self, from: Point, to: Point) -> F64 {
  (across, down) = (to.x - from.x, to.y - from.y)
  fraction = ((@x - from.x) * across + (@y - from.y) * down) / (across * across + down * down)
  @distance(from.toward(to, fraction.clamp(0.0, 1.0)))
}

// The room that something takes up.
pub data Disc { middle: Point, radius: Int }

pub fn Disc.gap_to(self, point: Point) -> F64 { @middle.distance(point) - F64(@radius) }

// Path data for a smooth curve through the points, which is a Catmull-Rom spline.
pub fn curve(points: [Point]) -> Text {
  require not points.is_empty()

  var path = "M{points[0].text()}"
  for at in 1..points.size {
    (leaving, arriving) = handles(points, at)
    path.add("C{leaving.text()} {arriving.text()} {points[at].text()}")
  }

  path
}

// The Bézier control points for the part of a curve that leads up to the point with this index.
fn handles(points: [Point], at: Int) -> (Point, Point) {
  (from, to) = (points[at - 1], points[at])
  (before, after) = (points[max(at - 2, 0)], points[min(at + 1, points.size - 1)])
  leaving = from.shifted((to.x - before.x) / 6.0, (to.y - before.y) / 6.0)
  arriving = to.shifted((from.x - after.x) / 6.0, (from.y - after.y) / 6.0)
  (leaving, arriving)
}

// Closely spaced spots on the curve through these points, from its start to just short of its end.
pub fn spots_along(points: [Point]) -> List<Point> {
  var spots = List<Point>()
  for at in 1..points.size {
    (leaving, arriving) = handles(points, at)
    for step in 0..16 {
      // This is de Casteljau's construction.
      t = F64(step) / 16.0
      middle = leaving.toward(arriving, t)
      early = points[at - 1].toward(leaving, t).toward(middle, t)
      late = middle.toward(arriving.toward(points[at], t), t)
      spots.push(early.toward(late, t))
    }
  }

  spots
}

// A thick, flat piece with this outline.
pub fn slab(outline: Str, colour: Str) -> Html {
  "<path d='{outline}Z' fill='{colour}' filter='url(#slab)'/>"
}

// A snake of plasticine along a path.
pub fn coil(path: Str, colour: Str, thickness: Int) -> Html {
  "<path d='{path}' fill='none' stroke='{colour}' stroke-width='{thickness}'/>"
}

pub fn disc(at: Point, radius: Int, colour: Str) -> Html {
  "<circle r='{radius}' fill='{colour}' transform='translate({at.text()})'/>"
}

// Places one of the figures in materials.svg. `colour` fills the parts that have none of their own.
pub fn stamp(
  figure: Literal,
  at: Point,
  angle: F64 = 0.0,
  scale: F64 = 1.0,
  colour: Str = "none",
) -> Html {
  transform = "translate({at.text()}) rotate({angle.to_fixed(0)}) scale({scale.to_fixed(2)})"
  "<use href='#{figure}' transform='{transform}' fill='{colour}'/>"
}

// Text that's centred on the point.
pub fn label(text: Str, at: Point, size: Int, colour: Str) -> Html {
  "<text dy='.35em' font-size='{size}' fill='{colour}' transform='translate({at.text()})'>{text}</text>"
}

// A label that shrinks if it would be wider than `room`. The viewer chooses the font, so this goes
// by a wide one, in which a digit is 0.7 of the size, and running text about 0.6 for each letter.
pub fn fitted_label(text: Str, at: Point, size: Int, colour: Str, room: Int) -> Html {
  require not text.is_empty()

  tenths = text.bytes.sum(letter => if letter.is_digit() { 7 } else { 6 })
  label(text, at, min(size, 10 * room / tenths), colour)
}

// Outlines the labels, so that they can be read over anything.
pub fn edged(labels: [Html], colour: Str) -> Html {
  "<g stroke='{colour}' stroke-width='3' paint-order='stroke'>{labels}</g>"
}

// Rounds the pieces off, and lifts them from what's behind.
pub fn rolled(pieces: [Html]) -> Html { "<g filter='url(#roll)'>{pieces}</g>\n" }

// Sinks the pieces into what's behind.
pub fn gouged(pieces: [Html]) -> Html { "<g filter='url(#gouge)'>{pieces}</g>\n" }

test "a curve through points on a line stays on the line" {
  points = [0.0, 6.0, 12.0].map(x => Point { x, y: 1.0 })
  expect curve(points) == "M0.0 1.0C1.0 1.0 4.0 1.0 6.0 1.0C8.0 1.0 11.0 1.0 12.0 1.0"
}

test "the spots along a curve follow its bends" {
  points = [(0.0, 0.0), (48.0, 0.0), (48.0, 48.0)].map(((x, y)) => Point { x, y })
  expect curve(points) == "M0.0 0.0C8.0 0.0 40.0 -8.0 48.0 0.0C56.0 8.0 48.0 40.0 48.0 48.0"
  spots = spots_along(points)
  expect [0, 8, 16, 24].map(at => spots[at].text())
    == ["0.0 0.0", "24.0 -3.0", "48.0 0.0", "51.0 24.0"]
}

test "bearings go clockwise, as SVG's rotations do" {
  origin = Point { x: 0.0, y: 0.0 }
  expect origin.bearing(Point { x: 0.0, y: 5.0 }) == 90.0
  expect origin.stepped(90.0, 5.0).text() == "0.0 5.0"
}

test "the gap to the picture's edge goes round its corners" {
  points = [(280.0, 300.0), (-5.0, 300.0), (280.0, 630.0), (540.0, 18.0), (560.0, 640.0)]
  expect points.map(((x, y)) => Point { x, y }.gap_to_edge().to_fixed(0))
    == ["280", "-5", "10", "16", "-11"]
}

test "the gap to a line is measured to its side or its nearer end" {
  (from, to) = (Point { x: 0.0, y: 0.0 }, Point { x: 10.0, y: 0.0 })
  points = [(5.0, 2.0), (-3.0, 4.0), (17.0, 0.0)]
  expect points.map(((x, y)) => Point { x, y }.gap_to_line(from, to)) == [2.0, 5.0, 7.0]
}
