// Reads a storyboard back from its SVG, so that tests see what a player would.
import ./clay { Point }

// An element's opening tag, with any text that follows it.
pub data Element { source: Text }

pub data Picture { elements: List<Element> }

pub data Sheet {
  heading: Picture,  // all that comes before the key, which includes the mound's model
  key: List<Picture>,
  panels: List<Picture>,
}

pub fn sheet_of(svg: Str) -> Sheet {
  pieces = svg.split_text(`<g class="panel"`).list()
  top = pieces[0].split_text(`<g class="key"`).map(picture_of)
  Sheet { heading: top[0], key: top[1..], panels: pieces[1..].map(picture_of) }
}

// The bottom right corner of the sheet that has this heading.
pub fn far_corner(heading: Picture) -> Point {
  points_in(heading.elements[1].source.split('"').list()[3])[1]
}

fn picture_of(svg: Str) -> Picture {
  Picture { elements: svg.split('<').map(source => Element { source }) }
}

fn Element.between(self, opening: Str, closing: Str) -> Text {
  (_, some(rest)) = @source.cut_text(opening) else return ""
  "{rest.cut_text(closing).0}"
}

pub fn Element.attribute(self, name: Str) -> Text { @between(" {name}='", "'") }

// Written as `Point.text` writes it.
pub fn Element.place(self) -> Text { @between("translate(", ")") }

pub fn Element.point(self) -> Point {
  numbers = @place().words().filter_map(word => word.to_float())
  Point { x: numbers[0], y: numbers[1] }
}

pub fn Element.words(self) -> Text { @between(">", "<").replace("&#39;", "'") }

pub fn Element.number(self, name: Str) -> F64 {
  @attribute(name).to_float() else panic("it has no such number")
}

// In hundredths of the font's size, from DejaVu Sans Bold, which the storyboard falls back on.
table letter_width(letter: u8) -> Int {
  ' ' or 'i' or 'l' or '\''              => 35
  ',' or '.'                             => 38
  'f' or '!'                             => 46
  'r' or 't'                             => 50
  'c' or 's'                             => 60
  'a' or 'e' or 'k' or 'o' or 'v' or 'y' => 69
  '0'..='9' or 'F' or 'T'                => 70
  'b' or 'd' or 'g' or 'h' or 'n' or 'p' or 'q' or 'u' => 72
  'B' or 'P' or 'S'                      => 77
  'D' or 'I' or 'N'                      => 84
  'm' or 'M' or 'w'                      => 105
  else                                   => 111
}

// How far a label's letters reach from its middle, across and down.
pub fn Element.reach(self) -> Point {
  size = @number("font-size")
  Point { x: F64(@words().bytes.sum(letter => letter_width(letter))) * size / 200.0, y: 0.4 * size }
}

// Whether a figure that's modelled facing right has been turned to face this way.
pub fn Element.heads(self, from: Point, to: Point) -> Bool {
  angle = (@between("rotate(", ")").to_float() else panic("it isn't turned")).to_radians()
  (to.x - from.x) * angle.cos() + (to.y - from.y) * angle.sin() > 0.999 * from.distance(to)
}

// Where a point of the figure is drawn, once it's been scaled, turned and moved.
pub fn Element.applied_to(self, point: Point) -> Point {
  scales = @between("scale(", ")").words().filter_map(word => word.to_float())
  angle = @between("rotate(", ")").to_float() else 0.0
  origin = if @place().is_empty() { Point { x: 0.0, y: 0.0 } } else { @point() }
  origin
    .stepped(angle, point.x * scales[0])
    .stepped(angle + 90.0, point.y * scales[scales.size - 1])
}

pub fn Picture.figures(self, name: Str) -> List<Element> {
  @elements.filter(element => element.attribute("href") == "#{name}")
}

pub fn Picture.places_of(self, name: Str) -> List<Text> {
  @figures(name).map(figure => figure.place())
}

// The points in a path's data, including a curve's control points.
pub fn points_in(path: Str) -> List<Point> {
  numbers = path
    .replace("M", " ")
    .replace("C", " ")
    .replace("L", " ")
    .words()
    .filter_map(word => word.to_float())
  List.filled_by(numbers.size / 2, at => Point { x: numbers[2 * at], y: numbers[2 * at + 1] })
}

// Closely spaced points along a path, which is all curves or all straight lines.
pub fn Element.course(self) -> List<Point> {
  points = points_in(@attribute("d"))
  if not @attribute("d").has('C') { return dotted(points) }
  clay.spots_along(List.filled_by(points.size / 3 + 1, step => points[3 * step]))
}

// The paths that are drawn in this colour.
pub fn Picture.lines_of(self, colour: Str) -> List<Text> {
  @elements.filter(element => element.attribute("stroke") == colour).map(it => it.attribute("d"))
}

// Where the discs of this colour are.
pub fn Picture.discs_of(self, colour: Str) -> List<Text> {
  @elements
    .filter(element => element.source.starts_with("circle") and element.attribute("fill") == colour)
    .map(disc => disc.place())
}

pub fn Picture.labels(self) -> List<Element> {
  @elements.filter(element => element.source.starts_with("text "))
}

pub fn Picture.bead_names(self) -> List<Element> {
  @labels().filter(label => label.words() is "F1" | "F2" | "D1" | "D2")
}

// How far the point is from a label's letters.
pub fn Element.gap_to(self, point: Point) -> F64 {
  across = (point.x - @point().x).abs() - @reach().x
  down = (point.y - @point().y).abs() - @reach().y
  max(across, 0.0).hypot(max(down, 0.0))
}

// The left, top, right and bottom of each figure in materials.svg that has a termite in it.
table bounds(href: Str) -> (Int, Int, Int, Int)? {
  "#termite"                         => (-20, -22, 23, 1)
  "#gatherer" or "#flipped-gatherer" => (-20, -12, 23, 12)
  "#sleeper"                         => (-20, -41, 33, 7)
  "#crew"                            => (-39, -14, 37, 29)
  else                               => none
}

// Closely spaced points all over the picture's termites, and the plug that they carry.
pub fn trodden(panel: Picture) -> List<Point> {
  var points = List<Point>()
  for at, element in panel.elements {
    (left, top, right, bottom) = bounds(element.attribute("href")) else continue
    for across in 0..=8 {
      for down in 0..=4 {
        point = element.applied_to(Point {
          x: F64(left + (right - left) * across / 8),
          y: F64(top + (bottom - top) * down / 4),
        })

        // A crew is placed by the group that it's in.
        is_crew = element.attribute("href") == "#crew"
        points.push(if is_crew { panel.elements[at - 1].applied_to(point) } else { point })
      }
    }
  }

  points
}

// Whether a disc is wholly inside a panel's picture, which is 560 by 640 with rounded corners.
pub fn is_in_frame(middle: Point, radius: F64) -> Bool {
  nearest = Point { x: middle.x.clamp(26.0, 534.0), y: middle.y.clamp(26.0, 614.0) }
  nearest.distance(middle) + radius <= 26.0
}

// Closely spaced points on the straight lines that join these up.
pub fn dotted(corners: [Point]) -> List<Point> {
  var points = List<Point>()
  for at in 1..corners.size {
    for step in 0..=16 {
      points.push(corners[at - 1].toward(corners[at], F64(step) / 16.0))
    }
  }

  points
}

// How far this point is from the nearest of the others.
pub fn gap(point: Point, others: [Point]) -> F64 {
  others.map(other => other.distance(point)).min() else F64.infinity()
}

// The labels that are on top of this point.
pub fn Picture.words_at(self, point: Point) -> List<Text> {
  @labels().filter(label => label.point().distance(point) < 1.5).map(label => label.words())
}

// One of a detour's arrows. Its shaft and its head's outline are closely spaced points.
pub data DrawnArrow { colour: Text, shaft: List<Point>, head: List<Point> }

pub fn Picture.arrows(self) -> List<DrawnArrow> {
  var all = List<DrawnArrow>()
  for at, dart in @elements {
    if dart.attribute("href") != "#dart" { continue }
    head = [(9.0, 0.0), (-7.0, -10.0), (-7.0, 10.0), (9.0, 0.0)]
    all.push(DrawnArrow {
      colour: dart.attribute("fill"),
      shaft: @elements[at - 1].course(),
      head: dotted(head.map(((x, y)) => dart.applied_to(Point { x, y }))),
    })
  }

  all
}

pub data DrawnPin { colour: Text, middle: Point, number: Element }

// A pin is a disc with a radius of 11, and a number on it. Neither is ever drawn without the other.
pub fn Picture.pins(self) -> List<DrawnPin> {
  var all = List<DrawnPin>()
  for at, number in @elements {
    if number.words().to_int() is none { continue }
    disc = @elements[..at].last_where(it => it.source.starts_with("circle "))
      else panic("a day's number is on a disc")
    expect disc.place() == number.place() and disc.attribute("r") == "11"
    all.push(DrawnPin { colour: disc.attribute("fill"), middle: disc.point(), number })
  }

  expect @elements.count(it => it.attribute("r") == "11") == all.size
  all
}

// The thin white lines, each from a pin to an arrow.
pub fn Picture.tethers(self) -> List<List<Point>> { @lines_of("#fff").map(path => points_in(path)) }
