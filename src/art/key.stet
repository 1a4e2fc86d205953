// The key to a storyboard's marks.
import markup
import ./beads
import ./clay { Point, coil, rolled, stamp }
import ./draught
import ./journey
import ./palette
import ./pins { Pin }
import ./termites

pub const entry_height = 58

// A mark's `sign` is a piece of SVG that it's drawn with, and that nothing else in a panel is.
pub table Mark | sign: Str                   | meaning: Str {
  draught      | "stroke='{palette.orange}'" | "Orange: the open loop, and the air's way"
  halo         | "fill='{palette.pink}'"     | "Pink ring: the bead that's traced"
  next_steps   | "stroke='{palette.pink}'"   | "Pink line: that bead's next steps"
  hoop         | "'#hoop'"                   | "Hoop: where it lands, or its detour began"
  day_arrow    | "stroke='{palette.gold}'"   | "Gold arrow: its way by day"
  night_arrow  | "stroke='{palette.blue}'"   | "Blue arrow: its way by night"
  pin          | "class='pin'"               | "Pin: the number of that day or night"
  tether       | "class='tether'"            | "White line: the arrow that a pin is for"
  socket       | "'#socket'"                 | "Red dots: where a plug goes"
  crowd        | "gatherer'"                 | "Termites round a plug: lift this one next"
  patch        | "'#patch'"                  | "White patch: carry it to this vent"
}

// This looks at what was drawn, since there may have been no room for a mark such as a pin.
pub fn marks_in(picture: Html) -> List<Mark> {
  svg = picture.xml()
  Mark.all.filter(mark => svg.contains(mark.sign))
}

fn sample(mark: Mark, at: Point) -> Html {
  (left, right) = (at.shifted(-22.0, 0.0), at.shifted(22.0, 0.0))
  line = clay.curve([left, right])
  match mark {
    :draught => rolled([coil(line, palette.orange, draught.ribbon_width), stamp("arrow", at)])
    :halo => rolled([beads.halo(at), beads.blank(at)])
    :next_steps => rolled([coil(line, palette.pink, draught.ribbon_width), stamp("arrow", at)])
    :hoop => rolled([stamp("hoop", at, scale: 0.8)])
    :day_arrow => journey.arrow([left, right], :day)
    :night_arrow => journey.arrow([left, right], :night)
    :pin => Pin { day: 1, phase: :day, spot: at }.head()
    :tether => Pin { day: 1, phase: :day, spot: left, foot: right }.tether()
    :socket => "{termites.footprints([left, at])}{rolled([stamp("socket", right, scale: 0.9)])}"
    :patch => rolled([stamp("patch", at, scale: 0.75)])
    :crowd => rolled([
      stamp("plug", at, scale: 0.7),
      stamp("gatherer", left, 0.0, 0.7),
      stamp("flipped-gatherer", right, 180.0, 0.7),
    ])
  }
}

// A strip that's as wide as a panel, with its top left corner here.
pub fn entry(mark: Mark, x: Int, y: Int) -> Html {
  start = Point { x: 96.0, y: 26.0 }
  words = clay.fitted_label(mark.meaning, start, 18, palette.cream, room: clay.width - 110)
  """
    <g class="key" transform="translate({x} {y})">
    <rect width="{clay.width}" height="52" rx="18" fill="#54392c"/>
    {sample(mark, start.shifted(-48.0, 0.0))}
    <g text-anchor="start">{words}</g>
    </g>

    """
}
