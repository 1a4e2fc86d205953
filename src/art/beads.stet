// How the beads are drawn, and how much room they take.
import markup
import ../game { Air }
import ../story { Bead, Snapshot, Story }
import ./clay { Point, disc, edged, label, rolled, stamp }
import ./model { Plan }
import ./palette

// A bead has more than one radius, because each kind of mark keeps off a different part of it.
// Pins only keep off its name, since the detour's panel dims the rest.
pub const name_radius = 14

// Termites keep off the face that a name is written on, but may tread on a rim or a halo.
pub const face_radius = 17

// The traced bead's halo is wide enough to show all round a rim.
pub const halo_radius = 24

// `scale` sizes the figures in materials.svg, where a bead's radius is about 15 and a rim's 17.4.
// A named bead is larger, to fit its name. `reach` is the radius of all that's then drawn, with up
// to half a pixel to spare, and the open loop's signpost keeps off that.
data Look { colour: Str, scale: F64, reach: F64 }

// A damp bead is dark against the garden's green, and has a pale rim against the dark tunnels.
table look_of(air: Air) -> Look {
  :fresh => Look { colour: "#8fe6ff", scale: 1.15, reach: 17.5 }
  :damp  => Look { colour: "#14267d", scale: 1.15, reach: 20.5 }
  :stale => Look { colour: "#b3a398", scale: 0.9, reach: 14.0 }
}

// How far a bead reaches from its middle, with any rim or halo.
pub fn reach_of(tale: Story, bead: Bead, traced: Bead) -> F64 {
  if bead == traced { F64(halo_radius) } else { look_of(tale.air_of(bead)).reach }
}

// Goes under the traced bead, to ring it.
pub fn halo(at: Point) -> Html { disc(at, halo_radius, palette.pink) }

// A bead keeps its size and the angle of its thumbprint wherever it goes.
pub fn bead_at(tale: Story, bead: Bead, here: Point) -> Html {
  air = tale.air_of(bead)
  look = look_of(air)
  angle = F64(bead.home * 137 % 360)
  rim: Html = if air is :damp { stamp("rim", here, angle, look.scale) } else { "" }
  "{rim}{stamp("bead", here, angle, look.scale, look.colour)}"
}

// A bead for the key, which has no colour of air.
pub fn blank(at: Point) -> Html { stamp("bead", at, 0.0, look_of(:fresh).scale, palette.cream) }

// Every bead in its pocket, with a halo round the traced one.
pub fn draw(tale: Story, plan: Plan, snapshot: Snapshot, traced: Bead) -> Html {
  var pieces = List<Html>()
  for pocket, bead in snapshot.beads {
    here = plan.pockets[pocket]
    if bead == traced { pieces.push(halo(here)) }
    pieces.push(bead_at(tale, bead, here))
  }

  rolled(pieces)
}

// Where the beads that have names are.
pub fn named_spots(tale: Story, plan: Plan, snapshot: Snapshot) -> List<Point> {
  tale.named_beads().map(bead => plan.pockets[story.pocket_of(snapshot.beads, bead)])
}

// Each name is edged in its bead's colour, so that it can be read where an arrow runs under it.
pub fn names(tale: Story, plan: Plan, snapshot: Snapshot) -> Html {
  var all = List<Html>()
  for pocket, bead in snapshot.beads {
    name = tale.name_of(bead) else continue
    air = tale.air_of(bead)
    ink = if air is :damp { palette.white } else { palette.ink }
    all.push(edged([label(name, plan.pockets[pocket], 16, ink)], look_of(air).colour))
  }

  Html.join(all)
}
