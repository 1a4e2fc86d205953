// The marks that show where the air is about to go: round the open loop, and with the traced bead.
import markup
import ../air { Phase, Pocket, Ring }
import ../story { Bead, Snapshot, Story }
import ./beads
import ./clay { Disc, Point, coil, rolled, stamp }
import ./layers { Layers }
import ./model { Plan }
import ./palette

pub const ribbon_width = 17

// How far a vent's letter reaches from its middle, and an arrow each way along its line.
const letter_reach = 12.0
const arrow_reach = 6.25

// An arrow's corners are about 9.5 from its middle. The rest is a gap for the termites to leave.
const signpost_radius = 13

// The straight way from one pocket to the next.
data Step { from: Pocket, to: Pocket, middle: Point, bearing: F64, half_length: F64 }

fn steps_of(plan: Plan, way: [Pocket]) -> List<Step> {
  List.filled_by(way.size - 1, at => {
    (from, to) = (way[at], way[at + 1])
    (start, end) = (plan.pockets[from], plan.pockets[to])
    middle = start.toward(end, 0.5)
    Step { from, to, middle, bearing: start.bearing(end), half_length: start.distance(middle) }
  })
}

fn Step.arrow(self) -> Html { stamp("arrow", @middle, @bearing) }

fn Step.has_vent(self, tale: Story) -> Bool {
  tale.mound.tunnels.vents.any(vent => vent.joins(@from, @to))
}

// Where the bead is about to go in the turn with this index.
pub fn next_leg(tale: Story, plan: Plan, bead: Bead, turn: Int) -> Layers {
  leg = tale.leg(bead, turn)
  if leg.size == 1 { return Layers {} }
  thread = rolled([
    coil(plan.line(leg), palette.pink, ribbon_width),
    Html.join(steps_of(plan, leg).map(step => step.arrow())),
    stamp("hoop", plan.pockets[leg[leg.size - 1]]),
  ])

  Layers { under_beads: thread }
}

// The marks on an open loop. The ribbon lines it, with an arrow on each step that has no vent.
pub data Draught { ribbon: Html, signpost: Signpost }

// The air is about to leave this snapshot by the ring, which may not be open until a plug is moved.
pub fn Draught.new(
  tale: Story,
  plan: Plan,
  snapshot: Snapshot,
  traced: Bead,
  ring: Ring,
) -> Draught {
  way = way_round(ring, snapshot.position.phase)
  steps = steps_of(plan, way)
  arrows = steps.filter(step => not step.has_vent(tale)).map(step => step.arrow())
  Draught {
    ribbon: rolled([coil(plan.line(way), palette.orange, ribbon_width), Html.join(arrows)]),
    signpost: roomiest_signpost(tale, snapshot, traced, steps),
  }
}

// The pockets of a loop in the order that the air is about to go, ending where they began.
fn way_round(ring: Ring, phase: Phase) -> List<Pocket> {
  var way = ring.pockets + [ring.pockets[0]]
  if phase is :night { way.reverse() }
  way
}

// The one arrow on the open loop that's sure to be seen, since the termites keep off it and it's
// drawn over all but the lettering. `room` is how far it is from the nearest bead or letter.
pub type Signpost { spot: Point, bearing: F64, room: F64 }

// It's on one of the ribbon's arrows, or else between a vent's letter and a bead. It mustn't depend
// on a hint, which adds only its own marks.
fn roomiest_signpost(tale: Story, snapshot: Snapshot, traced: Bead, steps: [Step]) -> Signpost {
  var places = List<Signpost>()
  for step in steps {
    (middle, bearing) = (step.middle, step.bearing)

    // How far the step's middle is from the bead at each end.
    behind = step.half_length - beads.reach_of(tale, snapshot.beads[step.from], traced)
    ahead = step.half_length - beads.reach_of(tale, snapshot.beads[step.to], traced)
    if not step.has_vent(tale) {
      places.push(Signpost { spot: middle, bearing, room: min(behind, ahead) })
      continue
    }

    for (gap, direction) in [(behind, bearing + 180.0), (ahead, bearing)] {
      room = (gap - letter_reach) / 2.0
      places.push(Signpost { spot: middle.stepped(direction, letter_reach + room), bearing, room })
    }
  }

  places.max_by(place => place.room) else panic("a loop has steps")
}

// It shrinks a little if it's short of room.
pub fn Signpost.arrow(self) -> Html {
  stamp("arrow", @spot, @bearing, (@room / arrow_reach).clamp(0.7, 1.0))
}

// What the termites keep off.
pub fn Signpost.clearing(self) -> Disc { Disc { middle: @spot, radius: signpost_radius } }
