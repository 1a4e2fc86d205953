// One picture of the mound, with its sky, beads and plugs.
import markup
import ../air { Phase, Pocket, Ring }
import ../hints { Nudge }
import ../notation { vent_name }
import ../report { Telling }
import ../story { Bead, Snapshot, Story }
import ./beads
import ./clay { Disc, Point, coil, edged, label, rolled, slab, stamp }
import ./detour
import ./model { Plan }
import ./palette
import ./termites
import ./thread

table Sky | colour: Str | glow: Str {
  dawn    | "#f7b9b0"   | "#ffd9a0"
  day     | "#74c4ea"   | "#a5dcf2"
  dusk    | "#9a6bb0"   | "#f29468"
  night   | "#2a3170"   | "#414a96"
}

// How far a vent's letter reaches from its middle.
const letter_reach = 12.0

// The signpost's corners are about 9.5 from its middle. The rest is a gap for the termites to
// leave.
const signpost_radius = 13

fn at(x: F64, y: F64) -> Point { Point { x, y } }

fn heavens(sky: Sky) -> Html {
  var figures: List<Html> = match sky {
    :dawn => [stamp("sun", at(52.0, 190.0)), stamp("cloud", at(480.0, 70.0))]
    :day => [stamp("sun", at(72.0, 72.0)), stamp("cloud", at(484.0, 104.0))]
    :dusk => [stamp("sun", at(508.0, 190.0)), stamp("star", at(70.0, 60.0))]
    :night => [stamp("moon", at(488.0, 74.0))]
  }

  if sky is :night {
    for star in [
      at(44.0, 50.0),
      at(120.0, 34.0),
      at(88.0, 116.0),
      at(28.0, 186.0),
      at(416.0, 30.0),
      at(524.0, 172.0),
    ] {
      figures.push(stamp("star", star, star.x))
    }
  }

  prints = [
    at(40.0, 130.0),
    at(150.0, 80.0),
    at(420.0, 70.0),
    at(520.0, 30.0),
    at(24.0, 300.0),
    at(536.0, 270.0),
  ]
  Html.join([
    slab("M-30-30H590V540H-30", sky.colour),
    slab("M-30 250Q90 205 230 240T590 225V540H-30", sky.glow),
    Html.join(prints.map(spot => stamp("thumb", spot, spot.x + spot.y, 1.3))),
    rolled(figures),
  ])
}

// The pockets of a loop in the order that the air is about to go, ending where they began.
fn way_round(ring: Ring, phase: Phase) -> List<Pocket> {
  var way = ring.pockets + [ring.pockets[0]]
  if phase is :night { way.reverse() }
  way
}

fn has_vent(tale: Story, one: Pocket, other: Pocket) -> Bool {
  tale.mound.tunnels.vents.any(vent => vent.joins(one, other))
}

// Lines the open loop, with arrows that show which way the air is about to go.
fn draught(tale: Story, plan: Plan, way: [Pocket]) -> Html {
  var pieces: List<Html> = [coil(plan.line(way), palette.orange, 17)]
  for step in 1..way.size {
    (from, to) = (plan.pockets[way[step - 1]], plan.pockets[way[step]])
    if not has_vent(tale, way[step - 1], way[step]) {
      pieces.push(stamp("arrow", from.toward(to, 0.5), from.bearing(to)))
    }
  }

  rolled(pieces)
}

// The one arrow on the open loop that's sure to be seen, since the termites keep off it and it's
// drawn over all but the lettering. `room` is how far it is from the nearest bead or letter.
type Signpost { spot: Point, bearing: F64, room: F64 }

// It goes where there's most room, which is on one of the draught's arrows, or else between a
// vent's letter and a bead. It mustn't depend on a hint, which adds only its own marks.
fn signpost(tale: Story, plan: Plan, snapshot: Snapshot, traced: Bead, way: [Pocket]) -> Signpost {
  var places = List<Signpost>()
  for step in 1..way.size {
    ends = [way[step - 1], way[step]]
    (from, to) = (plan.pockets[ends[0]], plan.pockets[ends[1]])
    (middle, bearing) = (from.toward(to, 0.5), from.bearing(to))
    gaps =
      ends.map(end => from.distance(middle) - beads.reach_of(tale, snapshot.beads[end], traced))
    if not has_vent(tale, ends[0], ends[1]) {
      places.push(Signpost { spot: middle, bearing, room: min(gaps[0], gaps[1]) })
      continue
    }

    for end, direction in [bearing + 180.0, bearing] {
      room = (gaps[end] - letter_reach) / 2.0
      places.push(Signpost { spot: middle.stepped(direction, letter_reach + room), bearing, room })
    }
  }

  places.max_by(place => place.room) else panic("a loop has steps")
}

// An arrow reaches 6.25 each way along its line, and shrinks a little if it has less room.
fn Signpost.arrow(self) -> Html {
  stamp("arrow", @spot, @bearing, (@room / 6.25).clamp(0.7, 1.0))
}

// What no termite may tread on, which is the signpost and the beads that have names.
fn off_limits(tale: Story, plan: Plan, snapshot: Snapshot, sign: Signpost) -> List<Disc> {
  beads.named_spots(tale, plan, snapshot).map(middle => Disc { middle, radius: beads.face_radius })
    + [Disc { middle: sign.spot, radius: signpost_radius }]
}

fn vents(tale: Story, plan: Plan, is_plugged: [Bool]) -> Html {
  var pieces = List<Html>()
  for vent, passage in tale.mound.tunnels.vents {
    middle = plan.middle(passage)
    pieces.push(stamp("vent", middle, plan.bearing(passage)))
    if is_plugged[vent] { pieces.push(stamp("plug", middle, plan.bearing(passage))) }
  }

  rolled(pieces)
}

fn letters(tale: Story, plan: Plan) -> Html {
  var all = List<Html>()
  for vent, passage in tale.mound.tunnels.vents {
    all.push(label(vent_name(vent), plan.middle(passage).shifted(0.0, -1.0), 20, palette.white))
  }

  edged(all, palette.ink)
}

// The beads' names and the vents' letters. These go on last, so that nothing hides them.
fn lettering(tale: Story, plan: Plan, snapshot: Snapshot) -> Html {
  "{beads.names(tale, plan, snapshot)}{letters(tale, plan)}"
}

// Draws on top of the figure named "model", which `model.sculpt` makes.
fn scenery(tale: Story, plan: Plan, sky: Sky) -> Html {
  "{heavens(sky)}<use href='#model'/>{rolled(model.residents(tale.mound, plan))}"
}

// The turn with this index, just before the air flows: the beads haven't moved yet, the plug is on
// its way, and the loop that's lit is the one that it will leave open.
pub fn of_turn(tale: Story, plan: Plan, traced: Bead, index: Int) -> Html {
  (before, turn) = (tale.at(index), tale.turns[index])
  way = way_round(turn.after.ring, turn.phase)
  sign = signpost(tale, plan, before, traced, way)
  var is_plugged = copy before.position.is_plugged
  (footprints, workers) = match turn.move {
    :wait => (Html.join([]), termites.napping(tale.mound, plan))
    :carry(from, to) => {
      is_plugged[from] = false
      termites.lugging(tale.mound, plan, off_limits(tale, plan, before, sign), from, to)
    }
  }

  Html.join([
    scenery(tale, plan, if turn.phase is :day { :day } else { :night }),
    draught(tale, plan, way),
    thread.next_leg(tale, plan, traced, index),
    footprints,
    beads.draw(tale, plan, before, traced),
    vents(tale, plan, is_plugged),
    workers,
    sign.arrow(),
    lettering(tale, plan, before),
  ])
}

// Hangs in the sky, across from the sun or the moon, and well above any bead.
pub fn tag(words: Str, phase: Phase) -> Html {
  spot = at(if phase is :day { 466.0 } else { 104.0 }, 46.0)
  writing = clay.fitted_label(words, spot.shifted(7.0, 0.0), 20, "#b3261e", room: 134)
  "{rolled([stamp("tag", spot)])}{writing}"
}

// How things stand after the last turn. A nudge adds termites, but moves no plug.
pub fn of_ending(tale: Story, plan: Plan, traced: Bead, nudge: Nudge?) -> Html {
  now = tale.latest()
  way = way_round(now.ring, now.position.phase)
  sign = signpost(tale, plan, now, traced, way)
  workers: Html = match nudge {
    none => if tale.is_won() { termites.dancing(tale.mound, plan) } else { "" }
    some(:rest) => termites.napping(tale.mound, plan)
    some(:lift(from)) | some(:carry(from, _)) => termites.gathering(
      tale.mound,
      plan,
      now.position.is_plugged,
      off_limits(tale, plan, now, sign),
      from,
    )
  }

  (trail, socket) = if nudge is some(:carry(from, to)) {
    termites.pointing(tale.mound, plan, from, to)
  } else {
    (Html.join([]), Html.join([]))
  }

  Html.join([
    scenery(tale, plan, last_sky(tale)),
    trail,
    draught(tale, plan, way),
    beads.draw(tale, plan, now, traced),
    vents(tale, plan, now.position.is_plugged),
    socket,
    workers,
    sign.arrow(),
    lettering(tale, plan, now),
  ])
}

// The ending again, dimmed, with the traced bead's whole journey laid over it.
pub fn of_detour(telling: Telling, plan: Plan) -> Html {
  (tale, now) = (telling.tale, telling.tale.latest())
  Html.join([
    scenery(tale, plan, last_sky(tale)),
    beads.draw(tale, plan, now, telling.traced),
    vents(tale, plan, now.position.is_plugged),
    letters(tale, plan),
    detour.overlay(telling, plan),
  ])
}

fn last_sky(tale: Story) -> Sky {
  if tale.latest().position.phase is :day { :dawn } else { :dusk }
}
