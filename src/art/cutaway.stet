// One picture of the mound, with its sky, beads and plugs.
import markup
import ../air { Phase }
import ../hints { Nudge }
import ../notation { vent_name }
import ../report { Telling }
import ../story { Bead, Snapshot, Story }
import ./beads
import ./clay { Disc, Point, edged, label, rolled, slab, stamp }
import ./detour
import ./draught { Draught }
import ./layers { Layers }
import ./model { Plan }
import ./palette
import ./termites

table Sky | colour: Str | glow: Str {
  dawn    | "#f7b9b0"   | "#ffd9a0"
  day     | "#74c4ea"   | "#a5dcf2"
  dusk    | "#9a6bb0"   | "#f29468"
  night   | "#2a3170"   | "#414a96"
}

fn at(x: F64, y: F64) -> Point { Point { x, y } }

fn heavens(sky: Sky) -> Html {
  var figures: List<Html> = match sky {
    :dawn => [stamp("sun", at(52.0, 190.0)), stamp("cloud", at(480.0, 70.0))]
    :day => [stamp("sun", at(72.0, 72.0)), stamp("cloud", at(484.0, 104.0))]
    :dusk => [stamp("sun", at(508.0, 190.0)), stamp("star", at(70.0, 60.0))]
    :night => [stamp("moon", at(488.0, 74.0))]
  }

  if sky is :night {
    for star in [
      at(44.0, 50.0),
      at(120.0, 34.0),
      at(88.0, 116.0),
      at(28.0, 186.0),
      at(416.0, 30.0),
      at(524.0, 172.0),
    ] {
      figures.push(stamp("star", star, star.x))
    }
  }

  prints = [
    at(40.0, 130.0),
    at(150.0, 80.0),
    at(420.0, 70.0),
    at(520.0, 30.0),
    at(24.0, 300.0),
    at(536.0, 270.0),
  ]
  Html.join([
    slab("M-30-30H590V540H-30", sky.colour),
    slab("M-30 250Q90 205 230 240T590 225V540H-30", sky.glow),
    Html.join(prints.map(spot => stamp("thumb", spot, spot.x + spot.y, 1.3))),
    rolled(figures),
  ])
}

fn vents(tale: Story, plan: Plan, is_plugged: [Bool]) -> Html {
  var pieces = List<Html>()
  for vent, passage in tale.mound.tunnels.vents {
    middle = plan.middle(passage)
    pieces.push(stamp("vent", middle, plan.bearing(passage)))
    if is_plugged[vent] { pieces.push(stamp("plug", middle, plan.bearing(passage))) }
  }

  rolled(pieces)
}

fn letters(tale: Story, plan: Plan) -> Html {
  var all = List<Html>()
  for vent, passage in tale.mound.tunnels.vents {
    all.push(label(vent_name(vent), plan.middle(passage).shifted(0.0, -1.0), 20, palette.white))
  }

  edged(all, palette.ink)
}

// Draws on top of the figure named "model", which `model.sculpt` makes.
fn scenery(tale: Story, plan: Plan, sky: Sky) -> Html {
  "{heavens(sky)}<use href='#model'/>{rolled(model.residents(tale.mound, plan))}"
}

// The mound as a turn's panel or the ending's shows it. A plug that's being lugged is in no vent.
data View { sky: Sky, snapshot: read Snapshot, is_plugged: [Bool], lit: Draught }

// What no termite may tread on, which is the signpost and the beads that have names.
fn View.off_limits(self, tale: Story, plan: Plan) -> List<Disc> {
  named = beads.named_spots(tale, plan, @snapshot)
  named.map(middle => Disc { middle, radius: beads.face_radius }) + [@lit.signpost.clearing()]
}

// The whole picture, from the bottom up. The lettering goes on last, so that nothing hides it.
fn View.stack(self, tale: Story, plan: Plan, traced: Bead, added: [Layers]) -> Html {
  Html.join([
    scenery(tale, plan, @sky),
    Html.join(added.map(it => it.under_loop)),
    @lit.ribbon,
    Html.join(added.map(it => it.under_beads)),
    beads.draw(tale, plan, @snapshot, traced),
    vents(tale, plan, @is_plugged),
    Html.join(added.map(it => it.over_plugs)),
    @lit.signpost.arrow(),
    beads.names(tale, plan, @snapshot),
    letters(tale, plan),
  ])
}

// The turn with this index, just before the air flows: the beads haven't moved yet, the plug is on
// its way, and the loop that's lit is the one that it will leave open.
pub fn of_turn(tale: Story, plan: Plan, traced: Bead, index: Int) -> Html {
  (before, turn) = (tale.at(index), tale.turns[index])
  var is_plugged = copy before.position.is_plugged
  if turn.move is :carry(from, _) { is_plugged[from] = false }
  view = View {
    sky: if turn.phase is :day { :day } else { :night },
    snapshot: before,
    is_plugged,
    lit: Draught(tale, plan, before, traced, turn.after.ring),
  }

  workers = match turn.move {
    :wait => termites.napping(tale.mound, plan)
    :carry(from, to) => termites.lugging(tale.mound, plan, view.off_limits(tale, plan), from, to)
  }

  view.stack(tale, plan, traced, [draught.next_leg(tale, plan, traced, index), workers])
}

// How things stand after the last turn. A nudge adds termites, but moves no plug.
pub fn of_ending(tale: Story, plan: Plan, traced: Bead, nudge: Nudge?) -> Html {
  now = tale.latest()
  view = View {
    sky: last_sky(tale),
    snapshot: now,
    is_plugged: now.position.is_plugged,
    lit: Draught(tale, plan, now, traced, now.ring),
  }

  way_to_go = if nudge is some(:carry(from, to)) {
    termites.pointing(tale.mound, plan, from, to)
  } else {
    Layers {}
  }

  workers = match nudge {
    none => if tale.is_won() { termites.dancing(tale.mound, plan) } else { Layers {} }
    some(:rest) => termites.napping(tale.mound, plan)
    some(:lift(from)) | some(:carry(from, _)) =>
      termites.gathering(tale.mound, plan, view.is_plugged, view.off_limits(tale, plan), from)
  }

  view.stack(tale, plan, traced, [way_to_go, workers])
}

// The ending again, dimmed, with the traced bead's whole journey laid over it.
pub fn of_detour(telling: Telling, plan: Plan) -> Html {
  (tale, now) = (telling.tale, telling.tale.latest())
  Html.join([
    scenery(tale, plan, last_sky(tale)),
    beads.draw(tale, plan, now, telling.traced),
    vents(tale, plan, now.position.is_plugged),
    letters(tale, plan),
    detour.overlay(telling, plan),
  ])
}

fn last_sky(tale: Story) -> Sky {
  if tale.latest().position.phase is :day { :dawn } else { :dusk }
}

// Hangs in the sky, across from the sun or the moon, and well above any bead.
pub fn tag(words: Str, phase: Phase) -> Html {
  spot = at(if phase is :day { 466.0 } else { 104.0 }, 46.0)
  writing = clay.fitted_label(words, spot.shifted(7.0, 0.0), 20, "#b3261e", room: 134)
  "{rolled([stamp("tag", spot)])}{writing}"
}
