// What the last panel lays over the ending: the traced bead's whole journey, with its days.
import markup
import ../report { Telling }
import ./beads
import ./clay { rolled, stamp }
import ./journey
import ./model { Plan }
import ./pins
import ../story

pub fn overlay(telling: Telling, plan: Plan) -> Html {
  (tale, traced, now) = (telling.tale, telling.traced, telling.tale.latest())
  named = beads.named_spots(tale, plan, now)
  end = plan.pockets[story.pocket_of(now.beads, traced)]

  // A win at par is short enough to show in full, with no arrow hidden and none without its day.
  // Any other game may be too long for that.
  (legs, days) = if telling.is_at_par() {
    apart = journey.lay_out(tale, plan, traced)
    (apart, pins.on_every_leg(apart, named, end))
  } else {
    packed = journey.lay_out(tale, plan, traced, max_lanes: 4)
    (packed, pins.where_there_is_room(packed, named, end))
  }

  Html.join([
    "<rect width='{clay.width}' height='{clay.height}' fill='#23122e' opacity='.55'/>",
    rolled([
      stamp("hoop", plan.pockets[traced.home]),
      beads.halo(end),
      beads.bead_at(tale, traced, end),
    ]),
    journey.arrows(legs),
    Html.join(days.map(pin => pin.tether())),
    beads.names(tale, plan, now),
    Html.join(days.map(pin => pin.head())),
  ])
}
