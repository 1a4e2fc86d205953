// Marks the traced bead's next steps, in a turn's panel.
import markup
import ../story { Bead, Story }
import ./clay { coil, rolled, stamp }
import ./model { Plan }
import ./palette

// Where the bead is about to go in the turn with this index. This goes under the beads.
pub fn next_leg(tale: Story, plan: Plan, bead: Bead, turn: Int) -> Html {
  leg = tale.leg(bead, turn)
  if leg.size == 1 { return "" }
  var pieces: List<Html> = [coil(plan.line(leg), palette.pink, 17)]
  for step in 1..leg.size {
    (from, to) = (plan.pockets[leg[step - 1]], plan.pockets[leg[step]])
    pieces.push(stamp("arrow", from.toward(to, 0.5), from.bearing(to)))
  }

  pieces.push(stamp("hoop", plan.pockets[leg[leg.size - 1]]))
  rolled(pieces)
}
