// How deep in a picture of the mound each added mark goes. `cutaway` stacks them.
import markup

// From the bottom up.
pub data Layers {
  under_loop: Html = "",   // on the bare tunnels
  under_beads: Html = "",  // on the open loop's ribbon
  over_plugs: Html = "",   // over all but the signpost and the lettering
}
