// The colours that more than one part of the storyboard uses. materials.svg can't refer to these,
// so its hoop repeats the pink, and its tag the cream.

pub const ink = "#2b1a12"
pub const cream = "#fff3dc"
pub const white = "#fff"

// The key finds a mark by its colour, so nothing else may be drawn in these.
pub const orange = "#f08a24"  // the open loop
pub const pink = "#ff4fa3"    // the traced bead's halo and its next steps
pub const gold = "#ffe14d"    // a detour by day
pub const blue = "#6f7dff"    // a detour by night
