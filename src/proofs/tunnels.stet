// Why clearing away the dead ends leaves every loop as it was.
part of tunnels

spec fn are_joined(open: [Passage], a: Pocket, b: Pocket) -> Bool {
  any passage in open { passage.joins(a, b) }
}

// These passages lead all the way round the ring.
spec fn is_round(open: [Passage], ring: [Pocket]) -> Bool {
  every at, pocket in ring { are_joined(open, pocket, next_on(ring, at)) }
}

// A pocket on a loop has one passage that leads in, and another that leads out.
proof fn loops_have_no_dead_ends(open: [Passage], ring: Ring, at: Int) {
  require is_round(open, ring.pockets), 0 <= at < ring.pockets.size
  claim open.count(p => p.has(ring.pockets[at])) >= 2

  (pockets, here) = (ring.pockets, ring.pockets[at])
  behind = if at == 0 { pockets.size - 1 } else { at - 1 }
  prove next_on(pockets, behind) == here
  way_in = open.find_where(p => p.joins(pockets[behind], here)) else return
  way_out = open.find_where(p => p.joins(here, next_on(pockets, at))) else return
  prove way_in != way_out
  later = max(way_in, way_out)
  count_join(open[..later], open[later..], p => p.has(here))
}

proof fn loops_outlast_a_dead_end(open: [Passage], dead: Int) {
  require 0 <= dead < open.size
  require open.count(p => p.has(open[dead].one)) == 1
    or open.count(p => p.has(open[dead].other)) == 1
  claim every ring: Ring {
    if is_round(open, ring.pockets) { is_round(open.without(dead), ring.pockets) }
  } by {
    if is_round(open, ring.pockets) {
      prove every at, pocket in ring.pockets { open.count(p => p.has(pocket)) >= 2 } by {
        loops_have_no_dead_ends(open, ring, at)
      }
    }
  }
}
