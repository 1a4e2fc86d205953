// The shape of a mound: where its pockets are, what joins them, and which loop the plugs leave
// open.
import ./air { Pocket, Ring, is_step, next_on }

part proofs/tunnels

// A point on a triangular grid. Rows count downward. Columns are half steps, so the neighbours in
// a row are two columns apart, and those in the next row are one column to each side.
pub data Site { row: Int, column: Int }

pub fn Site.touches(self, other: Site) -> Bool {
  ((@row - other.row).abs(), (@column - other.column).abs()) is (0, 2) | (1, 1)
}

// A stretch of tunnel between two neighbouring pockets.
pub data Passage { one: Pocket, other: Pocket }

pub fn Passage.has(self, pocket: Pocket) -> Bool { @one == pocket or @other == pocket }

pub fn Passage.joins(self, a: Pocket, b: Pocket) -> Bool {
  (@one == a and @other == b) or (@one == b and @other == a)
}

fn Passage.far_end(self, from: Pocket) -> Pocket {
  if @one == from { @other } else { @one }
}

pub data Tunnels {
  sites: List<Site>,        // where each pocket is
  passages: List<Passage>,  // those that are always open
  vents: List<Passage>,     // those that can take a plug
}
  // A vent is the only direct way between its two pockets, so air can't slip past a plug.
  where every i in 0..vents.size {
    (every passage in passages { not passage.joins(vents[i].one, vents[i].other) })
      and (every j in 0..i { not vents[j].joins(vents[i].one, vents[i].other) })
  }

// Whether air can pass straight from one pocket to the other, when these vents are plugged.
pub spec fn Tunnels.is_open(self, is_plugged: [Bool], a: Pocket, b: Pocket) -> Bool {
  (any passage in @passages { passage.joins(a, b) })
    or (any vent in 0..@vents.size { is_plugged.get(vent) == false and @vents[vent].joins(a, b) })
}

// Whether air can go all the way round this ring, when these vents are plugged.
pub spec fn Tunnels.is_open_round(self, is_plugged: [Bool], ring: Ring) -> Bool {
  every at, pocket in ring.pockets { @is_open(is_plugged, pocket, next_on(ring.pockets, at)) }
}

// Whether every open loop keeps to this ring's steps, so that there's no other way round.
pub spec fn Tunnels.is_only_loop(self, is_plugged: [Bool], ring: Ring) -> Bool {
  every other: Ring {
    if @is_open_round(is_plugged, other) {
      every at, pocket in other.pockets {
        is_step(ring.pockets, pocket, next_on(other.pockets, at))
      }
    }
  }
}

// Returns the loop that's open when these vents are plugged, running clockwise. Returns none unless
// there's exactly one loop, and air can reach every pocket.
pub fn Tunnels.open_loop(self, is_plugged: [Bool]) -> Ring? {
  require is_plugged.size == @vents.size
  claim if result is some(ring) { @is_open_round(is_plugged, ring) }
  claim if result is some(ring) { @is_only_loop(is_plugged, ring) }

  open = @open_passages(is_plugged)

  // Joining n pockets takes n - 1 passages, and each further passage closes one loop.
  if open.size != @sites.size or not reaches_all(open, @sites.size) { return none }
  var pockets = walk_round(without_dead_ends(open))
  if not @is_clockwise(pockets) { pockets.reverse() }
  Ring { pockets }
}

fn Tunnels.open_passages(self, is_plugged: [Bool]) -> List<Passage> {
  require is_plugged.size == @vents.size
  claim every a: Pocket, b: Pocket { are_joined(result, a, b) == @is_open(is_plugged, a, b) }

  var open = copy @passages
  for vent, passage in @vents {
    if not is_plugged[vent] { open.push(passage) }
  }

  open
}

// The fewest steps from one pocket to another, if there were no plugs in the way.
pub fn Tunnels.distance(self, from: Pocket, to: Pocket) -> Int {
  all = @passages + @vents
  var reached = Set.of([from])
  for steps in 0..@sites.size {
    if reached.has(to) { return steps }
    for passage in all.filter(p => reached.has(p.one) or reached.has(p.other)) {
      reached.extend([passage.one, passage.other])
    }
  }

  panic("a mound's tunnels are all joined")
}

fn reaches_all(open: [Passage], pocket_count: Int) -> Bool {
  var reached: List<Pocket> = [0]
  while open.first_where(p => reached.has(p.one) != reached.has(p.other)) is some(passage) {
    reached.push_unique(passage.one)
    reached.push_unique(passage.other)
  }

  reached.size == pocket_count
}

fn is_dead_end(open: [Passage], pocket: Pocket) -> Bool { open.count(p => p.has(pocket)) == 1 }

fn without_dead_ends(take open: List<Passage>) -> List<Passage> {
  claim every passage in result { (old open).has(passage) }
  claim every ring: Ring {
    if is_round(old open, ring.pockets) { is_round(result, ring.pockets) }
  }

  while open.find_where(p => is_dead_end(open, p.one) or is_dead_end(open, p.other)) is some(at) {
    proof loops_outlast_a_dead_end(open, at)
    _ = open.remove(at)
  }

  open
}

// Lists, in order, the pockets of passages that form a single loop.
fn walk_round(take left: List<Passage>) -> List<Pocket> {
  claim is_round(old left, result)
  claim every passage in old left { is_step(result, passage.one, passage.other) }

  var pockets = List<Pocket>(), here = left[0].one
  while left.find_where(passage => passage.has(here)) is some(at) {
    invariant every passage in left { (old left).has(passage) }
    invariant every passage in old left {
      left.has(passage)
        or any i in 0..pockets.size { passage.joins(pockets[i], pockets.get(i + 1) else here) }
    }

    invariant every i in 0..pockets.size {
      are_joined(old left, pockets[i], pockets.get(i + 1) else here)
    }

    pockets.push(here)
    here = left.remove(at).far_end(here)
  }

  if not left.is_empty() or here != pockets[0] { panic("the passages aren't a single loop") }
  pockets
}

// This is the shoelace formula, whose area is positive for a clockwise loop when rows count
// downward.
fn Tunnels.is_clockwise(self, pockets: [Pocket]) -> Bool {
  var area = 0
  for at, pocket in pockets {
    from = @sites[pocket]
    to = @sites[pockets[(at + 1) % pockets.size]]
    area += from.column * to.row - to.column * from.row
  }

  area > 0
}
