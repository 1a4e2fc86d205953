// The shape of a mound: where its pockets are, what joins them, and which loop the plugs leave
// open.
import ./air { Pocket, Ring }

// A point on a triangular grid. Rows count downward. Columns are half steps, so the neighbours in
// a row are two columns apart, and those in the next row are one column to each side.
pub data Site { row: Int, column: Int }

pub fn Site.touches(self, other: Site) -> Bool {
  ((@row - other.row).abs(), (@column - other.column).abs()) is (0, 2) | (1, 1)
}

// A stretch of tunnel between two neighbouring pockets.
pub data Passage { one: Pocket, other: Pocket }

pub fn Passage.has(self, pocket: Pocket) -> Bool { @one == pocket or @other == pocket }

pub fn Passage.joins(self, a: Pocket, b: Pocket) -> Bool { a != b and @has(a) and @has(b) }

fn Passage.far_end(self, from: Pocket) -> Pocket {
  if @one == from { @other } else { @one }
}

pub data Tunnels {
  sites: List<Site>,        // where each pocket is
  passages: List<Passage>,  // those that are always open
  vents: List<Passage>,     // those that can take a plug
}

// Returns the loop that's open when these vents are plugged, running clockwise. Returns none unless
// there's exactly one loop, and air can reach every pocket.
pub fn Tunnels.open_loop(self, is_plugged: [Bool]) -> Ring? {
  require is_plugged.size == @vents.size

  var open = copy @passages
  for vent, passage in @vents {
    if not is_plugged[vent] { open.push(passage) }
  }

  // Joining n pockets takes n - 1 passages, and each further passage closes one loop.
  if open.size != @sites.size or not reaches_all(open, @sites.size) { return none }
  var pockets = walk_round(without_dead_ends(open))
  if not @is_clockwise(pockets) { pockets.reverse() }
  Ring { pockets }
}

// The fewest steps from one pocket to another, if there were no plugs in the way.
pub fn Tunnels.distance(self, from: Pocket, to: Pocket) -> Int {
  all = @passages + @vents
  var reached = Set.of([from])
  for steps in 0..@sites.size {
    if reached.has(to) { return steps }
    for passage in all.filter(p => reached.has(p.one) or reached.has(p.other)) {
      reached.extend([passage.one, passage.other])
    }
  }

  panic("a mound's tunnels are all joined")
}

fn reaches_all(open: [Passage], pocket_count: Int) -> Bool {
  var reached: List<Pocket> = [0]
  while open.first_where(p => reached.has(p.one) != reached.has(p.other)) is some(passage) {
    reached.push_unique(passage.one)
    reached.push_unique(passage.other)
  }

  reached.size == pocket_count
}

fn is_dead_end(open: [Passage], pocket: Pocket) -> Bool { open.count(p => p.has(pocket)) == 1 }

fn without_dead_ends(take open: List<Passage>) -> List<Passage> {
  while open.find_where(p => is_dead_end(open, p.one) or is_dead_end(open, p.other)) is some(at) {
    _ = open.remove(at)
  }

  open
}

// Lists, in order, the pockets of passages that form a single loop.
fn walk_round(take left: List<Passage>) -> List<Pocket> {
  var pockets = List<Pocket>(), here = left[0].one
  while left.find_where(passage => passage.has(here)) is some(at) {
    pockets.push(here)
    here = left.remove(at).far_end(here)
  }

  pockets
}

// This is the shoelace formula, whose area is positive for a clockwise loop when rows count
// downward.
fn Tunnels.is_clockwise(self, pockets: [Pocket]) -> Bool {
  var area = 0
  for at, pocket in pockets {
    from = @sites[pocket]
    to = @sites[pockets[(at + 1) % pockets.size]]
    area += from.column * to.row - to.column * from.row
  }

  area > 0
}
