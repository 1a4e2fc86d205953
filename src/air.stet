// How a chain of beads flows around a loop of tunnels.

// A place that holds one bead. A mound's pockets are numbered from 0.
pub type Pocket = Size

// How many pockets the air moves in one day, or in one night. The shortest loop has three.
pub type Breath = Int where 1 <= it <= 3

pub table Phase | title: Str | next: Phase {
  day           | "Day"      | :night
  night         | "Night"    | :day
}

// The pockets of a loop, in the order that the air visits them by day.
pub data Ring { pockets: List<Pocket> }
  where pockets.size >= 3,
    every i in 0..pockets.size {
      every j in 0..i { pockets[i] != pockets[j] }
    }

pub fn Ring.fits(self, pocket_count: Int) -> Bool { @pockets.all(pocket => pocket < pocket_count) }

// Whether the air passes straight from one of these pockets to the other.
pub fn Ring.runs_between(self, a: Pocket, b: Pocket) -> Bool {
  claim result == is_step(@pockets, a, b)

  (some(i), some(j)) = (@pockets.find(a), @pockets.find(b)) else return false
  (i - j).abs() == 1 or (i - j).abs() == @pockets.size - 1
}

// The place on a ring of `size` pockets that's `distance` further on than `at`.
spec fn ahead(at: Int, distance: Int, size: Int) -> Int {
  if at + distance < size { at + distance } else { at + distance - size }
}

// The pocket that follows the one at this place on a ring.
pub spec fn next_on(ring: [Pocket], at: Int) -> Pocket { ring[ahead(at, 1, ring.size)] }

// Whether one of these pockets follows the other on a ring.
pub spec fn is_step(ring: [Pocket], a: Pocket, b: Pocket) -> Bool {
  any at in 0..ring.size {
    (ring[at] == a and next_on(ring, at) == b) or (ring[at] == b and next_on(ring, at) == a)
  }
}

// The beads on the ring are `distance` pockets further on in `later` than in `earlier`, and all
// the others are where they were.
spec fn is_turned<T: Exact>(ring: [Pocket], distance: Int, earlier: [T], later: [T]) -> Bool {
  later.size == earlier.size
    and (every at in 0..ring.size {
      identical(later[ring[ahead(at, distance, ring.size)]], earlier[ring[at]])
    })
    and (every pocket in 0..earlier.size {
      ring.has(pocket) or identical(later[pocket], earlier[pocket])
    })
}

// A day turns the ring by one breath, and a night is a day run backward.
pub spec fn has_flowed<T: Exact>(
  ring: Ring,
  phase: Phase,
  breath: Int,
  before: [T],
  after: [T],
) -> Bool {
  match phase {
    :day => is_turned(ring.pockets, breath, before, after)
    :night => is_turned(ring.pockets, breath, after, before)
  }
}

// Moves the beads for one day or one night. A bead can be anything, so the claims hold for beads
// that each have a name as well as for plain colours.
pub fn Ring.flow<T: Copy>(self, edit beads: List<T>, phase: Phase, breath: Breath) {
  require @fits(beads.size)
  claim is_permutation(beads, old beads)
  claim has_flowed(self, phase, breath, old beads, beads)

  for done in 0..breath {
    // So far, the ring has turned by one pocket for each step.
    invariant has_flowed(self, phase, done, old beads, beads)

    spec before = beads
    match phase {
      :day => {
        @step_forward(edit beads)

        // One more step turns the ring one pocket further. A night is the same, read backward.
        proof turns_add_up(@pockets, done, 1, old beads, before, beads)
      }
      :night => {
        @step_back(edit beads)

        // Read backward, this step comes before the others.
        proof turns_add_up(@pockets, 1, done, beads, before, old beads)
      }
    }
  }
}

// Swaps the last bead back along the ring, which shifts each of the others on by one.
fn Ring.step_forward<T: Copy>(self, edit beads: List<T>) {
  require @fits(beads.size)
  claim is_permutation(beads, old beads)
  claim is_turned(@pockets, 1, old beads, beads)

  for at in reverse 1..@pockets.size {
    invariant is_moved_back(@pockets, @pockets.size - 1, at - 1, old beads, beads)

    beads.swap(@pockets[at - 1], @pockets[at])
  }
}

// Makes the same swaps in the opposite order.
fn Ring.step_back<T: Copy>(self, edit beads: List<T>) {
  require @fits(beads.size)
  claim is_permutation(beads, old beads)
  claim is_turned(@pockets, 1, beads, old beads)

  for at in 1..@pockets.size {
    // Read backward, the swaps so far are a step forward on the first part of the ring.
    invariant is_moved_back(@pockets, at - 1, 0, beads, old beads)

    beads.swap(@pockets[at - 1], @pockets[at])
  }
}

// The bead at `from` on the ring has gone back to `to`, and those that it passed have moved on.
spec fn is_moved_back<T: Exact>(
  ring: [Pocket],
  from: Int,
  to: Int,
  earlier: [T],
  later: [T],
) -> Bool {
  later.size == earlier.size
    and identical(later[ring[to]], earlier[ring[from]])
    and (every at in to..from { identical(later[ring[at + 1]], earlier[ring[at]]) })
    and (every at in 0..ring.size {
      to <= at <= from or identical(later[ring[at]], earlier[ring[at]])
    })
    and (every pocket in 0..earlier.size {
      ring.has(pocket) or identical(later[pocket], earlier[pocket])
    })
}

proof fn turns_add_up<T: Exact>(ring: [Pocket], first: Int, second: Int, a: [T], b: [T], c: [T]) {
  require first >= 0, second >= 0, first + second <= ring.size
  require every pocket in ring { pocket < a.size }
  require is_turned(ring, first, a, b), is_turned(ring, second, b, c)
  claim is_turned(ring, first + second, a, c)
}

// A day and a night on the same ring, in either order, put each bead back in its own pocket.
pub proof fn flows_cancel<T: Exact>(
  ring: Ring,
  phase: Phase,
  breath: Breath,
  a: [T],
  b: [T],
  c: [T],
) {
  require ring.fits(a.size)
  require has_flowed(ring, phase, breath, a, b), has_flowed(ring, phase.next, breath, b, c)
  claim identical(c, a)

  spec size = ring.pockets.size
  prove every at in 0..size { identical(c[ring.pockets[at]], a[ring.pockets[at]]) } by {
    prove ahead(ahead(at, size - breath, size), breath, size) == at
  }
}

// Two chains that flow round the same ring stay in step: what's side by side afterward was side by
// side before.
pub proof fn flows_keep_step<T: Exact, U: Exact>(
  ring: Ring,
  phase: Phase,
  breath: Breath,
  a: [T],
  a_after: [T],
  b: [U],
  b_after: [U],
  pocket: Int,
) {
  require ring.fits(a.size), b.size == a.size, 0 <= pocket < a.size
  require has_flowed(ring, phase, breath, a, a_after), has_flowed(ring, phase, breath, b, b_after)
  claim any from in 0..a.size {
    identical(a_after[pocket], a[from]) and identical(b_after[pocket], b[from])
  }

  size = ring.pockets.size
  at = ring.pockets.find(pocket) else return
  prove ahead(ahead(at, size - breath, size), breath, size) == at
}
