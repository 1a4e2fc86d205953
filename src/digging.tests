fn dug(seed: u32, rows: Int, shortcuts: Int) -> Tunnels {
  var rng = random.new(seed)
  loop {
    if dig(edit rng, rows, shortcuts) is some(tunnels) { return tunnels }
  }
}

// The pockets that can be reached from this one.
fn flood(open: [Passage], from: Pocket) -> Set<Pocket> {
  var reached = Set.of([from])
  for _ in 0..open.size {
    for passage in open {
      if reached.has(passage.one) or reached.has(passage.other) {
        reached.extend([passage.one, passage.other])
      }
    }
  }

  reached
}

test "tunnels join neighbours, have no dead ends, and have one vent each" {
  (rows, shortcuts) = each((4, 1), (5, 2), (6, 3))
  tunnels = dug(u32(each(0..30)), rows, shortcuts)
  all = tunnels.passages + tunnels.vents
  expect all.all(passage => tunnels.sites[passage.one].touches(tunnels.sites[passage.other]))
  expect all.all(passage => all.count(other => other.joins(passage.one, passage.other)) == 1)
  expect flood(all, 0).size == tunnels.sites.size
  for pocket in 0..tunnels.sites.size { expect all.count(passage => passage.has(pocket)) is 2 | 3 }

  // Each shortcut makes two forks, and so three more tunnels.
  expect tunnels.vents.size == 3 * shortcuts
}

// A passage is on a loop if there's another way between its ends.
test "the open loop is made of just the open passages that lie on a loop" {
  shortcuts = each(1, 2, 3)
  tunnels = dug(u32(each(0..3)), shortcuts + 3, shortcuts)
  for bits in 0..1 << tunnels.vents.size {
    is_plugged = List.filled_by(tunnels.vents.size, vent => (bits >> vent) % 2 == 1)
    var open = copy tunnels.passages
    for vent, passage in tunnels.vents {
      if not is_plugged[vent] { open.push(passage) }
    }

    found = tunnels.open_loop(is_plugged)
    is_whole = flood(open, 0).size == tunnels.sites.size
    expect (found is not none) == (is_whole and is_plugged.count(it => it) == shortcuts)
    ring = (found else continue).pockets

    looped = open.filter(p => flood(open.filter(other => other != p), p.one).has(p.other))
    expect ring.size == looped.size
    for at, pocket in ring {
      expect looped.any(p => p.joins(pocket, ring[(at + 1) % ring.size]))
    }

    // A clockwise loop leaves its top left pocket further to the right than it comes in.
    top = ring.find_min_by(pocket => pocket) else panic("an empty loop")
    before = tunnels.sites[ring[(top + ring.size - 1) % ring.size]]
    expect tunnels.sites[ring[(top + 1) % ring.size]].column > before.column
  }
}
