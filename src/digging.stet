// Digs a random network of tunnels: one that follows the mound's outline, and shortcuts across it.
import random { Rng }
import ./air { Pocket }
import ./tunnels { Passage, Site, Tunnels }

// Two sites that a tunnel joins.
type Link = (Site, Site)

// Returns none if the diggers get stuck, and then it's worth trying again. Pockets are numbered in
// reading order, and each tunnel between two forks has one vent.
pub fn dig(edit rng: Rng, rows: Int, shortcuts: Int) -> Tunnels? {
  require rows >= 3, shortcuts >= 1

  shape = grow_shape(edit rng, rows)
  var links = links_along(outline(shape))
  for _ in 0..shortcuts {
    links.append(links_along(try shortcut(edit rng, shape, links)))
  }

  sites = shape.flat_map(row => row.filter(site => exits(links, site) > 0))
  var passages = List<Passage>(), vents = List<Passage>()
  for tunnel in between_forks(links) {
    vent_at = rng.below(tunnel.size)
    for at, (one, other) in tunnel {
      passage = Passage { one: pocket_at(sites, one), other: pocket_at(sites, other) }
      if at == vent_at { vents.push(passage) } else { passages.push(passage) }
    }
  }

  vents.sort_by(vent => (min(vent.one, vent.other), max(vent.one, vent.other)))
  Tunnels { sites, passages, vents }
}

// Returns each row's sites. The mound mostly spreads as it goes down, and draws in underground.
fn grow_shape(edit rng: Rng, rows: Int) -> List<List<Site>> {
  var shape = List<List<Site>>(), left = -1, right = 1
  for row in 0..rows {
    shape.push(List.filled_by((right - left) / 2 + 1, at => Site { row, column: left + 2 * at }))
    (to_left, to_right) = if row == rows - 2 {
      (1, -1)
    } else if row == 0 or rng.chance(0.6) {
      (-1, 1)
    } else if rng.chance(0.5) {
      (-1, -1)
    } else {
      (1, 1)
    }

    left += to_left
    right += to_right
  }

  shape
}

// The way round the edge of the shape, which ends where it began.
fn outline(shape: [List<Site>]) -> List<Site> {
  sides = shape[1..shape.size - 1]
  right = sides.map(row => row[row.size - 1])
  left = sides.map(row => row[0]).reversed()
  shape[0] + right + shape[shape.size - 1].reversed() + left + [shape[0][0]]
}

fn links_along(path: [Site]) -> List<Link> {
  List.filled_by(path.size - 1, at => (path[at], path[at + 1]))
}

fn ends_at(link: Link, site: Site) -> Bool { link.0 == site or link.1 == site }

fn exits(links: [Link], site: Site) -> Int { links.count(link => ends_at(link, site)) }

// Wanders from one tunnel through fresh clay to another. It keeps clear of forks, so that none has
// more than three exits.
fn shortcut(edit rng: Rng, shape: [List<Site>], links: [Link]) -> List<Site>? {
  sites = shape.flat_map(row => row)
  var path: List<Site> = [try rng.choice(sites.filter(site => exits(links, site) == 2))]
  loop {
    around = sites.filter(site => site.touches(path[path.size - 1]) and not path.has(site))
    clay = around.filter(site => exits(links, site) == 0)
    if path.size == 1 or (not clay.is_empty() and rng.chance(0.6)) {
      path.push(try rng.choice(clay))
    } else {
      // Coming out beside the way in would make a loop too tight to be of interest.
      ways_out = around.filter(site => exits(links, site) == 2 and not site.touches(path[0]))
      return path + [try rng.choice(ways_out)]
    }
  }
}

// Groups the links into the tunnels that run from one fork to the next.
fn between_forks(links: [Link]) -> List<List<Link>> {
  var tunnels = List<List<Link>>(), left = copy links
  while left.pop() is some(first) {
    var tunnel: List<Link> = [first]
    while left.find_where(link => tunnel.any(dug => runs_into(links, dug, link))) is some(at) {
      tunnel.push(left.remove(at))
    }

    tunnels.push(tunnel)
  }

  tunnels
}

// Whether the two links meet somewhere that isn't a fork.
fn runs_into(links: [Link], a: Link, b: Link) -> Bool {
  [a.0, a.1].any(site => ends_at(b, site) and exits(links, site) == 2)
}

fn pocket_at(sites: [Site], site: Site) -> Pocket {
  sites.find(site) else panic("every site that's been dug has a pocket")
}
