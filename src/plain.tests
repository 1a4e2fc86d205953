// A plain replay of a game, to say what the map and the pictures should show. It takes only the
// mound, the first position and the moves from a story, and never calls `turn` or `flow`.
import ./air { Pocket }
import ./story { Story }

// One dawn or dusk.
pub data Scene {
  names: List<Text>,  // the bead in each pocket, such as F1, or o if it's stale
  is_plugged: List<Bool>,
  ring: List<Pocket>,  // the open loop, clockwise
}

// The start, and then how things stand after each turn.
pub fn scenes(tale: Story) -> List<Scene> {
  var names = List<Text>(), seen = Map<Text, Int>()
  for air in tale.start.position.beads {
    letter = air.name[..1].upper_ascii()
    seen.increment(letter)
    names.push(if air is :stale { "o" } else { "{letter}{seen[letter]}" })
  }

  var is_plugged = copy tale.start.position.is_plugged
  var all: List<Scene> = [Scene { names, is_plugged, ring: loop_of(tale, is_plugged) }]
  for index, turn in tale.turns {
    if turn.move is :carry(from, to) {
      is_plugged[from] = false
      is_plugged[to] = true
    }

    ring = loop_of(tale, is_plugged)
    way = in_flow_order(ring, index)
    for at, pocket in way {
      names[way[(at + tale.mound.breath) % way.size]] = all[index].names[pocket]
    }

    all.push(Scene { names, is_plugged, ring })
  }

  all
}

fn loop_of(tale: Story, is_plugged: [Bool]) -> List<Pocket> {
  (tale.mound.tunnels.open_loop(is_plugged) else panic("no loop is open")).pockets
}

// A loop in the order that the air goes round it, in the turn with this index.
pub fn in_flow_order(ring: [Pocket], index: Int) -> List<Pocket> {
  if index % 2 == 0 { copy ring } else { ring.reversed() }
}

pub fn Scene.pocket_of(self, name: Str) -> Pocket {
  @names.find_where(other => other == name) else panic("there's no such bead")
}

// For each turn, the pockets that this bead passes through.
pub fn legs(tale: Story, name: Str) -> List<List<Pocket>> {
  all = scenes(tale)
  List.filled_by(tale.turns.size, index => {
    way = in_flow_order(all[index + 1].ring, index)
    from = all[index].pocket_of(name)
    at = way.find(from) else return [from].list()
    List.filled_by(tale.mound.breath + 1, step => way[(at + step) % way.size])
  })
}
