// A hand-made mound that several modules' tests share.
import ./tunnels { Passage, Site, Tunnels }

//       0 - a - 1
//      / \       \
//     /   e       b
//    /     \       \
//   2       3 - f - 4
//    \     /       /
//     d   g       c
//      \ /       /
//       5 ----- 6
pub fn wheel() -> Tunnels {
  sites: List<(Int, Int)> = [(0, 1), (0, 3), (1, 0), (1, 2), (1, 4), (2, 1), (2, 3)]
  Tunnels {
    sites: sites.map(((row, column)) => Site { row, column }),
    passages: passages([(0, 2), (5, 6)]),
    vents: passages([(0, 1), (1, 4), (4, 6), (2, 5), (0, 3), (3, 4), (3, 5)]),
  }
}

fn passages(ends: [(Size, Size)]) -> List<Passage> {
  ends.map(((one, other)) => Passage { one, other })
}

// The wheel's vents, with plugs in those that have these letters.
pub fn plugs(letters: Str) -> List<Bool> { "abcdefg".bytes.map(letter => letters.has(letter)) }
