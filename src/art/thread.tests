import ../growing { Scale }
import ./reading { board_of, solved }

test "a detour that doubles back has a pin for each of its arrows" {
  (seed, scale, breath, arrows) = each((u64(6), Scale.large, 1, 9), (u64(490), Scale.medium, 2, 7))
  [.., detour] = board_of(solved(seed, scale, [], breath)).panels else panic("it has panels")
  expect detour.figures("dart").size == arrows
  expect detour.labels().count(label => label.words().to_int() is not none) == arrows
}
