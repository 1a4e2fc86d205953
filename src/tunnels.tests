import ./samples { plugs, wheel }

// The open loop, starting from its lowest pocket.
fn loop_with(letters: Str) -> List<Pocket>? {
  pockets = (try wheel().open_loop(plugs(letters))).pockets
  first = try pockets.find_min_by(pocket => pocket)
  (copy pockets[first..]) + pockets[..first]
}

test "the open loop runs clockwise, and leaves out dead ends" {
  expect loop_with("ef") == [0, 1, 4, 6, 5, 2]
  expect loop_with("cd") == [0, 1, 4, 3]
  expect loop_with("ad") == [3, 4, 6, 5]
  expect loop_with("bf") == [0, 3, 5, 2]
  expect loop_with("ce") == [0, 1, 4, 3, 5, 2]
}

test "there's no open loop if there are several, or none" {
  expect loop_with("") is none
  expect loop_with("e") is none
  expect loop_with("aef") is none
}

test "there's no open loop if a pocket is walled off" {
  expect loop_with("ab") is none
  expect loop_with("efg") is none
}

test "a site touches its six neighbours" {
  middle = wheel().sites[3]
  expect wheel().sites.count(site => site.touches(middle)) == 6
  expect not middle.touches(middle)
  expect not middle.touches(Site { row: 3, column: 2 })
}

test "a distance is counted along the tunnels" {
  expect [0, 1, 2, 3, 4, 5, 6].map(to => wheel().distance(0, to)) == [0, 1, 1, 1, 2, 2, 3]
}
