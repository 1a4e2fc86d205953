import random

fn flowed(phase: Phase, breath: Breath) -> Text {
  var beads = copy "abcdef".bytes
  Ring { pockets: [4, 0, 1, 3] }.flow(edit beads, phase, breath)
  beads.utf8_lossy()
}

test "by day the beads go round in the ring's order, and the rest stay put" {
  expect flowed(:day, 1) == "eacbdf"
  expect flowed(:day, 2) == "decabf"
}

test "by night they go the other way" {
  expect flowed(:night, 1) == "bdceaf"
  expect flowed(:night, 3) == "eacbdf"
}

test "a night undoes a day, and a day undoes a night" (seed: u32, first: Phase, breath: Breath) {
  var rng = random.new(seed)
  names = List.filled_by(12, pocket => Pocket(pocket))
  ring = Ring { pockets: rng.sample(names, rng.between(3, 12)) }
  var beads = copy names
  ring.flow(edit beads, first, breath)
  ring.flow(edit beads, first.next, breath)
  expect beads == names
}
