import ./samples { dawn, wheel_mound }

test "the map shows the beads, the rooms, the plugs and the open loop" {
  expect draw(Story(wheel_mound(), dawn("FooFoDo", "ce"))).lines() == [
    `       F1--a---o`,
    `      / .       \`,
    `     /  [e]      b`,
    `    /     .       \`,
    `   o       F2--f--{o}`,
    `    \     /       .`,
    `     d   g      [c]`,
    `      \ /       .`,
    `      (D1).....o`,
  ]
}
