Mound 7, small. Par is 2 days.
The air moves 2 pockets clockwise by day, and as far back by night.
Have the queen's beads fresh and the garden's damp at a dawn.

Day 1     a plug is lugged from b to c
Night 1   a plug is lugged from c to a
Day 2     a plug is lugged from a to c
Night 2   a plug is lugged from c to b

           o-------o
          /       / .
         /       a  [b]
        /       /     .
       o       o      {D1}
      /       /       .
     c       /       .
    /       /       .
   o       o       o
    \       \     .
     \       \   .
      \       \ .
       o------(F1)

F fresh   D damp   o stale   (queen)   {garden}
a vent   [a] plug   -- open loop   .. still air

The queen breathes easy after 2 days, at par.
D1 took 4 steps to end up 2 from its start.
Moves: b-c c-a a-c c-b
