Mound 7, small. Par is 2 days.
The air moves 2 pockets clockwise by day, and as far back by night.
Have the queen's beads fresh and the garden's damp at a dawn.

           F1------o
          /       / .
         /       a  [b]
        /       /     .
       o       o      {o}
      /       /       .
     c       /       .
    /       /       .
   o       o       o
    \       \     .
     \       \   .
      \       \ .
       o------(D1)

F fresh   D damp   o stale   (queen)   {garden}
a vent   [a] plug   -- open loop   .. still air
