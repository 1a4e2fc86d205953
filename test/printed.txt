Runs whose whole output src/main.tests checks. Each has a line on what it's for, its arguments, and
all that it prints. If a map changes, people's seeds no longer grow the mounds that they did.

# grow prints the seed's mound.
$ grow 7 --size small
Mound 7, small. Par is 2 days.
The air moves 2 pockets clockwise by day, and as far back by night.
Have the queen's beads fresh and the garden's damp at a dawn.

           F1------o
          /       / .
         /       a  [b]
        /       /     .
       o       o      {o}
      /       /       .
     c       /       .
    /       /       .
   o       o       o
    \       \     .
     \       \   .
      \       \ .
       o------(D1)

F fresh   D damp   o stale   (queen)   {garden}
a vent   [a] plug   -- open loop   .. still air

# A win at par.
$ solve 7 -s small
Mound 7, small. Par is 2 days.
The air moves 2 pockets clockwise by day, and as far back by night.
Have the queen's beads fresh and the garden's damp at a dawn.

Day 1     a plug is lugged from b to c
Night 1   a plug is lugged from c to a
Day 2     a plug is lugged from a to c
Night 2   a plug is lugged from c to b

           o-------o
          /       / .
         /       a  [b]
        /       /     .
       o       o      {D1}
      /       /       .
     c       /       .
    /       /       .
   o       o       o
    \       \     .
     \       \   .
      \       \ .
       o------(F1)

F fresh   D damp   o stale   (queen)   {garden}
a vent   [a] plug   -- open loop   .. still air

The queen breathes easy after 2 days, at par.
D1 took 4 steps to end up 2 from its start.
Moves: b-c c-a a-c c-b

# The largest seed.
$ solve 18446744073709551615 -s small
Mound 18446744073709551615, small. Par is 4 days.
The air moves 2 pockets clockwise by day, and as far back by night.
Have the queen's beads fresh and the garden's damp at a dawn.

Day 1     the termites rest
Night 1   a plug is lugged from b to c
Day 2     a plug is lugged from c to b
Night 2   a plug is lugged from b to a
Day 3     a plug is lugged from a to c
Night 3   a plug is lugged from c to a
Day 4     a plug is lugged from a to c
Night 4   a plug is lugged from c to b

           o---a---o
          /         \
         /           \
        /             \
       o      {D1}     o
      /       . .       \
     /       .   .       \
    /       .     .       \
   o       o       o.......o
    \     .               /
     \  [b]              /
      \ .               /
       o---c--(F1)-----o

F fresh   D damp   o stale   (queen)   {garden}
a vent   [a] plug   -- open loop   .. still air

The queen breathes easy after 4 days, at par.
F1 took 14 steps to end up 4 from its start.
Moves: wait b-c c-b b-a a-c c-a a-c c-b

# play goes on after a win.
$ play 7 --size small b-c c-a a-c c-b wait wait
Mound 7, small. Par is 2 days.
The air moves 2 pockets clockwise by day, and as far back by night.
Have the queen's beads fresh and the garden's damp at a dawn.

Day 1     a plug is lugged from b to c
Night 1   a plug is lugged from c to a
Day 2     a plug is lugged from a to c
Night 2   a plug is lugged from c to b
Day 3     the termites rest
Night 3   the termites rest

           o-------o
          /       / .
         /       a  [b]
        /       /     .
       o       o      {D1}
      /       /       .
     c       /       .
    /       /       .
   o       o       o
    \       \     .
     \       \   .
      \       \ .
       o------(F1)

F fresh   D damp   o stale   (queen)   {garden}
a vent   [a] plug   -- open loop   .. still air

The queen breathes easy after 3 days, 1 over par.
F1 took 8 steps to end up 4 from its start.
Moves: b-c c-a a-c c-b wait wait

# solve carries on from a move, and follows the bead that's named.
$ solve 1 b-e -t D1
Mound 1, medium. Par is 4 days.
The air moves 3 pockets clockwise by day, and as far back by night.
Have the queen's beads fresh and the garden's damp at a dawn.

Day 1     a plug is lugged from b to e
Night 1   the termites rest
Day 2     a plug is lugged from e to a
Night 2   a plug is lugged from a to e
Day 3     a plug is lugged from d to b
Night 3   a plug is lugged from e to c
Day 4     a plug is lugged from b to e
Night 4   a plug is lugged from c to b
Day 5     a plug is lugged from b to c
Night 5   a plug is lugged from c to a

       o..[a]..o
      .       / \
     .       /   \
    .       /     \
  {D2}-b---o       o
    \               \
     \               c
      \               \
      {D1}             o
        \             / .
         d           /  [e]
          \         /     .
           o       o       o
            \       \     .
             \       f   .
              \       \ .
              (F1)----(F2)

F fresh   D damp   o stale   (queen)   {garden}
a vent   [a] plug   -- open loop   .. still air

The queen breathes easy after 5 days, 1 over par.
D1 took 12 steps to end up 2 from its start.
Moves: b-e wait e-a a-e d-b e-c b-e c-b b-c c-a

# play goes by the breath, and a breath of 1 is 1 pocket.
$ play 7 --size small wait --breath 1
Mound 7, small. Par is 4 days.
The air moves 1 pocket clockwise by day, and as far back by night.
Have the queen's beads fresh and the garden's damp at a dawn.

Day 1     the termites rest

           o-------F1
          /       / .
         /       a  [b]
        /       /     .
       o       o      {o}
      /       /       .
     c       /       .
    /       /       .
   o       o       o
    \       \     .
     \       \   .
      \       \ .
       D1-----(o)

F fresh   D damp   o stale   (queen)   {garden}
a vent   [a] plug   -- open loop   .. still air

It's dusk, and the mound isn't won yet.
F1 took 1 step to end up 1 from its start.
Moves: wait

# solve goes by the breath, even if par is then above the size's range.
$ solve 7 --size small --breath 3
Mound 7, small. Par is 5 days.
The air moves 3 pockets clockwise by day, and as far back by night.
Have the queen's beads fresh and the garden's damp at a dawn.

Day 1     the termites rest
Night 1   a plug is lugged from b to c
Day 2     a plug is lugged from c to a
Night 2   a plug is lugged from a to b
Day 3     a plug is lugged from b to a
Night 3   a plug is lugged from a to c
Day 4     a plug is lugged from c to a
Night 4   a plug is lugged from a to c
Day 5     a plug is lugged from c to b
Night 5   a plug is lugged from b to c

           o.......o
          .       / \
         .       a   b
        .       /     \
       o       o      {D1}
      .       /       /
    [c]      /       /
    .       /       /
   o       o       o
    .       \     /
     .       \   /
      .       \ /
       o......(F1)

F fresh   D damp   o stale   (queen)   {garden}
a vent   [a] plug   -- open loop   .. still air

The queen breathes easy after 5 days, at par.
F1 took 24 steps to end up 4 from its start.
Moves: wait b-c c-a a-b b-a a-c c-a a-c c-b b-c

# At another breath, par may be a single day.
$ solve 6 --size small --breath 3
Mound 6, small. Par is 1 day.
The air moves 3 pockets clockwise by day, and as far back by night.
Have the queen's beads fresh and the garden's damp at a dawn.

Day 1     a plug is lugged from c to b
Night 1   a plug is lugged from b to c

           o-------o
          /         \
         /           \
        /             \
       o      {D1}-----o
      /       /       .
     /       a       .
    /       /       .
   o       o       o
    \       \     .
     b       \  [c]
      \       \ .
      (F1)-----o

F fresh   D damp   o stale   (queen)   {garden}
a vent   [a] plug   -- open loop   .. still air

The queen breathes easy after 1 day, at par.
F1 took 3 steps to end up 3 from its start.
Moves: c-b b-c

# A medium mound is solved at its own breath.
$ solve 1 --breath 3
Mound 1, medium. Par is 4 days.
The air moves 3 pockets clockwise by day, and as far back by night.
Have the queen's beads fresh and the garden's damp at a dawn.

Day 1     the termites rest
Night 1   a plug is lugged from b to e
Day 2     a plug is lugged from d to b
Night 2   a plug is lugged from e to c
Day 3     a plug is lugged from b to e
Night 3   a plug is lugged from c to b
Day 4     a plug is lugged from b to c
Night 4   a plug is lugged from c to a

       o..[a]..o
      .       / \
     .       /   \
    .       /     \
  {D2}-b---o       o
    \               \
     \               c
      \               \
      {D1}             o
        \             / .
         d           /  [e]
          \         /     .
           o       o       o
            \       \     .
             \       f   .
              \       \ .
              (F1)----(F2)

F fresh   D damp   o stale   (queen)   {garden}
a vent   [a] plug   -- open loop   .. still air

The queen breathes easy after 4 days, at par.
F1 took 18 steps to end up 4 from its start.
Moves: wait b-e d-b e-c b-e c-b b-c c-a

# The same mound is solved at another breath.
$ solve 1 --breath 2
Mound 1, medium. Par is 4 days.
The air moves 2 pockets clockwise by day, and as far back by night.
Have the queen's beads fresh and the garden's damp at a dawn.

Day 1     a plug is lugged from b to a
Night 1   a plug is lugged from d to e
Day 2     a plug is lugged from e to b
Night 2   a plug is lugged from a to f
Day 3     a plug is lugged from b to c
Night 3   a plug is lugged from c to a
Day 4     a plug is lugged from a to b
Night 4   a plug is lugged from b to a

       o..[a]..o
      .       / \
     .       /   \
    .       /     \
  {D2}-b---o       o
    \               \
     \               c
      \               \
      {D1}             o
        \             . \
         d           .   e
          \         .     \
           o       o       o
            \       .     /
             \      [f]  /
              \       . /
              (F1)----(F2)

F fresh   D damp   o stale   (queen)   {garden}
a vent   [a] plug   -- open loop   .. still air

The queen breathes easy after 4 days, at par.
D2 took 14 steps to end up 4 from its start.
Moves: b-a d-e e-b a-f b-c c-a a-b b-a

# grow shows the same large mound at another breath, with that breath's par.
$ grow 1 --size large --breath 3
Mound 1, large. Par is 2 days.
The air moves 3 pockets clockwise by day, and as far back by night.
Have the queen's beads fresh and the garden's damp at a dawn.

           F1------F2
          /         \
         /           \
        /             \
       o               o
      . \               \
     .   a               b
    .     \               \
   o       o---d---o      {o}
    .     .         \       \
     c  [e]          \       \
      . .             \       \
       o       o       o      {o}
      .       . .       \     /
    [f]      g   .       \   /
    .       .     .       \ /
   o.......o       o       o
    .               .     .
     .               .   h
      .               . .
       o..[i].(D1)....(D2)

F fresh   D damp   o stale   (queen)   {garden}
a vent   [a] plug   -- open loop   .. still air

# A hint goes by the breath.
$ hint 1 b-e d-b --breath 2
Mound 1, medium. Par is 4 days.
The air moves 2 pockets clockwise by day, and as far back by night.
Have the queen's beads fresh and the garden's damp at a dawn.

Day 1     a plug is lugged from b to e
Night 1   a plug is lugged from d to b

       o---a---o
      /       . \
     /       .   \
    /       .     \
  {o}.[b]..F1      o
    \               \
     \               c
      \               \
      {o}              D2
        \             / .
         d           /  [e]
          \         /     .
           F2      D1      o
            \       \     .
             \       f   .
              \       \ .
              (o)-----(o)

F fresh   D damp   o stale   (queen)   {garden}
a vent   [a] plug   -- open loop   .. still air

It's dawn, and the mound isn't won yet.
F2 took 4 steps to end up 4 from its start.
Moves: b-e d-b

The best win left is 1 over par, in 8 more turns.
Day 1: b-e cost 1 day.

You can play:
wait  stirs F2, D1, D2
b-a   stirs F1, F2, D1, D2
b-c   stirs F1
b-d   stirs F1
b-f   stirs F1
e-a   stirs D1, D2
e-c   stirs D1, D2
e-d   stirs D1, D2
e-f   stirs F2, D2

# So do a level 3 hint's costs and nudge.
$ hint 308 a-c c-b f-c --breath 1 --level 3
Mound 308, medium. Par is 4 days.
The air moves 1 pocket clockwise by day, and as far back by night.
Have the queen's beads fresh and the garden's damp at a dawn.

Day 1     a plug is lugged from a to c
Night 1   a plug is lugged from c to b
Day 2     a plug is lugged from f to c

               o-------F2
              . \       \
             .   \       \
            .     \       \
           o       F1     {o}
          .       /       /
         .       a       /
        .       /       /
       o       o      {o}
      .       / .       \
    [b]      /  [c]      d
    .       /     .       \
   o---e---o       o       o
    \               .     /
     \               .   /
      \               . /
       D1--f--(o)-----(D2)

F fresh   D damp   o stale   (queen)   {garden}
a vent   [a] plug   -- open loop   .. still air

It's dusk, and the mound isn't won yet.
F1 took 3 steps to end up 1 from its start.
Moves: a-c c-b f-c

The best win left is 2 over par, in 9 more turns.
Night 1: c-b cost 1 day.
Day 2: f-c cost 1 day.

You can play:
wait  best     stirs F1, F2, D1, D2
b-a   best     stirs F2, D1, D2
b-d   +1 day   stirs F1
b-e   best     stirs F2, D1, D2
b-f   +1 day   stirs F1
c-a   +1 day   stirs D1, D2
c-d   best     stirs D1, D2
c-e   +1 day   stirs F1, F2, D2
c-f   +1 day   stirs F1, F2, D2

Let the termites rest.

# A game whose storyboard is long.
$ play 1 wait wait wait wait wait wait wait wait wait wait wait wait wait wait wait wait wait wait wait wait wait wait wait wait wait wait wait wait wait wait wait wait wait wait wait wait wait wait wait wait
Mound 1, medium. Par is 4 days.
The air moves 3 pockets clockwise by day, and as far back by night.
Have the queen's beads fresh and the garden's damp at a dawn.

Day 1     the termites rest
Night 1   the termites rest
Day 2     the termites rest
Night 2   the termites rest
Day 3     the termites rest
Night 3   the termites rest
Day 4     the termites rest
Night 4   the termites rest
Day 5     the termites rest
Night 5   the termites rest
Day 6     the termites rest
Night 6   the termites rest
Day 7     the termites rest
Night 7   the termites rest
Day 8     the termites rest
Night 8   the termites rest
Day 9     the termites rest
Night 9   the termites rest
Day 10    the termites rest
Night 10  the termites rest
Day 11    the termites rest
Night 11  the termites rest
Day 12    the termites rest
Night 12  the termites rest
Day 13    the termites rest
Night 13  the termites rest
Day 14    the termites rest
Night 14  the termites rest
Day 15    the termites rest
Night 15  the termites rest
Day 16    the termites rest
Night 16  the termites rest
Day 17    the termites rest
Night 17  the termites rest
Day 18    the termites rest
Night 18  the termites rest
Day 19    the termites rest
Night 19  the termites rest
Day 20    the termites rest
Night 20  the termites rest

       F1..a...F2
      .       . .
     .       .   .
    .       .     .
  {o}.[b]..o       o
    .               .
     .               c
      .               .
      {o}              o
        .             / \
        [d]          /   e
          .         /     \
           o       o       o
            .       \     /
             .       f   /
              .       \ /
              (D1)....(D2)

F fresh   D damp   o stale   (queen)   {garden}
a vent   [a] plug   -- open loop   .. still air

It's dawn, and the mound isn't won yet.
D2 took 120 steps to end up back where it began.
Moves: wait wait wait wait wait wait wait wait wait wait wait wait wait wait wait wait wait wait wait wait wait wait wait wait wait wait wait wait wait wait wait wait wait wait wait wait wait wait wait wait

# A detour that doubles back.
$ solve 6 --size large --breath 1
Mound 6, large. Par is 7 days.
The air moves 1 pocket clockwise by day, and as far back by night.
Have the queen's beads fresh and the garden's damp at a dawn.

Day 1     a plug is lugged from d to b
Night 1   a plug is lugged from f to a
Day 2     a plug is lugged from a to f
Night 2   a plug is lugged from b to c
Day 3     a plug is lugged from c to a
Night 3   a plug is lugged from a to c
Day 4     a plug is lugged from c to a
Night 4   a plug is lugged from a to c
Day 5     a plug is lugged from c to a
Night 5   a plug is lugged from a to c
Day 6     a plug is lugged from c to a
Night 6   a plug is lugged from a to c
Day 7     a plug is lugged from c to a
Night 7   a plug is lugged from a to c

                   o-------o
                  /       / .
                 a       b  [c]
                /       /     .
              {D1}----{D2}     o
              .                 .
             d                   .
            .                     .
           o                       o
          .                         .
         .                           .
        .                             .
       o       o.......o               o
      . .       .       .               .
     .   e       .       .               .
    .     .       .       .               .
   o       o       o       o.......o       o
    .       .       .               .     .
     .       .       .              [f]  .
      .       .       .               . .
       o..[g]..o...h..(F2)....(F1).i...o

F fresh   D damp   o stale   (queen)   {garden}
a vent   [a] plug   -- open loop   .. still air

The queen breathes easy after 7 days, at par.
D1 took 9 steps to end up 5 from its start.
Moves: d-b f-a a-f b-c c-a a-c c-a a-c c-a a-c c-a a-c c-a a-c

# A detour that needs a tether.
$ solve 490 --breath 2
Mound 490, medium. Par is 4 days.
The air moves 2 pockets clockwise by day, and as far back by night.
Have the queen's beads fresh and the garden's damp at a dawn.

Day 1     a plug is lugged from a to d
Night 1   a plug is lugged from c to e
Day 2     a plug is lugged from d to b
Night 2   a plug is lugged from b to a
Day 3     a plug is lugged from a to c
Night 3   a plug is lugged from c to b
Day 4     a plug is lugged from b to c
Night 4   a plug is lugged from c to a

               o.......o
              .         .
             .          [a]
            .             .
          {D1}             o
          / \               .
         /   b               .
        /     \               .
      {D2}     o               o
      /       /               . .
     c       /               .   d
    /       /               .     .
   o-------o               o       o
    .                     .       .
     .                  [e]      .
      .                 .       .
       o...f..(F2)....(F1).....o

F fresh   D damp   o stale   (queen)   {garden}
a vent   [a] plug   -- open loop   .. still air

The queen breathes easy after 4 days, at par.
D2 took 14 steps to end up 4 from its start.
Moves: a-d c-e d-b b-a a-c c-b b-c c-a

# A crew at the side of a medium mound.
$ solve 27
Mound 27, medium. Par is 4 days.
The air moves 2 pockets clockwise by day, and as far back by night.
Have the queen's beads fresh and the garden's damp at a dawn.

Day 1     the termites rest
Night 1   a plug is lugged from e to c
Day 2     a plug is lugged from c to a
Night 2   a plug is lugged from a to c
Day 3     a plug is lugged from c to d
Night 3   a plug is lugged from f to b
Day 4     a plug is lugged from b to f
Night 4   a plug is lugged from d to b

               o---a---o
              . \       \
             .   \       \
            .     \       \
          {D1}     o       o
          .       /       . \
         .       /      [b]  \
        .       /       .     \
      {D2}     o       o       o
      .       /         .       \
     .       /           .       c
    .       /             .       \
   o       o-------o       o.......o
    .               \             /
     .               d           e
      .               \         /
       o..[f]..o......(F2)----(F1)

F fresh   D damp   o stale   (queen)   {garden}
a vent   [a] plug   -- open loop   .. still air

The queen breathes easy after 4 days, at par.
D1 took 8 steps to end up 5 from its start.
Moves: wait e-c c-a a-c c-d f-b b-f d-b

# A crew at the side of a large mound.
$ solve 478 --size large
Mound 478, large. Par is 4 days.
The air moves 3 pockets clockwise by day, and as far back by night.
Have the queen's beads fresh and the garden's damp at a dawn.

Day 1     the termites rest
Night 1   a plug is lugged from a to d
Day 2     a plug is lugged from c to a
Night 2   a plug is lugged from d to h
Day 3     a plug is lugged from i to d
Night 3   a plug is lugged from a to b
Day 4     a plug is lugged from d to a
Night 4   a plug is lugged from a to d

           o-------o
          /         \
         /           \
        /             \
       o              {D1}
      /                 \
     a                   \
    /                     \
   o-------o              {D2}
    .       \               \
    [b]      c               \
      .       \               \
       o..[d]..o       o---g---o
      .         \     /         .
     e           f   /           .
    .             \ /             .
   o..[h]..o.......o               o
    .                             .
     .                           .
      .                         .
       o...i..(F2)....(F1).....o

F fresh   D damp   o stale   (queen)   {garden}
a vent   [a] plug   -- open loop   .. still air

The queen breathes easy after 4 days, at par.
F1 took 18 steps to end up 7 from its start.
Moves: wait a-d c-a d-h i-d a-b d-a a-d

# A loop that's all vents.
$ grow 26 --size large
Mound 26, large. Par is 4 days.
The air moves 2 pockets clockwise by day, and as far back by night.
Have the queen's beads fresh and the garden's damp at a dawn.

                   F1......F2
                  . .       .
                 .  [a]      b
                .     .       .
              {o}      o---c---o
              .         \       \
             .           d       e
            .             \       \
          {o}              o---f---o
          .               .         .
         .               .           .
        .               .             .
       o               o               o
      .                 .               .
     .                  [g]              .
    .                     .               .
   o                       o               o
    .                       .             .
     .                       .           .
      .                       .         .
      (D1)....(D2).....o..[h]..o...i...o

F fresh   D damp   o stale   (queen)   {garden}
a vent   [a] plug   -- open loop   .. still air

# A nudge to lift a plug that's next to another.
$ hint 1096 g-f b-h --size large --level 2
Mound 1096, large. Par is 4 days.
The air moves 2 pockets clockwise by day, and as far back by night.
Have the queen's beads fresh and the garden's damp at a dawn.

Day 1     a plug is lugged from g to f
Night 1   a plug is lugged from b to h

           o---a---o
          /       / .
         /       b   c
        /       /     .
      {F2}-----F1      o
      .               .
     .               .
    .               .
  {o}      o.......o
    .     .         .
    [d]  e           .
      . .             .
       o       o       o
      .       . .       .
    [f]      .   .       g
    .       .     .       .
   D1.[h]..o       o       o
    .             .       .
     i           .       .
      .         .       .
       o......(o).....(D2)

F fresh   D damp   o stale   (queen)   {garden}
a vent   [a] plug   -- open loop   .. still air

It's dawn, and the mound isn't won yet.
F1 took 2 steps to end up 2 from its start.
Moves: g-f b-h

The best win left is 1 over par, in 8 more turns.
Day 1: g-f cost 1 day.

You can play:
wait  stirs F1, F2
d-a   stirs F1, F2
d-b   stirs F2
d-c   stirs F1, F2
d-e   stirs F1, F2
f-a   stirs D1, D2
f-b   stirs D1, D2
f-e   stirs F1, F2
f-g   stirs F1, F2
f-i   stirs F1, F2
h-a   stirs D1
h-b   stirs D1
h-i   stirs F1, F2

Lift the plug at f.
