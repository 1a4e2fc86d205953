# The Mound Breathes Back

A puzzle about termite ventilation, in which night undoes whatever day did.

The air in a mound is a chain of beads. By day it moves two or three pockets clockwise round the one
open loop of tunnels, and by night it moves just as far back. At each dawn and each dusk you may
carry one clay plug to another vent, which opens a different loop. You win at a dawn when the
queen's beads are all fresh and the fungus garden's are all damp.

## Playing
Build it with `stet build`, which writes tmp/main.

    tmp/main grow 1                          # show the mound that seed 1 grows
    tmp/main play 1 wait b-e -o mine.svg     # rest at dawn, and carry a plug from b to e at dusk
    tmp/main solve 1 -o storyboard.svg       # ask for a shortest win
    tmp/main solve 1 b-a wait --trace D2     # the shortest way on from your own moves
    tmp/main grow 7 --size small             # a gentle one to start with

Each command prints a map, as below. Moves always count from the first dawn, so add to your list as
you go.

```
           F1------o
          /       / .
         /       a  [b]
        /       /     .
       o       o      {o}
      /       /       .
     c       /       .
    /       /       .
   o       o       o
    \       \     .
     \       \   .
      \       \ .
       o------(D1)

F fresh   D damp   o stale   (queen)   {garden}
a vent   [a] plug   -- open loop   .. still air
```

`-o` also saves a plasticine storyboard, which is best seen in a web browser. Each turn has a panel,
caught just before the air flows: termites lug the plug, the loop that's opening is orange, and the
traced bead's next steps are pink. The last panel is that bead's whole detour, gold by day and blue
by night.

`--size` is small (one plug), medium (two, the default) or large (three). Every command grows the
mound afresh, which is instant unless it's large. A large one typically takes half a second, and
the slowest of 200 took 7 seconds and 500 MB.

It exits with 1 for a refused move, 2 for a bad command line, and 3 if the storyboard can't be saved.

## The code
| In src/ | What it has |
|-|-|
| air, tunnels, game | The rules library, whose only way to move is `Mound.turn` |
| solver, proofs/solver | A breadth-first search, and why its answer is a shortest one |
| digging, growing | Mounds from seeds |
| story | A played game, with each bead followed by name |
| main, notation, report, text_map | The command, and what it prints |
| art/ | The storyboard |

## What's proved
For every mound and position:
- A turn never creates or loses a bead or a plug, and moves no plug but the one you carry.
- A move is accepted just when it waits or takes a plug to a free vent, and leaves a loop open.
- The beads on that loop move one breath along it, forward by day and back by night, and all the
  others stay put. Finding the loop is only tested.
- A day and a night with no plug moved put every bead back in its own pocket.
- The solver's answer wins under the player's rules, and no shorter list of moves does. If it finds
  no answer, there's none within the number of turns that it was given.
- Every puzzle that's grown can be won.

## What's only tested
- That the loop is the one the plugs leave open, runs clockwise, and never passes through a plug.
  This is compared with a plain model, for every way to plug a sample of mounds.
- That the goal is judged as described above. The solver's proof uses the same judge as the player.
- That any move can be taken back, so you're never stuck.
- That growing comes to an end, and that a seed always grows the same mound.
- Reading moves, and that the map, the storyboard and the traced bead show the game that was played.

That a loop stays inside the mound, and visits no pocket twice, is checked as the program runs.
