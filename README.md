# The Mound Breathes Back

This is a puzzle about termite ventilation, in which night undoes whatever day did. It's a command
that grows a mound from a number, plays your moves, gives hints and finds a shortest win. It can also
save any game as an SVG storyboard, modelled in plasticine.

The air in a mound is a chain of beads, one in each pocket. By day it moves two or three pockets
clockwise round the one open loop of tunnels, and by night it moves just as far back, so an untended
mound gets nowhere. At each dawn and each dusk you have a turn, in which you may carry one clay plug
to another vent. That opens a different loop. You win at a dawn when the queen's beads are all fresh
and the fungus garden's are all damp.

## A first game
Run `stet build`, which writes the program to tmp/main. Then look at the small mound that the seed 7
grows.

```console
$ tmp/main grow 7 --size small
Mound 7, small. Par is 2 days.
The air moves 2 pockets clockwise by day, and as far back by night.
Have the queen's beads fresh and the garden's damp at a dawn.

           F1------o
          /       / .
         /       a  [b]
        /       /     .
       o       o      {o}
      /       /       .
     c       /       .
    /       /       .
   o       o       o
    \       \     .
     \       \   .
      \       \ .
       o------(D1)

F fresh   D damp   o stale   (queen)   {garden}
a vent   [a] plug   -- open loop   .. still air
```

The fresh bead F1 is at the top, and has to get down to the queen, whose pocket is in round brackets.
The damp bead D1 has to get from there to the garden, which is in curly ones. Par is the fewest days
in which that can be done. The letters are vents, and the plug in b keeps the garden's air still.

A move is either `wait`, or two vents. Play `b-c` to carry the plug from b to c, which sends the day's
air past the garden.

```console
$ tmp/main play 7 --size small b-c
Mound 7, small. Par is 2 days.
The air moves 2 pockets clockwise by day, and as far back by night.
Have the queen's beads fresh and the garden's damp at a dawn.

Day 1     a plug is lugged from b to c

           F1......o
          .       / \
         .       a   b
        .       /     \
       o       D1     {o}
      .       /       /
    [c]      /       /
    .       /       /
   o       o       o
    .       \     /
     .       \   /
      .       \ /
       o......(o)

F fresh   D damp   o stale   (queen)   {garden}
a vent   [a] plug   -- open loop   .. still air

It's dusk, and the mound isn't won yet.
D1 took 2 steps to end up 2 from its start.
Moves: b-c
```

D1 has moved two pockets, and waiting now would only bring it back. So carry the plug on to a, and the
night's air will take another loop. Nothing is remembered between runs, so you always give all of
your moves from the first dawn. This time use `hint`, which plays them and then adds advice.

```console
$ tmp/main hint 7 --size small b-c c-a --level 3
Mound 7, small. Par is 2 days.
The air moves 2 pockets clockwise by day, and as far back by night.
Have the queen's beads fresh and the garden's damp at a dawn.

Day 1     a plug is lugged from b to c
Night 1   a plug is lugged from c to a

           o-------o
          /       . \
         /      [a]  b
        /       .     \
       o       D1     {o}
      /       .       /
     c       .       /
    /       .       /
   F1      o       o
    \       .     /
     \       .   /
      \       . /
       o------(o)

F fresh   D damp   o stale   (queen)   {garden}
a vent   [a] plug   -- open loop   .. still air

It's dawn, and the mound isn't won yet.
F1 took 2 steps to end up 2 from its start.
Moves: b-c c-a

Par is still in reach, in 2 more turns.

You can play:
wait  +1 day   stirs F1
a-b   +1 day   stirs F1, D1
a-c   best     stirs D1 (home)

Carry the plug from a to c.
```

Take that advice, which brings D1 home. Then carry the plug back to b, so that D1 stays there while
the night brings F1 to the queen.

```console
$ tmp/main play 7 --size small b-c c-a a-c c-b
Mound 7, small. Par is 2 days.
The air moves 2 pockets clockwise by day, and as far back by night.
Have the queen's beads fresh and the garden's damp at a dawn.

Day 1     a plug is lugged from b to c
Night 1   a plug is lugged from c to a
Day 2     a plug is lugged from a to c
Night 2   a plug is lugged from c to b

           o-------o
          /       / .
         /       a  [b]
        /       /     .
       o       o      {D1}
      /       /       .
     c       /       .
    /       /       .
   o       o       o
    \       \     .
     \       \   .
      \       \ .
       o------(F1)

F fresh   D damp   o stale   (queen)   {garden}
a vent   [a] plug   -- open loop   .. still air

The queen breathes easy after 2 days, at par.
D1 took 4 steps to end up 2 from its start.
Moves: b-c c-a a-c c-b
```

To have the solver find a win for you, run `tmp/main solve 7 --size small`. It prints this same game.
Add `-o mound.svg` to any of these commands, and open that file in a web browser to see it pictured.

## Commands and options
| Command | What it does |
|-|-|
| `grow SEED` | It shows the mound that this number grows. |
| `play SEED MOVES` | It plays your moves, and shows where they end. |
| `solve SEED MOVES` | It plays any moves that you give, and then a shortest win from there. |
| `hint SEED MOVES` | It prints what `play` does, and then advice. |

| Option | What it does |
|-|-|
| `--size`, `-s` | It chooses a small mound with one plug, a medium one with two, or a large one with three. The default is medium. |
| `--breath` | It makes the air move 1, 2 or 3 pockets. The mound and its first dawn stay the same, and par is the shortest win at that breath, whatever its length. |
| `--trace`, `-t` | It names the bead to follow, such as D1. |
| `--out`, `-o` | It saves a storyboard to this file. |
| `--level` | It says how much a hint gives away, from 1 to 3. The default is 1. |

The exit code is 1 for a refused move, such as one that would wall off a part of the mound. It's 2 for
a bad command line or a breath at which the mound can't be won, and 3 if the storyboard can't be saved.

### The storyboard
A storyboard fits the browser window's width, and you scroll down for the rest. Each turn has a panel,
caught just before the air flows: termites lug the plug, the loop that's opening is orange, and the
traced bead's next steps are pink. The last panel is that bead's whole detour, gold by day and blue by
night, with each arrow's day pinned on it where there's room. In a win at par every arrow has its day,
and a pin with no room stands nearby on a white line. A key at the top explains the marks on that sheet.

### Hints
A move's cost is the days by which it puts off the earliest win. Each level adds to the one before.

| Level | In words | In the storyboard |
|-|-|-|
| 1 | It says how near the best win is, what your moves cost, and which beads each allowed move would stir. | Each costly move has a tag, and there's a caption where your moves end. |
| 2 | It says which plug `solve` would lift next, or that it would wait. | Termites gather at that plug, or doze. |
| 3 | It says where that plug goes, and what each allowed move would cost. | Footprints lead to that vent, which has a white patch under it. |

## Limits
- Not every mound can be won at every breath, and one that can't is refused. That's so for about a
  fifth of the small mounds, at a breath of 2 or 3, and hardly ever for a bigger one.
- If standard output can't be written, the exit code is 101. A closed pipe just ends the run quietly.
- `-o` replaces its file without asking. `-o /dev/stdout` prints the report after the picture, so what
  comes out isn't valid SVG.
- Except in a win at par, a detour's arrows can lie on each other from the fifth time that a bead takes
  a step, as in `solve 1146 wait b-d d-h --size large`. Even at par, a bead that circles one small loop
  makes a tangle, as in `solve 1230 --size large --breath 1 --trace D1`.
- A detour's arrow can cover a dimmed vent's letter, as in `solve 6 --size small --breath 3`.
- A very long game's storyboard is slow to open. Chromium took 3 seconds for 200 turns, and 27 for 400.
  No other browser has been tried.
- Every command grows the mound afresh, and a large one can take a moment. The table has the worst runs
  that were measured on large mounds 0 to 999, and isn't a bound.

| Run | Time | Memory | With `--breath 1` |
|-|-|-|-|
| `grow`, which every `play` repeats | 0.04 s | 3 MB | 0.23 s (mound 638), under 20 MB |
| `solve`, after 12 or 60 random moves | 0.35 s (mound 139) | 7 MB (mound 139) | 0.85 s (mound 139), under 20 MB |
| `hint --level 3`, after the same | 0.6 s (mound 139) | under 20 MB | 1.5 s and 20 MB (mound 139) |

slow/large.py played three games on each mound, and thirty on each of mounds 100 to 199. At a breath
of 1, the median run took 0.05 s or less. With `--breath 2` or `3`, and three games on each mound, the
worst took 0.21 s.

## What's proved
`stet prove` shows that the statements below hold for every mound and position, in any run that
finishes without a panic. They're about the game inside the program. It's only tested that your command
line is read rightly, that the moves you typed are the ones played, that the command stops only for the
reasons given above, and that what's printed and drawn is what was worked out.

**The rules**
- A turn never creates or loses a bead or a plug, and moves no plug but the one you carry.
- You may wait or carry a plug to a free vent, just when the program then finds an open loop. That
  it finds one whenever nothing is walled off is only tested. Below, a move or a win means one that
  the program accepts.
- That loop runs along the mound's open tunnels, never crosses a plug, and is the only loop that's
  open. This rests on the three checks on a mound, in the next section.
- The beads on that loop move one breath along it, one way by day and the other by night, and all
  the others stay put. That the day's way is clockwise is only tested.
- A day and a night with no plug moved put every bead back in its own pocket.
- A position is won just when it's dawn, all of the queen's pockets are fresh, and all of the
  garden's are damp.
- You're never stuck. Any turn can be taken back in three more, so the mound can still be won after
  any moves.

**Mounds and breaths**
- Every mound that you're given can be won at the breath that you're playing, and par is the length
  of a shortest win. At the mound's own breath, par is within its size's range. That the ranges are
  those in NOTES.md is only tested.
- The game is played at the breath that you ask for, or else at the mound's own. Its tunnels, vents,
  rooms and first dawn are those that the seed and the size grow, whatever the breath.
- A breath of 1, 2 or 3 is refused just when no moves at all would win at it. A run that's refused
  prints no report and saves no storyboard.

**The solver**
- The solver's answer wins under the player's rules, and no shorter list of moves does. Of the wins
  that are as short, it's the first: waiting comes before any carry, and carries go in the order of
  their vents. It finds no answer only if there's none, within any limit on turns that it was given.
- The game that `solve` shows ends in a win, and there's no shorter win from where your moves end.

**Following a bead**
- The map and the storyboard are drawn from a record of the game, which agrees with the rules. At
  each dawn and dusk, every named bead is in one pocket, keeps its colour, and has moved just as the
  air did.
- Unless you name a bead, one that has taken no steps is never traced while another named bead has
  taken some. This rests on the check on a bead's steps, in the next section. Counting the steps is
  only tested.

**Hints**
- A hint's count of turns is that of a shortest win. Unless you've won, it lists just the moves that
  the rules accept, in order.
- After any `best` move, the shortest win is one turn nearer. Any other move puts it off by just as
  many days as its cost says.
- No move has a cost below zero, and your moves' costs add up to the days by which your best
  remaining win is over par.
- A nudge is about the move that `solve` would make next. Level 1 gives no nudge, level 2's doesn't
  say where the plug goes, and only level 3 gives the costs of the moves that you could play.

## What's checked as the program runs
The program panics if one of these is false for a mound that it's growing.
- No other passage joins the same two pockets as a vent.
- What's left when the dead ends are cleared away is a single closed loop.
- That loop stays inside the mound, and visits no pocket twice.

It also panics if a bead has taken fewer steps than the shortest way to where it ends up, or if
a storyboard has no room for a crew, for a hint's one termite, or for a pin in a win at par.

## What's only tested
`stet test --scripts` tries these on samples, so they could be false for a game that it doesn't try.

**The game and the command**
- A loop is found just when the plugs leave one open and wall nothing off, and it runs clockwise. This
  is compared with a plain model, for every way to plug a sample of mounds.
- Growing comes to an end, and puts the rooms and the first beads where they belong.
- The solver has the time and memory to finish. test/speed.sh holds a sample of large games to 3
  seconds, or 5 for a hint, and the random ones among them to 250 MB.
- A seed always grows the same mound. test/seeds.txt pins 161 of them, in all three sizes.
- Giving a mound its own breath changes nothing that's printed or saved.
- Moves are read and written rightly, and a refusal has the right reason and exit code.
- A hint names the beads that a move stirs or brings home. This is compared with a plain replay.
- The traced bead is the right one of those that moved, and its steps and its detour are right, by the
  same replay. The storyboard follows the same bead as the printed line.
- The first game above prints just what's shown.

**The map and the storyboard**
- They show the game's beads and their names, its plugs, the lit loop, its arrows and the captions.
  They're read back, and compared with the same replay.
- The storyboard's words fit where they're written, going by the letters of DejaVu Sans Bold. None is
  painted over, except for the dimmed vents' letters in the detour's panel.
- A storyboard opens large enough to read, and never scrolls sideways. test/browser.py measures that
  in Chromium.
- In a win at par each arrow has its day's pin, on it or tied to it. Pins stay inside the panel, and
  clear of the arrowheads, each other and the traced bead.
- Every lit loop has an arrow in plain view, termites stay inside their panels, and a hint's termites
  are at just the plug to lift. These and the pins are tried on games drawn at random.
- A hint's words, tags and caption agree. Where your moves end, level 1 adds nothing to the picture,
  level 2 adds only termites, and level 3 adds only the way to the vent.
- Termites, pins and tags keep off the beads' names, and damp beads contrast with the garden. The key
  fits, and has just the marks that are used. Nothing else about how the plasticine looks is tested.

## The code
NOTES.md has the rules that every change has to keep.

| In src/ | What it has |
|-|-|
| air, tunnels, game | The rules library, whose only way to move is `Mound.turn` |
| shortest | What "shortest" means, in every claim about the solver, par and hints |
| solver, endgame | A search from the start, and one that works back from the wins to meet it |
| choices, position_set | The moves that those searches try, and the positions that they remember |
| proofs/ | Why there's no second loop, no player is stuck, the solver's answer is a shortest one, and a hint's costs add up |
| digging, growing | Mounds from seeds, and the same mound at another breath |
| story | A played game, with each bead followed by name |
| hints | The advice on a game, and how much of it each level gives away |
| main, notation, report, text_map | The command, and what it prints |
| art/storyboard, key | The sheet, with its captions and its key |
| art/cutaway, layers | One panel's picture, and the order that it's painted in |
| art/model, beads, draught, termites | The mound, its beads, the arrows that show the air's way, and the workers |
| art/detour, journey, pins | The last panel, its arrows, and the places for their days |
| art/clay, palette, materials.svg | The shapes, colours and figures that those share |

The storyboard's tests get their games from art/boards.tests, and read the SVG with art/reading.tests.
The whole outputs that main.tests checks are in test/printed.txt.
