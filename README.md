# The Mound Breathes Back

A puzzle about termite ventilation, in which night undoes whatever day did.

The air in a mound is a chain of beads. By day it moves two or three pockets clockwise round the one
open loop of tunnels, and by night it moves just as far back. At each dawn and each dusk you may
carry one clay plug to another vent, which opens a different loop. You win at a dawn when the
queen's beads are all fresh and the fungus garden's are all damp.

## Playing
Build it with `stet build`, which writes tmp/main.

    tmp/main grow 1                          # show the mound that seed 1 grows
    tmp/main play 1 wait b-e -o mine.svg     # rest at dawn, and carry a plug from b to e at dusk
    tmp/main solve 1 -o storyboard.svg       # ask for a shortest win
    tmp/main solve 1 b-a wait --trace D2     # the shortest way on from your own moves
    tmp/main hint 1 wait b-e --level 2       # see how you're doing, and get a nudge
    tmp/main grow 7 --size small             # a gentle one to start with
    tmp/main grow 7 --size small --breath 1  # the same mound, with the air moving 1 pocket

Each command prints a map, as below. Moves always count from the first dawn, so add to your list as
you go.

```
           F1------o
          /       / .
         /       a  [b]
        /       /     .
       o       o      {o}
      /       /       .
     c       /       .
    /       /       .
   o       o       o
    \       \     .
     \       \   .
      \       \ .
       o------(D1)

F fresh   D damp   o stale   (queen)   {garden}
a vent   [a] plug   -- open loop   .. still air
```

`-o` also saves a plasticine storyboard, which is best seen in a web browser. It fits the window's
width, and you scroll down for the rest. Each turn has a panel, caught just before the air flows:
termites lug the plug, the loop that's opening is orange, and the traced bead's next steps are pink.
The last panel is that bead's whole detour, gold by day and blue by night, with each arrow's day
pinned on it where there's room. In a win at par every arrow has its day, and a pin with no room
stands nearby on a white line. A key at the top explains the marks on that sheet.

A very long game is slow to open. Chromium took 3 seconds for 200 turns, and 27 for 400.

`hint` prints what `play` does, and then advice. A move's cost is the days by which it puts off the
earliest win.

| `--level` | What it adds to the words | And to the storyboard |
|-|-|-|
| 1, the default | How near the best win is, what your moves cost, and which beads each allowed move would stir | A tag on each costly move, and a caption where your moves end |
| 2 | Which plug `solve` would lift next, or that it would wait | Termites gathered at that plug, or dozing |
| 3 | Where that plug goes, and what each allowed move would cost | Footprints to that vent, and a white patch under it |

`--breath` replays a mound with the air moving 1, 2 or 3 pockets, in any command. The mound and its
first dawn stay the same, and par is the shortest win at that breath, whatever its length. Not every
mound can be won at every breath, and one that can't is refused. That's so for about a fifth of the
small mounds, at a breath of 2 or 3, and hardly ever for a bigger one.

`--size` is small (one plug), medium (two, the default) or large (three). Every command grows the
mound afresh, and nothing is saved between runs. These are the worst that were measured on large
mounds 0 to 999, and aren't a bound:

| Run | Time | Memory | With `--breath 1` |
|-|-|-|-|
| `grow`, which every `play` repeats | 0.04 s | 3 MB | 0.23 s (mound 638), under 20 MB |
| `solve`, after 12 or 60 random moves | 0.35 s (mound 139) | 7 MB (mound 139) | 0.85 s (mound 139), under 20 MB |
| `hint --level 3`, after the same | 0.6 s (mound 139) | under 20 MB | 1.5 s and 20 MB (mound 139) |

The games are slow/large.py's: three on each mound, and thirty on each of mounds 100 to 199. At a
breath of 1, the median run took 0.05 s or less. With `--breath 2` or `3`, and three games on each
mound, the worst took 0.21 s.

It exits with 1 for a refused move, 2 for a bad command line or a breath at which the mound can't be
won, and 3 if the storyboard can't be saved.

## The code
| In src/ | What it has |
|-|-|
| air, tunnels, game | The rules library, whose only way to move is `Mound.turn` |
| shortest | What "shortest" means, in every claim about the solver, par and hints |
| solver, endgame | A search from the start, and one that works back from the wins to meet it |
| choices, position_set | The moves that those searches try, and the positions that they remember |
| proofs/ | Why there's no second loop, no player is stuck, the solver's answer is a shortest one, and a hint's costs add up |
| digging, growing | Mounds from seeds, and the same mound at another breath |
| story | A played game, with each bead followed by name |
| hints | The advice on a game, and how much of it each level gives away |
| main, notation, report, text_map | The command, and what it prints |
| art/ | The storyboard |

## What's proved
These hold for every mound and position, in any run that finishes without a panic. They're about the
game inside the program, and the way in and the way out are only tested: that your command line is
read rightly, that the moves you typed are the ones played, that the command stops only for the
reasons given above, and that what's printed and drawn is what was worked out.

**The rules**
- A turn never creates or loses a bead or a plug, and moves no plug but the one you carry.
- You may wait or carry a plug to a free vent, just when the program then finds an open loop. That
  it finds one whenever nothing is walled off is only tested. Below, a move or a win means one that
  the program accepts.
- That loop runs along the mound's open tunnels, never crosses a plug, and is the only loop that's
  open. This rests on the three checks on a mound, in the next section.
- The beads on that loop move one breath along it, one way by day and the other by night, and all
  the others stay put. That the day's way is clockwise is only tested.
- A day and a night with no plug moved put every bead back in its own pocket.
- A position is won just when it's dawn, all of the queen's pockets are fresh, and all of the
  garden's are damp.
- You're never stuck. Any turn can be taken back in three more, so the mound can still be won after
  any moves.

**Mounds and breaths**
- Every mound that you're given can be won at the breath that you're playing, and par is the length
  of a shortest win. At the mound's own breath, par is within its size's range. That the ranges are
  those in NOTES.md is only tested.
- The game is played at the breath that you ask for, or else at the mound's own. Its tunnels, vents,
  rooms and first dawn are those that the seed and the size grow, whatever the breath.
- A breath of 1, 2 or 3 is refused just when no moves at all would win at it. A run that's refused
  prints no report and saves no storyboard.

**The solver**
- The solver's answer wins under the player's rules, and no shorter list of moves does. Of the wins
  that are as short, it's the first: waiting comes before any carry, and carries go in the order of
  their vents. It finds no answer only if there's none, within any limit on turns that it was given.
- The game that `solve` shows ends in a win, and there's no shorter win from where your moves end.

**Following a bead**
- The map and the storyboard are drawn from a record of the game, which agrees with the rules. At
  each dawn and dusk, every named bead is in one pocket, keeps its colour, and has moved just as the
  air did.
- Unless you name a bead, one that has taken no steps is never traced while another named bead has
  taken some. This rests on the check on a bead's steps, in the next section. Counting the steps is
  only tested.

**Hints**
- A hint's count of turns is that of a shortest win. Unless you've won, it lists just the moves that
  the rules accept, in order.
- After any `best` move, the shortest win is one turn nearer. Any other move puts it off by just as
  many days as its cost says.
- No move has a cost below zero, and your moves' costs add up to the days by which your best
  remaining win is over par.
- A nudge is about the move that `solve` would make next. Level 1 gives no nudge, level 2's doesn't
  say where the plug goes, and only level 3 gives the costs of the moves that you could play.

## What's checked as the program runs
The program panics if one of these is false for a mound that it's growing.
- No other passage joins the same two pockets as a vent.
- What's left when the dead ends are cleared away is a single closed loop.
- That loop stays inside the mound, and visits no pocket twice.

It also panics if a bead has taken fewer steps than the shortest way to where it ends up, or if
a storyboard has no room for a crew, for a hint's one termite, or for a pin in a win at par.

## What's only tested
- That a loop is found just when the plugs leave one open and wall nothing off, and that it runs
  clockwise. This is compared with a plain model, for every way to plug a sample of mounds.
- That growing comes to an end, where the rooms and the first beads are put, and that the solver has
  the time and memory to finish. test/speed.sh holds a sample of large games to 3 seconds, or 5
  for a hint, and the random ones among them to 250 MB.
- That a seed always grows the same mound. test/seeds.txt pins 161 of them, in all three sizes.
- That giving a mound its own breath changes nothing that's printed or saved.
- That the map and the storyboard show the game: the beads and their names, the plugs, the lit loop,
  its arrows and the captions. They're read back, and compared with a plain replay of sample games.
- That the storyboard's words aren't painted over, and fit where they're written, going by the
  letters of DejaVu Sans Bold.
- That a storyboard opens large enough to read, and never scrolls sideways. test/browser.py measures
  that in Chromium, and no other browser has been tried.
- That in a win at par each arrow has its day's pin, on it or tied to it, and that pins stay inside
  the panel and clear of the arrowheads, each other and the traced bead.
- That every lit loop has an arrow in plain view, that termites stay inside their panels, and that a
  hint's are at just the plug to lift. These and the pins are tried on games drawn at random.
- That termites, pins and tags keep off the beads' names, that damp beads contrast with the garden,
  and that the key fits and has just the marks used. Nothing else about how the plasticine looks is
  tested.
- Which beads a hint says that a move stirs or brings home, against the same replay.
- A hint's words, tags and caption. That where your moves end, level 1 adds nothing to the picture,
  level 2 only termites, and level 3 only the way to the vent.
- The traced bead's steps and its detour, and which of the beads that moved is chosen, against the
  same replay. That the storyboard follows the same bead as the printed line.
- Reading and writing moves, the reason that's given for a refusal, and the exit codes.
