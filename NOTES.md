# Notes

## Open questions about the spec
None.

## Rules that must always hold
1. No bead or plug is ever created or lost, and a turn moves at most one plug.
2. Air moves only around the one open loop, and never through a plug.
3. A day and a night with no plug moved put every bead back exactly where it was.
4. I win only at a dawn, with every one of the queen's beads fresh and every one of the garden's damp.
5. The solver's answer wins when I play it, and I can't win in fewer turns.
6. Every mound that I'm given can be won, whatever moves I've made so far. If one can't be won at the
   breath that I ask for, all four commands exit with 2 and the reason, and print or save nothing else.
7. The same seed and size give me the same mound and first dawn, whatever the breath, and at the same
   breath they give the same par and the same answer from `solve`. Giving a mound its own breath
   changes nothing that's printed or saved.
8. The map and the storyboard show the game that was played.
9. Unless I name a bead, one that hasn't moved is never traced while another named bead has. The
   storyboard follows the same bead as the printed line.
10. A hint is exact. The moves that it lists are just those that `play` accepts, and playing any
    `best` move, turn after turn, wins in just the turns promised. My moves' costs add up to the days
    by which my best remaining win is over par, and a cost's tag is never on a bead's name.
11. In words and picture alike, level 1 recommends nothing, and level 2 never reveals where the plug
    goes.
12. In a browser window of 1920 by 1080, every panel is at least 350 pixels wide and no taller than
    the window, however long the game. I never scroll sideways, even in a narrower window.
13. Every lit loop has an arrow that points the air's way, and that no bead, termite or letter hides.
    On a loop that's all vents there's just one, between a letter and a bead, and it may be a little
    smaller.
14. A day's pin is inside the detour's panel, and clear of the arrowheads, the other pins, the traced
    bead and every bead's name. In a win at par, every arrow has its pin, at any breath and whichever
    bead is traced. There a repeated step gets an arrow of its own, and a spot where another arrow of
    the same colour runs doesn't count as room for a pin.
15. Every termite, and any plug that it lugs, is wholly inside its panel, and no termite is on a
    bead's name. When a hint says to lift a plug, from one to four termites are at it, and they're
    smaller if there's no room for even one. Each one's middle is nearer to that plug than to any
    other, and it touches no other plug.

## Other rules that a player would notice
- A seed is a whole number from 0 to 2^64 - 1.
- Fresh beads start at the top of the mound, and damp ones in the queen's chamber. A small mound has
  one of each, and the others have two. Every other bead is stale.
- Each tunnel between two forks has one vent, and a plug can be carried to any free vent, however far.
- A move that would wall off a part of the mound is the same as one that would leave two loops open.
- "Shortest" counts turns, and not the plugs that are carried.
- At the mound's own breath, par is 2 to 4 days for a small mound, 4 to 6 for a medium one, and 4 or 5
  for a large one.
- A breath of 1 is "1 pocket", in words and picture.
- `play` makes every move that it's given, even after a win, and judges only where they end. It
  exits with 0 whether or not they win.
- Only fresh and damp beads have names, so only they can be traced. Without `--trace`, it's the one
  that has wasted the most steps. A tie goes to the one that has taken more steps, and then to the
  first of F1, F2, D1, D2. The distance that a detour is compared with ignores the plugs.
- A move's cost counts from the first dawn, so the first move after a win always costs something.
- If my moves end in a win, a hint lists no moves and gives no nudge, in words or picture.
- In a hint's storyboard, the first line of advice takes the place of the verdict as a caption.
- A storyboard is never enlarged to fill the window, so a panel is at most 560 pixels wide.
