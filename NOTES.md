# Notes

## Open questions about the spec
None.

## Rules that must always hold
1. No bead is ever created or lost.
2. No plug is ever created or lost, and a turn moves at most one.
3. A day and a night with no plug moved put every bead back exactly where it was.
4. Air moves only around the one open loop, and never through a plug.
5. The solver's answer wins when I play it, and I can't win in fewer turns.
6. Every mound that I'm given can be won, whatever moves I've made so far, and the same seed gives
   me the same mound, with the same par and the same answer from `solve` at the same breath.
7. The map and the storyboard show the game that was played.
8. I win only at a dawn, with every one of the queen's beads fresh and every one of the garden's damp.
9. Unless I name a bead, one that hasn't moved is never traced while another named bead has. The
   storyboard follows the same bead as the printed line.
10. A hint is exact. The moves that it lists are just those that `play` accepts, and playing any
    `best` move, turn after turn, wins in just the turns promised.
11. My moves' costs add up to the days by which my best remaining win is over par.
12. In words and picture alike, level 1 recommends nothing, and level 2 never reveals where the plug
    goes.
13. No termite, pin or tag is on any bead's name.
14. `--breath` never gives me a different mound, or a different first dawn.
15. Giving a mound its own breath changes nothing that's printed or saved. Without `--breath`, all
    that's printed is the same as before there was such an option.
16. If a mound can't be won at the breath that I ask for, all four commands exit with 2 and the
    reason, and print or save nothing else.
17. In a browser window of 1920 by 1080, every panel is at least 350 pixels wide and no taller than
    the window, however long the game. I never scroll sideways, even in a narrower window.
18. In a win at par, every arrow of the detour has its day, at any breath and whichever bead is
    traced.
19. Every termite, and any plug that it lugs, is wholly inside its panel.
20. Every lit loop has an arrow that points the air's way, and that no bead, termite or letter hides.
21. When a hint says to lift a plug, at least one termite is at it. Each one's middle is nearer to
    that plug than to any other, and it touches no other plug.

## Other rules that a player would notice
- A seed is a whole number from 0 to 2^64 - 1. The seed and the size together choose the mound.
- Fresh beads start at the top of the mound, and damp ones in the queen's chamber. A small mound has
  one of each, and the others have two. Every other bead is stale.
- Each tunnel between two forks has one vent, and a plug can be carried to any free vent, however far.
- A move that would wall off a part of the mound is refused. It's the same as one that would leave
  two loops open.
- "Shortest" counts turns, a turn being one dawn or one dusk, and not the plugs that are carried.
  Among equally short wins, the answer is the first, comparing move by move: `wait` comes before any
  carry, and carries go in alphabetical order.
- Par is the length of a shortest win from the start, at the breath that I'm playing. At the mound's
  own breath, it's 2 to 4 days for a small mound, 4 to 6 for a medium one, and 4 or 5 for a large
  one. At another, it may be outside that range.
- `--breath` is 1, 2 or 3, and any other value exits with 2. The solver, the hints, the traced bead's
  steps and the storyboard all go by it. A breath of 1 is "1 pocket", in words and picture.
- `play` makes every move that it's given, even after a win, and judges only where they end. It
  exits with 0 whether or not they win.
- If any move is refused, nothing is printed or saved but the reason.
- Only fresh and damp beads have names, so only they can be traced. Without `--trace`, it's the one
  that has wasted the most steps. A tie goes to the one that has taken more steps, and then to the
  first of F1, F2, D1, D2. The distance that a detour is compared with ignores the plugs.
- In the detour's panel, a day's pin goes on its arrow, inside the panel and clear of the arrowheads,
  the other pins, the traced bead and every bead's name. If there's no such spot, the arrow goes
  without, except in a win at par. There the pin stands nearby, and a white line ties it to its arrow.
- In a win at par, a spot where another arrow of the same colour runs doesn't count as room for a
  pin, and a repeated step always gets an arrow of its own. In other games, a step's fifth arrow lies
  on its first.
- A loop that's all vents has one arrow, between a letter and a bead. It may be a little smaller.
- A move's cost is the days by which it puts off the earliest possible win, counting from the first
  dawn. So the first move after a win always costs something.
- If my moves end in a win, a hint lists no moves and gives no nudge, in words or picture.
- Up to four termites gather at the plug to lift. If there's no room for even one, they're smaller.
- In a hint's storyboard, the first line of advice takes the place of the verdict as a caption.
- A storyboard is never enlarged to fill the window, so a panel is at most 560 pixels wide.
- Every storyboard has a key, to just the marks that are on that sheet.
- `-o` replaces the file that it names.
