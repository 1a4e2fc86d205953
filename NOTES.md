# Notes

## Open questions about the spec
- **When is the goal judged?** The spec doesn't say. Here it's judged only at dawn, after the night
  has had its chance to undo the day. Otherwise an untended mound could be won by nightfall.
- **What does "shortest" count?** Here it counts turns, a turn being one dawn or one dusk, whether
  or not a plug is moved. Among equally short answers, the solver's needn't move the fewest plugs.
- **What if a move would leave two loops open?** The spec speaks of "the open loop", so such a move
  is refused. It's the same as a move that would wall off a part of the mound.

## Rules that must always hold
1. No bead is ever created or lost.
2. No plug is ever created or lost, and a turn moves at most one.
3. A day and a night with no plug moved put every bead back exactly where it was.
4. Air moves only around the one open loop, and never through a plug.
5. The solver's answer wins when I play it, and I can't win in fewer turns.
6. Every mound that I'm given can be won, and the same seed gives me the same mound.
7. The storyboard shows the game that was played.
