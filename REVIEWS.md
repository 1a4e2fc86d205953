# Reviews

## 2027-01-07, at 2807c5d (after `--breath`)
No bug was found.

### What was tried
- **A separate model,** which reads a mound from its printed map and searches all of its positions.
  On 945 pairs of a mound and a breath (900 small, 42 medium, 3 large), with games of 0 to 31 moves,
  it agreed on par, the map, the traced bead, a hint's moves and costs, and `solve`'s answer. It
  also agreed that the 73 pairs that were refused can't be won.
- **`grow` at each breath,** on 10,000 small mounds, 20,000 medium, and 6,000 to 150,000 large. None
  panicked or took over 0.3 s. No large mound was refused, and nor was any at a breath of 1.
- **The build from before `--breath`.** 360 runs printed and saved the same bytes without the
  option, and with the mound's own breath. All of the cases in examples.jsonl and ticket.jsonl match.
- **Storyboards** of wins and level 2 hints on 500 mounds of each size, at each breath, measured for
  missing pins, carried plugs on names or vents, and missing termites. Six were looked at in Chromium.
- **Long games** on large mounds. A level 3 hint after 20,000 moves at a breath of 1 took 7 s.
- **The command line:** the ends of the seed's range, odd breaths and moves, and `-o` to a link, a
  folder, a device and one file from six runs at once. A refused run leaves the `-o` file as it was.

### For the owner to decide
None of these breaks a rule, and NOTES.md gives the first three.
1. **About a fifth of small mounds are refused at one breath.** `grow 5 --size small --breath 3`
   exits with 2, though the ticket only says that of values other than 1, 2 or 3. Of mounds 0 to
   9,999, that's 962 at a breath of 2 and 1,189 at 3. Medium mounds 13206 and 19659 are refused at 3.
2. **A win at par may have arrows with no day on them** in the detour's panel, so their order has to
   be worked out. At a breath of 1, that's 132 of 500 large mounds and 12 of 500 medium ones. Try
   `solve 6 --size large --breath 1 -o s.svg`, where nights 5 and 6 have no pin. It's rare at other
   breaths, but see `solve 490 --breath 2 -o s.svg`.
3. **`-o` replaces any file without asking,** even one that isn't a storyboard, and follows a link.
4. **A detour's arrow can hide a dimmed vent's letter,** as it does b in
   `solve 6 --size small --breath 3 -o s.svg`. The letter can be read in every other panel.

## 2027-01-07, at 4f7a2ac (where the first review didn't look)
No bug was found.

### What was tried
- **Storyboards of imperfect play.** 19,778 sheets from `solve` and level 2 and 3 hints, after 0 to
  12 random moves, at every size and breath, with and without `--trace`, and with seeds up to 2^64.
  All were well-formed. Each key had just its sheet's marks, each detour followed the printed bead,
  each white patch was on the vent that the words named, and no pin was on a name.
- **The worst play.** In 319 games, the costliest move was made 16 times running, and then random
  `best` moves. Each won in just the turns promised. No hint on the way out took over 0.6 s or 14 MB.
- **The rules library, called directly.** The solver agreed with a plain search on the length of a
  shortest win, or that there's none, in 3,600 odd cases on the tests' hand-made mound. They had
  empty and overlapping rooms, too few or too many beads and plugs, and starts at dusk.
- **An unwinnable large mound,** which might be slow to refuse. There was none among 183,730 random
  seeds at a breath of 3, so that time is still unmeasured.
- **Saving.** A save that ran into a limit on file size exited with 3, and a killed run left the old
  file whole. A named pipe, odd file names and a storyboard of 100,000 moves (8 s, 713 MB) worked.
- **Chromium,** at an ordinary window's size and zoomed in.

### For the owner to decide
None of these breaks a rule.
1. **A long game's storyboard opens too small to read.** The browser shrinks the whole sheet to the
   window's height, and it's never more than five panels wide. In a 1920 by 1080 window,
   `play 1 $(yes wait | head -40) -o s.svg` is a thin strip, with captions under 2 pixels high.
   Zooming helps, but for test/speed.sh's `solve 139`, of 76 turns, they're under 5 even at 500%.
2. **A lit loop that's all vents has no arrows,** though the key says that it shows the air's way.
   Try `grow 26 --size large -o s.svg`. That was so in 39 of the sheets.
3. **A hint's termites may stand on a neighbouring plug,** or nearer to it than to the one to lift.
   They do face the right one. That was so for 182 of 6,450 nudges to lift a plug. Try
   `hint 1096 g-f b-h --size large --level 2 -o s.svg`, where they're meant for f and touch h.
4. **The panel's edge can clip the termites that lug a plug,** as in Night 3 of
   `solve 478 --size large -o s.svg`. They reached the edge in about one sheet in 25.
5. **One arrow of a detour can lie exactly on another,** once a bead takes a step for the fifth time.
   In `solve 1146 wait b-d d-h --size large -o s.svg`, days 1 and 5 share an arrow.
6. **Two things about standard output aren't in README.md.** If it can't be written, as with
   `grow 1 > /dev/full`, the exit code is 101. And `-o /dev/stdout` prints the report after the
   picture, so what's piped on isn't valid SVG.
