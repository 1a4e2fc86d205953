# Reviews

## 2027-01-07, at 2807c5d (after `--breath`)
No bug was found.

### What was tried
- **A separate model,** which reads a mound from its printed map and searches all of its positions.
  On 945 pairs of a mound and a breath (900 small, 42 medium, 3 large), with games of 0 to 31 moves,
  it agreed on par, the map, the traced bead, a hint's moves and costs, and `solve`'s answer. It
  also agreed that the 73 pairs that were refused can't be won.
- **`grow` at each breath,** on 10,000 small mounds, 20,000 medium, and 6,000 to 150,000 large. None
  panicked or took over 0.3 s. No large mound was refused, and nor was any at a breath of 1.
- **The build from before `--breath`.** 360 runs printed and saved the same bytes without the
  option, and with the mound's own breath. All of the cases in examples.jsonl and ticket.jsonl match.
- **Storyboards** of wins and level 2 hints on 500 mounds of each size, at each breath, measured for
  missing pins, carried plugs on names or vents, and missing termites. Six were looked at in Chromium.
- **Long games** on large mounds. A level 3 hint after 20,000 moves at a breath of 1 took 7 s.
- **The command line:** the ends of the seed's range, odd breaths and moves, and `-o` to a link, a
  folder, a device and one file from six runs at once. A refused run leaves the `-o` file as it was.

### For the owner to decide
None of these breaks a rule, and NOTES.md gives the first three.
1. **About a fifth of small mounds are refused at one breath.** `grow 5 --size small --breath 3`
   exits with 2, though the ticket only says that of values other than 1, 2 or 3. Of mounds 0 to
   9,999, that's 962 at a breath of 2 and 1,189 at 3. Medium mounds 13206 and 19659 are refused at 3.
2. **A win at par may have arrows with no day on them** in the detour's panel, so their order has to
   be worked out. At a breath of 1, that's 132 of 500 large mounds and 12 of 500 medium ones. Try
   `solve 6 --size large --breath 1 -o s.svg`, where nights 5 and 6 have no pin. It's rare at other
   breaths, but see `solve 490 --breath 2 -o s.svg`.
3. **`-o` replaces any file without asking,** even one that isn't a storyboard, and follows a link.
4. **A detour's arrow can hide a dimmed vent's letter,** as it does b in
   `solve 6 --size small --breath 3 -o s.svg`. The letter can be read in every other panel.
