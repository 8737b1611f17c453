# Notes

## Open questions about the spec
- Does "one key opens the paper a fold at a time" mean one press, or one for each fold? Here one
  press opens every fold in turn, and another press hurries to the next fold.
- May a crease be diagonal? Here it may not: creases follow the grid's lines, so no cell is split.
- May the player fold again after punching? Here they may, as on real paper.
- Should undo stop at the start of a puzzle? Here it doesn't, so that a stray `n` loses nothing, but
  holding `u` runs on into earlier puzzles.
- Should `q` ask first? Here it quits at once and the puzzle is lost, though it's next to `w` and `a`.
- Must layers show with no color, as under NO_COLOR? Here numbers show them, except on a cell with a
  hole, which takes the number's place.

## Rules that must always hold
1. Every puzzle I'm dealt can be solved with the folds and punches it allows.
2. My holes land where they would on real paper, even if a flap overhangs the edge or covers only
   part of the sheet.
3. If my holes are exactly the target's, I win, whatever route I took. Otherwise I don't, and the
   marks show which holes match, are extra or are missing.
4. I get all the folds and punches that the puzzle allows, and no more.
5. I can undo any move, and get back just what I had before it.
6. A hint never leads me away from a win.

## Other rules
- A puzzle counts as solved only once the paper is open. Opening is free, and can be done at any time.
- A fold key or Space for a tool that isn't in hand only picks that tool up. After the last fold,
  the punch is picked up by itself.
- A punch where there's already a hole right through is refused, and costs nothing.
- Paper that would overhang its board slides back into view.
- A puzzle can't be solved with fewer folds or fewer punches than it allows, and at most 2 in 5 of
  its cells are holes.
- A new puzzle never has the target that was just left, but an earlier one may come up again.
- Hints are free and unlimited. A hint places the tool, and the player makes the move.
- Once a puzzle has no moves to take back, undo goes back to the one that was left by `n`, `[` or `]`,
  and so on to the start of the run. It comes back as it was left, even if it was open or solved, and
  the same key then deals the same puzzle again.
- Undo takes back an opening all at once. It doesn't take back moving the tool, but undoing a fold
  or a punch puts the tool where it was for that move.
- A hint on paper that's open but not solved folds it up again first.
- Every level is open from the start, level 12 repeats, and nothing is saved between runs.
