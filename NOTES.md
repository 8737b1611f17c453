# Notes

## Open questions about the spec
- Does "one key opens the paper a fold at a time" mean one press, or one for each fold? Here one
  press opens every fold in turn, and another press hurries to the next fold.
- May a crease be diagonal? Here it may not: creases follow the grid's lines, so no cell is split.
- May the player fold again after punching? Here they may, as on real paper.

## Rules that must always hold
1. Every puzzle I'm dealt can be solved with the folds and punches it allows.
2. My holes land where they would on real paper, even if a flap overhangs the edge or covers only
   part of the sheet.
3. If my holes are exactly the target's, I win, whatever route I took. Otherwise I don't, and the
   marks show which holes match, are extra or are missing.
4. I get all the folds and punches that the puzzle allows, and no more.
5. I can undo any move, and get back just what I had before it.
6. A hint never leads me away from a win.
