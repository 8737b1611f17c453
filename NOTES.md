# Notes

## Open question
- Should a relative `HOME` count as unset, as a relative `XDG_STATE_HOME` does? It's used as it is,
  so the save then depends on where I start the game. Ignoring it would leave nowhere to save.

## Rules that must always hold
1. Every puzzle I'm dealt can be solved with the folds and punches it allows.
2. My holes land where they would on real paper, even if a flap overhangs the edge or covers only
   part of the sheet.
3. If my holes are exactly the target's, I win, whatever route I took. Otherwise I don't, and the
   marks show which holes match, are extra or are missing.
4. I get all the folds and punches that the puzzle allows, and no more.
5. I can undo any move, and get back just what I had before it.
6. A hint never leads me away from a win.
7. Quitting and starting again changes nothing. The same keys then give the same game and record as
   if I'd never stopped, within the last 50 puzzles that I left.
8. A puzzle counts at most once, only if I solved it, and never as unaided if I had a hint on it
   first, in this run or in one that saved it. A hint in a game that isn't being saved isn't known to
   any other run. No key ever lowers a count.
9. Whatever the save holds, I never get a puzzle that can't be solved, or more folds or punches than
   it allows.
10. Starting over gives me the same puzzle, on a flat sheet with no holes, with exactly the folds and
    punches that it allows.
11. Starting over never changes which puzzles I'm dealt next.
12. While the copy that last wrote my save is running, no other copy writes it, unless its folder has
    been replaced or removed since.
13. Except in practice, when I quit, either my game is saved or I'm told that it wasn't.
14. No other message hides a hint that I've just asked for.

## Other rules
- One press opens every fold in turn. Creases are never diagonal, and I may fold after punching.
- `q` quits without asking. Capital letters do nothing.
- With no color, a hole may hide its cell's layers.
- A puzzle counts as solved only once the paper is open. Opening is free, and can be done at any time.
- A fold key or Space for a tool that isn't in hand only picks that tool up. After the last fold,
  the punch is picked up by itself.
- A punch where there's already a hole right through is refused, and costs nothing.
- Paper that would overhang its board slides back into view.
- A puzzle can't be solved with fewer folds or fewer punches than it allows, and at most 2 in 5 of
  its cells are holes.
- A new puzzle never has the target that was just left, but an earlier one may come up again.
- Hints are free and unlimited. A hint places the tool, and the player makes the move.
- Once a puzzle has no moves or starts over to take back, undo goes back to the one that was left by
  `n`, `[` or `]`, and so on through this run and the 50 puzzles that the save keeps. It comes back
  as it was left, even if it was open or solved, and the same key then deals the same puzzle again.
- Undo takes back an opening all at once. It doesn't take back moving the tool, but undoing a fold
  or a punch puts the tool where it was for that move.
- A hint on paper that's open but not solved folds it up again first.
- Every level is open from the start, and level 12 repeats.

### Starting over
- `c` works at once, even in a swing or an opening, and the screen is then as it was at the deal.
- It's a move, so one undo brings back the sheet as it was left, even if it was open or solved.
- A solved puzzle that's started over is no longer solved, so `n` stays at its level.
- On a sheet with no fold or punch that isn't open, it only says "This sheet is already fresh." It
  doesn't move the tool, and isn't a move to undo.
- It isn't a hint, and it doesn't leave the puzzle. The save keeps every start over of the puzzles
  that it keeps, and they don't count toward the 50.

### The record
- A puzzle is its level and its target, however often it's dealt. It counts the first time that its
  marks show it solved.
- A win that I leave or start over before its marks show doesn't count until undo brings it back and
  they do. But `n` during the last flap's swing still goes up a level.
- It counts as with hints if `h` gave any advice on it before then, even to undo or to open.
- Undoing, starting over, leaving and restarting never take back a count or a hint.
- While the record is shown, only `r`, Esc and `q` do anything, and an opening waits.

### The save
- A restart shows the game, even if I quit from the record. A hint that was showing comes back, but
  no other message does. An opening that was under way finishes.
- A closed terminal or a killed game loses no move, undo, hint, win or change of puzzle that the
  screen had shown. A killed game may lose where I had moved the tool since then.
- `--level` leaves the saved puzzle as `[` or `]` would, even for the same level. `--seed` begins
  with an empty record, and neither reads nor writes the save.
- A save that was made under a relative `XDG_STATE_HOME` is neither played nor moved.
- A save that's damaged, or holds a game that the rules wouldn't allow, is never played or
  overwritten. It's kept under a new name, which the screen gives, and the game starts as with none.
  One that's found as I quit is set aside without a word, and my game is saved in its place.
- If `h` finds the save damaged, its new name follows the hint on the same row. If they don't fit,
  they take a row from the boards. It still takes the place of any other message.
- An older build needn't read a newer save, and may set it aside as damaged.
- A save that can't be read at all is left alone for that run, and the game starts as with none.
- If the save can't be written, play goes on and the last good save stays whole. The next move tries
  again, and so does quitting.
- A second copy begins from the save but never writes it or sets it aside, even once the first has
  quit. Such a copy, or one with `--seed`, doesn't keep a later one from saving. Nor does one
  that finds another game's save in a replaced folder.
- A game never writes over a save that it didn't start from or write itself.
- The screen says "Not saved" for as long as my play isn't being saved.
- Quitting warns me if "Not saved" was showing and the last try fails too, or if that try loses
  anything, even just the tool's place. It doesn't if my game was saved and the file still holds it.
  A game that's stopped by a signal prints nothing.
- If another copy takes the save after mine has started, I'm told that it was replaced, even while
  that copy is still running.
