# Notes

## Rules that must always hold
1. Every puzzle I get can be solved with the folds and punches it allows, whether it's dealt or comes
   from the save, and whatever the save holds.
2. My holes land where they would on real paper, even if a flap overhangs the edge or covers only
   part of the sheet.
3. If my holes are exactly the target's, I win, whatever route I took. Otherwise I don't, and the
   marks show which holes match, are extra or are missing.
4. I get all the folds and punches that the puzzle allows, and no more, whatever the save holds.
5. I can undo any move, and get back just what I had before it.
6. A hint never leads me away from a win.
7. No other message hides a hint that I've just asked for.
8. Starting over gives me the same puzzle, on a flat sheet with no holes, with exactly the folds and
   punches that it allows. It never changes which puzzles I'm dealt next.
9. A puzzle counts at most once, only if I solved it, and never as unaided if I had a hint on it
   first, in this run or in one that saved it. No key ever lowers a count.
10. Quitting and starting again changes nothing. The same keys then give the same game and record as
    if I'd never stopped, within the last 50 puzzles that I left.
11. While the copy that last wrote my save is running, no other copy writes it, unless its folder has
    been replaced or removed since.
12. Except in practice, when I quit, either my game is saved or I'm told that it wasn't.

## Other rules

### Playing
- `q` quits without asking. Capital letters do nothing.
- Creases are never diagonal.
- Opening the paper is free, and can be done at any time.
- A punch that's refused costs nothing.
- Paper that would overhang its board slides back into view.
- With no color, a hole may hide its cell's layers.
- Every level is open from the start, and level 12 repeats.
- A target from before the one that I've just left may be dealt again.
- Hints are free and unlimited. A hint places the tool, and I make the move.
- A hint on paper that's open but not solved folds it up again first.

### Undo and starting over
- Undo takes back an opening all at once. It doesn't take back moving the tool, but undoing a fold
  or a punch puts the tool where it was for that move.
- Undo goes back to the puzzle that I left only once this one has no moves or starts over to take
  back. It reaches every puzzle that I left in this run, as well as those from the save.
- `c` works at once, even in a swing or an opening.
- On a sheet with no fold or punch that isn't open, `c` only says "This sheet is already fresh." It
  doesn't move the tool, and isn't a move to undo.

### The record
- A win that I leave or start over before its marks show doesn't count until undo brings it back and
  they do. But `n` during the last flap's swing still goes up a level.
- While the record is shown, only `r`, Esc and `q` do anything, and an opening waits.

### The save
- A restart shows the game, even if I quit from the record. A hint that was showing comes back, but
  no other message does. An opening that was under way finishes.
- A killed game may lose where I had moved the tool since my last move, undo, hint, win or change of
  puzzle. A closed terminal doesn't lose even that.
- `--level` leaves the saved puzzle as `[` or `]` would, even for the same level.
- A relative `HOME` is used as it is, so a save under it depends on where I start the game.
- A save that holds a game that the rules wouldn't allow counts as damaged. A damaged save is never
  played or overwritten, and the game starts as with none.
- The screen gives the new name of a save that's set aside. But one that's found as I quit is set
  aside without a word, and my game is saved in its place.
- A message about the save takes the place of any other, except a hint, which it follows on the same
  row. If the two don't fit, they take a row from the boards.
- A save that can't be read at all is left alone for that run, and the game starts as with none.
- If the save can't be written, play goes on and the last good save stays whole. The next move tries
  again, and so does quitting.
- Quitting warns me if "Not saved" was showing and the last try fails too, or if that try loses
  anything, even just the tool's place. It doesn't if my game was saved and the file still holds it.
  A game that's stopped by a signal prints nothing.

### Several copies
- A second copy begins from the save but never writes it or sets it aside, even once the first has
  quit. Such a copy, or one with `--seed`, doesn't keep a later one from saving. Nor does one
  that finds another game's save in a replaced folder.
- A game never writes over a save that it didn't start from or write itself. If another copy takes
  the save after mine has started, I'm told that it was replaced, even while that copy is running.
