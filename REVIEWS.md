# Reviews

## 2027-01-06, at b830beb
One bug, in saving, which needs the save's folder to be replaced during play. None was found in
folding, dealing, hints, undo or starting over.

### Bug: a second copy takes over the save once the save's folder has been replaced
**Input.** Begin with no save.
1. Start the game, and leave it running.
2. In `$XDG_STATE_HOME`, replace the folder with an exact copy, as restoring a backup would:
   `mv fold-and-punch old && cp -r old fold-and-punch`.
3. Press `a`, `u`. There's no "Not saved".
4. Start a second copy, and press `]`, `q` there.
5. In the first copy, solve the puzzle by its hints, and quit. Start the game again.

**The right answer.** The second copy says "Not saved" and writes nothing, and the restart shows the
solved level 1 puzzle, with 1 in the record. NOTES.md says "A second copy begins from the save but
never writes it", and README.md says that it shows "Not saved".

**What it did.** The second copy showed no "Not saved", and wrote the save. The first then said
"Not saved", though the second had quit, and never saved again. The restart showed the second copy's
level 2 puzzle and an empty record, so the win was lost.

The same happens if the folder is removed, and a second copy is started and quit before the first
one's next move. The first copy's whole record is then lost. With no second copy, that move would
have made the save again.

### For the owner to decide
Each of these was seen, and may be as intended.
- **A hint in a second copy isn't remembered.** Press `h` there, and solve the same puzzle in the
  first copy. It "Counts as unaided", though rule 8 says never after a hint. That follows from a
  second copy never writing.
- **A save that's replaced during play wins over the running game.** Copy an older, valid save over
  it, press only arrows, and quit. The game's own progress is gone, with exit code 0 and no warning.
  After a move it does say "Not saved", but not why.
- **A relative `XDG_STATE_HOME` is used as it is.** So starting from another folder gives a new game,
  with no warning. The XDG convention is to ignore a relative path.
- **Backspace doesn't undo on a terminal that sends it as Ctrl-H.** `u` does.
- **A killed game forgets where the tool was last moved,** as NOTES.md says. No move was lost.

### What was tried
All of it was on the built program, on a pseudo-terminal.
- About 6,300 random keys, starting from each of the 12 levels, in two games side by side. One was
  stopped by `q`, SIGHUP or SIGTERM every few keys, 840 times in all. The screens' text always matched,
  but for the messages that a restart drops. `c` and the hints then won each game.
- `u`, `c`, `n`, `r`, `h` and Enter during an opening; `c` twice; and `n`, `]` or `c` during a win's
  last flap, and then undo.
- Saves that were cut short, damaged, replaced or removed in use, or reached through links. A save
  that's a link out of its folder is reported as unreadable, and left alone. About 1,000 edited saves
  with a right checksum gave no panic or hang.
- A closed terminal, five signals, Ctrl-C, no terminal, bad options, and empty, unset or odd state
  folders.
- Sizes from 1 by 1 to 500 by 200, no color, pasted text and unknown keys.
- 300 deals and hints at each level, which averaged under 6 ms a pair, and 5,000 deals in one run,
  which used 11 MB.

A full disk and a power cut weren't tried.
