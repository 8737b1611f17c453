# Reviews
All that the two reviews of 2027-01-06 found has since been mended, or settled as NOTES.md says.

## 2027-01-06, at b830beb
One bug, in saving, which needs the save's folder to be replaced during play. None was found in
folding, dealing, hints, undo or starting over.

### Bug: a second copy takes over the save once the save's folder has been replaced
**Input.** Begin with no save.
1. Start the game, and leave it running.
2. In `$XDG_STATE_HOME`, replace the folder with an exact copy, as restoring a backup would:
   `mv fold-and-punch old && cp -r old fold-and-punch`.
3. Press `a`, `u`. There's no "Not saved".
4. Start a second copy, and press `]`, `q` there.
5. In the first copy, solve the puzzle by its hints, and quit. Start the game again.

**The right answer.** The second copy says "Not saved" and writes nothing, and the restart shows the
solved level 1 puzzle, with 1 in the record. NOTES.md says "A second copy begins from the save but
never writes it", and README.md says that it shows "Not saved".

**What it did.** The second copy showed no "Not saved", and wrote the save. The first then said
"Not saved", though the second had quit, and never saved again. The restart showed the second copy's
level 2 puzzle and an empty record, so the win was lost.

The same happens if the folder is removed, and a second copy is started and quit before the first
one's next move. The first copy's whole record is then lost. With no second copy, that move would
have made the save again.

### For the owner to decide
Each of these was seen, and may be as intended.
- **A hint in a second copy isn't remembered.** Press `h` there, and solve the same puzzle in the
  first copy. It "Counts as unaided", though rule 8 says never after a hint. That follows from a
  second copy never writing.
- **A save that's replaced during play wins over the running game.** Copy an older, valid save over
  it, press only arrows, and quit. The game's own progress is gone, with exit code 0 and no warning.
  After a move it does say "Not saved", but not why.
- **A relative `XDG_STATE_HOME` is used as it is.** So starting from another folder gives a new game,
  with no warning. The XDG convention is to ignore a relative path.
- **Backspace doesn't undo on a terminal that sends it as Ctrl-H.** `u` does.
- **A killed game forgets where the tool was last moved,** as NOTES.md says. No move was lost.

### What was tried
All of it was on the built program, on a pseudo-terminal.
- About 6,300 random keys, starting from each of the 12 levels, in two games side by side. One was
  stopped by `q`, SIGHUP or SIGTERM every few keys, 840 times in all. The screens' text always matched,
  but for the messages that a restart drops. `c` and the hints then won each game.
- `u`, `c`, `n`, `r`, `h` and Enter during an opening; `c` twice; and `n`, `]` or `c` during a win's
  last flap, and then undo.
- Saves that were cut short, damaged, replaced or removed in use, or reached through links. A save
  that's a link out of its folder is reported as unreadable, and left alone. About 1,000 edited saves
  with a right checksum gave no panic or hang.
- A closed terminal, five signals, Ctrl-C, no terminal, bad options, and empty, unset or odd state
  folders.
- Sizes from 1 by 1 to 500 by 200, no color, pasted text and unknown keys.
- 300 deals and hints at each level, which averaged under 6 ms a pair, and 5,000 deals in one run,
  which used 11 MB.

A full disk and a power cut weren't tried.

## 2027-01-06, at 82345df
A second review, of what the first left out. No new bug was found. The code hasn't changed, so the
bug above is still open.

### For the owner to decide
Each of these was seen, and may be as intended.
- **An older build calls today's save damaged.** Win a puzzle, quit, and start the build from before
  `c` (06f79cb). It sets the save aside as `damaged-1`, even if `c` was never pressed, and today's
  build then has an empty record too. Renaming that file to `save` brings the record back, but
  nothing tells the player so.
- **A quick `n` moves up a level without counting the win.** With `--level 1 --seed 1`, press `a`,
  Right, Space, Up, Space, Enter, and then `n` before the flap lands. It's level 2, and the record is
  empty. NOTES.md has this rule, but the screen gives no sign that the win wasn't counted.
- **Asking once the holes are right costs "unaided".** In that game, press `h` just before Enter. Its
  only advice is to open the paper, and the win "Counts as with hints", as NOTES.md says.
- **A disk that can't lock never saves.** With `flock` failing as ENOLCK or EOPNOTSUPP, a lone copy
  says "Not saved" but not why, and its wins are lost, though the folder can be written.
- **A hint's words can be hidden, and it still counts.** Add a byte to the save during play, and press
  `h`. The message about setting the save aside takes the hint's place, and a win is "with hints".
- **With Caps Lock on, `A` and `C` do nothing,** and there's no message.

### What was tried
All of it was on the built program, on a pseudo-terminal or in tmux.
- 384 games of random folds and punches, over all 12 levels, against a separate model of paper. The
  layers, colors, holes, outlines on the target and marks all matched. Hints then won 96 of 96.
- 25 deals at each level from the largest seed, against a separate solver. Each could be won, needed
  all of its folds and punches, and needed its level's trick.
- A full disk, a quota, a read-only save, and failing syncs, renames and locks, as errors injected
  into system calls, with a good save and a damaged one. Also writes cut short by a file size limit.
  The last good save stayed whole, and "Not saved" showed whenever a win wasn't kept.
- `q`, SIGHUP and SIGTERM during a slow save, 200 kills among rapid moves, and 15 starts of five
  copies at once. No save was damaged, and just one of each five copies saved.
- A linked state folder, a linked or dangling save folder, and a save linked within its folder.
- A save from the build before `c` at each level. Each carried on, and was started over and won.
- A record with 10,000 hinted deals, and 2,000 starts over of one puzzle. Both came back after a
  restart, which took under 0.1 s. A move took under 40 ms, and the game used at most 41 MB.
- Ctrl-Z during an opening, with a second copy and a resize before `fg`; `bg`; killing a suspended
  game; and starting in the background.
- Nine values of TERM and none, the C locale, other codes for Left and Enter, keys typed after `q`,
  and Esc with another key close behind it. Within 50 ms those two are read as Alt, and do nothing.

A real power cut wasn't tried.
