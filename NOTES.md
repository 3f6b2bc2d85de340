# Notes

## Open questions about the spec
None.

## Rules that must always hold
1. Together the two parts play my melody, pulse for pulse: no note is lost, added or changed.
2. Every stroke that breaks one of my limits is flagged, and no other, even where the cycle starts
   again.
3. Completion never moves a note that I pinned, and never changes my melody or my limits.
4. Completion gives me a division within my limits if there is one. If there's none, it says so and
   changes nothing.
5. A part with its brackets written out is exactly the part that I made.
6. What I saved comes back as I left it, and a file that isn't mine to replace is left alone.
7. When a run ends, my work is in its file or in a rescue copy, however busy the program or the
   terminal is, unless neither can be written.
8. A rescue copy never replaces anything.
9. A score that the program saved never opens as a different piece because its end was cut off.
10. Matching never changes my melody, and never moves or frees a pinned note.
11. Each return ends up divided exactly as my passage is, or wholly untouched.
12. Apart from matching, working on a passage leaves every other note's key, lane and pin alone.
13. The practice sheet shows the score that's on the screen when I press `w`: every pulse, once and
    in order.
14. Writing the sheet never changes my melody, lanes, pins or limits.
15. My keys are carried out once each, in order, and the mouse changes nothing. The exceptions are
    keys still waiting at a signal or a closed terminal, Esc and one key with nothing marked, keys
    that spell a terminal's whole sequence, and a sequence that pauses for too long.

## Other rules
- No note is ever without a player: a new one waits, unpinned, in the polos lane. Placing a note by
  hand pins it, and a partly divided passage is one in which only some notes are pinned.
- The numbers are the ten keys of a gangsa, 1 to 10 from the lowest, and not degrees of a scale. So
  a leap is the distance that the mallet travels.
- A leap is measured between one player's successive strokes, however many pulses lie between them.
- Both players have the same limits. They start at 2 strokes in a row and leaps of 3 keys.
- Strokes are in a row when they're on adjacent pulses, so a hold or a rest ends the run. A player
  who strikes on every pulse never pauses, and so breaks any limit.
- A key is damped on the first pulse that neither holds it nor has the same player strike it again.
- A hold at the start of the cycle continues its last note. A hold after a rest is silence, and both
  parts write it as a rest.
- Typing replaces the pulse at the cursor. A note whose key is corrected keeps its lane and its pin.
  Pasted text is ignored.
- The terminal is left as it was found, at the end and on Ctrl-Z.
- Ctrl-C and Ctrl-Z wait their turn behind earlier keys. All keys wait while the terminal takes no
  output, but what has been carried out is still saved.
- A sequence that has reached a semicolon, as the mouse's soon does, may pause for a second. One
  that's unfinished when the run ends is dropped.
- Completion may move any unpinned note, even if the division already fits. It prefers the fewest
  notes for both players, then the least effort, then polos on the odd-numbered pulses and sangsih
  on the others. Effort is the keys that the mallets travel in a cycle, and two more for each stroke
  that follows the same player's last at once. It doesn't try for repeated cells.
- When nothing fits even the first pulses, the cursor goes to the pulse at which that becomes so.
- A bracket covers a cell that's repeated at once, over four pulses or more. Brackets don't nest, or
  cross the end of the cycle. "Remember 8 of 16" counts the signs in the bracketed part.
- On a narrow screen, a long part's count may leave out its total. Where both players break a limit,
  the second's reasons take the place of a line of help.
- Parts that break the limits are still saved, with a comment that says so.
- A file may be edited by hand, but it's refused unless its parts make its melody. The next change
  rewrites it, without any comments that were added. A missing or blank file starts a new score.
- The warning about comments takes the place of the line under the notes. It comes back if the
  change is undone before it's saved. The program's own comments are the four lines of its legend
  and the count of broken limits, wherever they stand and whatever the count.
- Files have no end mark. The program writes the pins before the parts, so that a cut always shows,
  but it reads the headings in any order.
- If something else changes the file, saving stops until `O` overwrites it. Any other failed save is
  shown and tried again. Work that's still unsaved at the end gets a rescue copy and is printed,
  even if the score is empty or unchanged, and the exit code is 1, unless a signal ended the run. A
  score that came through a pipe can't be saved.
- The rescue copy is the only second file that holds a score. There are no backups, and `O` is
  final. The program writes nowhere but the score's file, `kotekan-rescue` and `kotekan-sheet.txt`.
  A run whose work is saved makes neither a copy nor the folder.
- `kotekan-rescue` may be a link to another folder, and the copy goes where it leads.
- A name in `kotekan-rescue` is taken by anything at all, even an empty file, a folder, a broken
  link or a copy that another run is still writing.
- "Saved" means that the file holds the score on the screen, which is checked twice a second and at
  the end, even if nothing was typed. A file that has gone is written again at the next change, at
  `O` or at the end.
- Ctrl-C, Ctrl-Z and signals save the work too. That's any signal that would end the program and
  that it can catch, and the run then exits by it. A further signal doesn't cut off the last save
  or the rescue copy, and Ctrl-C is ignored during those and the printing. After SIGXCPU the run
  exits with code 152, which is what a shell shows for that signal.
- At the end, the work is saved or copied before the screen is left. The run then waits for a
  terminal that takes no output. After a signal it waits only two seconds to leave the screen, and
  two more to print.
- Undo doesn't reach back into an earlier run.

### Passages
- A passage includes both its ends, and may be marked in either direction. The place past the end
  counts as the last pulse, and an empty cycle can't be marked. Any move, even `n`, stretches it.
- Placing, pinning, `h`, `l`, `y` and `P` keep the mark, even if they're refused. Deleting and
  matching drop it. Every other command, and `O`, drops it and then works as usual, so undo never
  brings it back. Ctrl-Z and keys that mean nothing leave it.
- With nothing marked, `y`, `h`, `l` and `m` only ask for a passage, and Esc does nothing at all.
- A terminal sends Alt and a key just as it sends Esc and then that key. While there's a mark, both
  are taken as the two keys. Otherwise both are ignored, if the key comes within 0.3 seconds.
- If `h` or `l` is refused, the screen names the first pulse that can't move, and the cursor stays.
- After a passage is deleted, the cursor is where its first pulse was, whichever way it was marked.
- Undo leaves the copy alone. After `P`, the cursor is on the last new pulse. A `P` that's refused
  says why. The limit of 4,096 pulses is on `P` alone, and not on typing or on files.
- A passage without notes has no returns.
- Matching takes the first return, and searches on from just after it, even if it skipped that one.
  One that's already alike counts as matched. The passage gains no pins. The first pin in the way is
  the first in the order of the search, and if there's none, the cursor stays.
- Each change to a passage, and a whole matching, is one step of undo.

### The practice sheet
- By rule 6, `w` replaces only an earlier sheet or a blank file. A sheet is any file whose first
  line is the sheet's title, so remarks that were added below that are lost. `O` doesn't force it.
- The sheet never takes the place of the score's own file, even one that hasn't been saved yet.
- `kotekan-sheet.txt` may be a link to a file that `w` would replace. A broken link is left alone.
- A sheet is replaced whole or not at all. If the cycle is empty, an earlier sheet stays.
- `w` drops the mark and stops a rehearsal even if no sheet is written. A sheet that fails isn't
  tried again until the next `w`, and doesn't change the exit code.
- A sheet can be written while the score isn't saved, and doesn't count as saving it.
