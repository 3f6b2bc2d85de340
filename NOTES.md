# Notes

## Open questions about the spec
None.

## Rules that must always hold
1. Together the two parts play my melody, pulse for pulse: no note is lost, added or changed. A part
   with its brackets written out is exactly the part that I made.
2. Every stroke that breaks one of my limits is flagged, and no other, even where the cycle starts
   again.
3. Completion and matching never change my melody or my limits, and never move or free a pinned
   note.
4. Completion gives me a division within my limits if there is one. If there's none, it says so and
   changes nothing.
5. Matching leaves each return divided exactly as my passage is, or wholly untouched. Any other work
   on a passage leaves every other note's key, lane and pin alone.
6. What I saved comes back as I left it, and never as a different piece because its end was cut off.
7. A file that isn't mine to replace is left alone, and a rescue copy never replaces anything.
8. When a run ends, my work is in its file or in a rescue copy, however busy the program or the
   terminal is, unless neither can be written. README.md gives the known limits.
9. The practice sheet shows the score that's on the screen when I press `w`: every pulse, once and
   in order. Writing it never changes my melody, lanes, pins or limits.
10. My keys are carried out once each, in order, and the mouse changes nothing. The exceptions are
    keys still waiting at a signal or a closed terminal, Esc and one key with nothing marked, keys
    that spell a terminal's whole sequence, and a sequence that pauses for too long.

## Other rules
These are the ones that neither SPEC.md nor README.md gives.

### Notes and limits
- Typing replaces the pulse at the cursor. A new note waits, unpinned, in the polos lane, and one
  whose key is corrected keeps its lane and its pin.
- The numbers are the ten keys of a gangsa, 1 to 10 from the lowest, and not degrees of a scale.
- Both players have the same limits. They start at 2 strokes in a row and leaps of 3 keys.
- A leap is the distance between one player's successive strokes, however many pulses lie between.
- Strokes are in a row when they're on adjacent pulses, so a hold or a rest ends the run. A player
  who strikes on every pulse never pauses, and so breaks any limit.
- A key is damped on the first pulse that neither holds it nor has the same player strike it again.
- A hold at the start of the cycle continues its last note.
- A bracket covers a cell that's repeated at once, over four pulses or more. Brackets don't nest, or
  cross the end of the cycle. "Remember 8 of 16" counts the signs in the bracketed part.
- Undo doesn't reach back into an earlier run.

### Completion
- What SPEC.md calls a partly divided passage is a cycle in which only some notes are pinned.
- Completion may move any unpinned note, even if the division already fits. It prefers the fewest
  notes for both players, then the least effort, then polos on the odd-numbered pulses and sangsih
  on the others. Effort is the keys that the mallets travel in a cycle, and two more for each stroke
  that follows the same player's last at once. It doesn't try for repeated cells.
- When nothing fits even the first pulses, the cursor goes to the pulse at which that becomes so.

### Passages
- A passage includes both its ends. The place past the end counts as the last pulse, and an empty
  cycle can't be marked. Any move, even `n`, stretches it.
- Placing, pinning, `h`, `l`, `y` and `P` keep the mark, even if they're refused, and so do Ctrl-Z
  and keys that mean nothing. Deleting drops it, and undo never brings it back.
- `O` drops the mark and stops a rehearsal only when it overwrites the file, or tries to. At any
  other time it means nothing. `w` does both even if no sheet is written.
- With nothing marked, `y`, `h`, `l` and `m` only ask for a passage, and Esc does nothing at all.
- After a passage is deleted, the cursor is where its first pulse was, whichever way it was marked.
  After `P`, it's on the last new pulse. If `h` or `l` is refused, it stays.
- A `P` that's refused says why. Only `P` has a limit on the length of the cycle.
- Each change to a passage is one step of undo.
- Matching takes the first return, and searches on from just after it, even if it skipped that one.
  One that's already alike counts as matched, and a passage without notes has none. The first pin in
  the way is the first in the order of the search, and if there's none, the cursor stays.

### The screen and the keyboard
- On a narrow screen, a long part's count may leave out its total. Where both players break a limit,
  the second's reasons take the place of a line of help.
- The warning about comments takes the place of the line under the notes. It comes back if the
  change is undone before it's saved. The program's own comments are the four lines of its legend
  and the count of broken limits, wherever they stand and whatever the count.
- Pasted text is ignored.
- Ctrl-C and Ctrl-Z wait their turn behind earlier keys. All keys wait while the terminal takes no
  output, but what has been carried out is still saved.
- A sequence that has reached a semicolon, as the mouse's soon does, may pause for a second. One
  that's unfinished when the run ends is dropped.
- The terminal is left as it was found, at the end and on Ctrl-Z.

### The file
- A missing or blank file starts a new score. A score that came through a pipe can't be saved.
- A file may be edited by hand, with its headings in any order, but it's refused unless its parts
  make its melody. The program writes the pins before the parts, so that a cut always shows.
- Parts that break the limits are still saved, with a comment that says so.
- "Saved" means that the file holds the score on the screen, which is checked twice a second and at
  the end, even if nothing was typed. A file that has gone is written again at the next change, at
  `O` or at the end.
- Saving stops while something else has changed the file. There are no backups, so `O` is final.

### The end of a run
- Work that's still unsaved gets a rescue copy and is printed, even if the score is empty or
  unchanged. The exit code is then 1, unless a signal ended the run. A run whose work is saved makes
  neither a copy nor the folder.
- `kotekan-rescue` may be a link to another folder, and the copy goes where it leads. A name in it
  is taken by anything at all, even an empty file, a folder, a broken link or a copy that another
  run is still writing.
- The work is kept at any signal that would end the program and that it can catch, and the run then
  exits by that signal. After SIGXCPU it exits with code 152, which is what a shell shows for that.
- A further signal doesn't cut off the last save or the rescue copy, and Ctrl-C is ignored during
  those and the printing.
- Once the work is kept, the run waits for a terminal that takes no output. After a signal it waits
  only two seconds to leave the screen, and two more to print.

### The practice sheet
- A sheet is any file whose first line is the sheet's title. `O` doesn't make `w` replace any other.
- `kotekan-sheet.txt` may be a link to a file that `w` would replace. A broken link is left alone.
- A sheet is replaced whole or not at all. One that fails isn't tried again until the next `w`, and
  doesn't change the exit code.
- A sheet can be written while the score isn't saved, and doesn't count as saving it.
