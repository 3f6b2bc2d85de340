# Reviews
The two bugs below have since been fixed. So have the stopped terminal and the delayed arrow, and
there's now a warning before comments are dropped.

## 2027-01-08, at 4b36615
One bug was found, in the program that `stet build` makes, run on a terminal of 80 by 24.

### Bug: holding a key on a long cycle stops the saving, and can lose the rescue copy
**Input.** Start on `no/s.txt`, where the folder `no` doesn't exist, so that the title says "Not
saved". Type `34535435`. Press Home, `v`, End, `y`, `P`, `v` nine times over, which makes 4,096
pulses, the most that `P` allows. Press End, and wait two seconds. Hold `i` for 15 seconds, at 30
repeats a second, and then close the terminal.

**The right answer.** The work is in `kotekan-rescue/1.txt`, by rule 7 of NOTES.md. README.md
excuses only a stuck disk, a stuck terminal, or "tens of thousands of pulses".

**What it did.** In three runs of five, it ended by SIGHUP after five seconds with no rescue copy.
The whole piece was lost, and not just the last keys. SIGTERM did the same in the one run tried, and
printed no score. So did one run of six in which Backspace was held for only eight seconds. With no
key held, or Backspace held for ten seconds on 2,048 pulses, the copy was made at once.

**With a file that can be saved,** README.md promises that every change is saved within a second.
With `i` held for ten seconds on 4,096 pulses, the file changed only at 0.7, 1.5, 3.3, 6.9, 14.0 and
21.0 seconds, and the screen stood still in between. When the terminal was closed at ten seconds,
the file had 105 of the 300 rests, and there was no rescue copy. On 2,048 pulses it was saved twice
a second throughout. The times, and so the length at which this begins, depend on the machine.

### For the owner to decide
README.md or NOTES.md names each of these. All were tried, and each can lose something unasked.
- A comment that's added to a score's file is dropped at the next change, with no warning or copy.
- Remarks that are added to `kotekan-sheet.txt` are dropped at the next `w`, in the same way.
- A file written by hand that ends `pinned: 16`, and loses its last byte, opens with pulse 1 pinned.
- `O` keeps no copy of what it overwrites, even if that's another score.
- If the terminal has stopped taking output, SIGTERM leaves no rescue copy, even of three notes.

### Tried, and found right
- 1,600 random runs of up to 300 keys, against a separate model of typing, passages, matching, undo
  and redo. The saved file agreed, and so did the sheet's melody, parts, flags and damping. Each of
  the sheet's brackets covered a true repeat.
- Completion on up to 4,096 pulses, with about 70 melodies and limits. None took half a second.
- The sheet's name as a folder, a link, a loop of links, `/dev/null`, another score, and the score's
  own file by several paths. Six runs writing sheets at once. A limit on the size of files.
- The score's file replaced, emptied, linked, piped in, cut at every byte, and open in two runs. The
  starting folder renamed or removed.
- Esc with a key right behind it, pasted text, odd characters, control keys, `w` in a rehearsal, and
  terminals from 0 by 0 to 1,000 by 300.

Not tried: files that the user may not write, since the review ran as root, and another program's
write in the instant before a save.

## 2027-01-08, a second review, at 286725f
One small bug was found, in the built program on a terminal of 80 by 24. The code hasn't changed
since the review above, so its bug is still open, and is the worse of the two.

### Bug: Esc, then `P` or `]`, then a digit, can make the program ignore all that's typed next
**Input.** In a new file, type `345`, and press Home, `v`, `y`. Send Esc, `P` and `3` together, as
they arrive when the program is busy or a connection stalls. Then type `4-5.6b7c` five times over,
and `w` and `q`, at three keys a second.

It can also be done at an ordinary speed throughout. Open a score whose melody is
`1 2 3 4 5 6 7 8 9 10 9 8 7 6 5 4 3 2` 227 times over, all in polos and unpinned, with 32 strokes in
a row and leaps of 1. At four keys a second, press `c`, `v`, Esc, `]`, then `7` forty times, then
`w` and `q`. (`c` takes about 1.7 seconds there.)

**The right answer.** The mark is dropped, every key works, the sheet is written and the run ends.
NOTES.md says that while there's a mark, Esc and a key right after it "are taken as the two keys".

**What it did.** It ignored every key from Esc on, for all ten or more seconds of typing, even `w`
and `q`. The mark stayed, the melody and limits didn't change, there was no sheet, and the title
said "Saved". That happened in five runs of five of the second input. Keys work again after a pause
of about a second, or an arrow key, and Ctrl-C still quits. What was typed is lost, but earlier work
is safe. Without the `c`, the second input's limit and notes go in as they should. Esc, `[`, `<`
together are lost too, along with the digits typed after them.

### For the owner to decide
- README.md says that another program's write just before a save can be lost. It was, in one of 40
  tries that were aimed at that instant, with no warning.
- SIGABRT, SIGSYS, SIGTRAP and SIGSTKFLT leave no rescue copy, even when they're sent by `kill`, and
  nor do the four signals of a fault, such as SIGSEGV. README.md excuses "a crash", but NOTES.md
  promises a save at any signal that the program can catch.
- If the starting folder can't be written, there's no rescue copy, and work that can't be saved is
  only printed. So closing the terminal would lose it. Rule 7 allows that.
- If an arrow key's first byte arrives 70 ms before the rest, as it might on a poor connection, its
  `[` lowers the limit on strokes. A wheel's report that stalls for over a second is typed over the
  melody. Both are saved, though `u` undoes them.

### Tried, and found right
- Files and folders that may not be read or written, for the score, the sheet and the rescue copy,
  with the modes changed during a run too. (This ran as root, without its right to ignore modes.)
- A score's folder made, replaced or removed during a run, a hard link, and about 25 odd file names.
- Unsaved work under bash and dash: Ctrl-Z, and then `fg`, `bg`, `kill`, `exit` or closing the
  terminal, and a run that ignores SIGHUP. The rescue copy was always made.
- The live screen after 930 random runs, at four sizes, against a separate model: parts, pins, flags
  and their reasons, damping, each player's action, and the fewest signs to remember.
- Bursts of 2,000 wheel reports and 4,000 arrows, a paste of 2 MB, other terminals' keys and
  replies, and keys that come after `q`.
- Files with other line ends, tabs, UTF-16, control codes, huge numbers, or a score twice over.
- 20,000 edits in one run, and 10,000 on 1,024 pulses, which took 132 MB.
- Completion's speed on 2,000 more melodies and limits. The slowest kind, the scale above, took
  under two seconds on 4,086 pulses. It holds up a save that's due, which came after 1.2 seconds
  with 16 strokes in a row.
