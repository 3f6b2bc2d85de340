# Reviews

## 2027-01-08, at 4b36615
One bug was found, in the program that `stet build` makes, run on a terminal of 80 by 24.

### Bug: holding a key on a long cycle stops the saving, and can lose the rescue copy
**Input.** Start on `no/s.txt`, where the folder `no` doesn't exist, so that the title says "Not
saved". Type `34535435`. Press Home, `v`, End, `y`, `P`, `v` nine times over, which makes 4,096
pulses, the most that `P` allows. Press End, and wait two seconds. Hold `i` for 15 seconds, at 30
repeats a second, and then close the terminal.

**The right answer.** The work is in `kotekan-rescue/1.txt`, by rule 7 of NOTES.md. README.md
excuses only a stuck disk, a stuck terminal, or "tens of thousands of pulses".

**What it did.** In three runs of five, it ended by SIGHUP after five seconds with no rescue copy.
The whole piece was lost, and not just the last keys. SIGTERM did the same in the one run tried, and
printed no score. So did one run of six in which Backspace was held for only eight seconds. With no
key held, or Backspace held for ten seconds on 2,048 pulses, the copy was made at once.

**With a file that can be saved,** README.md promises that every change is saved within a second.
With `i` held for ten seconds on 4,096 pulses, the file changed only at 0.7, 1.5, 3.3, 6.9, 14.0 and
21.0 seconds, and the screen stood still in between. When the terminal was closed at ten seconds,
the file had 105 of the 300 rests, and there was no rescue copy. On 2,048 pulses it was saved twice
a second throughout. The times, and so the length at which this begins, depend on the machine.

### For the owner to decide
README.md or NOTES.md names each of these. All were tried, and each can lose something unasked.
- A comment that's added to a score's file is dropped at the next change, with no warning or copy.
- Remarks that are added to `kotekan-sheet.txt` are dropped at the next `w`, in the same way.
- A file written by hand that ends `pinned: 16`, and loses its last byte, opens with pulse 1 pinned.
- `O` keeps no copy of what it overwrites, even if that's another score.
- If the terminal has stopped taking output, SIGTERM leaves no rescue copy, even of three notes.

### Tried, and found right
- 1,600 random runs of up to 300 keys, against a separate model of typing, passages, matching, undo
  and redo. The saved file agreed, and so did the sheet's melody, parts, flags and damping. Each of
  the sheet's brackets covered a true repeat.
- Completion on up to 4,096 pulses, with about 70 melodies and limits. None took half a second.
- The sheet's name as a folder, a link, a loop of links, `/dev/null`, another score, and the score's
  own file by several paths. Six runs writing sheets at once. A limit on the size of files.
- The score's file replaced, emptied, linked, piped in, cut at every byte, and open in two runs. The
  starting folder renamed or removed.
- Esc with a key right behind it, pasted text, odd characters, control keys, `w` in a rehearsal, and
  terminals from 0 by 0 to 1,000 by 300.

Not tried: files that the user may not write, since the review ran as root, and another program's
write in the instant before a save.
