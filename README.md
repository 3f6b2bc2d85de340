# Two Players, One Melody

In Balinese gamelan, two players, *polos* and *sangsih*, often share one rapid figure. Each strikes
some of its notes, so that their parts interlock. This full-screen terminal program helps a composer
to divide a melody between them. It checks your limits on consecutive strokes and leaps, completes a
division that you've begun, and shows what each player must strike, damp and remember.

## Dividing a melody
Build the program, and start it on a new file, in a terminal of 80 by 24 or more:

    stet build -o tmp/kotekan
    tmp/kotekan telu.txt

1. Type the melody `3453453434534534`. Each digit is a key of the instrument, and takes one pulse.
2. Type `<<`, to allow leaps of only one key.
3. Press Home, and then ↑ to give the first note to polos. That also *pins* it, so that the program
   won't move it.
4. Press →, and then `b` to give the second note to both players.
5. Press `c`, and the program divides the rest. Without its title, its help and its blank rows, the
   screen then looks like this:

```text
 Strokes in a row: 2 [ ]  Widest leap: 1 < >                  Within the limits
            ╷1              ╷5              ╷9              ╷13
  repeat  ╭×2─────────┬──────────╮╭×2─────┬──────╮
  damp         x3  x4      x3  x4      x3      x3          x3  x4      x3
 Polos      3*  4*  .   3   4   .   3   .   3   .   .   3   4   .   3   .
 Melody     3   4   5   3   4   5   3   4   3   4   5   3   4   5   3   4   ↺
 Sangsih    .   4*  5   .   .   5   .   4   .   4   5   .   .   5   .   4
  damp     x4      x4  x5          x5      x4      x4  x5          x5
  repeat  ╰×2─────────────────────────────┴──────────────────────────────╯
────────────────────────────────────────────────────────────────────────────────
 Polos     1  2  x ▐█▌ 5  6  7  8  9 10   strike 4, damp 3    remember 11 of 16
 Sangsih   1  2  3 ▐█▌ 5  6  7  8  9 10   strike 4             remember 8 of 16
 Complete. 7 notes moved.
```

The melody runs along the middle, up to the `↺` where its cycle starts again, with a player's part
on each side. `*` marks a pinned note, `x3` says to damp key 3, and a bracket marks a cell that's
repeated. Below the line are the two instruments, with what each player does at the cursor.

Press `q` to quit. The parts are in `telu.txt`, and the same command carries on from there.

## The keys
| Keys | What they do |
|-|-|
| `1` to `9`, `0` | Enter a key of the instrument at the cursor. `0` is the tenth |
| `-`, `.` | Enter a hold, which lets the note ring on, or a rest |
| ←, →, Home, End, Page Up, Page Down | Move the cursor |
| `i`, `x`, Backspace | Insert a rest, delete this pulse, or delete the one before |
| ↑, ↓, `b` | Give the note to polos, sangsih or both, and pin it there (`*`) |
| `p` | Pin the note, or free it |
| `[` `]`, `<` `>` | Change the limit on strokes in a row, or on leaps |
| `n` | Go to the next stroke that breaks a limit (`!`), and see why |
| `c` | Divide all the notes that aren't pinned, or learn that no division fits |
| `v`, `P` | Mark a passage, or paste the one that you copied, as below |
| Space | Rehearse: go round the cycle slowly, and watch both players' keys |
| `w` | Write a practice sheet for the players, as below |
| `u`, `r`, `q` | Undo, redo or quit |

The mouse does nothing here. To select text, most terminals need you to hold Shift.

## Working on passages
Divide a figure once, and then repeat it or match its returns. In a new file, type `34535435`, and
divide it with Home, ↑ → `b` → ↓ → ↑ → ↓ → `b` → ↑ → ↓. Then:

- **To repeat it,** mark it with Home, `v`, End, and copy it with `y`. `P` `P` adds it twice, and
  `h` `h` moves the last of those up to `56757657`. `P` adds it once more at its first pitch.
- **If you've already typed its returns,** say `56757657`, `45646546` and `34535435`, press `v` on
  the figure's last pulse, then Home and `m`. The screen says "Returns: 3 matched, 0 skipped."

Pin all of the figure's notes first, as that example does. Its copies and returns are then pinned
too, so `c` divides only what lies between them.

`v` starts a mark, and the passage runs from there to the cursor, however you move it. It's
highlighted, and the last line gives its first and last pulse.

| Keys | What they do while a passage is marked |
|-|-|
| ↑, ↓, `b` | Give all its notes to polos, sangsih or both, and pin them |
| `p` | Pin all its notes, or free them if all were pinned |
| `h`, `l` | Move every note one key higher or lower, unless one would leave keys 1 to 10 |
| `x`, Delete, Backspace | Delete it |
| `y` | Copy it, with its lanes and pins, until the next `y` or quitting |
| `P` | Insert the copy after it, and mark the new pulses, so that `P` again repeats them |
| `m` | Divide each of its returns in the same way, and drop the mark |
| `v`, Esc | Drop the mark |

The editor's other keys drop the mark and work as usual, so `c` still completes the whole cycle.
With nothing marked, `P` inserts before the cursor. It won't take the cycle past 4,096 pulses.

A *return* is a stretch as long as the passage, with holds and rests in the same places, and every
note the same number of keys higher or lower, or unmoved. `m` searches from just after the passage,
round the cycle, so a return may cross the end, but never overlaps the passage or another return.
Each note takes its counterpart's lane, and is pinned if either was. If that would move a pinned
note, the whole return is skipped, and the cursor goes to the first such pin. One `u` undoes it all.

## The practice sheet
`w` writes the whole cycle as plain text to `kotekan-sheet.txt`, in the folder where you started the
program. It has the rows of an 80-column screen for every 16 pulses, with the flags but not the
pins. Print it in a fixed-width font. This is the sheet for the figure `34535435`, divided as above:

```text
Two Players, One Melody: practice sheet
Strokes in a row: 2. Widest leap: 3. Within the limits.

            ╷1              ╷5
  repeat
  damp         x3  x4      x3      x4  x3
 Polos      3   4   .   3   .   4   3   .
 Melody     3   4   5   3   5   4   3   5   ↺
 Sangsih    .   4   5   .   5   4   .   5
  damp     x5      x4  x5      x5  x4
  repeat
```

A folder has one sheet, which changes only when you press `w`. **That replaces the last sheet, with
any remarks that you added to it,** so rename one that you want to keep. If something else has the
name, such as a score, it's left alone. Whenever no sheet is written, the screen says why.

`w` drops a mark, leaves the cursor where it is, and isn't a step of undo. A sheet can't be opened
as a score.

## The file
Every change is saved in the file within a second, and the next run carries on from it. It's plain
text, with the limits, the melody, the pins, and each part in number notation:

```text
sangsih:
  [. 4 5 . . 5 . 4]x2
```

One slow `c` can hold a save up until it has finished, which takes a second or two on the hardest
cycles of 4,096 pulses. Beyond about 10,000 pulses, any change can take over a second to be saved.

**The next change rewrites the file without any comments that you've added** after a `#`. If a file
has one when you open it, the screen warns you until that change. Quit first, and it's untouched.

If a saved file is cut short, it's refused, or else opens as the very same score. One that's cut to
nothing starts a new score. **A file that was written by hand, or saved by an earlier version, can't
be checked in this way.** If it ends with its pins, a cut can lose or change them with no warning,
as when 16 becomes 1. Make any change to the score, and it's saved in the safe order.

## If your work can't be saved
The title says "Not saved", and why. If that's because something else has changed the file, `O`
overwrites it with your work.

If the run ends with your work unsaved, even because you closed the terminal, **look in the folder
`kotekan-rescue`**, inside the folder where you started the program. Your work is there under the
first of `1.txt`, `2.txt` and so on that was free. It's an ordinary score, so open it, or move it to
where you want it:

    tmp/kotekan kotekan-rescue/1.txt

The work is printed too, and the closing message names the copy, or says that none could be made.
The copy comes first, so it's made even if the terminal has stopped taking output. If a signal ends
such a run, nothing may be printed, and the terminal may need `reset`.

There's no copy after a crash, a power cut, `kill -9`, or a second `kill -INT` during one slow
command. After any other signal the program has at least a minute to finish the key that it's on and
to keep your work. That may be too little if the disk is stuck, or on some 100,000 pulses.

A terminal that sticks just as Ctrl-Z gives it back may also cost the rescue copy.

## Fast typing and poor connections
If you type faster than the program can work, your keys wait and are carried out in order, while
the screen and the file keep up with them. Only a signal or closing the terminal drops those that
are still waiting.

A terminal sends an arrow or the wheel as Esc and some more characters. **A pause of under 0.3
seconds anywhere among them makes no difference.** After a longer one they may be taken as typing,
which `u` undoes. So Esc alone takes 0.3 seconds to show, and this is what becomes of keys that come
within that time:

- With a passage marked, Esc drops the mark, and the keys work as usual.
- With nothing marked, Esc and the one key behind it are ignored, since that's how Alt is sent.
- If they spell a whole sequence of some terminal's, they're taken as that. Among the editor's keys,
  that's Esc `[` and then `b`, `c`, `O`, `P`, `0n` or `27u`, or Esc `O` and then `P`, a number and
  `P`, or most small letters.

Keys that you type during one slow `c` count as having come together.

## What's proved
These hold for cycles of any length, on any keys and limits.

**The parts**
- On every pulse, the two parts together make the melody, and neither has anything else. (A hold
  after a rest is a rest in both.) A note is struck by just the players that it was given to.
- A part's cells, each played as many times as its bracket says, give exactly that part.
- The parts that the editor keeps for the screen are those of the current score.

**The limits**
- A stroke is flagged exactly when it breaks a limit, counting across the point where the cycle
  starts again. Each flagged pulse is counted once, and `n` skips none.

**Completion**
- It never moves or frees a pinned note, and never changes the melody or the limits.
- The division that it gives is within the limits, and no other that fits comes before it in the
  order of preference in NOTES.md.
- It says that no division fits only if none does, and then it changes nothing in the score. The
  pulse that it names is the first that no division gets through.

**Passages**
- Placing, pinning, freeing or moving a passage does that to all its notes, and changes no other
  pulse. `h` and `l` keep lanes and pins. They're refused only if a note would leave keys 1 to 10,
  and then they name the first such pulse and change nothing.
- Deleting a passage keeps all the other pulses, with their lanes and pins.
- Only `y` changes the copy, which is exactly the passage. `P` inserts exactly the copy, keeps all
  the other pulses and marks the new ones. It's refused just when there's no copy, or the cycle
  would exceed 4,096 pulses, and then it changes nothing.

**Matching**
- It never changes the melody, the limits or the passage, and never moves or frees a pinned note.
- It finds just the returns that src/returns.stet defines. Each is wholly untouched if a pinned note
  would have to move, and otherwise is divided exactly as the passage is. No other pulse changes,
  and the two counts are right.

**The other commands**
- Placing or pinning one note changes no other pulse, and never the melody. Changing a limit changes
  no pulse, and moving the cursor or the mark changes nothing in the score.
- Entering, inserting or deleting a pulse keeps all the others, with their lanes and pins.
- Each change to the score is kept for undo, which brings back the latest that's kept. Redo right
  after that brings back what was undone.

**The file**
- Under each player's name, with the brackets written out, is exactly that player's part. So the
  written parts make the written melody.
- A score that's written and read again is unchanged, with its lanes, pins and limits. A text is
  read as a score exactly when it holds one, as src/grammar.stet defines that.
- A saved file or a rescue copy that's cut short is never read as a different score. (One that's cut
  to nothing starts a new score.)
- Apart from the practice sheet, only a save or a rescue copy writes a file, and what it writes is
  the score on the screen.
- A save looks at the file first. Unless you press `O`, it replaces only what this run opened, or
  what this run has tried to save there.
- If your work isn't in its file when the editor ends, a rescue copy is tried, and then the work is
  passed on for printing. That it's printed, and that saved work gets no copy, are only tested.
- A rescue copy never replaces anything.

**The practice sheet**
- Writing it changes nothing in the score, and doesn't move the cursor.
- It's made from the score on the screen, and splitting a cycle into lines of 16 keeps every pulse,
  once and in order. What the sheet's text then shows is only tested.
- It's written only to `kotekan-sheet.txt`, or where a link of that name leads, and never for an
  empty cycle. It replaces a file only if that's blank or begins with a sheet's title.
- It's reported as written only if it was. That `w` writes one whenever it can is only tested.

### Where the proofs stop
- They say what's true once a command has finished. They don't rule out a crash, or say how long it
  takes. So they don't promise a last save or a rescue copy in the minute after a signal, or after
  you close the terminal.
- They start from a command, and end at the parts, flags, cells and text that the program works out.
  Which key gives which command, what's drawn, and that the editor opens on the score that was read,
  are only tested.
- They take the disk and the standard library on trust. Another program's write in the instant
  between the last look at a score's file or a sheet and its replacing it can be lost.

No rule rests on a check at run time.

## What's only tested
**The score and the screen**
- The brackets leave the fewest signs to remember. That's compared with a slow search, on all twelve
  signs and on parts of up to about 48 pulses.
- The damping leaves only the melody sounding.
- Each key gives its command, the screen shows the result, and a rehearsal goes round the cycle.
- Long runs of undo and redo go back and forward through every change.
- The commands start, keep or drop the mark, and leave the cursor, as this page and NOTES.md say.
  That the pin which matching goes to is the first in the way is compared with a slow model.
- The built program completes and saves cycles of 2,048 pulses. It also pastes, moves, matches and
  saves cycles of 4,096, and writes a sheet of that length.

**The file and the sheet**
- Changes are saved within a second, on quitting and before Ctrl-Z, and a save that fails is tried
  again. A power cut, a full disk or a second copy of the program doesn't spoil the file.
- If the file is replaced or removed, the screen stops saying "Saved" within a second.
- The file is laid out in lines, with the program's own comments. If it has any of yours, the screen
  warns you until the change that drops them.
- A file that's refused is left alone, and the program gives the reason and exits with code 1.
- A sheet's rows are the screen's, and read back as the melody and both parts. Only `w` writes one,
  and that isn't a step of undo. It never takes the place of the score's file, even a missing or
  blank one, and a power cut, a full disk or a second copy of the program doesn't spoil it.

**The terminal and the end of a run**
- After `q`, Ctrl-C, a signal or closing the terminal, the work is in its file, or else in a rescue
  copy under the first free name. Runs that end together each get their own.
- The rescue copy is made on a terminal that has stopped taking output, or isn't being read.
- With keys waiting, the screen keeps moving, and what it has shown is saved or copied. That's tried
  in the built program on 4,096 pulses, and with a signal during a `c` on 19,800.
- Keys are carried out once each and in order, even with a pause inside one, or right after Esc.
- The mouse changes nothing, and is given back to the terminal at the end and on Ctrl-Z.

To check all this yourself, run `stet prove --thorough`, and then `stet test --thorough --scripts`.
