# Two Players, One Melody

In Balinese gamelan, two players, *polos* and *sangsih*, often share one rapid figure. This
full-screen terminal program divides a melody between them, checks your limits on consecutive
strokes and leaps, and shows what each player must strike, damp and remember.

    stet build -o tmp/kotekan
    tmp/kotekan telu.txt

It wants a terminal of 80 by 24 or more. To try it, type `3453453434534534`, then `<<` to allow
leaps of only one key. Press Home, ↑ to pin the first note to polos, → and `b` to give the second to
both, and `c` to complete the rest:

```text
 Strokes in a row: 2 [ ]  Widest leap: 1 < >                  Within the limits
            ╷1              ╷5              ╷9              ╷13
  repeat  ╭×2─────────┬──────────╮╭×2─────┬──────╮
  damp         x3  x4      x3  x4      x3      x3          x3  x4      x3
 Polos      3*  4*  .   3   4   .   3   .   3   .   .   3   4   .   3   .
 Melody     3   4   5   3   4   5   3   4   3   4   5   3   4   5   3   4   ↺
 Sangsih    .   4*  5   .   .   5   .   4   .   4   5   .   .   5   .   4
  damp     x4      x4  x5          x5      x4      x4  x5          x5
  repeat  ╰×2─────────────────────────────┴──────────────────────────────╯
────────────────────────────────────────────────────────────────────────────────
 Polos     1  2  x ▐█▌ 5  6  7  8  9 10   strike 4, damp 3    remember 11 of 16
 Sangsih   1  2  3 ▐█▌ 5  6  7  8  9 10   strike 4             remember 8 of 16
 Complete. 7 notes moved.
```

| Keys | What they do |
|-|-|
| `1` to `9`, `0` | Enter a key of the instrument at the cursor. `0` is the tenth |
| `-`, `.` | Enter a hold, which lets the note ring on, or a rest |
| ←, →, Home, End, Page Up, Page Down | Move the cursor |
| `i`, `x`, Backspace | Insert a rest, delete this pulse, or delete the one before |
| ↑, ↓, `b` | Give the note to polos, sangsih or both, and pin it there (`*`) |
| `p` | Pin the note, or free it |
| `[` `]`, `<` `>` | Change the limit on strokes in a row, or on leaps |
| `n` | Go to the next stroke that breaks a limit (`!`), and see why |
| `c` | Divide all the notes that aren't pinned, or learn that no division fits |
| Space | Rehearse: go round the cycle slowly, and watch both players' keys |
| `u`, `r`, `q` | Undo, redo, quit |

Every change is saved in the file within a second, and the next run carries on from it. It's plain
text, with the limits, the melody, the pins, and each part in number notation:

```text
sangsih:
  [. 4 5 . . 5 . 4]x2
```

## What's proved
- On every pulse, the two parts together make the melody, and neither has anything else.
- A stroke is flagged exactly when it breaks a limit, counting across the point where the cycle
  starts again.
- Completion never moves or frees a pinned note, and never changes the melody or the limits.
- A part's cells, each played as many times as its bracket says, give exactly that part.

These are about the parts, flags and cells that the program works out. Drawing them and writing them
as text are only tested.

## What's checked on every call
A division that completion finds is checked against the limits before it's used.

## What's only tested
- Completion finds a division whenever there is one, with as few doubled notes as possible. That's
  compared with trying every division of short cycles.
- The brackets leave the fewest signs to remember, and the damping leaves only the melody sounding.
- A saved score comes back unchanged. A power cut, a full disk or a second copy of the program
  doesn't spoil the file.
- The keys, the screen and undo.
