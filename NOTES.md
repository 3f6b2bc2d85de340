# Notes

## Open questions about the spec
- **Who plays a note that hasn't been divided yet?** The parts must *always* reproduce the melody,
  yet a passage can be *partly* divided. So no note is ever without a player: a new one waits,
  unpinned, in the polos lane. Placing a note by hand pins it, and a partly divided passage is one
  in which only some notes are pinned.
- **Does a long gap excuse a leap?** Here it doesn't. A leap is measured between one player's
  successive strokes, however many pulses lie between them.
- **What do the numbers name?** Here they are the ten keys of a gangsa, 1 to 10 from the lowest, and
  not degrees of a scale. So a leap is the distance that the mallet travels.

## Rules that must always hold
1. Together the two parts play my melody, pulse for pulse: no note is lost, added or changed.
2. Every stroke that breaks one of my limits is flagged, and no other, even where the cycle starts
   again.
3. Completion never moves a note that I pinned, and never changes my melody or my limits.
4. Completion gives me a division within my limits if there is one. If there's none, it says so and
   changes nothing.
5. A part with its brackets written out is exactly the part that I made.
6. What I saved comes back as I left it, and a file that isn't mine to replace is left alone.
