# Reviews

## 2027-01-08, at 525b462

**No bug found.**

Tried, in the built program:
- About 85,000 random commands on comets 1 to 400 and 20 of the highest, mixing hops, `start`,
  `undo`, `restart`, `beacons`, `hint` and `comet`. Each reply agreed with a separate model that
  plays every route, and takes only the comet and its own start from the program. It compared the
  title, the marks on the map, the nearby surface, the six sides, the forecast, the beacon's lines,
  hints, refusals and endings.
- 20,000 comets with random numbers of up to 63 bits, each with `start drill`, two hops and a hint,
  since making a comet isn't proved to finish. All did, at about 8 ms each and within 77 columns.
- Odd input: CRLF, a byte order mark, NUL, no last newline, numbers at and past the 64-bit limit,
  `next` on the last comet, 20 million hops on a line, a 200 MB word, bad flags, a folder as input,
  a full disk as output, and the game piped into itself. Color on a terminal, and with NO_COLOR.

The model also found that the maps of 3,050 comets join faces as a hop does, and that none has a
hole that could be taken for a face.

For the owner to decide. Both are deliberate:
1. **The example in `help` is refused on the first comet.** In a new game, `start drill` answers
   "This comet can't be won with drill down at the start. Try another side." So do `antenna`,
   `battery` and `anchor`, and only `camera` gives a new start. The refusals are true, and nothing
   is lost, but `help` doesn't say that a side can be refused. See the open question in NOTES.md.
2. **`[B]` hides sharp ground on the nearby surface.** On comet 10 with `--beacons`, after `n`, the
   face three squares west shows `[B]`, and with beacons off it shows `[^]`. The beacons' ticket
   asked for that. The map and the forecast still say that it's sharp.
