# Reviews

## 2027-01-08, at 525b462

**No bug found.**

Tried, in the built program:
- About 85,000 random commands on comets 1 to 400 and 20 of the highest, mixing hops, `start`,
  `undo`, `restart`, `beacons`, `hint` and `comet`. Each reply agreed with a separate model that
  plays every route, and takes only the comet and its own start from the program. It compared the
  title, the marks on the map, the nearby surface, the six sides, the forecast, the beacon's lines,
  hints, refusals and endings.
- 20,000 comets with random numbers of up to 63 bits, each with `start drill`, two hops and a hint,
  since making a comet isn't proved to finish. All did, at about 8 ms each and within 77 columns.
- Odd input: CRLF, a byte order mark, NUL, no last newline, numbers at and past the 64-bit limit,
  `next` on the last comet, 20 million hops on a line, a 200 MB word, bad flags, a folder as input,
  a full disk as output, and the game piped into itself. Color on a terminal, and with NO_COLOR.

The model also found that the maps of 3,050 comets join faces as a hop does, and that none has a
hole that could be taken for a face.

For the owner to decide. Both are deliberate:
1. **The example in `help` is refused on the first comet.** In a new game, `start drill` answers
   "This comet can't be won with drill down at the start. Try another side." So do `antenna`,
   `battery` and `anchor`, and only `camera` gives a new start. The refusals are true, and nothing
   is lost, but `help` doesn't say that a side can be refused. See the open question in NOTES.md.
2. **`[B]` hides sharp ground on the nearby surface.** On comet 10 with `--beacons`, after `n`, the
   face three squares west shows `[B]`, and with beacons off it shows `[^]`. The beacons' ticket
   asked for that. The map and the forecast still say that it's sharp.

## 2027-01-08, again, at 9f1b72e

**No bug found.** The first review's model was given each comet. This one asked whether the screen
and `help` are enough to play by, and tried what that review left out.

Tried, in the built program:
- A player that reads only the printed text. It finds the faces, ledges and walls in the map's
  lines, and tumbles by `help`'s three rules, with no 3D. On about 2,000 comets, it won all 3,984
  flights in the title's number of hops, from own and chosen starts. No two comets' maps were alike.
- That player on 24,000 screens of random flights, and on every flight of up to five hops on comets
  1 to 12. Each screen settled which way is north on the map, the compass ran clockwise in both
  pictures, and the nearby surface and the forecast agreed with the map. The player failed on comet
  1 when it was given a mirrored compass, or walls for ledges, so it can tell.
- A terminal: Ctrl-C, Ctrl-D in the middle of a line, stopping and resuming, a resize signal, a
  hang-up, an arrow key, pasted lines, non-blocking and closed input, and a dozen color settings.
- One game of 46,000 commands over 2,000 comets. Its memory stayed near 1 MB.
- The documents' figures. The README's screen is the real one, no screen seen was over 41 rows, and
  63 starts are refused on comets 1 to 2,000, as NOTES.md says.

For the owner to decide. Both are deliberate, and in NOTES.md:
1. **The map often leaves out a next hop's letter.** On comet 10, after `w n`, it shows `N^` and
   `S`, but no `E` or `W`. Those two land on N's face, which has room for two marks, and both crash.
   A letter was missing on a quarter of the screens of comets 1 to 12, and neither the legend nor
   `help` says that it can be. The nearby surface and the forecast always have all four hops.
2. **A beacon stays lit when there's no way home.** On comet 3 with `--beacons`, after `n`, the game
   still says `BEACON: land hop 2 on B with anchor down.`, while `hint` sees no way home. The
   beacons' ticket asked for that, and `NO BEACON` comes one hop later.
