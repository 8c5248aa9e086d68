# Notes

## Open questions about the spec

None.

## Rules that must always hold

1. My lander is always on an exposed face of the comet, in one of a cube's 24 orientations.
2. I win when I'm on the sunny site with my legs down, and never with just one of the two.
3. Every start that I'm given can be won with its bounces, and the title's number is the fewest hops
   that win it.
4. My bounces never grow longer, though two in a row may be equal. I get no hop after the last one,
   a win or a broken camera.
5. Going around a corner can turn my lander in a way that flat ground never could.
6. A comet's surface is in one piece: no cube is adrift, or hangs by a corner alone.
7. The screen tells me the truth: no face is hidden, and a hop does what its forecast said.
8. While my flight is under way, each of the four next hops is either drawn on the map, or named
   under it with a mark that leads me to its face, and never both.
9. Every beacon can be reached from where it was lit, without breaking my camera, and reaching them
   all from the start wins in the fewest hops. They never change where a hop lands, or the ending.
10. Choosing a side changes only how the lander starts out turned, and not its face, its north or
    the comet. A side with no way home is refused, and I'm told exactly which would be accepted.

## Other rules that a player would notice

Comets:
- Cubes may touch, or hang, by edges alone. A hop takes the other cube as a wall, and never slips
  through the crack between them.
- Neither the start nor the site is sharp, and they're never the same face.
- From a comet's own start, sharp ground always matters. On comet 1 it spoils a first hop, and on
  every other comet it spoils a route that would have won in no more hops than the shortest.

Commands:
- A line that isn't a command does nothing. That covers a mistyped word, `undo` with a number below
  1, and `start` with anything but one side. No number is too large for `undo`.
- Hops that are left on a line when the flight ends are dropped, and the game says so.
- On the last comet, `next` says that it's the last, and does nothing.
- A refusal lists its sides alphabetically, with the comet's own and the one that I'm flying. It
  draws no screen.
- The examples in `help` work in a new game.
- The end of the input ends the game, with exit code 0.

The screen:
- On the map, sharp ground and the site always show. The room that's left goes to `B`, then to `@`
  or the journey's latest number there, and then to the next hops' letters. A face that was flown
  over gets a dot if it has none of those but `B`. The site shows `**` if it has no other mark.
- Once a flight has ended, no next hop and no beacon shows, even if bounces are left.
- On a terminal, unless NO_COLOR is set, `*` is bold yellow, `^` is red, `@` is bold cyan, and the
  map's lines are faint. `B` is green as a mark on the map or the nearby surface, and nowhere else.

Beacons:
- A beacon is a face, a side down and a hop number. One is lit at the start, and each stays until
  its hop has been made, even if it's out of reach.
- It's the second landing, or the only one, of the first of the shortest ways home, comparing hop by
  hop in the order north, east, south, west. Only the comet, the start and the hops decide it.
- It's reached if its hop lands on its face with its side down, and the hops since it was lit begin
  any of those shortest ways. With just the face and side, I'm "turned the wrong way".
- From when no beacon could be lit, the game counts the hops back to where the last one was lit. A
  hint may take back fewer, and goes by the beacon that's lit where its undos leave me.
- The beacon's face is called "the sunny site" if it's that, or else "this face" while I'm on it.
  Only otherwise is it called `B`, marked, and in the map's legend. Where the next hop can land on
  it, the nearby surface shows `[B]`, even on sharp ground.
- A forecast that would reach the beacon ends in "beacon!", unless it ends in "home!".
