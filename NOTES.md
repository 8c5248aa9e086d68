# Notes

## Open questions about the spec

None.

## Rules that must always hold

1. My lander is always on an exposed face of the comet, never inside it or adrift.
2. My lander is always in one of a cube's 24 orientations.
3. I win when I'm on the sunny site with my legs down, and never with just one of the two.
4. Every comet that I'm given can be won with the bounces that I'm given, from any start I'm given.
5. My bounces never grow longer, and I get no hop after the last one, a win or a broken camera.
6. Going around a corner can turn my lander in a way that flat ground never could.
7. The screen tells me the truth: no face is hidden, and a hop does what its forecast said.
8. A comet's surface is in one piece: no cube is adrift, or hangs by a corner alone.
9. If I reach every beacon from the start, I win in the fewest hops.
10. Every beacon can be reached from where it was lit, without breaking my camera.
11. Beacons never change where a hop lands, or how a flight ends.
12. The title's number is the fewest hops that win from the start that I'm flying.
13. Choosing a side changes how the lander starts out turned, and nothing about the comet.
14. A side with no way home is refused, and I'm told exactly the sides that would be accepted.
15. While my flight is under way, each of the four next hops is either drawn on the map, or named
    under it with a mark that leads me to its face, and never both.

## Other rules that a player would notice

- The lander spins a quarter turn in space for each square that it flies, whatever the ground does.
  So a hop over ledges alone leaves the same side on the ground.
- Sharp ground ends the flight if a hop lands on it camera first. Any other side may land there, and
  flying over it is safe.
- Any hop may win, and not just the last.
- Cubes may touch, or hang, by edges alone. A hop takes the other cube as a wall, and never slips
  through the crack between them.
- North is carried along the ground with the lander, so it isn't a fixed direction on the map.
- A comet gives one more bounce than the shortest route from its own start needs. Two bounces in a
  row may be equal.
- Neither the start nor the site is sharp, and they're never the same face.
- From a comet's own start, sharp ground always matters. On comet 1 it spoils a first hop, and on
  every other comet it spoils a route that would have won in no more hops than the shortest.
- `start camera` begins a new flight with that side down, during a flight or after one. With no
  side, another word or two sides, it isn't a command.
- For that, the lander tips a quarter turn towards the side, or north twice if it was on top, always
  from the comet's own start. It keeps its face and its north, and uses no hop or bounce.
- The title names the starting side, unless it's the comet's own. Hints, beacons, the praise, `undo`
  and `restart` go by the chosen start. `next` and `comet 7` always give a comet's own.
- A refusal lists its sides alphabetically, with the comet's own and the one that I'm flying. Hops
  and beacons don't change the list. A refusal draws no screen.
- The examples in `help` work in a new game.
- Undo and hints are free and unlimited, even after a flight has ended. Nothing is saved.
- `undo 2` takes back that many hops, or all if there are fewer, however large the number is. With
  a number below 1, it isn't a command.
- A line with a mistyped word does nothing. Hops that are left on a line when the flight ends are
  dropped, and the game says so.
- A face on the map has room for two marks. Sharp ground and the site always show, then `B`, then
  the journey's latest number there, and then the next hop's letters. So smooth ground can show
  `B0`, `B.` or `BW`.
- The row under the legend names the hops that had no room, in the order N, E, S, W, each with the
  first mark on its face. It's blank if there are none.
- Once a flight has ended, no panel shows a next hop, even if bounces are left.
- The marks are colored only on a terminal, and not if NO_COLOR is set.
- The end of the input ends the game, with exit code 0.
- Beacons start off, unless `--beacons` is given. The setting lasts through undo, restart and other
  comets.
- A beacon is a face, a side down and a hop number. One is lit at the start, and stays until its hop
  has been made, even if it's out of reach. Then the next is lit, if there's still a way home.
- The beacon is the second landing, or the only one, of the first of the shortest ways home,
  comparing hop by hop in the order north, east, south, west. Only the comet and the hops decide it.
- A beacon is reached if its hop lands on its face with its side down, and the hops since it was lit
  begin any of those shortest ways. With just the face and side, I'm "turned the wrong way".
- From when no beacon could be lit, the game counts the hops back to where the last one was lit. A
  hint may take back fewer.
- The beacon's face is called "the sunny site" if it's that, or else "this face" while I'm on it.
  Only otherwise is it called `B`, marked in green on the map and nearby, and in the map's legend.
- The nearby surface shows `[B]` on sharp ground too, since the forecast names that hop's ground.
- No other `B` is green, not even in the legend, the row under it or the BEACON line.
- A forecast that would reach the beacon ends in "beacon!", unless it ends in "home!".
- Once a flight has ended, no beacon line or mark shows.
- With beacons on, a hint leads to the beacon that's lit where its undos leave me, if that can be
  reached from there.
