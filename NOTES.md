# Notes

## Open questions about the spec

- **How far does a hop turn the lander?** It spins a quarter turn in space for each square that it
  flies, whatever the ground does beneath it. Rolling it over each edge like a die was rejected: a
  die that rolls around a corner only ever reaches orientations that flat ground gives too.
  So a hop over ledges alone turns the lander in space, but leaves the same side on the ground.
- **What does sharp ground do?** It ends the flight if a hop lands on it camera first. Any other
  side may land there, and flying over it is safe.
- **Must the winning hop be the last one?** No. "Within the available bounces" is read as any hop.
- **Where does a hop go if two cubes touch along an edge alone,** as on comet 10? Four faces meet
  there. The lander takes the other cube as a wall, and never slips through the crack between them.
  About 3 in 10 of the large comets have such an edge, and 3 in 100 have cubes that hang by edges
  alone. Carving could avoid them, but that would change comet 10 and many others.

## Rules that must always hold

1. My lander is always on an exposed face of the comet, never inside it or adrift.
2. My lander is always in one of a cube's 24 orientations.
3. I win when I'm on the sunny site with my legs down, and never with just one of the two.
4. Every comet that I'm given can be won with the bounces that I'm given.
5. My bounces never grow longer, and I get no hop after the last one, a win or a broken camera.
6. Going around a corner can turn my lander in a way that flat ground never could.
7. The screen tells me the truth: no face is hidden, and a hop does what its forecast said.
8. A comet's surface is in one piece: no cube is adrift, or hangs by a corner alone.

## Other rules that a player would notice

- North is carried along the ground with the lander, so it isn't a fixed direction on the map.
- A comet gives one more bounce than its shortest route needs. Two bounces in a row may be equal.
- Neither the start nor the site is sharp, and they're never the same face.
- Sharp ground always matters. On comet 1 it spoils a first hop, and on every other comet it spoils
  a route that would have won in no more hops than the shortest.
- Undo and hints are free and unlimited, even after a flight has ended. Nothing is saved.
- A line with a mistyped word does nothing. Hops that are left on a line when the flight ends are
  dropped, and the game says so.
- A face on the map has room for two marks. Sharp ground and the site always show, then the
  journey's latest number there, and then the next hop's letters.
- Once a flight has ended, no panel shows a next hop, even if bounces are left.
- The marks are colored only on a terminal, and not if NO_COLOR is set.
- The end of the input ends the game, with exit code 0.
