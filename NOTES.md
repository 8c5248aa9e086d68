# Notes

## Open questions about the spec

- **How far does a hop turn the lander?** It spins a quarter turn in space for each square that it
  flies, whatever the ground does beneath it. Rolling it over each edge like a die was rejected: a
  die that rolls around a corner only ever reaches orientations that flat ground gives too.
- **What does sharp ground do?** It ends the flight if a hop lands on it camera first. Any other
  side may land there, and flying over it is safe.
- **Must the winning hop be the last one?** No. "Within the available bounces" is read as any hop.

## Rules that must always hold

1. My lander is always on an exposed face of the comet, never inside it or adrift.
2. My lander is always in one of a cube's 24 orientations.
3. I win when I'm on the sunny site with my legs down, and never with just one of the two.
4. Every comet that I'm given can be won with the bounces that I'm given.
5. My bounces never grow longer, and I get no hop after the last one, a win or a broken camera.
6. Going around a corner can turn my lander in a way that flat ground never could.
7. The screen tells me the truth: no face is hidden, and a hop does what its forecast said.
