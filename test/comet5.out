=== COMET 5: it can be done in 4 hops ======================================
MAP OF THE JOURNEY, from two sides that join along their outlines
                ____              ____
               /\   \            /\   \
      ________/  \___\          / ^\___\________
     /\  ^\   \  /   /          \  /\  ^\  ^\  E\
    / ^\___\___\/___/            \/ ^\___\___\___\
   /\  /\   \ S*\  ^\            /\  /\  ^\  ^\  ^\
  / ^\/ @\___\___\___\          /  \/  \___\___\___\
  \  /\  /\  ^\  ^\   \        /\  /\  /   /   /   /
   \/.^\/  \___\___\___\      / ^\/  \/___/___/___/
    \  /\  / W /   /   /      \  /\  /   / 0 / N /
     \/  \/___/___/___/        \/  \/___/___/___/
      \  / ^ / ^ /   /          \  /   / ^ /   /
       \/___/___/___/            \/___/___/___/
  @ you   * sunny site   ^ sharp   0 1 2 . your path   N E S W next hop

NEARBY SURFACE, north up         THE LANDER from above, north up
          ^   .   .                          CAMERA
                                           +---------+
          .  [.]  .                drill   |  LEGS   |  anchor
         --- --- ---                       +---------+
  ^   ^ | .   ^   ^ | ^   ^                  battery
                                   On the ground: antenna
  .  [.]| .   @   ^ |[.]  ^
         --- --- ---             NEXT HOP: 2 squares
          ^   .   ^                N  CAMERA down on smooth ground
                                   E  anchor down on smooth ground
          ^  [*]  .                S  battery down on the sunny site
                                   W  drill down on smooth ground
          .   ^
  | --- ledge   # ### wall       Bounces after that: 2 1 1

Your hops: S
Which way? (n, e, s, w, undo, beacons, hint, help or quit)
