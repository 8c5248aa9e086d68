// Finds routes. Nothing here is proved, so callers check a route before they rely on it.
import ./comet { Direction, Face }
import ./flight { Terrain }
import ./lander { Bounce, Lander }

pub type Route = List<Direction>

// Gives a shortest route to each face that a hop can reach with the legs down and the camera whole.
pub fn soft_landings(terrain: Terrain, start: Lander, bounces: [Bounce]) -> Map<Face, Route> {
  var found = Map<Face, Route>(), reached = Map<Lander, Route>()
  reached[start] = []
  for bounce in bounces {
    // The bounces differ, so a lander that was reached by an earlier hop has to be tried again.
    var next = Map<Lander, Route>()
    for from, route in reached {
      for direction in Direction.all {
        lander = from.hop(terrain.comet, direction, bounce)
        if terrain.breaks_camera(lander) or next.has(lander) { continue }

        longer = route + [direction]
        face = lander.spot.face
        if lander.side_down() == :legs and not found.has(face) { found[face] = longer }
        next[lander] = longer
      }
    }

    reached = next
  }

  found
}
