// Finds the shortest routes, by a search that goes one bounce deeper each time.
part search_proof

import ./comet { Direction, Face }
import ./flight { Flight, Terrain }
import ./lander { Bounce, Lander }
import ./rules { Launch, is_crashed, is_home }

pub type Route = List<Direction>

// Gives a shortest route to each face that a hop can reach with the legs down and the camera whole.
pub fn soft_landings(terrain: Terrain, start: Lander, bounces: [Bounce]) -> Map<Face, Route> {
  spec launch = Launch { terrain, start, bounces }

  // Each route would win if its face were the site, unless the flight were over before it began.
  claim every site, route in result { launch.is_over(site, []) or launch.wins(site, route) }

  // No way to win is missed, and none is shorter.
  claim every site: Face, other: Route {
    if not other.is_empty() and launch.wins(site, other) {
      result.get(site) is some(route) and route.size <= other.size
    }
  }

  var found = Map<Face, Route>(), reached = Map<Lander, Route>()
  reached[start] = []
  for made, bounce in bounces {
    invariant are_reached(launch, reached, made) and misses_no_lander(launch, reached, made)
    invariant are_soft(launch, found, made) and are_shortest(launch, found, made)

    // The bounces differ, so a lander that was reached by an earlier hop has to be tried again.
    var next = Map<Lander, Route>()
    for from, route in reached {
      invariant are_reached(launch, next, made + 1) and are_recorded(next, found)
      invariant are_soft(launch, found, made + 1) and are_shortest(launch, found, made)
      invariant every other: Route {
        if survives(launch, other, made + 1) and not _rest.has(launch.end_of(other[..made])) {
          next.has(launch.end_of(other))
        }
      }

      spec before = next
      for at, direction in Direction.all {
        invariant are_reached(launch, next, made + 1) and are_recorded(next, found)
        invariant are_soft(launch, found, made + 1) and are_shortest(launch, found, made)
        invariant every kept, _ in before { next.has(kept) }
        invariant every other: Route {
          if survives(launch, other, made + 1)
              and launch.end_of(other[..made]) == from
              and Int(other[made]) < at {
            next.has(launch.end_of(other))
          }
        }

        lander = from.hop(terrain.comet, direction, bounce)
        if terrain.breaks_camera(lander) or next.has(lander) { continue }

        longer = route + [direction]
        prove longer[..longer.size - 1] == route
        prove launch.end_of(longer) == lander
        prove survives(launch, longer, made + 1)
        face = lander.spot.face
        if lander.side_down() == :legs and not found.has(face) { found[face] = longer }
        next[lander] = longer
      }
    }

    reached = next
  }

  // A route that passed through a win wouldn't be the shortest, so none is cut short by one.
  proof shortest_soft_landings_win(launch, found)
  found
}

// Of the shortest ways home, this is the first, comparing hop by hop in the order north, east,
// south, west. That comes from the search trying its routes in that order.
pub fn way_home(flight: Flight) -> Route? {
  spec launch = flight.launch_after(flight.landings.size)
  claim match result {
    some(route) => launch.is_shortest_win(flight.course.site, route)
    none => launch.is_lost(flight.course.site)
  }

  prove every route: Route { launch.end_of(route[..0]) == flight.lander() }
  match flight.status() {
    :won => Route()
    :camera_broken | :out_of_bounces => none
    :tumbling => soft_landings(flight.course.terrain, flight.lander(), flight.bounces_left())
      .swap_remove(flight.course.site)
  }
}
