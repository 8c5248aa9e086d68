// Finds the way home from wherever the player has got to.
import ./flight { Flight }
import ./search { Route, soft_landings }

// Take back `undos` hops, and then fly `route`, which is empty if the flight is already won.
pub data Hint { undos: Size, route: Route }

// Takes back as few hops as it can. The flight's course has to be one that can be won.
pub fn for_flight(take flight: Flight) -> Hint {
  var undos = 0
  loop {
    if way_home(flight) is some(route) { return Hint { undos, route } }
    if not flight.undo() { panic("a puzzle can be won from its start") }
    undos += 1
  }
}

fn way_home(flight: Flight) -> Route? {
  match flight.status() {
    :won => Route()
    :camera_broken | :out_of_bounces => none
    :tumbling => soft_landings(flight.course.terrain, flight.lander(), flight.bounces_left())
      .swap_remove(flight.course.site)
  }
}
