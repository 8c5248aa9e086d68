// Finds the way home from wherever the player has got to.
import ./beacon
import ./flight { Flight }
import ./search { Route, way_home }

// Take back `undos` hops, and then fly `route`, which is empty if the flight is already won.
pub data Hint { undos: Size, route: Route }

// Takes back as few hops as it can. With beacons on, it goes by way of the one that's lit there, if
// that can still be reached.
pub fn for_flight(take flight: Flight, has_beacons: Bool = false) -> Hint {
  proved require not flight.course.launch().is_lost(flight.course.site)

  spec flown = old flight
  spec site = flown.course.site
  spec hops = flown.landings.size
  claim terminates
  claim result.undos <= hops
    and flown.launch_after(hops - result.undos).is_shortest_win(site, result.route)
  claim every fewer in 0..result.undos { flown.launch_after(hops - fewer).is_lost(site) }
  claim if has_beacons and beacon.current(flown.rewound_to(hops - result.undos)) is some(lit) {
    kept = hops - result.undos
    every way: Route {
      if lit.lies_on(flown.launch_after(kept), site, kept, way) {
        lit.lies_on(flown.launch_after(kept), site, kept, result.route)
      }
    }
  }

  var undos = 0
  loop {
    invariant identical(flight.course, flown.course) and flight.landings.size == hops - undos
    invariant flight.landings == flown.landings[..flight.landings.size]

    // A hop is only taken back once the search has found no way home from there.
    invariant every fewer in 0..undos { flown.launch_after(hops - fewer).is_lost(site) }
    decreases flight.landings.size

    if way_home(flight) is some(route) {
      prove identical(flight, flown.rewound_to(hops - undos))
      prove identical(flight.launch_after(hops - undos), flown.launch_after(hops - undos))
      guided = if has_beacons { beacon.guided_way(flight) } else { none }
      return Hint { undos, route: guided else route }
    }

    // The course can be won from its start, so there's always a hop to take back.
    prove not flight.landings.is_empty()
    _ = flight.undo()
    undos += 1
  }
}
