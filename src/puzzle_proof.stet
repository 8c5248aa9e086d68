// Why the site that's chosen gives the puzzle that's claimed.
part of puzzle

// The searches only use the bounces that are `needed`. What they find still holds on the course,
// which has one more.
proof fn the_spare_bounce_spoils_nothing(
  course: Course,
  needed: [Bounce],
  route: Route,
  shortcut: Route,
) {
  spec site = course.site
  spec short = Launch { terrain: course.terrain, start: course.start, bounces: needed }

  require needed.is_prefix_of(course.bounces)
  require short.is_shortest_win(site, route), short.smoothed().wins(site, shortcut)

  claim course.launch().is_shortest_win(site, route)
  claim course.launch().smoothed().wins(site, shortcut)

  spare_bounces_change_nothing(short, course.launch())
  spare_bounces_change_nothing(short.smoothed(), course.launch().smoothed())
}

proof fn a_crash_on_the_first_hop_is_a_trap(course: Course, hops: Int) {
  claim if not course.bounces.is_empty()
      and Direction.all.any(direction => first_hop_crashes(course, direction)) {
    is_trapped(course, :spoils_a_first_hop, hops)
  }

  if not course.bounces.is_empty()
      and Direction.all.first_where(direction => first_hop_crashes(course, direction))
        is some(found) {
    prove is_crashed(course.launch().end_of([found]), course.terrain)
  }
}
