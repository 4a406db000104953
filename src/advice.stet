// What the screen tells the player to look at when there's no news.
import ./day { Day }
import ./flight { Flight }
import ./policy { Policy }
import ./weather { Sky }

// Returns the first of these that applies, whatever each is costing: the runway faces the wrong
// way, planes are holding in a storm, or too few are holding.
pub fn for_now(day: Day) -> Str? {
  sky = day.sky()
  direction = day.policy.direction
  is_other_usable = sky.approach(direction.opposite()).is_usable()
  if not sky.approach(direction).is_usable() and is_other_usable {
    "This approach is closed, but the other is open. Press r to turn the runway."
  } else if day.traffic.flights.any(flight => is_held_in_storm(flight, day.policy, sky)) {
    "Planes are holding in a storm, and burning double. Move their stack."
  } else if day.history.last()?.runway == :holding_too_few {
    "The runway is standing idle, because late flights were kept at home."
  } else {
    none
  }
}

// Planes take time to follow a stack that's moved, so either can be in a storm without the other.
fn is_held_in_storm(flight: Flight, policy: Policy, sky: Sky) -> Bool {
  flight.phase is :holding(hold)
    and sky.has_storm_at(flight.position)
    and sky.has_storm_at(policy.fix(hold.stack))
}
