// Values that the tests of several modules start from.
import ./aircraft { Weight }
import ./clock { Minute }
import ./day { Day }
import ./flight { Flight, Plan }
import ./map { Point }
import ./traffic { FlightId }
import ./weather { Storm, Vector, Weather }

// The steps that a stack can be moved by.
pub const east = Point { x: 1, y: 0 }
pub const west = Point { x: -1, y: 0 }
pub const south = Point { x: 0, y: 1 }
pub const north = Point { x: 0, y: -1 }
pub const compass = [east, west, south, north]

// Ashford is 24 minutes from the airport, and Northby is 18.
pub fn sample_plan(departs: Minute = 660, weight: Weight = :medium, extra_fuel: Size = 25) -> Plan {
  Plan { callsign: "KS100", weight, home: :ashford, alternate: :northby, departs, extra_fuel }
}

// Returns calm weather with one storm, which stays over a square all day unless it's given times.
pub fn storm_over(
  x: Int,
  y: Int,
  start: Minute = 0,
  end: Minute = 24 * 60,
  radius: F64 = 2.0,
) -> Weather {
  center = Vector { x: F64(x), y: F64(y) }
  Weather { storms: [Storm { center, radius, peak: (start + end) / 2, lifetime: end - start }] }
}

// Returns calm weather with the storms of all of these.
pub fn together(parts: [Weather]) -> Weather {
  Weather { storms: parts.flat_map(part => part.storms) }
}

// Returns weather that closes the airport from 600 until 720, and has a storm over Alder in the
// nine minutes from 681 to 689. A sample flight is holding there by then.
pub fn storm_in_alder() -> Weather {
  together([storm_over(0, 0, 600, 720), storm_over(-7, -3, 680, 690)])
}

// Returns weather that closes runway 09 from 600 until 800, and leaves runway 27 open.
pub fn storm_in_the_west() -> Weather { storm_over(-4, 0, 600, 800) }

// Returns a day on which these flights can never land, as it stands at `time` or else at its start.
// A sample flight joins Alder at 677, and its last minute there is 707.
pub fn closed_day(plans: [Plan], time: Minute? = none) -> Day {
  var day = Day.new(plans, storm_over(0, 0))
  day.run_until(time else day.now)
  day
}

pub fn id_named(day: Day, callsign: Str) -> FlightId {
  day.traffic.flights.find_where(flight => flight.plan.callsign == callsign)
    else panic("{callsign} isn't in the timetable")
}

pub fn flight_named(day: Day, callsign: Str) -> Flight { day.flight(id_named(day, callsign)) }
