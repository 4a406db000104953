// Values that the tests of several modules start from.
import ./aircraft { Weight }
import ./clock { Minute }
import ./day { Day }
import ./flight { Flight, Plan }
import ./traffic { FlightId }
import ./weather { Storm, Vector, Weather }

// Ashford is 24 minutes from the airport, and Northby is 18.
pub fn sample_plan(departs: Minute = 660, weight: Weight = :medium, extra_fuel: Size = 25) -> Plan {
  Plan { callsign: "KS100", weight, home: :ashford, alternate: :northby, departs, extra_fuel }
}

// Returns a calm day with one storm, which stays over a square from `start` until `end`.
pub fn storm_over(x: Int, y: Int, start: Minute, end: Minute) -> Weather {
  center = Vector { x: F64(x), y: F64(y) }
  Weather {
    storms: [Storm { center, radius: 2.0, peak: (start + end) / 2, lifetime: end - start }],
  }
}

// Returns weather that closes the airport from 600 until 720, and has a storm over Alder in the
// nine minutes from 681 to 689. A sample flight is holding there by then.
pub fn storm_in_alder() -> Weather {
  Weather { storms: storm_over(0, 0, 600, 720).storms + storm_over(-7, -3, 680, 690).storms }
}

pub fn id_named(day: Day, callsign: Str) -> FlightId {
  day.traffic.flights.find_where(flight => flight.plan.callsign == callsign)
    else panic("{callsign} isn't in the timetable")
}

pub fn flight_named(day: Day, callsign: Str) -> Flight { day.flight(id_named(day, callsign)) }
