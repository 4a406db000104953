// Values that the tests of several modules start from.
import ./aircraft { Weight }
import ./clock { Minute }
import ./flight { Plan }

// Ashford is 24 minutes from the airport, and Northby is 18.
pub fn sample_plan(departs: Minute = 660, weight: Weight = :medium, extra_fuel: Size = 20) -> Plan {
  Plan { callsign: "KS100", weight, home: :ashford, alternate: :northby, departs, extra_fuel }
}
