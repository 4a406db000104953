// What the player is told about the future: the weather to come, and when flights should arrive.
import math { tau }
import ./clock { Minute }
import ./day { Day, curfew }
import ./flight { Flight }
import ./traffic { FlightId }
import ./weather { Sky }

// The forecast has the weather moving too fast or too slowly by up to this share, so it's right
// about now and less so further ahead. Its error swings round in this many minutes.
const max_error = 0.15
const error_period = 200.0

pub fn sky_at(day: Day, time: Minute) -> Sky {
  // The wind's phase makes the error differ from day to day.
  error = max_error * (F64(day.now) / error_period * tau + day.weather.wind.phase).sin()
  slip = (F64(time - day.now) * error).round().to_int() else panic("it's less than the lead")
  day.weather.at(time + slip)
}

// Returns whether a plane is holding, and is forecast to use up its spare fuel before either end of
// the runway opens.
pub fn will_run_short(day: Day, flight: Flight) -> Bool {
  flight.phase is :holding(_) and stays_closed(day, endurance(day, flight))
}

// Returns whether both ends are forecast to be closed now, and in each of the next `minutes`.
fn stays_closed(day: Day, minutes: Int) -> Bool {
  every time in day.now..=day.now + minutes { not sky_at(day, time).is_flyable() }
}

// Returns how many whole minutes a holding plane's spare fuel should last, from the next minute on,
// if it stays on its square.
fn endurance(day: Day, flight: Flight) -> Int {
  var minutes = 0, spare = flight.spare_fuel()
  loop {
    spare -= if sky_at(day, day.now + minutes + 1).has_storm_at(flight.position) { 2 } else { 1 }
    if spare < 0 { return minutes }
    minutes += 1
  }
}

pub data Departure { id: FlightId, leaves: Minute, arrives: Minute }

pub fn Departure.misses_curfew(self) -> Bool { @leaves >= curfew }

// Returns when each flight that's at home will leave and arrive, in the timetable's order.
pub fn departures(day: Day) -> List<Departure> { departures_of(day, day.departure_queue()) }

// Returns the same for some of those flights.
pub fn departures_of(day: Day, ids: [FlightId]) -> List<Departure> {
  times = day.leaving_times()
  ids.map(id => Departure {
    id,
    leaves: times[id],
    arrives: times[id] + day.flight(id).plan.trip_minutes(),
  })
}

// Returns when each flight that's still to come will want the runway. One that's late wants it now.
pub fn arrivals(day: Day) -> List<Minute> {
  airborne = day.traffic.flights.filter_map(flight => if flight.phase is :inbound {
    max(flight.expected(), day.now)
  } else {
    none
  })

  airborne
    + departures(day).filter_map(each => if each.misses_curfew() { none } else { each.arrives })
}
