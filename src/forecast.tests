import ./policy { Flow }
import ./samples { closed_day, flight_named, sample_plan, storm_over, west }

test "each flight leaves when it was projected to, if the player changes nothing" {
  var day = Day.generate(1)
  day.policy.flow = each(Flow.all)
  for id in [20, 20, 21, 40, 79] { day.delay(id) }
  projected = departures(day)
  day.run_to_end()
  for departure in projected {
    flight = day.flight(departure.id)
    expect departure.misses_curfew() == (flight.phase is :canceled)
    expect departure.misses_curfew() or flight.leaves == departure.leaves
  }
}

test "a flight that would leave at 20:00 is projected to miss the curfew" {
  plans = [sample_plan(departs: 20 * 60 - 1), sample_plan(departs: 20 * 60)]
  day = closed_day(plans)
  expect departures(day).map(departure => departure.misses_curfew()) == [false, true]
  expect arrivals(day) == [20 * 60 - 1 + 29]
}

test "a ground stop is projected to end now" {
  var day = closed_day([sample_plan(), sample_plan(departs: 670)], 665)
  day.policy.is_ground_stopped = true
  day.run_until(675)
  expect arrivals(day) == [660 + 29, 676 + 29]
}

test "the forecast is right about now, and within ten minutes for an hour ahead" {
  var day = Day.new([sample_plan()], storm_over(0, 0, 800, 900))
  var errors = Set<Int>()
  while day.now < 950 {
    expect sky_at(day, day.now).is_flyable() == day.sky().is_flyable()
    if 740 <= day.now < 780 {
      closes = List
        .filled_by(100, lead => day.now + lead)
        .first_where(time => not sky_at(day, time).is_flyable())
      errors.add((closes else panic("the storm isn't forecast")) - 801)
    }

    day.advance()
  }

  expect errors.all(error => error.abs() <= 10) and errors.size > 1
}

test "on day 3, a storm over Cedar halves the time that its planes can last" {
  var day = Day.generate(3)
  day.run_until(15 * 60 + 46)
  expect ["WE492", "TQ508"].map(callsign => endurance(day, flight_named(day, callsign))) == [17, 21]
  expect stays_closed(day, 29) and not stays_closed(day, 30)

  // It's the plane's own square that counts, and not its stack's.
  for _ in 0..8 { day.policy.nudge_stack(:cedar, west) }
  expect not day.sky().has_storm_at(day.policy.fix(:cedar))
  expect endurance(day, flight_named(day, "WE492")) == 17
}
